// What's saved of a game: a line of JSON, and then a line with its checksum. History isn't saved,
// since it follows from where the objects are.
import crc
import json { Json }
import ./app { App, ByPetition }
import ./flaw { Flaw }
import ./history { Whereabouts }
import ./notebook { Notebook, Notes }
import ./patrol { Patrol }
import ./street { Spot }
import ./timeline { Timeline, putting_back_restores }
import ./town { Era, Petition }

// Objects and petitions are saved by their positions, so their tables have to keep their order.
data Campaign {
  petition: Petition,
  in_hand: SavedPatrol,
  waiting: ByPetition<SavedPatrol>,
  best: ByPetition<Int>,
  notes: Notes,
}

Campaign is Json { is_saved = true }

data SavedPatrol { whereabouts: Whereabouts, era: Era, spot: Spot }

fn SavedPatrol.of(patrol: Patrol) -> SavedPatrol {
  SavedPatrol { whereabouts: patrol.timeline.whereabouts, era: patrol.era, spot: patrol.spot }
}

fn SavedPatrol.restore(self) -> Patrol {
  claim every patrol: Patrol {
    if self == SavedPatrol.of(patrol) { succeeds and result == patrol }
  }

  if not @spot.is_walkable() { fail Flaw.off_the_street }
  timeline = Timeline.restore(@whereabouts)
  prove every other: Timeline {
    if other.whereabouts == @whereabouts { other == timeline }
  } by {
    if other.whereabouts == @whereabouts { putting_back_restores(other, timeline) }
  }

  Patrol.restore(timeline, @era, @spot)
}

spec fn records(campaign: Campaign, app: App) -> Bool {
  campaign.petition == app.petition
    and campaign.in_hand == SavedPatrol.of(app.patrol)
    and campaign.best == app.best
    and campaign.notes == app.notebook.notes()
    and every index in 0..Petition.all.size {
      match app.waiting[index] {
        some(patrol) => campaign.waiting[index] == SavedPatrol.of(patrol)
        none => campaign.waiting[index] is none
      }
    }
}

spec fn is_same_campaign(a: App, b: App) -> Bool {
  a.petition == b.petition
    and a.best == b.best
    and a.notebook == b.notebook
    and every petition: Petition { a.patrol_of(petition) == b.patrol_of(petition) }
}

fn Campaign.of(app: App) -> Campaign {
  claim records(result, app)

  var waiting: ByPetition<SavedPatrol> = [none; Petition.all.size]
  for index, patrol in app.waiting { waiting[index] = patrol.map(SavedPatrol.of) }
  Campaign {
    petition: app.petition,
    in_hand: SavedPatrol.of(app.patrol),
    waiting,
    best: app.best,
    notes: app.notebook.notes(),
  }
}

fn Campaign.restore(self) -> App {
  claim every app: App {
    if records(self, app) { succeeds and is_same_campaign(result, app) }
  }

  var waiting: ByPetition<Patrol> = [none; Petition.all.size]
  for index, saved in @waiting {
    invariant every app: App {
      if records(self, app) {
        every at in 0..index { waiting[at] == app.waiting[at] }
      }
    }

    if saved is some(patrol) { waiting[index] = patrol.restore() }
  }

  App.restore(@petition, @in_hand.restore(), waiting, @best, Notebook.restore(@notes))
}

// Whatever state a game is in, what's saved of it breaks no rule, and gives back the same campaign.
// That it also survives being written as text is left to save.tests.
pub fn comes_back(app: App) -> ProofOnly<Bool> {
  claim succeeds and result

  back = Campaign.of(app).restore()
  proof_only(is_same_campaign(back, app))
}

fn with_checksum(line: [u8]) -> List<u8> { concat([line, "\n{crc.crc32(0, line)}\n"]) }

pub fn encode(app: App) -> List<u8> { with_checksum(json.encode(Campaign.of(app))) }

// The checksum is tested last, since a rule that's broken says more about what's wrong.
pub fn decode(contents: [u8]) -> App {
  (line, _) = contents.cut('\n')
  campaign = json.decode_saved<Campaign>(line) catch _ { fail Flaw.damaged }
  app = campaign.restore()
  if contents != with_checksum(line) { fail Flaw.damaged }
  app
}
