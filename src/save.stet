// What's saved of a game: a line of JSON, and then a line with its checksum. History isn't saved,
// since it follows from where the objects are.
import arrays
import crc
import json { Json }
import ./app { App, ByPetition }
import ./flaw { Flaw }
import ./history { Whereabouts }
import ./notebook { Notebook, Notes }
import ./patrol { Patrol }
import ./street { Spot }
import ./timeline { Timeline }
import ./town { Era, Petition }

// Objects and petitions are saved by their positions, so their tables have to keep their order.
data Campaign {
  petition: Petition,
  in_hand: SavedPatrol,
  waiting: ByPetition<SavedPatrol>,
  best: ByPetition<Int>,
  notes: Notes,
}

Campaign is Json { is_saved = true }

data SavedPatrol { whereabouts: Whereabouts, era: Era, spot: Spot }

fn SavedPatrol.of(patrol: Patrol) -> SavedPatrol {
  SavedPatrol { whereabouts: patrol.timeline.whereabouts, era: patrol.era, spot: patrol.spot }
}

fn SavedPatrol.restore(self) -> Patrol {
  if not @spot.is_walkable() { fail Flaw.off_the_street }
  Patrol { timeline: Timeline.restore(@whereabouts), era: @era, spot: @spot }
}

fn Campaign.of(app: App) -> Campaign {
  Campaign {
    petition: app.petition,
    in_hand: SavedPatrol.of(app.patrol(app.petition)),
    waiting: arrays.map(app.waiting, patrol => patrol.map(SavedPatrol.of)),
    best: app.best,
    notes: app.notebook.notes(),
  }
}

fn Campaign.restore(self) -> App {
  var waiting: ByPetition<Patrol> = [none; Petition.all.size]
  for index, saved in @waiting {
    if saved is some(patrol) { waiting[index] = patrol.restore() }
  }

  App.restore(@petition, @in_hand.restore(), waiting, @best, Notebook.restore(@notes))
}

fn with_checksum(line: [u8]) -> List<u8> { concat([line, "\n{crc.crc32(0, line)}\n"]) }

pub fn encode(app: App) -> List<u8> { with_checksum(json.encode(Campaign.of(app))) }

// The checksum is tested last, since a rule that's broken says more about what's wrong.
pub fn decode(contents: [u8]) -> App {
  (line, _) = contents.cut('\n')
  campaign = json.decode_saved<Campaign>(line) catch _ { fail Flaw.damaged }
  app = campaign.restore()
  if contents != with_checksum(line) { fail Flaw.damaged }
  app
}
