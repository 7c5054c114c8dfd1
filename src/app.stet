// The state of a game, and the rules that it always meets. The parts in app/ restore it from a save
// and carry out the player's commands, beginning at app/obey.stet.
part app/moves, app/obey, app/pages, app/restore, app/vocabulary, app/walking

import ./flaw { Flaw }
import ./history { Whereabouts }
import ./move { Move, lead_to, past }
import ./notebook { Notebook, forgets_nothing, is_in_sight }
import ./patrol { Patrol }
import ./report
import ./street { Direction }
import ./timeline { Timeline, is_same_through, may_be_left, putting_back_restores }
import ./town { Era, Object, Petition, Site, Thing }
import ./workshop { Item, Visit, has_fair_choice }

pub type Command =
  | step(Direction)
  | stride(Direction)
  | travel(Era)
  | act
  | undo
  | back
  | satchel
  | notebook
  | follow(cause: Size)
  | report
  | orders
  | petitions
  | start_over
  | yes
  | quit

// A move has been made or undone, and these things have come or gone because of it. `has_traveled`
// is whether the officer had to go back to the move's era to undo it.
pub data Changes {
  move: Move,
  things: List<Thing>,
  is_undo: Bool = false,
  has_traveled: Bool = false,
}

// The notebook is open at a thing, which was reached by following causes from those in `trail`.
pub data Reading { thing: Thing, trail: List<Thing> = [] }

// A page covers the street or the workshop until it's closed.
pub type Page =
  | changes(Changes)
  | satchel(row: Size)
  | notebook(Reading)
  | orders
  | report
  | verdict
  | petitions(chosen: Petition)
  | starting_over(Petition)
  | quitting

// A value for each petition that has one, in the order of `Petition`.
pub type ByPetition<T> = [T?; Petition.all.size]

// `patrol` belongs to the petition in hand, and `waiting` has the others that have been begun.
// `best` has the least disruption that has been filed. `moves` has the takes and leaves that can
// still be undone, with the latest last.
pub type App {
  pub readonly petition: Petition = :town,
  pub readonly patrol: Patrol,
  pub readonly moves: List<Move> = [],
  pub readonly waiting: ByPetition<Patrol> = [none; Petition.all.size],
  pub readonly best: ByPetition<Int> = [none; Petition.all.size],
  pub readonly notebook: Notebook = Notebook.new(),
  pub readonly visit: Visit? = none,
  pub readonly page: Page? = :orders,
  pub readonly had_nothing_to_undo: Bool = false,  // true until the next command
  pub readonly is_saved: Bool = true,  // false from when a save fails until one succeeds
  pub readonly has_quit: Bool = false,
}
  // A visit is to the workshop that the officer is standing at, in the era that's shown.
  claim if @visit is some(visit) {
    @patrol.spot.place() == visit.site.place and @patrol.era == visit.site.era
  }
  // What's chosen is in the workshop's list, and something is chosen unless that's empty.
  claim if @visit is some(visit) { has_fair_choice(visit, @patrol.timeline, @notebook) }
  claim if @page is some(page) { can_be_open(page, @petition, @patrol.timeline, @notebook) }
  // Contraband can't be seized until it has been traced.
  claim every object: Object {
    if @patrol.timeline.is_carried(object) { is_in_sight(object, @notebook) }
  }
  claim every petition: Petition, object: Object {
    if @waiting[Int(petition)] is some(patrol) and patrol.timeline.is_carried(object) {
      is_in_sight(object, @notebook)
    }
  }
  claim lead_to(@moves, @patrol.timeline.whereabouts)
  claim every move in @moves { is_in_sight(move.object, @notebook) }
  claim @waiting[Int(@petition)] is none
  claim every wish in @petition.wishes() { @notebook.knows(wish) }
  claim every petition: Petition {
    if @best[Int(petition)] is some(best) { petition.least <= best <= Thing.all.size }
  }
  // Nothing but The Town is played until its report has been filed.
  claim if @best[Int(Petition.town)] is none {
    @petition is :town and every petition: Petition {
      @waiting[Int(petition)] is none and @best[Int(petition)] is none
    }
  }

spec fn can_be_open(
  page: Page,
  petition: Petition,
  timeline: Timeline,
  notebook: Notebook,
) -> Bool {
  match page {
    :notebook(reading) => notebook.knows(reading.thing)
      and every effect in reading.trail { notebook.knows(effect) }
    :satchel(row) => row == 0 or row < timeline.displaced().size
    :verdict => report.is_acceptable(petition, timeline)
    :changes(_) | :orders | :report | :petitions(_) | :starting_over(_) | :quitting => true
  }
}

pub fn App.new() -> App {
  claim every object: Object { result.patrol.timeline.site_of(object) == object.home() }
  claim every thing: Thing { not result.notebook.has_asked(thing) }
  claim result.moves.is_empty()
  claim every object: Object, site: Site {
    result.notebook.can_name(object, site) == (site == object.home())
  }

  App { patrol: Patrol.new() }
}

// Returns a petition's patrol as it was left, or as it will begin.
pub fn App.patrol_of(self, petition: Petition) -> Patrol {
  if petition == @petition { return @patrol }
  @waiting[Int(petition)] else Patrol.new()
}

pub fn App.best_filed(self, petition: Petition) -> Int? { @best[Int(petition)] }

pub fn App.is_open(self, petition: Petition) -> Bool {
  petition is :town or @best_filed(:town) is not none
}

pub fn App.note_save(edit self, has_succeeded: Bool) { @is_saved = has_succeeded }

pub fn App.site(self) -> Site? { Site { place: try @patrol.spot.place(), era: @patrol.era } }

pub fn App.items_at(self, site: Site) -> List<Item> {
  workshop.items(site, @patrol.timeline, @notebook)
}

// Returns the chosen item's row in the workshop's list.
pub fn App.chosen_row(self, visit: Visit) -> Size? {
  proved require @visit == visit
  claim never panics
  claim match result {
    some(row) => @items_at(visit.site).get(row) == visit.chosen
    none => visit.chosen is none
  }

  item = try visit.chosen
  @items_at(visit.site).find(item) else panic("the chosen item is always listed")
}

// Returns the row of the thing that the notebook is open at.
pub fn App.reading_row(self, reading: Reading) -> Size {
  proved require @page is some(:notebook(open)) and open.thing == reading.thing
  claim never panics
  claim @notebook.things().get(result) == reading.thing

  @notebook.things().find(reading.thing) else panic("the notebook only opens at what it knows")
}

fn App.chosen(self) -> Item? { @visit?.chosen }

// Moves a list's selection up or down, and around at its ends.
fn next_row(row: Size, direction: Direction, count: Size) -> Size {
  if count == 0 { 0 } else { (row + direction.dy).floor_mod(count) }
}
