// The state of a game, and what each of the player's commands does to it.
part app/restore, app/vocabulary

import ./flaw { Flaw }
import ./history { Whereabouts }
import ./move { Move, lead_to, past }
import ./notebook { Notebook, forgets_nothing, is_in_sight }
import ./patrol { Patrol }
import ./report
import ./street { Direction }
import ./timeline { Timeline, is_same_through, may_be_left, putting_back_restores }
import ./town { Era, Object, Petition, Site, Thing }
import ./workshop { Item, Visit, has_fair_choice }

pub type Command =
  | step(Direction)
  | stride(Direction)
  | travel(Era)
  | act
  | undo
  | back
  | satchel
  | notebook
  | follow(cause: Size)
  | report
  | orders
  | petitions
  | start_over
  | yes
  | quit

// A move has been made or undone, and these things have come or gone because of it. `has_traveled`
// is whether the officer had to go back to the move's era to undo it.
pub data Ripple {
  move: Move,
  things: List<Thing>,
  is_undo: Bool = false,
  has_traveled: Bool = false,
}

// The notebook is open at a thing, which was reached by following causes from those in `trail`.
pub data Reading { thing: Thing, trail: List<Thing> = [] }

// A page covers the street or the workshop until it's closed.
pub type Page =
  | ripple(Ripple)
  | satchel(row: Size)
  | notebook(Reading)
  | orders
  | report
  | verdict
  | petitions(chosen: Petition)
  | starting_over(Petition)
  | resignation

// A value for each petition that has one, in the order of `Petition`.
pub type ByPetition<T> = [T?; Petition.all.size]

// `patrol` belongs to the petition in hand, and `waiting` has the others that have been begun.
// `best` has the least disruption that has been filed. `moves` has the takes and leaves that can
// still be undone, with the latest last.
pub type App {
  pub readonly petition: Petition = :town,
  pub readonly patrol: Patrol,
  pub readonly moves: List<Move> = [],
  pub readonly waiting: ByPetition<Patrol> = [none; Petition.all.size],
  pub readonly best: ByPetition<Int> = [none; Petition.all.size],
  pub readonly notebook: Notebook = Notebook.new(),
  pub readonly visit: Visit? = none,
  pub readonly page: Page? = :orders,
  pub readonly had_nothing_to_undo: Bool = false,  // true until the next command
  pub readonly is_saved: Bool = true,  // false from when a save fails until one succeeds
  pub readonly has_quit: Bool = false,
}
  // A visit is to the workshop that the officer is standing at, in the era that's shown.
  claim if @visit is some(visit) {
    @patrol.spot.place() == visit.site.place and @patrol.era == visit.site.era
  }
  // What's chosen is in the workshop's list, and something is chosen unless that's empty.
  claim if @visit is some(visit) { has_fair_choice(visit, @patrol.timeline, @notebook) }
  claim if @page is some(page) { can_be_open(page, @petition, @patrol.timeline, @notebook) }
  // Contraband can't be seized until it has been traced.
  claim every object: Object {
    if @patrol.timeline.is_carried(object) { is_in_sight(object, @notebook) }
  }
  claim every petition: Petition, object: Object {
    if @waiting[Int(petition)] is some(patrol) and patrol.timeline.is_carried(object) {
      is_in_sight(object, @notebook)
    }
  }
  claim lead_to(@moves, @patrol.timeline.whereabouts)
  claim every move in @moves { is_in_sight(move.object, @notebook) }
  claim @waiting[Int(@petition)] is none
  claim every wish in @petition.wishes() { @notebook.knows(wish) }
  claim every petition: Petition {
    if @best[Int(petition)] is some(best) { petition.least <= best <= Thing.all.size }
  }
  // Nothing but The Town is played until its report has been filed.
  claim if @best[Int(Petition.town)] is none {
    @petition is :town and every petition: Petition {
      @waiting[Int(petition)] is none and @best[Int(petition)] is none
    }
  }

spec fn can_be_open(
  page: Page,
  petition: Petition,
  timeline: Timeline,
  notebook: Notebook,
) -> Bool {
  match page {
    :notebook(reading) => notebook.knows(reading.thing)
      and every effect in reading.trail { notebook.knows(effect) }
    :satchel(row) => row == 0 or row < timeline.displaced().size
    :verdict => report.is_acceptable(petition, timeline)
    :ripple(_) | :orders | :report | :petitions(_) | :starting_over(_) | :resignation => true
  }
}

pub fn App.new() -> App {
  claim every object: Object { result.patrol.timeline.site_of(object) == object.home() }
  claim every thing: Thing { not result.notebook.has_asked(thing) }
  claim result.moves.is_empty()
  claim every object: Object, site: Site {
    result.notebook.can_name(object, site) == (site == object.home())
  }

  App { patrol: Patrol.new() }
}

// Returns a petition's patrol as it was left, or as it will begin.
pub fn App.patrol_of(self, petition: Petition) -> Patrol {
  if petition == @petition { return @patrol }
  @waiting[Int(petition)] else Patrol.new()
}

pub fn App.best_filed(self, petition: Petition) -> Int? { @best[Int(petition)] }

pub fn App.is_open(self, petition: Petition) -> Bool {
  petition is :town or @best_filed(:town) is not none
}

pub fn App.note_save(edit self, has_succeeded: Bool) { @is_saved = has_succeeded }

pub fn App.site(self) -> Site? { Site { place: try @patrol.spot.place(), era: @patrol.era } }

pub fn App.items_at(self, site: Site) -> List<Item> {
  workshop.items(site, @patrol.timeline, @notebook)
}

// Returns the chosen item's row in the workshop's list.
pub fn App.chosen_row(self, visit: Visit) -> Size? {
  proved require @visit == visit
  claim never panics
  claim match result {
    some(row) => @items_at(visit.site).get(row) == visit.chosen
    none => visit.chosen is none
  }

  item = try visit.chosen
  @items_at(visit.site).find(item) else panic("the chosen item is always listed")
}

// Returns the row of the thing that the notebook is open at.
pub fn App.reading_row(self, reading: Reading) -> Size {
  proved require @page is some(:notebook(open)) and open.thing == reading.thing
  claim never panics
  claim @notebook.things().get(result) == reading.thing

  @notebook.things().find(reading.thing) else panic("the notebook only opens at what it knows")
}

fn App.chosen(self) -> Item? { @visit?.chosen }

pub fn App.obey(edit self, command: Command) {
  claim never panics
  claim terminates

  // Taking up a petition shows its orders, and its patrol just as that was left.
  claim @petition == old @petition or takes_up(old self, command, @petition)
  claim every petition: Petition {
    if takes_up(old self, command, petition) {
      @petition == petition
        and @page is some(:orders)
        and @patrol_of(petition) == (old self).patrol_of(petition)
    }
  }

  // Unless it's started over, nothing happens to a patrol that isn't in hand, or is being put down.
  claim every petition: Petition {
    if starts_over(old self, command, petition) {
      @patrol_of(petition) == Patrol.new()
    } else if petition != @petition {
      @patrol_of(petition) == (old self).patrol_of(petition)
    }
  }

  // Only x brings up the question of starting over, and it's about the chosen petition.
  claim if @page is some(:starting_over(petition)) and @page != old @page {
    command is :start_over and old @page == Page.petitions(petition)
  }

  // Only filing changes a best report, and only for the better.
  claim every petition: Petition {
    (was, filed) = ((old self).best_filed(petition), report.disrupted(old @patrol.timeline).size)
    if files(old self, command) and petition == old @petition {
      @best_filed(petition) == min(was else filed, filed)
    } else {
      @best_filed(petition) == was
    }
  }

  claim every petition: Petition {
    if (old self).is_open(petition) { @is_open(petition) }
  }

  // Apart from an undo, only taking or leaving moves an object, and only between the satchel and
  // where the officer is.
  claim every object: Object {
    (was, now) = ((old @patrol.timeline).site_of(object), @patrol.timeline.site_of(object))
    if takes(old self, command, object) {
      was is some(site) and site == old @site() and now is none
    } else if leaves(old self, command, object) {
      now is some(site) and site == old @site()
    } else {
      now == was
        or not carries_on(old self, command)
        or undoes(old self, command) and (old @moves).last()?.object == object
    }
  }

  // Each move is remembered until it's undone or the patrol changes, and an undo puts every object
  // where it was before the latest.
  claim if not carries_on(old self, command) {
    @moves.is_empty()
  } else if undoes(old self, command) {
    way_back(old self) == way_back(self) + [@patrol.timeline.whereabouts]
  } else if @patrol.timeline.whereabouts == old @patrol.timeline.whereabouts {
    @moves == old @moves
  } else {
    way_back(self) == way_back(old self) + [old @patrol.timeline.whereabouts]
  }

  claim if @patrol.timeline.whereabouts == old @patrol.timeline.whereabouts {
    @patrol.timeline == old @patrol.timeline
  }

  // Nothing changes in the year that the officer is standing in, or before it. An undo may take the
  // officer to another year first.
  claim if carries_on(old self, command) {
    era = if undoes(old self, command) { @patrol.era } else { old @patrol.era }
    is_same_through(era.year, @patrol.timeline.history, old @patrol.timeline.history)
  }

  // It does so just if it has to, and then goes to the year of the move.
  claim if undoes(old self, command) and (old @moves).last() is some(move) {
    can_stay =
      is_same_through(old @patrol.era.year, @patrol.timeline.history, old @patrol.timeline.history)
    @patrol.spot == old @patrol.spot
      and @patrol.era == if can_stay { old @patrol.era } else { move.site.era }
  }

  // A move or an undo opens the page of changes, which has all that came or went and nothing else.
  claim every object: Object {
    if carries_on(old self, command)
        and @patrol.timeline.site_of(object) != (old @patrol.timeline).site_of(object) {
      @page is some(:ripple(ripple))
        and ripple.move.object == object
        and ripple.is_undo == undoes(old self, command)
        and ripple.has_traveled == (@patrol.era != old @patrol.era)
        and (if ripple.is_undo {
          ripple.move == (old @moves).last()
        } else {
          ripple.move.site == old @site()
            and ripple.move.is_take == @patrol.timeline.is_carried(object)
        })
        and every thing: Thing {
          ripple.things.has(thing)
            == (@patrol.timeline.stands(thing) != (old @patrol.timeline).stands(thing))
        }
    }
  }

  // Where u undoes nothing, it changes nothing, and says so just if it's for want of a move.
  claim @had_nothing_to_undo == (asks_to_undo(old self, command) and (old @moves).is_empty())
  claim if command is :undo and not undoes(old self, command) {
    self == App { ..old self, had_nothing_to_undo: @had_nothing_to_undo }
  }

  // Filing an acceptable report gets a verdict, and nothing else does.
  claim if old @page is not some(:verdict) { (@page is some(:verdict)) == files(old self, command) }

  // No single key ends a patrol that has yet to get its verdict, or that isn't saved.
  claim @has_quit
    == (old @has_quit
      or command is :quit and old @page is some(:verdict) and old @is_saved
      or command is :yes and old @page is some(:resignation))

  claim forgets_nothing(old @notebook, @notebook)

  // Nothing counts as asked about until it's chosen and Enter is pressed.
  claim every thing: Thing {
    if @notebook.has_asked(thing) and not (old @notebook).has_asked(thing) {
      command is :act and old @page is none and old @chosen() == Item.thing(thing)
    }
  }

  // A substitute is only hinted at until it has been left at that very site.
  claim every object: Object, site: Site {
    @notebook.can_name(object, site)
      == ((old @notebook).can_name(object, site)
        or leaves(old self, command, object) and site == old @site())
  }

  // Asking about a thing leaves it chosen and in view, asks about nothing else and moves nothing.
  claim if command is :act and old @page is none and old @chosen() is some(:thing(thing)) {
    @chosen() == Item.thing(thing)
      and @page is none
      and @visit?.site == (old @visit)?.site
      and @patrol.timeline == old @patrol.timeline
      and every other: Thing {
        @notebook.has_asked(other) == (other == thing or (old @notebook).has_asked(other))
      }
  }

  // The officer stays in a workshop and its era until told to go back, travel or change patrols, or
  // to undo a move that can't be undone from that era.
  claim if old @visit is some(visit) and @visit?.site != visit.site {
    old @page is none and command is :back | :travel(_)
      or not carries_on(old self, command)
      or undoes(old self, command) and @patrol.era != old @patrol.era and @visit?.site == @site()
  }

  // What's chosen stays so until the officer steps through the list, goes away or takes it,
  // or undoes leaving it.
  claim if not (command is :step(_) and old @page is none)
      and @visit?.site == (old @visit)?.site
      and not (any object: Object { takes(old self, command, object) }) {
    @chosen() == old @chosen()
      // An object that's left in an empty workshop is all that there is to choose.
      or old @chosen() is none and (any object: Object { leaves(old self, command, object) })
      or undoes(old self, command)
        and (old @moves).last() is some(move)
        and if move.is_take {
          old @chosen() is none and @chosen() == Item.object(move.object)
        } else {
          old @chosen() == Item.object(move.object)
        }
  }

  @had_nothing_to_undo = false
  match (command, @page) {
    (:quit, some(:verdict)) if @is_saved => @has_quit = true
    (:yes, some(:resignation)) => @has_quit = true
    // The key that opens a page also closes it.
    (:satchel, some(:satchel(_))) | (:notebook, some(:notebook(_))) => @page = none
    (:report, some(:report)) | (:orders, some(:orders)) => @page = none
    (:petitions, some(:petitions(_))) => @page = none
    (:back, some(:starting_over(petition))) => @page = :petitions(petition)
    (:back, some(_)) => @page = none
    (:undo, none | some(:ripple(_))) => @undo()
    (:quit, _) => @page = :resignation
    (:satchel, _) => @page = :satchel(0)
    (:notebook, _) => @page = :notebook(Reading { thing: @thing_in_view() })
    (:report, _) => @page = :report
    (:orders, _) => @page = :orders
    (:petitions, _) => @page = :petitions(@petition)
    (_, some(page)) => @obey_on_page(command, page)
    (_, none) => if @visit is some(visit) {
      @obey_indoors(command, visit)
    } else {
      @obey_outdoors(command)
    }
  }

  proof if @patrol.timeline.whereabouts == (old @patrol.timeline).whereabouts {
    putting_back_restores(@patrol.timeline, old @patrol.timeline)
  }
}

fn App.obey_outdoors(edit self, command: Command) {
  proved require @visit is none

  match command {
    :step(direction) => @patrol.spot = @patrol.spot.step(direction)
    :stride(direction) => @patrol.spot = @patrol.spot.stride(direction)
    :travel(era) => @travel(era)
    :act => if @site() is some(site) { @enter(site) }
    else => {}
  }
}

fn App.obey_indoors(edit self, command: Command, visit: Visit) {
  proved require @visit == visit

  match command {
    :step(direction) => if @chosen_row(visit) is some(row) {
      listed = @items_at(visit.site)
      @visit = Visit { ..visit, chosen: listed[next_row(row, direction, listed.size)] }
    }
    :travel(era) => @travel(era)
    :act => match visit.chosen {
      some(:thing(thing)) => @notebook.ask_about(thing)
      some(:object(object)) => @make_move(Move { object, site: visit.site, is_take: true })
      none => {}
    }
    :back => @visit = none
    else => {}
  }
}

fn App.obey_on_page(edit self, command: Command, page: Page) {
  proved require @page == page

  match page {
    :ripple(_) | :orders | :verdict => if command is :act { @page = none }
    :report => if command is :act and report.is_acceptable(@petition, @patrol.timeline) {
      @file_report()
    }
    :petitions(chosen) => @obey_in_petitions(command, chosen)
    :starting_over(petition) => if command is :yes { @start_over(petition) }
    :resignation => {}
    :satchel(row) => @obey_in_satchel(command, row)
    :notebook(reading) => @obey_in_notebook(command, reading)
  }
}

fn App.file_report(edit self) {
  proved require report.is_acceptable(@petition, @patrol.timeline)

  disruption = report.disrupted(@patrol.timeline).size
  proof report.least_cannot_be_beaten(@petition, @patrol.timeline)
  @best[Int(@petition)] = min(@best_filed(@petition) else disruption, disruption)
  @page = :verdict
}

fn App.obey_in_petitions(edit self, command: Command, chosen: Petition) {
  match command {
    :step(direction) =>
      @page = :petitions(Petition.all[next_row(Int(chosen), direction, Petition.all.size)])
    :act => if @is_open(chosen) { @take_up(chosen) }
    :start_over => if @is_open(chosen) { @page = :starting_over(chosen) }
    else => {}
  }
}

fn App.take_up(edit self, petition: Petition) {
  proved require @is_open(petition)

  @page = :orders
  if petition == @petition { return }
  next = @patrol_of(petition)
  @waiting[Int(@petition)] = @patrol
  @waiting[Int(petition)] = none
  (@petition, @patrol, @visit, @moves) = (petition, next, none, [])
  @notebook.note(petition.wishes())
}

fn App.start_over(edit self, petition: Petition) {
  @page = :petitions(petition)
  @waiting[Int(petition)] = none
  if petition == @petition { (@patrol, @visit, @moves) = (Patrol.new(), none, []) }
}

fn App.obey_in_satchel(edit self, command: Command, row: Size) {
  objects = @patrol.timeline.displaced()
  match command {
    :step(direction) => @page = :satchel(next_row(row, direction, objects.size))
    :act => if objects.get(row) is some(object) and @visit is some(visit) {
      @make_move(Move { object, site: visit.site, is_take: false })
    }
    else => {}
  }
}

fn App.obey_in_notebook(edit self, command: Command, take reading: Reading) {
  proved require @page == Page.notebook(reading)

  match command {
    :step(:west) => if reading.trail.pop() is some(effect) { reading.thing = effect }
    :step(direction) => {
      things = @notebook.things()
      reading.thing = things[next_row(@reading_row(reading), direction, things.size)]
    }
    :follow(index) => if @notebook.has_asked(reading.thing)
        and notebook.causes_of(reading.thing).get(index) is some(:thing(cause)) {
      reading.trail.push(replace(edit reading.thing, cause))
    }
    else => {}
  }

  @page = :notebook(reading)
}

// The notebook opens at what's selected in the workshop, or else at where the case began.
fn App.thing_in_view(self) -> Thing {
  if @chosen() is some(:thing(thing)) { thing } else { :bicycles }
}

fn App.make_move(edit self, move: Move) {
  proved require @site() == move.site and is_in_sight(move.object, @notebook)

  // Only a leave can be refused, and the satchel's page already shows the reason.
  changed = move.made(@patrol.timeline) catch _ { return }
  if not move.is_take { @notebook.note_left(move.object, move.site) }
  ripple = Ripple { move, things: changed.differences(@patrol.timeline) }
  @change_history(changed, @moves + [move], ripple)
}

fn App.undo(edit self) {
  move = @moves.last() else {
    @had_nothing_to_undo = true
    return
  }

  changed = move.undone(@patrol.timeline)
  things = changed.differences(@patrol.timeline)

  // Nothing may change in the year that the officer is standing in, or before it.
  has_traveled = things.any(thing => thing.year <= @patrol.era.year)
  if has_traveled { @travel(move.site.era) }
  ripple = Ripple { move, things, is_undo: true, has_traveled }
  @change_history(changed, @moves[..@moves.size - 1], ripple)
}

// Takes up a timeline, along with the moves that lead to it, and shows what that changed.
fn App.change_history(
  edit self,
  take timeline: Timeline,
  take moves: List<Move>,
  take ripple: Ripple,
) {
  proved require lead_to(moves, timeline.whereabouts)
  proved require every move in moves { is_in_sight(move.object, @notebook) }
  proved require every object: Object {
    if timeline.is_carried(object) { is_in_sight(object, @notebook) }
  }

  (@patrol.timeline, @moves) = (timeline, moves)
  @notebook.note(ripple.things)
  @page = :ripple(ripple)
  if @visit is some(visit) {
    @visit = Visit.new(visit.site, @patrol.timeline, @notebook, keeping: visit.chosen)
  }
}

// An officer who's in a workshop stays in it.
fn App.travel(edit self, era: Era) {
  if era == @patrol.era { return }
  if @visit is some(visit) { @enter(Site { ..visit.site, era }) } else { @patrol.era = era }
}

fn App.enter(edit self, site: Site) {
  proved require @patrol.spot.place() == site.place

  @patrol.era = site.era
  @notebook.inspect(site, @patrol.timeline)
  @visit = Visit.new(site, @patrol.timeline, @notebook)
}

// Moves a list's selection up or down, and around at its ends.
fn next_row(row: Size, direction: Direction, count: Size) -> Size {
  if count == 0 { 0 } else { (row + direction.dy).floor_mod(count) }
}
