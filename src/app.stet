// The state of a game, and what each of the player's commands does to it.
import ./notebook { Notebook }
import ./report
import ./street { Direction, Spot }
import ./timeline { Timeline }
import ./town { Era, Object, Site, Thing }

pub type Command =
  | step(Direction)
  | stride(Direction)
  | travel(Era)
  | act
  | back
  | satchel
  | notebook
  | follow(cause: Size)
  | report
  | orders
  | yes
  | quit

// The officer is inside a workshop, and has chosen an item of its list, unless that's empty. An
// answer can add to the list anywhere, so an item's row may change while it's chosen.
pub data Visit { site: Site, chosen: Item? }

// One row of that list.
pub type Item = thing(Thing) | object(Object)

// An object has been moved at a site, and these things have come or gone because of it.
pub data Ripple { object: Object, site: Site, things: List<Thing> }

// The notebook is open at a thing, which was reached by following causes from those in `trail`.
pub data Reading { thing: Thing, trail: List<Thing> = [] }

// A page covers the street or the workshop until it's closed.
pub type Page =
  | ripple(Ripple)
  | satchel(row: Size)
  | notebook(Reading)
  | orders
  | report
  | verdict
  | resignation

pub type App {
  pub readonly timeline: Timeline = Timeline.new(),
  pub readonly notebook: Notebook = Notebook.new(),
  pub readonly era: Era = :georgian,
  pub readonly spot: Spot = street.door(:yard),
  pub readonly visit: Visit? = none,
  pub readonly page: Page? = :orders,
  pub readonly has_quit: Bool = false,
}

pub fn App.new() -> App { App {} }

pub fn App.site(self) -> Site? { Site { place: try @spot.place(), era: @era } }

// Returns what the officer can see at a site, or knows of there.
pub fn App.items_at(self, site: Site) -> List<Item> {
  objects =
    Object.all.filter(object => @timeline.site_of(object) == site and @notebook.can_find(object))
  @notebook.things_at(site).map(thing => Item.thing(thing))
    + objects.map(object => Item.object(object))
}

// Returns the chosen item's row in the workshop's list.
pub fn App.chosen_row(self, visit: Visit) -> Size? {
  item = try visit.chosen
  @items_at(visit.site).find(item) else panic("the chosen item is always listed")
}

fn App.chosen(self) -> Item? { @visit?.chosen }

pub fn App.obey(edit self, command: Command) {
  // Asking about a thing leaves it chosen and in view, asks about nothing else and moves nothing.
  claim if command is :act and old @page is none and old @chosen() is some(:thing(thing)) {
    @chosen() == Item.thing(thing)
      and @page is none
      and @visit?.site == (old @visit)?.site
      and @timeline == old @timeline
      and every other: Thing {
        @notebook.has_asked(other) == (other == thing or (old @notebook).has_asked(other))
      }
  }

  // What's chosen stays so until the officer steps through the list, goes away or moves an object.
  claim if not (command is :step(_) and old @page is none)
      and @visit?.site == (old @visit)?.site
      and @timeline.whereabouts == old @timeline.whereabouts {
    @chosen() == old @chosen()
  }

  match (command, @page) {
    (:quit, some(:verdict)) | (:yes, some(:resignation)) => @has_quit = true
    // The key that opens a page also closes it.
    (:satchel, some(:satchel(_))) | (:notebook, some(:notebook(_))) => @page = none
    (:report, some(:report)) | (:orders, some(:orders)) => @page = none
    (:back, some(_)) => @page = none
    (:quit, _) => @page = :resignation
    (:satchel, _) => @page = :satchel(0)
    (:notebook, _) => @page = :notebook(Reading { thing: @thing_in_view() })
    (:report, _) => @page = :report
    (:orders, _) => @page = :orders
    (_, some(page)) => @obey_on_page(command, page)
    (_, none) => if @visit is some(visit) {
      @obey_indoors(command, visit)
    } else {
      @obey_outdoors(command)
    }
  }
}

fn App.obey_outdoors(edit self, command: Command) {
  match command {
    :step(direction) => @spot = @spot.step(direction)
    :stride(direction) => @spot = @spot.stride(direction)
    :travel(era) => @era = era
    :act => if @site() is some(site) { @enter(site) }
    else => {}
  }
}

fn App.obey_indoors(edit self, command: Command, visit: Visit) {
  match command {
    :step(direction) => if @chosen_row(visit) is some(row) {
      items = @items_at(visit.site)
      @visit = Visit { ..visit, chosen: items[next_row(row, direction, items.size)] }
    }
    :travel(era) => if era != visit.site.era { @enter(Site { ..visit.site, era }) }
    :act => match visit.chosen {
      some(:thing(thing)) => @notebook.ask_about(thing)
      some(:object(object)) => @pick_up(object, visit.site)
      none => {}
    }
    :back => @visit = none
    else => {}
  }
}

fn App.obey_on_page(edit self, command: Command, page: Page) {
  match page {
    :ripple(_) | :orders | :verdict => if command is :act { @page = none }
    :report => if command is :act and report.is_acceptable(@timeline) { @page = :verdict }
    :resignation => {}
    :satchel(row) => @obey_in_satchel(command, row)
    :notebook(reading) => @obey_in_notebook(command, reading)
  }
}

fn App.obey_in_satchel(edit self, command: Command, row: Size) {
  objects = @timeline.displaced()
  match command {
    :step(direction) => @page = :satchel(next_row(row, direction, objects.size))
    :act => if objects.get(row) is some(object) and @visit is some(visit) {
      @leave(object, visit.site)
    }
    else => {}
  }
}

fn App.obey_in_notebook(edit self, command: Command, take reading: Reading) {
  match command {
    :step(:west) => if reading.trail.pop() is some(effect) { reading.thing = effect }
    :step(direction) => {
      things = @notebook.things()
      row = things.find(reading.thing) else panic("the notebook only opens at what it knows")
      reading.thing = things[next_row(row, direction, things.size)]
    }
    :follow(index) => if @notebook.has_asked(reading.thing)
        and notebook.causes_of(reading.thing).get(index) is some(:thing(cause)) {
      reading.trail.push(replace(edit reading.thing, cause))
    }
    else => {}
  }

  @page = :notebook(reading)
}

// The notebook opens at what's selected in the workshop, or else at where the case began.
fn App.thing_in_view(self) -> Thing {
  if @chosen() is some(:thing(thing)) { thing } else { :bicycles }
}

fn App.leave(edit self, object: Object, site: Site) {
  before = @timeline
  @timeline.leave(object, site) catch _ { return }  // The satchel's page already shows the reason.
  @notebook.note_left(object, site)
  @show_ripple(object, site, before)
}

fn App.pick_up(edit self, object: Object, site: Site) {
  before = @timeline
  @timeline.pick_up(object, site) catch _ { panic("only objects that are here are listed") }
  @show_ripple(object, site, before)
}

fn App.show_ripple(edit self, object: Object, site: Site, before: Timeline) {
  things = @timeline.differences(before)
  @notebook.note(things)
  @page = :ripple(Ripple { object, site, things })
  @choose_first(site)
}

fn App.enter(edit self, site: Site) {
  @era = site.era
  @notebook.inspect(site, @timeline)
  @choose_first(site)
}

fn App.choose_first(edit self, site: Site) {
  @visit = Visit { site, chosen: @items_at(site).first() }
}

// Moves a list's selection up or down, and around at its ends.
fn next_row(row: Size, direction: Direction, count: Size) -> Size {
  if count == 0 { 0 } else { (row + direction.dy).floor_mod(count) }
}
