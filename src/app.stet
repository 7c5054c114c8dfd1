// The state of a game, and what each of the player's commands does to it.
import ./notebook { Notebook }
import ./street { Direction, Spot }
import ./timeline { Timeline }
import ./town { Era, Site }

pub type Command = step(Direction) | stride(Direction) | travel(Era) | act | back | quit

// The officer is inside a workshop, with one row of its list selected.
pub data Visit { site: Site, row: Size = 0 }

pub type App {
  pub readonly timeline: Timeline = Timeline.new(),
  pub readonly notebook: Notebook = Notebook.new(),
  pub readonly era: Era = :georgian,
  pub readonly spot: Spot = street.door(:yard),
  pub readonly visit: Visit? = none,
  pub readonly has_quit: Bool = false,
}

pub fn App.new() -> App { App {} }

pub fn App.site(self) -> Site? { Site { place: try @spot.place(), era: @era } }

pub fn App.obey(edit self, command: Command) {
  if command is :quit {
    @has_quit = true
  } else if @visit is some(visit) {
    @obey_indoors(command, visit)
  } else {
    @obey_outdoors(command)
  }
}

fn App.obey_outdoors(edit self, command: Command) {
  match command {
    :step(direction) => @spot = @spot.step(direction)
    :stride(direction) => @spot = @spot.stride(direction)
    :travel(era) => @era = era
    :act => if @site() is some(site) { @enter(site) }
    else => {}
  }
}

fn App.obey_indoors(edit self, command: Command, visit: Visit) {
  things = @notebook.things_at(visit.site)
  match command {
    :step(direction) => @visit = Visit { ..visit, row: next_row(visit.row, direction, things.size) }
    :travel(era) => @enter(Site { ..visit.site, era })
    :act => if things.get(visit.row) is some(thing) { @notebook.ask_about(thing) }
    :back => @visit = none
    else => {}
  }
}

fn App.enter(edit self, site: Site) {
  @era = site.era
  @visit = Visit { site }
  @notebook.inspect(site, @timeline)
}

// Moves a list's selection up or down, and around at its ends.
fn next_row(row: Size, direction: Direction, count: Size) -> Size {
  if count == 0 { 0 } else { (row + direction.dy).floor_mod(count) }
}
