// The state of a game, and what each of the player's commands does to it.
import ./notebook { Notebook }
import ./street { Direction, Spot }
import ./timeline { Timeline }
import ./town { Era, Site }

pub type Command = step(Direction) | stride(Direction) | travel(Era) | quit

pub type App {
  pub readonly timeline: Timeline = Timeline.new(),
  pub readonly notebook: Notebook = Notebook.new(),
  pub readonly era: Era = :georgian,
  pub readonly spot: Spot = street.door(:yard),
  pub readonly has_quit: Bool = false,
}

pub fn App.new() -> App { App {} }

pub fn App.site(self) -> Site? { Site { place: try @spot.place(), era: @era } }

pub fn App.obey(edit self, command: Command) {
  match command {
    :step(direction) => @spot = @spot.step(direction)
    :stride(direction) => @spot = @spot.stride(direction)
    :travel(era) => @era = era
    :quit => @has_quit = true
  }
}
