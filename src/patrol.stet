// What each petition has to itself: its town, and the officer's place and era there.
import ./street { Direction, Spot }
import ./timeline { Timeline }
import ./town { Era, Object }

pub type Patrol { pub timeline: Timeline, pub era: Era, pub readonly spot: Spot }
  claim @spot.is_walkable()

// A patrol begins at the Wheelyard in 1750, in the town as it was found.
pub fn Patrol.new() -> Patrol {
  claim every object: Object { result.timeline.site_of(object) == object.home() }
  claim result.era.year == 1750 and result.spot.place() is some(:yard)

  Patrol { timeline: Timeline.new(), era: :georgian, spot: street.door(:yard) }
}

pub fn Patrol.restore(take timeline: Timeline, era: Era, spot: Spot) -> Patrol {
  proved require spot.is_walkable()

  Patrol { timeline, era, spot }
}

pub fn Patrol.step(edit self, direction: Direction) { @spot = @spot.step(direction) }

pub fn Patrol.stride(edit self, direction: Direction) { @spot = @spot.stride(direction) }
