// The town's plan, which is the same in every era. High Street crosses the river, and a lane on
// each bank leads down from it to Low Street.
//
//     chapel   forge  crossing  market   garden
//     ───────┬────────────────────────┬────────   High Street
//      yard  │  mill   ~~~~~~    loft │  inn
//     ───────┴───────  ~~~~~~  ───────┴────────   Low Street
import ./town { Place }

pub const length = 26
pub const high_street = 0
pub const low_street = 3
pub const lanes = [5, 20]

// x counts paces from the west, and y from High Street.
pub data Spot { x: Int, y: Int }

pub table Direction | dx: Int | dy: Int {
  north             | 0       | -1
  south             | 0       | 1
  west              | -1      | 0
  east              | 1       | 0
}

// Returns the place whose front the officer is standing at.
pub fn Spot.place(self) -> Place? { frontage(@x, @y) }

table frontage(x: Int, y: Int) -> Place? {
  0..=4   | 0 => :chapel
  6..=10  | 0 => :forge
  11..=14 | 0 => :crossing
  15..=19 | 0 => :market
  21..=25 | 0 => :garden
  0..=4   | 3 => :yard
  6..=10  | 3 => :mill
  15..=19 | 3 => :loft
  21..=25 | 3 => :inn
  else        => none
}

// The middle of a place's front.
pub table door(place: Place) -> Spot {
  :chapel   => Spot { x: 2, y: high_street }
  :forge    => Spot { x: 8, y: high_street }
  :crossing => Spot { x: 13, y: high_street }
  :market   => Spot { x: 17, y: high_street }
  :garden   => Spot { x: 23, y: high_street }
  :yard     => Spot { x: 2, y: low_street }
  :mill     => Spot { x: 8, y: low_street }
  :loft     => Spot { x: 17, y: low_street }
  :inn      => Spot { x: 23, y: low_street }
}

fn Spot.is_in_lane(self) -> Bool { lanes.has(@x) and high_street <= @y <= low_street }

// There's a ferry when there's no bridge, so this doesn't depend on history.
pub fn Spot.is_walkable(self) -> Bool { @is_in_lane() or @place() is not none }

// Takes one pace, if there's room. Someone who turns a pace short of a lane, or past it, gets in.
pub fn Spot.step(self, direction: Direction) -> Spot {
  proved require @is_walkable()
  claim never panics
  claim result.is_walkable()

  var next = Spot { x: @x + direction.dx, y: @y + direction.dy }
  if direction.dy != 0 and lanes.first_where(lane => (lane - @x).abs() <= 1) is some(lane) {
    next.x = lane
  }

  if next.is_walkable() { next } else { self }
}

// Keeps going until the next door, corner or dead end.
pub fn Spot.stride(self, direction: Direction) -> Spot {
  proved require @is_walkable()
  claim never panics
  claim result.is_walkable()

  var spot = self
  loop {
    decreases length - direction.dx * spot.x - direction.dy * spot.y

    next = spot.step(direction)
    is_corner = next.is_in_lane() and next.y is 0 | 3
    if next == spot or is_corner or Place.all.any(place => door(place) == next) { return next }
    spot = next
  }
}
