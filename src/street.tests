test "each door is at its own place" {
  place = each(Place.all)
  expect door(place).place() == place
}

test "every door can be reached on foot from every other" {
  var reached: List<Spot> = [door(each(Place.all))], next = 0
  while next < reached.size {
    for direction in Direction.all { reached.push_unique(reached[next].step(direction)) }
    next += 1
  }

  expect Place.all.all(place => reached.has(door(place)))
  expect reached.all(spot => 0 <= spot.x < length and high_street <= spot.y <= low_street)
}

test "walls and the river are in the way" {
  expect door(:yard).step(:north) == door(:yard)
  expect door(:mill).stride(:east) == Spot { x: 10, y: low_street }
}

test "a stride stops at each corner and door" {
  corner = door(:yard).stride(:east)
  expect corner == Spot { x: 5, y: low_street } and corner.stride(:east) == door(:mill)
  expect corner.stride(:north).stride(:west) == door(:chapel)
}

test "a lane can be entered from a pace away" {
  expect Spot { x: 6, y: high_street }.step(:south) == Spot { x: 5, y: 1 }
  expect Spot { x: 7, y: high_street }.step(:south) == Spot { x: 7, y: high_street }
}
