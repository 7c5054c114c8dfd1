const mill = Site { place: :mill, era: :medieval }

fn entry(thing: Thing, ways: [List<Cause>]) -> Entry {
  Entry { thing, ways: ways.map(causes => Way { causes }) }
}

// Everything up to 1420 simply stands, and is followed by these entries.
fn after_1420(later: [Entry]) -> List<Entry> {
  Thing.all.filter(thing => thing.year <= 1420).map(thing => entry(thing, [[]])) + later
}

// Milling needs the spinner, or else both the handbell and the grease. Candles need milling.
fn small_town() -> Chronicle {
  Chronicle {
    entries: after_1420([
      entry(:fine_milling, [
        [:object(:spinner, mill)],
        [:object(:handbell, mill), :object(:grease, mill)],
      ]),
      entry(:candles, [[:thing(:chapel), :thing(:fine_milling)]]),
    ]),
  }
}

fn has_candles(moves: [(Object, Site?)]) -> Bool {
  var whereabouts = as_found
  for (object, site) in moves { whereabouts[Int(object)] = site }
  small_town().history(whereabouts)[Int(Thing.candles)]
}

test "what descends from an object goes with it" {
  expect has_candles([])
  expect not has_candles([(:spinner, none)])
}

test "another set of causes will do, but only if it's complete" {
  expect has_candles([(:spinner, none), (:handbell, mill), (:grease, mill)])
  expect not has_candles([(:spinner, none), (:handbell, mill)])
}

test "an object at the right place in the wrong era is no cause" {
  expect not has_candles([(:spinner, Site { place: :mill, era: :tudor })])
}

test "a cause can't be later than its effect, or be the effect itself" {
  late = Site { place: :mill, era: :tudor }
  cause = each(Cause.object(:spinner, late), Cause.thing(:candles), Cause.thing(:fine_milling))
  expect not is_in_order(after_1420([entry(:fine_milling, [[cause]])]))
}
