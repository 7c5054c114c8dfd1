import ./history { Cause, as_found }
import ./town { Object, Petition, Site, Thing }

fn stands_after(moves: [(Object, Site?)], thing: Thing) -> Bool {
  var whereabouts = as_found
  for (object, site) in moves { whereabouts[Int(object)] = site }
  chronicle.history(whereabouts)[Int(thing)]
}

test "everything but the landscape has causes, in every way that it can come about" {
  for entry in chronicle.entries {
    expect not entry.ways.is_empty()
    expect entry.ways.all(way => way.causes.is_empty() == (entry.thing.kind is :landscape))
  }
}

test "every way has a story, and one that the officer has to bring about has a hint" {
  found = chronicle.history(as_found)
  for entry in chronicle.entries {
    for way in entry.ways {
      expect not way.story.is_empty()
      expect way.hint.is_empty() == way.is_complete(found, as_found)
    }
  }
}

test "the bridge and a marriage go with the spinner" {
  thing = each(Thing.swivel_crane, Thing.miller_fortune, Thing.bridge, Thing.mill_marriage)
  expect stands_after([], thing) and not stands_after([(:spinner, none)], thing)
}

test "the sketchbook builds the bridge honestly, and the spire as well" {
  moves: List<(Object, Site?)> = [
    (:spinner, none),
    (:sketchbook, Site { place: :yard, era: :medieval }),
  ]
  expect stands_after(moves, :bridge) and stands_after(moves, :spire)
  expect not stands_after([(:sketchbook, none)], :spire)
}

test "the school goes with the torch, unless there's another light to read by" {
  expect not stands_after([(:torch, none)], :school)
  expect stands_after([(:torch, none), (:flask, Site { place: :garden, era: :tudor })], :school)
  expect stands_after([(:torch, none), (:bees, Site { place: :chapel, era: :medieval })], :school)
}

test "everything has an entry" { expect chronicle.entries.size == Thing.all.size }

test "the town is found with all that it wants to keep, and all that's out of place" {
  expect Petition.town.wishes().all(wish => stands_after([], wish))
  expect Thing.all.all(thing => not thing.is_out_of_place() or stands_after([], thing))
}

test "bicycles survive until both the spinner and the skate are gone" {
  expect stands_after([(:spinner, none)], :bicycles) and stands_after([(:skate, none)], :bicycles)
  expect not stands_after([(:spinner, none), (:skate, none)], :bicycles)
}

test "each smuggled object holds up something that the town wants to keep" {
  for object in Object.all.filter(candidate => candidate.is_contraband) {
    expect Petition.town.wishes().any(wish => not stands_after([(object, none)], wish))
  }
}

fn can_be_missing(cause: Cause) -> Bool {
  match cause {
    :object(_, _) => true
    :thing(thing) => chronicle.entry(thing).ways.all(way => way.causes.any(can_be_missing))
  }
}

// Matches whole words only, in capitals or not.
fn has_phrase(words: Str, phrase: Str) -> Bool { spaced(words).contains(spaced(phrase)) }

fn spaced(words: Str) -> Text {
  var letters = " "
  for char in words.lower_ascii().chars {
    letters.push_char(if char is 'a'..='z' { char } else { ' ' })
  }

  letters + " "
}

// A hint is shown whichever cause is missing, so one that picked among them could blame the wrong
// one.
test "if several of a way's causes can be missing, its hint names them all" {
  var unnamed = List<Text>()
  for entry in chronicle.entries {
    for way in entry.ways {
      doubtful = way.causes.filter(can_be_missing)
      if way.hint.is_empty() or doubtful.size < 2 { continue }
      for cause in doubtful {
        :thing(thing) = cause else panic("the hint would have to give away a substitute")
        if not has_phrase(way.hint, thing.title.trim_prefix("the ")) {
          unnamed.push("{entry.thing.name}: {thing.name}")
        }
      }
    }
  }

  expect unnamed.join(", ") == ""
}

// Whether the thing stands in every history that has this cause.
fn rests_on(cause: Cause, thing: Thing) -> Bool {
  :thing(effect) = cause else return false
  effect == thing
    or chronicle.entry(effect).ways.all(way => way.causes.any(earlier => rests_on(earlier, thing)))
}

// Returns the things that the words name, and that may be missing even though these causes remain.
fn taken_for_granted(words: Str, causes: [Cause]) -> List<Thing> {
  Thing.all.filter(
    thing => (has_phrase(words, thing.title.trim_prefix("the ")) or has_phrase(words, thing.name))
      and can_be_missing(:thing(thing))
      and not causes.any(cause => rests_on(cause, thing))
  )
}

// Only a hint may speak of what might have been.
test "a description or a story names no other thing that may be missing while it's shown" {
  entry = chronicle.entry(each(Thing.all))
  itself = Cause.thing(entry.thing)
  expect taken_for_granted(entry.look, [itself]) == []
  expect taken_for_granted(entry.absence, []).filter(thing => thing != entry.thing) == []
  for way in entry.ways {
    expect taken_for_granted(way.story, way.causes + [itself]) == []
  }
}

test "only the Chandlers ask for things that never happened" {
  petition = each(Petition.all)
  missing = petition.wishes().filter(wish => not stands_after([], wish))
  expect missing == if petition is :chandlers { [Thing.candles, :chintz] } else { [] }
}
