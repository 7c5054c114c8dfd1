// Works out the town's history from where the objects are. This module has the rules of cause and
// effect, and knows none of the story.
import ./town { Era, Object, Place, Site, Thing }

pub type Cause =
  | thing(Thing)          // It has to stand.
  | object(Object, Site)  // It has to be there.

pub fn at_home(object: Object) -> Cause { :object(object, object.home()) }

pub fn left_at(object: Object, place: Place, era: Era) -> Cause {
  :object(object, Site { place, era })
}

// One complete set of causes. `story` is what a craftsperson says while all of them remain, and
// `hint` is what they say otherwise, so it has to be true whichever of them is missing.
pub data Way { causes: List<Cause>, story: Text = "", hint: Text = "" }

// `look` is what the officer sees while the thing stands, and `absence` is what's there instead.
pub data Entry { thing: Thing, look: Text = "", absence: Text = "", ways: List<Way> }

// Every way in which things can come about, with the entries in the order of `Thing`.
pub data Chronicle { entries: List<Entry> } where is_in_order(entries)

fn is_in_order(entries: [Entry]) -> Bool {
  every index, entry in entries {
    Int(entry.thing) == index
      and entry.ways.all(way => way.causes.all(cause => cause.comes_before(entry.thing)))
  }
}

fn Cause.comes_before(self, effect: Thing) -> Bool {
  match self {
    :thing(thing) => Int(thing) < Int(effect) and thing.year < effect.year
    :object(_, site) => site.era.year < effect.year
  }
}

pub fn Chronicle.entry(self, thing: Thing) -> read Entry { @entries[Int(thing)] }

// Where each object is, in the order of `Object`. One that has no site is in the officer's satchel.
pub type Whereabouts = [Site?; Object.all.size]

pub const as_found = all_at_home()

fn all_at_home() -> Whereabouts {
  var whereabouts: Whereabouts = [none; Object.all.size]
  for object in Object.all { whereabouts[Int(object)] = object.home() }
  whereabouts
}

// Whether each thing stands, in the order of `Thing`.
pub type History = List<Bool>

pub fn Cause.remains(self, history: [Bool], whereabouts: Whereabouts) -> Bool {
  match self {
    :thing(thing) => history[Int(thing)]
    :object(object, site) => whereabouts[Int(object)] == site
  }
}

pub fn Way.is_complete(self, history: [Bool], whereabouts: Whereabouts) -> Bool {
  proved require every cause in @causes {
    if cause is :thing(thing) { Int(thing) < history.size }
  }

  claim never panics

  @causes.all(cause => cause.remains(history, whereabouts))
}

spec fn is_present(cause: Cause, history: [Bool], whereabouts: Whereabouts) -> Bool {
  match cause {
    :thing(thing) => history.get(Int(thing)) == true
    :object(object, site) => whereabouts[Int(object)] == site
  }
}

spec fn is_supported(entry: Entry, history: [Bool], whereabouts: Whereabouts) -> Bool {
  any way in entry.ways {
    every cause in way.causes { is_present(cause, history, whereabouts) }
  }
}

// A thing stands if, and only if, some complete set of its causes remains.
pub spec fn is_history(history: [Bool], chronicle: Chronicle, whereabouts: Whereabouts) -> Bool {
  history.size == chronicle.entries.size and every index, entry in chronicle.entries {
    history[index] == is_supported(entry, history, whereabouts)
  }
}

// Causes come before their effects, so one pass through the years settles everything.
pub fn Chronicle.history(self, whereabouts: Whereabouts) -> History {
  claim never panics
  claim is_history(result, self, whereabouts)

  var history = History()
  for next, entry in @entries {
    invariant history.size == next
    invariant every index in 0..next {
      history[index] == is_supported(@entries[index], history, whereabouts)
    }

    history.push(entry.ways.any(way => way.is_complete(history, whereabouts)))
  }

  history
}

// Whether the same objects are at each site that's earlier than this year.
pub spec fn agree_before(year: Int, a: Whereabouts, b: Whereabouts) -> Bool {
  every object: Object, site: Site {
    if site.era.year < year { (a[Int(object)] == site) == (b[Int(object)] == site) }
  }
}

// Moving objects in one year, or after it, changes nothing up to and including that year.
pub proof fn only_later_times_change(
  chronicle: Chronicle,
  year: Int,
  a: Whereabouts,
  b: Whereabouts,
  with_a: [Bool],
  with_b: [Bool],
  index: Size,
) {
  require agree_before(year, a, b)
  require is_history(with_a, chronicle, a) and is_history(with_b, chronicle, b)
  require index < chronicle.entries.size and chronicle.entries[index].thing.year <= year
  claim with_a[index] == with_b[index]
  decreases index

  prove every earlier in 0..index {
    if chronicle.entries[earlier].thing.year <= year { with_a[earlier] == with_b[earlier] }
  } by {
    if chronicle.entries[earlier].thing.year <= year {
      only_later_times_change(chronicle, year, a, b, with_a, with_b, earlier)
    }
  }

  spec entry = chronicle.entries[index]
  prove every way in entry.ways {
    every cause in way.causes { is_present(cause, with_a, a) == is_present(cause, with_b, b) }
  }
}
