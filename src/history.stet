// Works out the town's history from where the objects are. This module has the rules of cause and
// effect, and knows none of the story.
import arrays
import ./town { Object, Site, Thing }

pub type Cause =
  | thing(Thing)          // It has to stand.
  | object(Object, Site)  // It has to be there.

// One complete set of causes. `story` is what a craftsperson says while all of them remain, and
// `hint` is what they say otherwise.
pub data Way { causes: List<Cause>, story: Text = "", hint: Text = "" }

// `look` is what the officer sees while the thing stands, and `absence` is what's there instead.
pub data Entry { thing: Thing, look: Text = "", absence: Text = "", ways: List<Way> }

// Every way in which things can come about, with the entries in the order of `Thing`.
pub data Chronicle { entries: List<Entry> } where is_in_order(entries)

fn is_in_order(entries: [Entry]) -> Bool {
  every index, entry in entries {
    Int(entry.thing) == index
      and entry.ways.all(way => way.causes.all(cause => cause.comes_before(entry.thing)))
  }
}

fn Cause.comes_before(self, effect: Thing) -> Bool {
  match self {
    :thing(thing) => Int(thing) < Int(effect) and thing.year < effect.year
    :object(_, site) => site.era.year < effect.year
  }
}

pub fn Chronicle.entry(self, thing: Thing) -> read Entry { @entries[Int(thing)] }

// Where each object is, in the order of `Object`. One that has no site is in the officer's satchel.
pub type Whereabouts = [Site?; Object.all.size]

pub const as_found: Whereabouts = arrays.map(Object.all, object => some(object.home()))

// Whether each thing stands, in the order of `Thing`.
pub type History = List<Bool>

pub fn Cause.remains(self, history: [Bool], whereabouts: Whereabouts) -> Bool {
  match self {
    :thing(thing) => history[Int(thing)]
    :object(object, site) => whereabouts[Int(object)] == site
  }
}

pub fn Way.is_complete(self, history: [Bool], whereabouts: Whereabouts) -> Bool {
  @causes.all(cause => cause.remains(history, whereabouts))
}

// Causes come before their effects, so one pass through the years settles everything.
pub fn Chronicle.history(self, whereabouts: Whereabouts) -> History {
  var history = History()
  for entry in @entries {
    history.push(entry.ways.any(way => way.is_complete(history, whereabouts)))
  }

  history
}
