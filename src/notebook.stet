// What the officer has found out. Nothing is forgotten when history changes.
import ./history { Cause }
import ./story { chronicle }
import ./timeline { Timeline }
import ./town { Object, Site, Thing, wishes }

pub type Notebook {
  known: Set<Thing>,
  asked: Set<Thing>,
  tried: Set<(Object, Site)> = Set(),  // where the officer has left things
}

// The briefing names the bicycles and the town's wishes.
pub fn Notebook.new() -> Notebook {
  Notebook { known: Set.of(wishes + [Thing.bicycles]), asked: Set() }
}

// Returns the things that the officer has seen or heard of, earliest first.
pub fn Notebook.things(self) -> List<Thing> { Thing.all.filter(thing => @known.has(thing)) }

pub fn Notebook.things_at(self, site: Site) -> List<Thing> {
  @things().filter(thing => thing.site() == site)
}

pub fn Notebook.has_asked(self, thing: Thing) -> Bool { @asked.has(thing) }

pub fn Notebook.note(edit self, things: [Thing]) { @known.extend(things) }

pub fn Notebook.inspect(edit self, site: Site, timeline: Timeline) {
  @note(Thing.all.filter(thing => thing.site() == site and timeline.stands(thing)))
}

// An answer gives every set of causes, including those that are incomplete.
pub fn Notebook.ask_about(edit self, thing: Thing) {
  @asked.add(thing)
  for cause in causes_of(thing) {
    if cause is :thing(earlier) { @known.add(earlier) }
  }
}

pub fn Notebook.note_left(edit self, object: Object, site: Site) { @tried.add((object, site)) }

// Contraband is kept out of sight until somebody's answer has named it.
pub fn Notebook.can_find(self, object: Object) -> Bool {
  not object.is_contraband
    or @asked.any(thing => causes_of(thing).has(:object(object, object.home())))
}

// An answer only hints at a substitute, until the officer has left the right object there.
pub fn Notebook.can_name(self, object: Object, site: Site) -> Bool {
  site == object.home() or @tried.has((object, site))
}

// Returns the causes in all of a thing's sets, in order.
pub fn causes_of(thing: Thing) -> List<Cause> {
  chronicle.entry(thing).ways.flat_map(way => way.causes)
}
