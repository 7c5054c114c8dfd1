// What the officer has found out. Nothing is forgotten when history changes.
import ./flaw { Flaw }
import ./history { Cause, at_home }
import ./story { chronicle }
import ./timeline { Timeline }
import ./town { Object, Petition, Site, Thing }

pub type Notebook {
  known: Set<Thing>,
  asked: Set<Thing>,
  tried: Set<(Object, Site)> = Set(),  // where the officer has left things
}
  claim every method { forgets_nothing(old self, self) }
  claim @known.has(:bicycles) and every wish in Petition.town.wishes() { @known.has(wish) }
  // Whatever an answer has named is in the notebook.
  claim every thing in @asked {
    every earlier: Thing {
      if is_cause(:thing(earlier), thing) { @known.has(earlier) }
    }
  }

// Whether it's in any of the thing's sets of causes.
pub spec fn is_cause(cause: Cause, thing: Thing) -> Bool {
  opaque

  any way in chronicle.entries[Int(thing)].ways { way.causes.has(cause) }
}

pub spec fn is_in_sight(object: Object, notebook: Notebook) -> Bool {
  not object.is_contraband or any thing in notebook.asked { is_cause(at_home(object), thing) }
}

pub spec fn forgets_nothing(before: Notebook, after: Notebook) -> Bool {
  (every thing in before.known { after.known.has(thing) })
    and (every thing in before.asked { after.asked.has(thing) })
    and every attempt in before.tried { after.tried.has(attempt) }
}

// The briefing names the bicycles and the town's wishes.
pub fn Notebook.new() -> Notebook {
  Notebook { known: Set.of(Petition.town.wishes() + [Thing.bicycles]), asked: Set() }
}

// A notebook's contents, as they're saved.
pub data Notes { known: Set<Thing>, asked: Set<Thing>, tried: Set<(Object, Site)> }

spec fn is_complete(notes: Notes) -> Bool {
  notes.known.has(:bicycles)
    and (every wish in Petition.town.wishes() { notes.known.has(wish) })
    and every thing in notes.asked {
      every earlier: Thing {
        if is_cause(:thing(earlier), thing) { notes.known.has(earlier) }
      }
    }
}

pub fn Notebook.notes(self) -> Notes {
  claim is_complete(result)

  Notes { known: @known, asked: @asked, tried: @tried }
}

pub fn Notebook.restore(notes: Notes) -> Notebook {
  claim succeeds == is_complete(notes)
  claim if succeeds { result.notes() == notes }

  Notes { known, asked, tried } = notes
  has_briefing = known.has(:bicycles) and Petition.town.wishes().all(wish => known.has(wish))
  has_answers = asked.all(
    thing => Thing.all.all(
      earlier => known.has(earlier) or not causes_of(thing).has(:thing(earlier))
    )
  )
  if not (has_briefing and has_answers) { fail Flaw.forgetful_notebook }
  Notebook { known, asked, tried }
}

// Returns the things that the officer has seen or heard of, earliest first.
pub fn Notebook.things(self) -> List<Thing> {
  claim every thing: Thing { result.has(thing) == @knows(thing) }

  Thing.all.filter(thing => @knows(thing))
}

pub fn Notebook.things_at(self, site: Site) -> List<Thing> {
  claim every thing: Thing {
    result.has(thing) == (@knows(thing) and thing.site() == site)
  }

  @things().filter(thing => thing.site() == site)
}

pub fn Notebook.knows(self, thing: Thing) -> Bool { @known.has(thing) }

pub fn Notebook.has_asked(self, thing: Thing) -> Bool { @asked.has(thing) }

pub fn Notebook.note(edit self, things: [Thing]) {
  claim every thing: Thing {
    @knows(thing) == (things.has(thing) or (old self).knows(thing))
  }

  @known.extend(things)
}

pub fn Notebook.inspect(edit self, site: Site, timeline: Timeline) {
  claim every thing: Thing {
    @knows(thing) == (thing.site() == site and timeline.stands(thing) or (old self).knows(thing))
  }

  seen = Thing.all.filter(thing => thing.site() == site and timeline.stands(thing))
  prove every thing: Thing {
    seen.has(thing) == (thing.site() == site and timeline.stands(thing))
  }

  @note(seen)
}

// An answer gives every set of causes, including those that are incomplete.
pub fn Notebook.ask_about(edit self, thing: Thing) {
  claim every other: Thing {
    @has_asked(other) == (other == thing or (old self).has_asked(other))
  }

  claim every other: Thing {
    @knows(other) == (is_cause(:thing(other), thing) or (old self).knows(other))
  }

  claim every object: Object {
    if is_in_sight(object, old self) { is_in_sight(object, self) }
  }

  causes = causes_of(thing)
  @note(Thing.all.filter(earlier => causes.has(:thing(earlier))))
  @asked.add(thing)
}

pub fn Notebook.note_left(edit self, object: Object, site: Site) { @tried.add((object, site)) }

// Contraband is kept out of sight until somebody's answer has named it.
pub fn Notebook.can_find(self, object: Object) -> Bool {
  claim never panics
  claim result == is_in_sight(object, self)

  not object.is_contraband
    or @asked.any(thing => causes_of(thing).has(:object(object, object.home())))
}

// An answer only hints at a substitute, until the officer has left the right object there.
pub fn Notebook.can_name(self, object: Object, site: Site) -> Bool {
  site == object.home() or @tried.has((object, site))
}

// Returns the causes in all of a thing's sets, in order.
pub fn causes_of(thing: Thing) -> List<Cause> {
  claim never panics
  claim every cause: Cause { result.has(cause) == is_cause(cause, thing) }

  chronicle.entry(thing).ways.flat_map(way => way.causes)
}

// An officer who has asked about everything in the notebook has traced all the contraband.
pub proof fn asking_around_finds_everything(notebook: Notebook) {
  require every thing: Thing {
    if notebook.knows(thing) { notebook.has_asked(thing) }
  }

  claim every object: Object { notebook.can_find(object) }

  // A trail from the briefing to each smuggled object.
  prove is_cause(:thing(:racing_wheels), :bicycles)
  prove is_cause(:thing(:ball_grinding), :racing_wheels)
  prove is_cause(at_home(:spinner), :ball_grinding)

  prove is_cause(:thing(:lessons), :school)
  prove is_cause(at_home(:torch), :lessons)

  prove is_cause(:thing(:dances), :wedding)
  prove is_cause(at_home(:skate), :dances)

  prove is_cause(:thing(:fuller_fortune), :hospital)
  prove is_cause(:thing(:balloon), :fuller_fortune)
  prove is_cause(:thing(:envelopes), :balloon)
  prove is_cause(at_home(:picture_book), :envelopes)
}
