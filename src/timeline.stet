// The town as it is now: where the objects are, and the history that follows. Picking an object up
// and leaving one are the only ways to change it.
import ./flaw { Flaw }
import ./history {
  History, Whereabouts, agree_before, as_found, is_history, only_later_times_change,
}
import ./story { chronicle }
import ./town { Era, Object, Site, Thing }

pub type Timeline { pub readonly whereabouts: Whereabouts, pub readonly history: History }
  claim is_history(@history, chronicle, @whereabouts)
  // The officer never becomes a smuggler.
  claim every object: Object {
    if @whereabouts[Int(object)] is some(site) {
      site.era.year >= object.era.year and (not object.is_contraband or site == object.home())
    }
  }

pub type NotHere {}

// Why an object can't be left at a site.
pub type Refusal = not_carried | before_its_time | not_where_it_was_seized

pub fn Timeline.new() -> Timeline {
  claim every object: Object { result.site_of(object) == object.home() }

  Timeline { whereabouts: as_found, history: chronicle.history(as_found) }
}

// Returns the timeline in which the objects are here, unless no officer could have left them so.
pub fn Timeline.restore(whereabouts: Whereabouts) -> Timeline {
  claim succeeds == every object: Object {
    if whereabouts[Int(object)] is some(site) { may_be_left(object, site) }
  }

  claim if succeeds { result.whereabouts == whereabouts }

  for object in Object.all {
    site = whereabouts[Int(object)] else continue
    if site.era.year < object.era.year { fail Flaw.before_its_time }
    if object.is_contraband and site != object.home() { fail Flaw.moved_contraband }
  }

  Timeline { whereabouts, history: chronicle.history(whereabouts) }
}

pub fn Timeline.stands(self, thing: Thing) -> Bool { @history[Int(thing)] }

pub fn Timeline.site_of(self, object: Object) -> Site? { @whereabouts[Int(object)] }

pub fn Timeline.is_carried(self, object: Object) -> Bool { @site_of(object) is none }

// Returns the objects that aren't where the officer found them.
pub fn Timeline.displaced(self) -> List<Object> {
  claim every object: Object { result.has(object) == (@site_of(object) != object.home()) }

  Object.all.filter(object => @site_of(object) != object.home())
}

spec fn moved_only(object: Object, to: Site?, before: Whereabouts, after: Whereabouts) -> Bool {
  every other: Object {
    after[Int(other)] == if other == object { to } else { before[Int(other)] }
  }
}

pub spec fn is_same_through(year: Int, a: [Bool], b: [Bool]) -> Bool {
  every thing: Thing {
    if thing.year <= year { a.get(Int(thing)) == b.get(Int(thing)) }
  }
}

pub fn Timeline.pick_up(edit self, object: Object, here: Site) {
  claim succeeds == (old @site_of(object) == here)
  claim if fails {
    self == old self
  } else {
    moved_only(object, none, old @whereabouts, @whereabouts)
  }

  claim is_same_through(here.era.year, @history, old @history)

  if @site_of(object) != here { fail NotHere {} }
  @whereabouts[Int(object)] = none
  @history = chronicle.history(@whereabouts)
  proof earlier_times_agree(here.era.year, self, old self)
}

// Contraband can only go back to its hiding place. Honest goods can be left in any workshop of
// their own era or a later one.
pub spec fn may_be_left(object: Object, site: Site) -> Bool {
  if object.is_contraband {
    site.place == object.place and site.era == object.era
  } else {
    Int(site.era) >= Int(object.era)
  }
}

pub fn Timeline.refusal_to_leave(self, object: Object, here: Site) -> Refusal? {
  if not @is_carried(object) { return :not_carried }
  if object.is_contraband and here != object.home() { return :not_where_it_was_seized }
  if here.era.year < object.era.year { return :before_its_time }
  none
}

pub fn Timeline.leave(edit self, object: Object, here: Site) {
  claim succeeds == (old @site_of(object) is none and may_be_left(object, here))
  claim if old @is_carried(object) and here == object.home() { succeeds }
  claim if fails {
    self == old self
  } else {
    moved_only(object, here, old @whereabouts, @whereabouts)
  }

  claim is_same_through(here.era.year, @history, old @history)

  if @refusal_to_leave(object, here) is some(refusal) { fail refusal }
  @whereabouts[Int(object)] = here
  @history = chronicle.history(@whereabouts)
  proof earlier_times_agree(here.era.year, self, old self)
}

// History depends only on where the objects are, and not on how they got there.
pub proof fn putting_back_restores(a: Timeline, b: Timeline) {
  require a.whereabouts == b.whereabouts
  claim a.history == b.history

  earlier_times_agree(Era.georgian.year, a, b)
}

proof fn earlier_times_agree(year: Int, a: Timeline, b: Timeline) {
  require agree_before(year, a.whereabouts, b.whereabouts)
  claim is_same_through(year, a.history, b.history)
  claim every index in 0..a.history.size {
    if chronicle.entries[index].thing.year <= year { a.history[index] == b.history[index] }
  }

  prove every index in 0..a.history.size {
    if chronicle.entries[index].thing.year <= year { a.history[index] == b.history[index] }
  } by {
    if chronicle.entries[index].thing.year <= year {
      only_later_times_change(
        chronicle, year, a.whereabouts, b.whereabouts, a.history, b.history, index,
      )
    }
  }
}

// Returns the things that stand in just one of the two timelines, earliest first.
pub fn Timeline.differences(self, other: Timeline) -> List<Thing> {
  claim every thing: Thing { result.has(thing) == (@stands(thing) != other.stands(thing)) }

  Thing.all.filter(thing => @stands(thing) != other.stands(thing))
}
