// Judges a timeline: whether the job is done, and how much it has disrupted the town.
import ./timeline { Timeline, putting_back_restores }
import ./town { Object, Petition, Thing }

pub const contraband: List<Object> = Object.all.filter(object => object.is_contraband)

pub fn seized(timeline: Timeline) -> List<Object> {
  claim every object: Object {
    result.has(object) == (object.is_contraband and timeline.site_of(object) is none)
  }

  contraband.filter(object => timeline.is_carried(object))
}

pub fn kept(petition: Petition, timeline: Timeline) -> List<Thing> {
  claim every thing: Thing {
    result.has(thing) == (petition.wishes().has(thing) and timeline.stands(thing))
  }

  petition.wishes().filter(wish => timeline.stands(wish))
}

spec fn is_all_seized(timeline: Timeline) -> Bool {
  every object: Object { not object.is_contraband or timeline.site_of(object) is none }
}

pub fn is_acceptable(petition: Petition, timeline: Timeline) -> Bool {
  claim result
    == (is_all_seized(timeline) and every wish in petition.wishes() { timeline.stands(wish) })
  claim if result {
    every thing: Thing {
      if thing.is_out_of_place() { not timeline.stands(thing) }
    }
  }

  contraband.all(object => timeline.is_carried(object))
    and petition.wishes().all(wish => timeline.stands(wish))
}

// The town before the officer came.
const untouched = Timeline.new()

// A wish that didn't stand then is something to bring about, and not to keep.
pub fn stood_as_found(thing: Thing) -> Bool { untouched.stands(thing) }

spec fn is_disrupted(thing: Thing, timeline: Timeline) -> Bool {
  thing.due is none and timeline.history[Int(thing)] != untouched.history[Int(thing)]
}

// Returns the honest things that the officer has cost the town, or added to it.
pub fn disrupted(timeline: Timeline) -> List<Thing> {
  claim result == Thing.all.filter(thing => is_disrupted(thing, timeline))
  claim result.size == Thing.all.count(thing => is_disrupted(thing, timeline))

  // An officer who has put everything back is charged with nothing.
  claim if timeline.whereabouts == untouched.whereabouts { result.is_empty() }

  proof if timeline.whereabouts == untouched.whereabouts {
    putting_back_restores(timeline, untouched)
  }

  Thing.all.filter(
    thing => not thing.is_out_of_place() and timeline.stands(thing) != untouched.stands(thing)
  )
}

// This covers honest goods at any site, and not only at those where they matter.
pub proof fn least_cannot_be_beaten(petition: Petition, timeline: Timeline) {
  require is_acceptable(petition, timeline)
  claim disrupted(timeline).size >= petition.least

  match petition {
    :town => least_for_town(timeline)
    :innkeepers => least_for_innkeepers(timeline)
    :ringers => least_for_ringers(timeline)
    :chandlers => least_for_chandlers(timeline)
    :lacemakers => least_for_lacemakers(timeline)
  }
}

// One search for all five petitions takes too long.
proof fn least_for_town(timeline: Timeline) {
  require is_acceptable(:town, timeline)
  claim disrupted(timeline).size >= Petition.town.least
}

proof fn least_for_innkeepers(timeline: Timeline) {
  require is_acceptable(:innkeepers, timeline)
  claim disrupted(timeline).size >= Petition.innkeepers.least
}

proof fn least_for_ringers(timeline: Timeline) {
  require is_acceptable(:ringers, timeline)
  claim disrupted(timeline).size >= Petition.ringers.least
}

proof fn least_for_chandlers(timeline: Timeline) {
  require is_acceptable(:chandlers, timeline)
  claim disrupted(timeline).size >= Petition.chandlers.least
}

proof fn least_for_lacemakers(timeline: Timeline) {
  require is_acceptable(:lacemakers, timeline)
  claim disrupted(timeline).size >= Petition.lacemakers.least
}

pub table Rank | title: Str           | remark: Str {
  flawless     | "Nothing to Declare" | "Nobody will ever know to thank you."
  light        | "A Light Touch"      | "A few people wonder what they came upstairs for."
  heavy        | "Heavy Boots"        | "The town has the look of a searched suitcase."
}

pub fn rank(petition: Petition, disruption: Int) -> Rank {
  if disruption <= petition.least {
    :flawless
  } else if disruption <= petition.least + 4 {
    :light
  } else {
    :heavy
  }
}
