// Judges a timeline: whether the job is done, and how much it has disrupted the town.
import ./timeline { Timeline, putting_back_restores }
import ./town { Object, Thing, wishes }

// The job can't be done with less, as is proved below. report.tests finds this by trying every
// arrangement.
pub const least_disruption = 7

pub const contraband: List<Object> = Object.all.filter(object => object.is_contraband)

pub fn seized(timeline: Timeline) -> List<Object> {
  claim every object: Object {
    result.has(object) == (object.is_contraband and timeline.site_of(object) is none)
  }

  contraband.filter(object => timeline.is_carried(object))
}

pub fn kept(timeline: Timeline) -> List<Thing> {
  claim every thing: Thing {
    result.has(thing) == (wishes.has(thing) and timeline.stands(thing))
  }

  wishes.filter(wish => timeline.stands(wish))
}

spec fn is_all_seized(timeline: Timeline) -> Bool {
  every object: Object { not object.is_contraband or timeline.site_of(object) is none }
}

pub fn is_acceptable(timeline: Timeline) -> Bool {
  claim result == (is_all_seized(timeline) and every wish in wishes { timeline.stands(wish) })
  claim if result {
    every thing: Thing {
      if thing.is_out_of_place() { not timeline.stands(thing) }
    }
  }

  contraband.all(object => timeline.is_carried(object))
    and wishes.all(wish => timeline.stands(wish))
}

// The town before the officer came.
const untouched = Timeline.new()

spec fn is_disrupted(thing: Thing, timeline: Timeline) -> Bool {
  thing.due is none and timeline.history[Int(thing)] != untouched.history[Int(thing)]
}

// Returns the honest things that the officer has cost the town, or added to it.
pub fn disrupted(timeline: Timeline) -> List<Thing> {
  claim result == Thing.all.filter(thing => is_disrupted(thing, timeline))
  claim result.size == Thing.all.count(thing => is_disrupted(thing, timeline))

  // An officer who has put everything back is charged with nothing.
  claim if timeline.whereabouts == untouched.whereabouts { result.is_empty() }

  proof if timeline.whereabouts == untouched.whereabouts {
    putting_back_restores(timeline, untouched)
  }

  Thing.all.filter(
    thing => not thing.is_out_of_place() and timeline.stands(thing) != untouched.stands(thing)
  )
}

// This covers honest goods at any site, and not only at those where they matter.
pub proof fn least_cannot_be_beaten(timeline: Timeline) {
  require is_acceptable(timeline)
  claim disrupted(timeline).size >= least_disruption
}

pub table Rank | title: Str           | remark: Str {
  flawless     | "Nothing to Declare" | "Nobody will ever know to thank you."
  light        | "A Light Touch"      | "A few people wonder what they came upstairs for."
  heavy        | "Heavy Boots"        | "The town has the look of a searched suitcase."
}

pub fn rank(disruption: Int) -> Rank {
  if disruption <= least_disruption {
    :flawless
  } else if disruption <= least_disruption + 4 {
    :light
  } else {
    :heavy
  }
}
