// Judges a timeline: whether the job is done, and how much it has disrupted the town.
import ./timeline { Timeline }
import ./town { Object, Thing, wishes }

// The job can't be done with less. report.tests finds this by trying every arrangement.
pub const least_disruption = 7

pub const contraband: List<Object> = Object.all.filter(object => object.is_contraband)

pub fn seized(timeline: Timeline) -> List<Object> {
  contraband.filter(object => timeline.is_carried(object))
}

pub fn kept(timeline: Timeline) -> List<Thing> { wishes.filter(wish => timeline.stands(wish)) }

spec fn is_all_seized(timeline: Timeline) -> Bool {
  every object: Object { not object.is_contraband or timeline.site_of(object) is none }
}

pub fn is_acceptable(timeline: Timeline) -> Bool {
  claim result == (is_all_seized(timeline) and every wish in wishes { timeline.stands(wish) })
  claim if result {
    every thing: Thing {
      if thing.is_out_of_place() { not timeline.stands(thing) }
    }
  }

  contraband.all(object => timeline.is_carried(object))
    and wishes.all(wish => timeline.stands(wish))
}

// Returns the honest things that the officer has cost the town, or added to it.
pub fn disrupted(timeline: Timeline) -> List<Thing> {
  timeline.differences(Timeline.new()).filter(thing => not thing.is_out_of_place())
}

pub table Rank | title: Str           | remark: Str {
  flawless     | "Nothing to Declare" | "Nobody will ever know to thank you."
  light        | "A Light Touch"      | "A few people wonder what they came upstairs for."
  heavy        | "Heavy Boots"        | "The town has the look of a searched suitcase."
}

pub fn rank(disruption: Int) -> Rank {
  if disruption <= least_disruption {
    :flawless
  } else if disruption <= least_disruption + 4 {
    :light
  } else {
    :heavy
  }
}
