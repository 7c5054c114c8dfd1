import ./model
import ./town { Era, Place }

// Something for the officer to try. An object that's carried is left at a site, which `choice`
// picks from those where it matters and one other. Any other object is picked up.
data Errand { object: Object, choice: u8, other: Site }

fn Errand.run(self, edit timeline: Timeline) -> Site {
  if timeline.site_of(@object) is some(site) {
    timeline.pick_up(@object, site) catch _ { panic("it's there") }
    return site
  }

  var sites: List<Site> = [@other]
  for site in model.sites_that_matter(@object) { sites.push_unique(site) }
  site = sites[Int(@choice) % sites.size]
  timeline.leave(@object, site) catch refusal {
    expect refusal is :before_its_time | :not_where_it_was_seized
  }

  site
}

fn timeline_after(errands: [Errand]) -> Timeline {
  var timeline = Timeline.new()
  for errand in errands { _ = errand.run(edit timeline) }
  timeline
}

test "a thing survives if any complete set of its causes remains" (errands: List<Errand>) {
  timeline = timeline_after(errands)
  expect Thing.all.all(
    thing => timeline.stands(thing) == model.survives(thing, timeline.whereabouts)
  )
}

test "a change affects only later times" (errands: List<Errand>, last: Errand) {
  before = timeline_after(errands)
  var timeline = copy before
  site = last.run(edit timeline)
  expect timeline.differences(before).all(thing => thing.year > site.era.year)
}

test "putting everything back, in any order, restores the town" (errands: List<Errand>) {
  var timeline = timeline_after(errands)
  for object in errands.map(errand => errand.object) {
    if timeline.site_of(object) is some(site) { timeline.pick_up(object, site) }
    timeline.leave(object, object.home())
  }

  expect timeline == Timeline.new()
}

test "confiscating the skate stops the dances, and so the wedding" {
  var timeline = Timeline.new()
  timeline.pick_up(:skate, Object.skate.home())
  expect timeline.displaced() == [Object.skate]
  expect timeline.differences(Timeline.new()) == [Thing.caged_bearings, :dances, :wedding]
}

test "an object has to be at hand" {
  var timeline = Timeline.new()
  expect timeline.pick_up(:fiddle, Site { place: :chapel, era: :georgian }) fails NotHere {}
  expect timeline.leave(:fiddle, Object.fiddle.home()) fails :not_carried
}

test "the officer can't smuggle" {
  var timeline = Timeline.new()
  for object in [Object.fiddle, :torch] { timeline.pick_up(object, object.home()) }
  place = each(Place.all)
  early = Site { place, era: each(Era.medieval, Era.tudor) }
  expect timeline.leave(:fiddle, early) fails :before_its_time
  expect timeline.leave(:torch, Site { place, era: :stuart }) fails :not_where_it_was_seized
  timeline.leave(:fiddle, Site { place, era: :georgian })
}

test "each object can be left at just the sites that the notes allow, and taken back from them" {
  object = each(Object.all)
  var carrying = Timeline.new(), allowed = List<Site>()
  carrying.pick_up(object, object.home())
  for era in Era.all {
    for place in Place.all {
      site = Site { place, era }
      var timeline = copy carrying
      timeline.leave(object, site) catch _ { continue }
      allowed.push(site)
      timeline.pick_up(object, site)
      expect timeline == carrying
    }
  }

  if object.is_contraband {
    expect allowed == [object.home()]
  } else {
    centuries = (1750 - object.era.year) / 110 + 1
    expect allowed.size == 9 * centuries and allowed.all(site => site.era.year >= object.era.year)
  }
}
