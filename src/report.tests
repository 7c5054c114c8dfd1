import ./model
import ./town { Site }

fn with_contraband_seized() -> Timeline {
  var timeline = Timeline.new()
  for object in contraband { timeline.pick_up(object, object.home()) }
  timeline
}

// Returns a timeline for every arrangement of the honest goods, with all the contraband seized.
fn every_arrangement() -> List<Timeline> {
  var timelines: List<Timeline> = [with_contraband_seized()]
  for object in Object.all.filter(candidate => not candidate.is_contraband) {
    for edit timeline in timelines { timeline.pick_up(object, object.home()) }
    carried = copy timelines
    for site in model.sites_that_matter(object) {
      for timeline in carried {
        var placed = copy timeline
        placed.leave(object, site)
        timelines.push(placed)
      }
    }
  }

  timelines
}

test "the least disruption can be reached, and can't be beaten" {
  petition = each(Petition.all)
  scores = every_arrangement()
    .filter(timeline => is_acceptable(petition, timeline))
    .map(timeline => disrupted(timeline).size)
  expect scores.min() == petition.least
  if petition is :town {
    expect Rank.all.all(wanted => scores.any(score => rank(petition, score) == wanted))
  }
}

test "the model accepts the same reports, and finds the same least disruption" {
  petition = each(Petition.all)
  var scores = List<Int>()
  for timeline in every_arrangement() {
    expect is_acceptable(petition, timeline) == model.is_job_done(petition, timeline.whereabouts)
    if not is_acceptable(petition, timeline) { continue }
    score = model.disruption(timeline.whereabouts)
    expect disrupted(timeline).size == score
    scores.push(score)
  }

  expect scores.min() == model.least(petition)
}

test "nothing out of place survives the contraband" {
  for timeline in every_arrangement() {
    expect not Thing.all.any(thing => thing.is_out_of_place() and timeline.stands(thing))
  }
}

test "the town as it was found is undisrupted, and unacceptable" {
  timeline = Timeline.new()
  expect disrupted(timeline).is_empty() and not is_acceptable(each(Petition.all), timeline)
  expect seized(timeline).is_empty() and kept(:town, timeline) == model.wishes(:town)
}

test "seizing the contraband isn't enough" {
  timeline = with_contraband_seized()
  expect seized(timeline).size == 4 and kept(:town, timeline) == [Thing.spire]
  expect not is_acceptable(each(Petition.all), timeline)
}

test "disruption counts honest things that are lost or new, and nothing out of place" {
  var timeline = Timeline.new()
  timeline.pick_up(:skate, Object.skate.home())
  timeline.pick_up(:sketchbook, Object.sketchbook.home())
  timeline.leave(:sketchbook, Site { place: :yard, era: :medieval })
  expect disrupted(timeline) == [Thing.treadwheel, :dances, :wedding]
}

test "disruption is what the model finds lost or new, with contraband seized or not" (
  moves: List<(Object, u8)>,
) {
  var timeline = Timeline.new()
  for (object, choice) in moves {
    if timeline.site_of(object) is some(site) { timeline.pick_up(object, site) }
    if model.sites_that_matter(object).get(choice % 4) is some(site) {
      timeline.leave(object, site)
    }

    things = disrupted(timeline)
    expect things.filter(thing => not timeline.stands(thing)) == model.lost(timeline.whereabouts)
    expect things.filter(thing => timeline.stands(thing)) == model.gained(timeline.whereabouts)
  }
}

test "the best rank needs the petition's least, and the middle one allows four more" {
  petition = each(Petition.all)
  ranks = [0, 1, 4, 5].map(extra => rank(petition, model.least(petition) + extra))
  expect ranks == [Rank.flawless, :light, :light, :heavy]
}
