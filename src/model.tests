// A slow model of SPEC.md and NOTES.md, for tests. It reads the story and the town's tables, and
// calls none of the game's rules.
import ./history { Cause, Whereabouts }
import ./story { chronicle }
import ./town { Object, Site, Thing, wishes }

pub fn as_found() -> Whereabouts {
  var whereabouts: Whereabouts = [none; Object.all.size]
  for object in Object.all {
    whereabouts[Int(object)] = Site { place: object.place, era: object.era }
  }

  whereabouts
}

// Traces a thing backward, where the game works forward.
pub fn survives(thing: Thing, whereabouts: Whereabouts) -> Bool {
  chronicle.entries[Int(thing)].ways.any(
    way => way.causes.all(cause => remains(cause, whereabouts))
  )
}

pub fn remains(cause: Cause, whereabouts: Whereabouts) -> Bool {
  match cause {
    :thing(thing) => survives(thing, whereabouts)
    :object(object, site) => whereabouts[Int(object)] == site
  }
}

pub fn is_job_done(whereabouts: Whereabouts) -> Bool {
  not Object.all.any(object => object.is_contraband and whereabouts[Int(object)] is not none)
    and wishes.all(wish => survives(wish, whereabouts))
}

// Returns the honest things that stand in the first arrangement and not in the second.
fn only_in(first: Whereabouts, second: Whereabouts) -> List<Thing> {
  Thing.all.filter(
    thing => thing.due is none and survives(thing, first) and not survives(thing, second)
  )
}

pub fn lost(whereabouts: Whereabouts) -> List<Thing> { only_in(as_found(), whereabouts) }

pub fn gained(whereabouts: Whereabouts) -> List<Thing> { only_in(whereabouts, as_found()) }

pub fn disruption(whereabouts: Whereabouts) -> Int {
  lost(whereabouts).size + gained(whereabouts).size
}

// Anywhere else, the object supports nothing, just as in the satchel.
pub fn sites_that_matter(object: Object) -> List<Site> {
  var sites = List<Site>()
  for cause in chronicle.entries.flat_map(entry => entry.ways.flat_map(way => way.causes)) {
    if cause is :object(wanted, site) and wanted == object { sites.push_unique(site) }
  }

  sites
}

// Returns each arrangement that finishes the job, with goods where they matter or in the satchel.
pub fn finished_jobs() -> List<Whereabouts> {
  var arrangements: List<Whereabouts> = [[none; Object.all.size]]
  for object in Object.all.filter(candidate => not candidate.is_contraband) {
    carried = copy arrangements
    for site in sites_that_matter(object) {
      for whereabouts in carried {
        var placed = copy whereabouts
        placed[Int(object)] = site
        arrangements.push(placed)
      }
    }
  }

  arrangements.filter(is_job_done)
}
