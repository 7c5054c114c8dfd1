// A slow model of SPEC.md and NOTES.md, for tests. It reads the story and the town's tables, and
// calls none of the game's rules.
import ./history { Cause, Whereabouts }
import ./story { chronicle }
import ./town { Object, Petition, Site, Thing }

// The petitions as their owner wrote them down.
table terms(petition: Petition) -> (Str, Int) {
  :town       => ("the spire, the stone bridge, the free school, the hospital, Nan and Will's wedding", 7)
  :innkeepers => ("the Goose Fair, the bakery, the coaching trade, the hospital, Nan and Will's wedding", 9)
  :ringers    => ("the Goose Fair, bell ringing, the bridge tolls, the town clock, the hospital", 10)
  :chandlers  => ("wax candles, the almshouses, printed cloth, Sam and Bet's wedding, the hospital", 11)
  :lacemakers => ("the orchard, lacemaking, the bridge tolls, the Saturday dances, the Fuller fortune", 15)
}

const wish_lists = Petition.all.map(
  petition => terms(petition).0
    .split_text(", ")
    .map(
      title => Thing.all.first_where(thing => thing.title == title) else panic("it's misspelled")
    )
)

pub fn wishes(petition: Petition) -> [Thing] { wish_lists[Int(petition)] }

pub fn least(petition: Petition) -> Int { terms(petition).1 }

pub fn as_found() -> Whereabouts {
  var whereabouts: Whereabouts = [none; Object.all.size]
  for object in Object.all {
    whereabouts[Int(object)] = Site { place: object.place, era: object.era }
  }

  whereabouts
}

// Traces a thing backward, where the game works forward.
pub fn survives(thing: Thing, whereabouts: Whereabouts) -> Bool {
  chronicle.entries[Int(thing)].ways.any(
    way => way.causes.all(cause => remains(cause, whereabouts))
  )
}

pub fn remains(cause: Cause, whereabouts: Whereabouts) -> Bool {
  match cause {
    :thing(thing) => survives(thing, whereabouts)
    :object(object, site) => whereabouts[Int(object)] == site
  }
}

pub fn is_job_done(petition: Petition, whereabouts: Whereabouts) -> Bool {
  not Object.all.any(object => object.is_contraband and whereabouts[Int(object)] is not none)
    and wishes(petition).all(wish => survives(wish, whereabouts))
}

// Returns the honest things that stand in the first arrangement and not in the second.
fn only_in(first: Whereabouts, second: Whereabouts) -> List<Thing> {
  Thing.all.filter(
    thing => thing.due is none and survives(thing, first) and not survives(thing, second)
  )
}

pub fn lost(whereabouts: Whereabouts) -> List<Thing> { only_in(as_found(), whereabouts) }

pub fn gained(whereabouts: Whereabouts) -> List<Thing> { only_in(whereabouts, as_found()) }

pub fn disruption(whereabouts: Whereabouts) -> Int {
  lost(whereabouts).size + gained(whereabouts).size
}

// Anywhere else, the object supports nothing, just as in the satchel.
pub fn sites_that_matter(object: Object) -> List<Site> {
  var sites = List<Site>()
  for cause in chronicle.entries.flat_map(entry => entry.ways.flat_map(way => way.causes)) {
    if cause is :object(wanted, site) and wanted == object { sites.push_unique(site) }
  }

  sites
}

// Returns each arrangement that finishes the job, with goods where they matter or in the satchel.
pub fn finished_jobs(petition: Petition) -> List<Whereabouts> {
  var arrangements: List<Whereabouts> = [[none; Object.all.size]]
  for object in Object.all.filter(candidate => not candidate.is_contraband) {
    carried = copy arrangements
    for site in sites_that_matter(object) {
      for whereabouts in carried {
        var placed = copy whereabouts
        placed[Int(object)] = site
        arrangements.push(placed)
      }
    }
  }

  arrangements.filter(whereabouts => is_job_done(petition, whereabouts))
}
