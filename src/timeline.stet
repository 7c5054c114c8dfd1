// The town as it is now: where the objects are, and the history that follows. Picking an object up
// and leaving one are the only ways to change it.
import ./history { History, Whereabouts, as_found }
import ./story { chronicle }
import ./town { Object, Site, Thing }

pub type Timeline { pub readonly whereabouts: Whereabouts, pub readonly history: History }

pub type Refusal = not_here | not_carried | before_its_time | not_where_it_was_seized

pub fn Timeline.new() -> Timeline {
  Timeline { whereabouts: as_found, history: chronicle.history(as_found) }
}

pub fn Timeline.stands(self, thing: Thing) -> Bool { @history[Int(thing)] }

pub fn Timeline.site_of(self, object: Object) -> Site? { @whereabouts[Int(object)] }

pub fn Timeline.is_carried(self, object: Object) -> Bool { @site_of(object) is none }

pub fn Timeline.satchel(self) -> List<Object> { Object.all.filter(object => @is_carried(object)) }

pub fn Timeline.pick_up(edit self, object: Object, here: Site) {
  if @site_of(object) != here { fail Refusal.not_here }
  @move(object, none)
}

pub fn Timeline.leave(edit self, object: Object, here: Site) {
  if not @is_carried(object) { fail Refusal.not_carried }
  if object.is_contraband and here != object.home() { fail Refusal.not_where_it_was_seized }
  if here.era.year < object.era.year { fail Refusal.before_its_time }
  @move(object, here)
}

fn Timeline.move(edit self, object: Object, to: Site?) {
  @whereabouts[Int(object)] = to
  @history = chronicle.history(@whereabouts)
}

// Returns the things that stand in just one of the two timelines, earliest first.
pub fn Timeline.differences(self, other: Timeline) -> List<Thing> {
  Thing.all.filter(thing => @stands(thing) != other.stands(thing))
}
