// A workshop's list of things and objects, and which of them the officer has chosen.
import ./notebook { Notebook, is_in_sight }
import ./timeline { Timeline }
import ./town { Object, Site, Thing }

// The officer is inside a workshop, and has chosen an item of its list, unless that's empty. An
// answer can add to the list anywhere, so an item's row may change while it's chosen.
pub data Visit { site: Site, chosen: Item? }

// One row of that list.
pub type Item = thing(Thing) | object(Object)

pub spec fn is_listed(item: Item, site: Site, timeline: Timeline, notebook: Notebook) -> Bool {
  match item {
    :thing(thing) => notebook.knows(thing) and thing.site() == site
    :object(object) => timeline.site_of(object) == site and is_in_sight(object, notebook)
  }
}

pub spec fn has_fair_choice(visit: Visit, timeline: Timeline, notebook: Notebook) -> Bool {
  match visit.chosen {
    some(item) => is_listed(item, visit.site, timeline, notebook)
    none => every item: Item { not is_listed(item, visit.site, timeline, notebook) }
  }
}

// Returns what the officer can see at a site, or knows of there.
pub fn items(site: Site, timeline: Timeline, notebook: Notebook) -> List<Item> {
  claim never panics
  claim every item: Item {
    result.has(item) == is_listed(item, site, timeline, notebook)
  }

  things = notebook.things_at(site).map(thing => Item.thing(thing))
  here = Object.all.filter(object => timeline.site_of(object) == site and notebook.can_find(object))
  objects = here.map(object => Item.object(object))
  prove every object: Object {
    here.has(object) == is_listed(:object(object), site, timeline, notebook)
  }

  prove every object: Object { objects.has(:object(object)) == here.has(object) }
  prove every item: Item {
    things.has(item) == (item is :thing(_) and is_listed(item, site, timeline, notebook))
  }

  things + objects
}

// Chooses `keeping` if it's in the list, or else the top of the list.
pub fn Visit.new(
  site: Site,
  timeline: Timeline,
  notebook: Notebook,
  keeping: Item? = none,
) -> Visit {
  claim result.site == site and has_fair_choice(result, timeline, notebook)
  claim if keeping is some(item) and is_listed(item, site, timeline, notebook) {
    result.chosen == item
  }

  listed = items(site, timeline, notebook)
  if keeping is some(item) and listed.has(item) { return Visit { site, chosen: item } }
  Visit { site, chosen: listed.first() }
}
