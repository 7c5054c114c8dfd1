// A player for tests, who does everything by the game's own commands.
import ./app { App, Command, Page }
import ./model
import ./street { Direction }
import ./town { Era, Object, Petition, Place, Site, Thing }
import ./workshop { Item }

pub fn press(edit app: App, commands: [Command]) {
  for command in commands { app.obey(command) }
}

// Returns the game as it would be after these commands, and leaves this one as it is.
pub fn if_pressed(take app: App, commands: [Command]) -> App {
  press(edit app, commands)
  app
}

// The longest way back is from a question to the list of petitions, a workshop and the street.
pub fn go_outside(edit app: App) {
  press(edit app, [:back, :back, :back])
  expect app.page is none and app.visit is none
}

pub fn go_into(edit app: App, site: Site) {
  go_outside(edit app)
  door = street.door(site.place)
  if app.patrol.spot != door {
    walk_to_column(edit app, nearest_lane(app.patrol.spot.x))
    app.obey(:stride(:north))
    walk_to_column(edit app, nearest_lane(door.x))
    if door.y == street.low_street { app.obey(:stride(:south)) }
    walk_to_column(edit app, door.x)
  }

  app.obey(:travel(site.era))
  app.obey(:act)
  expect app.visit?.site == site
}

fn nearest_lane(x: Int) -> Int {
  street.lanes[if x < street.length / 2 { 0 } else { 1 }]
}

fn walk_to_column(edit app: App, x: Int) {
  direction: Direction = if x < app.patrol.spot.x { :west } else { :east }
  for _ in 0..(x - app.patrol.spot.x).abs() { app.obey(:step(direction)) }
}

fn choose(edit app: App, row: Size?) {
  for _ in 0..(row else panic("it isn't in the list")) { app.obey(:step(:south)) }
  app.obey(:act)
}

// Goes to a list's next row, and expects Up to undo that.
pub fn step_down(edit app: App) {
  before = app
  app.obey(:step(:south))
  expect if_pressed(app, [:step(:north)]) == before
}

pub fn ask(edit app: App, thing: Thing) {
  go_into(edit app, thing.site())
  choose(edit app, app.items_at(thing.site()).find(Item.thing(thing)))
}

pub fn pick_up(edit app: App, object: Object) {
  site = app.patrol.timeline.site_of(object) else panic("it's in the satchel")
  go_into(edit app, site)
  choose(edit app, app.items_at(site).find(Item.object(object)))
}

pub fn leave(edit app: App, object: Object, site: Site) {
  go_into(edit app, site)
  app.obey(:satchel)
  choose(edit app, app.patrol.timeline.displaced().find(object))
}

// Closes any page on which u does nothing, and presses it.
pub fn undo(edit app: App) {
  while app.page is some(page) and page is not :changes(_) { app.obey(:back) }
  app.obey(:undo)
}

// Opens the list of petitions, with this one chosen.
pub fn choose_petition(edit app: App, petition: Petition) {
  go_outside(edit app)
  app.obey(:petitions)
  while app.page != Page.petitions(petition) { app.obey(:step(:south)) }
}

// If the petition is locked, the officer is left looking at the list.
pub fn take_up(edit app: App, petition: Petition) {
  choose_petition(edit app, petition)
  app.obey(:act)
}

pub type Loan = (Object, Place, Era)

pub const usual_three: List<Loan> = [
  (:sketchbook, :yard, :medieval),
  (:flask, :garden, :tudor),
  (:fiddle, :inn, :stuart),
]

// Returns the loans that meet a petition with the least disruption.
pub fn best_loans(petition: Petition) -> List<Loan> {
  (coach, sapling): (Loan, Loan) = ((:toy_coach, :yard, :tudor), (:sapling, :loft, :stuart))
  (bell, grease): (Loan, Loan) = ((:handbell, :mill, :medieval), (:grease, :mill, :medieval))
  match petition {
    :town => usual_three + [grease, coach, sapling]
    :innkeepers => usual_three + [bell, coach, sapling]
    :ringers => usual_three + [coach, sapling]
    :chandlers => usual_three + [bell, (:bees, :chapel, :medieval), (:block, :loft, :stuart)]
    :lacemakers => [usual_three[0], grease, (:flask, :loft, :tudor), coach, usual_three[2], sapling]
  }
}

pub fn lend(edit app: App, loans: [Loan]) {
  for (object, place, era) in loans { carry_out(edit app, :dump(object, Site { place, era })) }
}

pub fn file_report(edit app: App) { press(edit app, [:back, :report, :act]) }

// Seizes all the contraband, and has just these goods away from home.
pub fn arrange(edit app: App, loans: [Loan]) {
  for object in Object.all {
    if object.is_contraband {
      fetch(edit app, object)
    } else if app.patrol.timeline.site_of(object) != object.home() {
      carry_out(edit app, :dump(object, object.home()))
    }
  }

  lend(edit app, loans)
}

pub fn finish_with(edit app: App, loans: [Loan]) {
  arrange(edit app, loans)
  file_report(edit app)
}

// Returns a game in which this petition has just been taken up, at its orders.
pub fn starting(petition: Petition) -> App {
  var app = App.new()
  if petition is not :town {
    finish_with(edit app, best_loans(:town))
    take_up(edit app, petition)
  }

  app
}

// Asks about everything in the notebook, until no answer brings up anything new.
pub fn follow_every_lead(edit app: App) {
  while leads(app).first() is some(lead) { ask(edit app, lead) }
}

// Something for the player to do. Commands drawn by themselves seldom get as far as an object.
pub type Deed =
  | press(Command)
  | visit(Site)
  | ask_a_lead(choice: u8)
  | fetch(Object)
  | place(Object, choice: u8)  // at one of the sites where it matters
  | dump(Object, Site)         // If that's refused, it stays in the satchel.
  | undo

pub fn carry_out(edit app: App, deed: Deed) {
  match deed {
    :press(command) => app.obey(command)
    :visit(site) => go_into(edit app, site)
    :ask_a_lead(choice) => {
      open = leads(app)
      if not open.is_empty() { ask(edit app, open[Int(choice) % open.size]) }
    }
    :fetch(object) => fetch(edit app, object)
    :place(object, choice) => {
      sites = model.sites_that_matter(object)
      carry_out(edit app, :dump(object, sites[Int(choice) % sites.size]))
    }
    :dump(object, site) => {
      fetch(edit app, object)
      leave(edit app, object, site)
    }
    :undo => undo(edit app)
  }
}

// Gets an object into the satchel, asking around first if it has yet to be traced.
pub fn fetch(edit app: App, object: Object) {
  while not app.notebook.can_find(object) {
    ask(edit app, leads(app).last() else panic("the trail has gone cold"))
  }

  if not app.patrol.timeline.is_carried(object) { pick_up(edit app, object) }
}

pub fn leads(app: App) -> List<Thing> {
  app.notebook.things().filter(thing => not app.notebook.has_asked(thing))
}

pub fn game_after(deeds: [Deed]) -> App {
  var app = App.new()
  for deed in deeds { carry_out(edit app, deed) }
  app
}

// Leaves all the honest goods in one workshop, or as many as may be left there.
pub fn pile_goods(edit app: App, site: Site) {
  for object in Object.all {
    if not object.is_contraband { carry_out(edit app, :dump(object, site)) }
  }
}
