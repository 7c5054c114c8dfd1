import ./history { Whereabouts }
import ./model
import ./player { Deed }

fn expect_least_can_be_reached(take app: App, petition: Petition) {
  player.take_up(edit app, petition)
  player.finish_with(edit app, player.best_loans(petition))
  (timeline, least) = (app.patrol.timeline, model.least(petition))
  expect app.page == :verdict and model.is_job_done(petition, timeline.whereabouts)
  expect model.disruption(timeline.whereabouts) == least and app.best_filed(petition) == least
  expect report.disrupted(timeline).size == petition.least
}

test "each petition can be finished with its least disruption, whatever was done in it first" (
  commands: List<Command>,
  deeds: List<Deed>,
) {
  for petition in Petition.all {
    var app = player.starting(petition)
    expect_least_can_be_reached(player.if_pressed(app, commands), petition)
    for deed in deeds { player.carry_out(edit app, deed) }
    expect_least_can_be_reached(app, petition)
  }
}

// Where the objects should be, and where they were before each move that can be undone.
data Expected { now: Whereabouts = model.as_found(), past: List<Whereabouts> = [] }

fn Expected.move(edit self, object: Object, to: Site?) {
  if @now[Int(object)] == to { return }
  @past.push(@now)
  @now[Int(object)] = to
}

fn Expected.undo(edit self) {
  if @past.pop() is some(before) { @now = before }
}

test "a patrol moves the objects that the player means to, and history follows the model" (
  deeds: List<Deed>,
) {
  var app = App.new(), expected = Expected {}
  for deed in deeds {
    is_asked_to_start_over = app.page == Page.starting_over(app.petition)
    can_undo_here = app.page is none | some(:changes(_))
    player.carry_out(edit app, deed)
    match deed {
      :fetch(object) => expected.move(object, none)
      :place(object, choice) => {
        sites = model.sites_that_matter(object)
        expected.move(object, none)
        expected.move(object, sites[Int(choice) % sites.size])
      }
      :dump(object, site) => {
        is_allowed = if object.is_contraband {
          site == object.home()
        } else {
          site.era.year >= object.era.year
        }

        expected.move(object, none)
        if is_allowed { expected.move(object, site) }
      }
      :undo => expected.undo()
      :press(:undo) if can_undo_here => expected.undo()
      // What Enter does depends on the screen, and is proved of `obey`.
      :press(:act) => for object in Object.all {
        expected.move(object, app.patrol.timeline.site_of(object))
      }
      :press(:yes) if is_asked_to_start_over => expected = Expected {}
      :press(_) | :visit(_) | :ask_a_lead(_) => {}
    }

    expect app.patrol.timeline.whereabouts == expected.now
    expect Thing.all.all(
      thing => app.patrol.timeline.stands(thing) == model.survives(thing, expected.now)
    )
  }

  while expected.past.pop() is some(before) {
    player.undo(edit app)
    expect app.patrol.timeline.whereabouts == before
  }

  expect app.patrol.timeline == Timeline.new() and app.moves.is_empty()
}

test "contraband can still be traced after its invention has vanished" {
  var app = App.new()
  player.ask(edit app, :hospital)
  player.ask(edit app, :surgery)
  player.ask(edit app, :distilling)
  player.pick_up(edit app, :flask)
  expect not app.patrol.timeline.stands(:balloon)
  player.follow_every_lead(edit app)
  expect app.notebook.can_find(:picture_book)
}

test "a report that has been filed is judged afresh after another change" {
  var app = App.new()
  player.arrange(edit app, player.best_loans(:town))
  player.press(edit app, [:report, :act, :back])
  player.pick_up(edit app, :fiddle)
  player.press(edit app, [:report, :act])
  expect app.page == :report
}

test "a page is closed by the key that opened it, or by Esc, and leaves all as it was" (
  deeds: List<Deed>,
) {
  var app = player.game_after(deeds)
  if app.page is some(:starting_over(_)) { app.obey(:back) }
  if app.page is not none { app.obey(:back) }
  app.obey(:yes)  // This only clears "Nothing to undo", as any command would.
  for opening in [Command.satchel, :notebook, :report, :orders, :petitions] {
    for closing in [opening, :back] {
      var browsing = copy app
      browsing.obey(opening)
      expect browsing.page is not none
      browsing.obey(closing)
      expect browsing == app
    }
  }
}

test "the patrol goes on after a verdict" {
  var app = App.new()
  player.arrange(edit app, player.best_loans(:town))
  player.press(edit app, [:report, :act, each(Command.act, Command.back)])
  expect app.page is none and not app.has_quit
}

test "each petition's town, place and era are as they were left, whatever is done in the others" (
  turns: List<(Petition, Deed)>,
) {
  var app = player.starting(:ringers), left = Map.of_pairs([(Petition.town, app.patrol_of(:town))])
  for (petition, deed) in turns {
    player.take_up(edit app, petition)
    expect app.petition == petition and app.page == :orders
    if left.get(petition) is some(patrol) {
      expect app.patrol == patrol
    } else {
      expect app.patrol.timeline.whereabouts == model.as_found()
      expect app.patrol.era.year == 1750
        and app.patrol.spot == street.door(:yard)
        and app.visit is none
    }

    player.carry_out(edit app, deed)
    left[petition] = app.patrol
  }
}

test "taking up a petition adds just its wishes to the notebook, unasked" {
  petition = each(Petition.all)
  var app = App.new()
  player.finish_with(edit app, player.best_loans(:town))
  before = app.notebook
  player.take_up(edit app, petition)
  for thing in Thing.all {
    expect app.notebook.knows(thing) == (before.knows(thing) or model.wishes(petition).has(thing))
    expect app.notebook.has_asked(thing) == before.has_asked(thing)
  }

  expect app.notebook.can_name(:grease, Site { place: :mill, era: :medieval })
}

test "taking up the petition in hand only shows its orders" {
  var app = App.new()
  player.ask(edit app, :bicycles)
  before = app
  player.press(edit app, [:petitions, :act])
  expect app.page == :orders
  app.obey(:act)
  expect app == before
}

test "an undo that would change the officer's own past goes back to the move's era first" (
  deeds: List<Deed>,
  object: Object,
  site: Site,
  is_inside: Bool,
) {
  var app = player.game_after(deeds)
  player.carry_out(edit app, :dump(object, object.home()))
  before = app.patrol.timeline
  player.pick_up(edit app, object)
  player.go_into(edit app, site)
  if not is_inside { app.obey(:back) }
  changes_the_past = Thing.all.any(
    thing => thing.year <= site.era.year
      and model.survives(thing, before.whereabouts)
        != model.survives(thing, app.patrol.timeline.whereabouts)
  )

  var by_hand = copy app
  if changes_the_past { by_hand.obey(:travel(object.era)) }
  era = by_hand.patrol.era
  by_hand.obey(:undo)
  app.obey(:undo)
  expect app.patrol.timeline == before
    and app.patrol.era == era
    and app.patrol.spot == street.door(site.place)
  expect (app.visit is not none) == is_inside
  expect app.visit == by_hand.visit and app.notebook == by_hand.notebook
}

test "an undo keeps what's chosen in a workshop, unless it takes that away" {
  chapel = Object.sketchbook.home()
  var app = App.new()
  player.carry_out(edit app, :dump(:bees, chapel))
  player.press(edit app, [:back, :step(:north)])
  expect app.chosen() == Item.object(:bees)
  app.obey(:undo)
  expect app.visit == Visit { site: chapel, chosen: :thing(:chapel) }

  player.press(edit app, [:back, :step(:north), :undo])
  expect app.patrol.timeline == Timeline.new() and app.chosen() == Item.object(:handbell)
}

test "u does nothing on the other pages" {
  var app = App.new()
  player.arrange(edit app, player.best_loans(:town))
  openings: List<List<Command>> = [
    [:satchel],
    [:notebook],
    [:report],
    [:orders],
    [:petitions],
    [:quit],
    [:petitions, :start_over],
    [:report, :act],
  ]

  player.press(edit app, openings[each(0..openings.size)])
  before = app
  app.obey(:undo)
  expect app == before
}

test "starting a petition over forgets the moves just if it's in hand" {
  petition = each(Petition.town, Petition.ringers)
  var app = player.starting(:ringers)
  for object in [Object.bees, :grease] { player.pick_up(edit app, object) }
  player.choose_petition(edit app, petition)
  player.press(edit app, [:start_over, :yes])
  player.undo(edit app)
  expect app.had_nothing_to_undo == (petition is :ringers)
  expect app.patrol.timeline.displaced() == if petition is :town { [Object.bees] } else { [] }
}
