import ./player
import ./town { Place }

fn lend(edit app: App, object: Object, place: Place) {
  player.pick_up(edit app, object)
  player.leave(edit app, object, Site { place, era: object.era })
}

fn solve(edit app: App) {
  player.follow_every_lead(edit app)
  for object in Object.all {
    if not app.timeline.is_carried(object) { player.pick_up(edit app, object) }
    if not object.is_contraband { player.leave(edit app, object, object.home()) }
  }

  lend(edit app, :sketchbook, :yard)
  lend(edit app, :grease, :mill)
  lend(edit app, :flask, :garden)
  lend(edit app, :toy_coach, :yard)
  lend(edit app, :fiddle, :inn)
  lend(edit app, :sapling, :loft)
}

test "whatever was done first, the job can be finished with the least disruption" (
  commands: List<Command>,
) {
  var app = App.new()
  for command in commands { app.obey(command) }
  solve(edit app)
  app.obey(:report)
  app.obey(:act)
  expect app.page == :verdict and report.disrupted(app.timeline).size == report.least_disruption
}

test "contraband can still be traced after its invention has vanished" {
  var app = App.new()
  player.ask(edit app, :hospital)
  player.ask(edit app, :surgery)
  player.ask(edit app, :distilling)
  player.pick_up(edit app, :flask)
  expect not app.timeline.stands(:balloon)
  player.follow_every_lead(edit app)
  expect app.notebook.can_find(:picture_book)
}

test "a report that has been filed is judged afresh after another change" {
  var app = App.new()
  solve(edit app)
  for command in [Command.report, :act, :back] { app.obey(command) }
  player.pick_up(edit app, :fiddle)
  for command in [Command.report, :act] { app.obey(command) }
  expect app.page == :report
}
