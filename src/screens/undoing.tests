// Undoing, as the screens show it.
import /src/app { App, Command }
import /src/player
import /src/reader { columns_of, has_counts, list_on, screen_after, screen_of }
import /src/town { Object, Petition, Site }
import /test/routes { to_the_sketchbook }

// Returns the rows on the page of changes, a column at a time.
fn changes_on(app: App) -> List<Text> {
  lines = screen_of(app).lines()
  [1, 27, 53].flat_map(left => columns_of(lines[5..23], left, left + 26))
}

fn lists(take app: App, site: Site, title: Str) -> Bool {
  player.go_into(edit app, site)
  list_on(screen_of(app)).any(row => row.ends_with(title))
}

fn satchel(app: App) -> List<Object> {
  Object.all.filter(object => app.patrol.timeline.is_carried(object))
}

fn expect_nothing_to_undo(edit app: App) {
  before = app.patrol.timeline
  app.obey(:undo)
  expect screen_of(app).contains("Nothing to undo") and app.patrol.timeline == before
}

test "there's nothing to undo at first" {
  var app = App.new()
  app.obey(:act)
  expect_nothing_to_undo(edit app)
  expect has_counts(app, "Seized 0/4  Kept 5/5  Disruption 0")
}

test "undoing a take returns the object, and all that went with it" {
  var app = App.new()
  player.pick_up(edit app, :sketchbook)
  app.obey(:undo)
  expect screen_of(app).contains("You undo taking a mason's sketchbook at the Chapel in 1420.")
  expect changes_on(app) == ["✓♥ the spire", "✓  bell ringing", "✓  the town clock"]
  expect has_counts(app, "Kept 5/5  Disruption 0") and satchel(app).is_empty()
  expect lists(app, Site { place: :chapel, era: :medieval }, "a mason's sketchbook")
  expect_nothing_to_undo(edit app)
}

test "a leave is undone and then its take, and the notebook forgets nothing" {
  var app = App.new()
  player.lend(edit app, [(:sketchbook, :yard, :medieval)])
  expect has_counts(app, "Kept 5/5  Disruption 1")
  app.obey(:undo)
  expect changes_on(app)
    == ["✗  the treadwheel", "✗♥ the spire", "✗  bell ringing", "✗  the town clock"]
  expect has_counts(app, "Kept 4/5  Disruption 3") and satchel(app) == [Object.sketchbook]
  app.obey(:undo)
  expect has_counts(app, "Disruption 0")
  expect lists(app, Site { place: :chapel, era: :medieval }, "a mason's sketchbook")
  app.obey(:notebook)
  expect screen_of(app).contains("✗  the treadwheel")
}

test "confiscating is undone from another door, and the contraband stays traced" {
  var app = App.new()
  player.fetch(edit app, :spinner)
  expect has_counts(app, "Seized 1/4  Kept 3/5  Disruption 10")
  player.go_into(edit app, Site { place: :inn, era: :medieval })
  player.press(edit app, [:back, :undo])
  expect changes_on(app).size == 13 and not changes_on(app).any(row => row.starts_with("✗"))
  expect has_counts(app, "Seized 0/4  Kept 5/5  Disruption 0")
  expect lists(app, Site { place: :mill, era: :medieval }, "a fidget spinner")
}

test "an undo waits until the notebook, the satchel or the report is closed" {
  var app = App.new()
  player.pick_up(edit app, :sketchbook)
  app.obey(each(Command.notebook, Command.satchel, Command.report))
  before = screen_of(app)
  app.obey(:undo)
  expect screen_of(app) == before and has_counts(app, "Disruption 3")
  player.press(edit app, [:back, :undo])
  expect has_counts(app, "Disruption 0")
}

test "an undo after filing keeps the best report, and the petitions open" {
  var app = App.new()
  player.finish_with(edit app, player.best_loans(:town).sorted_by(loan => loan.0 is :fiddle))
  expect app.page == :verdict and has_counts(app, "Disruption 7")
  player.press(edit app, [:back, :undo])
  expect satchel(app).has(:fiddle) and has_counts(app, "Kept 4/5  Disruption 9")
  expect changes_on(app) == ["✗  the Saturday dances", "✗♥ Nan and Will's wedding"]
  app.obey(:petitions)
  expect screen_of(app).contains("Best 7,") and not screen_of(app).contains("locked")
}

test "taking up another petition forgets the moves, and coming back doesn't recall them" {
  var app = App.new()
  player.finish_with(edit app, player.best_loans(:town))
  player.pick_up(edit app, :handbell)
  for petition in [Petition.ringers, :town] {
    player.take_up(edit app, petition)
    app.obey(:act)
    expect_nothing_to_undo(edit app)
  }

  expect satchel(app).has(:handbell)
}

test "with no move left, u says so on the bottom row, and the next key works as usual" {
  // the street, a workshop and the page of changes
  typed = each("", "\r", to_the_sketchbook + "\ru")
  (before, screen) = (screen_after(typed), screen_after(typed + "u"))
  expect screen.lines()[..23] == before.lines()[..23] and screen.lines()[23] == " Nothing to undo"
  next = each("l", "\r", "\x7f", "n")
  expect screen_after(typed + "u" + next) == screen_after(typed + next)
}
