import /src/app { Command }
import /src/model
import /src/player { Deed }
import /src/reader { columns_of, expect_by_era, screen_after, screen_of }
import /src/town { Object, Petition, Site }
import /test/routes { trace_the_spinner }

// Expects the page to list just what the model says came or went between the two.
fn expect_changes(before: App, after: App, heading: Str) {
  (was, now) = (before.patrol.timeline.whereabouts, after.patrol.timeline.whereabouts)
  changed = Thing.all.filter(thing => model.survives(thing, was) != model.survives(thing, now))
  expect changed.all(thing => after.notebook.knows(thing))
  screen = screen_of(after)
  lines = screen.lines()
  expect lines[2] == " {heading}"
  expect screen.contains("Nothing changes.") == changed.is_empty()
  if not changed.is_empty() { expect_by_era(lines[4..23], changed, after) }
}

test "taking, leaving and undoing either show all that came or went, in any history" (
  deeds: List<Deed>,
  choice: u8,
) {
  app = player.game_after(deeds)
  for object in Object.all {
    if app.patrol.timeline.site_of(object) is some(site) and app.notebook.can_find(object) {
      var moved = copy app
      player.pick_up(edit moved, object)
      verb = if object.is_contraband { "confiscate" } else { "take" }
      expect_changes(app, moved, "You {verb} {object.title} at {site}.")
      making = if object.is_contraband { "confiscating" } else { "taking" }
      expect_changes(
        moved,
        player.if_pressed(moved, [:undo]),
        "You undo {making} {object.title} at {site}.",
      )
    }

    var carrying = copy app
    player.fetch(edit carrying, object)
    sites = model.sites_that_matter(object)
    site = sites[Int(choice) % sites.size]
    var moved = copy carrying
    player.leave(edit moved, object, site)
    verb = if site == object.home() { "put back" } else { "leave" }
    expect_changes(carrying, moved, "You {verb} {object.title} at {site}.")
    making = if site == object.home() { "putting back" } else { "leaving" }
    expect_changes(
      moved,
      player.if_pressed(moved, [:undo]),
      "You undo {making} {object.title} at {site}.",
    )
  }
}

test "the page says when an undo has taken the officer back in time" {
  era = each(Era.all)
  var app = App.new()
  player.pick_up(edit app, :sketchbook)
  player.press(edit app, [:back, :travel(era), :undo])
  expect screen_of(app).lines()[3]
    == if era is :medieval {
      ""
    } else {
      " You've gone back to 1420 to do it, since you can't change your own past."
    }
}

test "the page would fit if everything after 1420 changed at once" {
  things = Thing.all.filter(thing => thing.year > 1420)
  var frame = Frame.new((paint.columns, paint.rows))
  draw(edit frame, App.new(), Changes {
    move: Move { object: :spinner, site: Object.spinner.home(), is_take: true },
    things,
  })

  expect_by_era(frame.text().lines()[4..23], things, App.new())
}

test "the key help mentions u, and says whose wish a heart is" {
  var app = player.starting(each(Petition.town, Petition.innkeepers))
  player.pick_up(edit app, :grease)
  whose = if app.petition is :town { "the town's" } else { "the Innkeepers'" }
  expect screen_of(app).lines()[23] == " Enter go on  u undo  ✓ happens  ✗ doesn't  ♥ {whose} wish"
  expect screen_of(app).contains("✗♥ the Goose Fair") == (app.petition is :innkeepers)
}

test "confiscating an object shows all that went with it" {
  screen = screen_after(trace_the_spinner + "j\r")
  expect screen.contains("You confiscate a fidget spinner at the Mill in 1420.")
  expect screen.contains("✗♥ the stone bridge") and screen.contains("✗  Sam and Bet's wedding")
  expect screen.contains("Seized 1/4  Kept 3/5")
}

test "putting contraband back brings back what it supported" {
  screen = screen_after(trace_the_spinner + "j\r\rs\r")
  expect screen.contains("You put back a fidget spinner") and screen.contains("✓♥ the stone bridge")
  expect screen.contains("Seized 0/4  Kept 5/5  Disruption 0")
}

test "the first try in README.md shows what it says" {
  take_the_handbell = "1LKH\rk\r"
  eras = " by 1530 ───────────────── by 1640 ───────────────── by 1750 ─────────────────"
  expect columns_of(screen_after(take_the_handbell).lines()[..23], 0, 80) == [
    " OVERSOON   1420   1530   1640   1750      Seized 0/4  Kept 5/5  Disruption 2",
    " You take a bronze handbell at the Chapel in 1420.",
    eras,
    " ✗  bell founding          ✗  bell ringing",
  ]

  expect columns_of(screen_after(take_the_handbell + "u").lines()[..23], 0, 80) == [
    " OVERSOON   1420   1530   1640   1750      Seized 0/4  Kept 5/5  Disruption 0",
    " You undo taking a bronze handbell at the Chapel in 1420.",
    eras,
    " ✓  bell founding          ✓  bell ringing",
  ]
}
