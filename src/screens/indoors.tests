import /src/model
import /src/player { Deed }
import /src/reader {
  detail_on, expect_account, expect_effects, expect_list, list_on, rows_at, says, screen_after,
  screen_of,
}
import /src/town { Era, Place, Site }
import /test/routes { to_the_sketchbook, trace_the_spinner }

// Goes in, and reads the screen at each row of the list.
fn expect_workshop(edit app: App, site: Site) {
  player.go_into(edit app, site)
  for thing in Thing.all.filter(candidate => candidate.site() == site) {
    expect app.notebook.knows(thing) or not model.survives(thing, app.patrol.timeline.whereabouts)
  }

  if site.place is :crossing {
    has_bridge =
      site.era is not :medieval and model.survives(:bridge, app.patrol.timeline.whereabouts)
    expect screen_of(app).contains("════") == has_bridge
  }

  rows = rows_at(app, site)
  if rows.is_empty() {
    screen = screen_of(app)
    expect list_on(screen).is_empty() and says(detail_on(screen), "nothing to show you")
  }

  for row in 0..rows.size {
    screen = screen_of(app)
    expect_list(screen, 11, rows, row)
    match app.visit?.chosen else panic("nothing is chosen") {
      :thing(thing) => {
        expect rows[row].contains(thing.title)
        expect_account(screen, app, thing)
      }
      :object(object) => {
        lines = detail_on(screen)
        expect rows[row].ends_with(object.title) and lines[0].equals_no_case_ascii(object.title)
        expect_effects(lines, app, :object(object, site))
        expect lines.last()
          == if object.is_contraband { "Enter Confiscate it" } else { "Enter Take it" }
      }
    }

    player.step_down(edit app)
  }
}

test "every workshop's list and accounts agree with history" (
  deeds: List<Deed>,
  is_informed: Bool,
) {
  var app = player.game_after(deeds)
  if is_informed { player.follow_every_lead(edit app) }
  for era in Era.all {
    for place in Place.all { expect_workshop(edit app, Site { place, era }) }
  }
}

test "a list that's too long for the screen scrolls" {
  site = Site { place: :loft, era: :georgian }
  var app = App.new()
  player.follow_every_lead(edit app)
  player.pile_goods(edit app, site)
  expect rows_at(app, site).size == 14
  expect_workshop(edit app, site)
}

test "a school that was never founded doesn't speak of a guildhall that was never built" {
  var app = player.game_after([:fetch(:spinner), :fetch(:grease)])
  player.ask(edit app, :school)
  lines = detail_on(screen_of(app))
  expect says(lines, "✗ the guildhall") and not says(lines, "The guildhall's upper room")
}

test "a yard that has the swivel crane doesn't say that it can lift nothing" {
  var app = App.new()
  for thing in [Thing.bridge, :treadwheel] { player.ask(edit app, thing) }
  screen = screen_of(app)
  expect screen.contains("!  the swivel crane")
  expect not says(detail_on(screen), "Nothing here could lift")
}

test "a workshop shows what's out of place, and its keeper says where that came from" {
  expect screen_after("\r").contains("Out of place: not due until 1885.")
  expect screen_after("\r").contains("Who taught you?")
  expect not screen_after("\r").contains("ball-race wheels")
  expect screen_after("\r\r").contains("✓ ball-race wheels · Wheelyard 1640")
}

test "an answer hints at a substitute without naming it" {
  screen = screen_after("\r\rj\x1bLL2\r\r")
  expect screen.contains("✓ a fidget spinner · Mill 1420")
  expect screen.contains("✗ a substitute · Mill 1420") and not screen.contains("handbell")
}

test "the question suits the thing, and whether it stands" {
  chapel = detail_on(screen_after("1LKH\r"))
  expect chapel[0] == "St Tarry's chapel" and chapel.last() == "Enter “How did that come about?”"
  spire = detail_on(screen_after(to_the_sketchbook + "\r\r2"))
  expect spire[0] == "The spire" and spire.last() == "Enter “What would it have taken?”"
}

test "an object's account says whether it's honest, and where it's from" {
  expect detail_on(screen_after(to_the_sketchbook))[..2]
    == ["A mason's sketchbook", "Honest goods, from the Chapel in 1420"]
  expect detail_on(screen_after(trace_the_spinner + "j"))[..2]
    == ["A fidget spinner", "Contraband, hidden at the Mill in 1420"]
}

test "the officer can change era without going outside" {
  expect screen_after("\r2").contains("The swivel crane")
}

test "contraband can't be found until it has been traced" {
  expect not screen_after("LL1\r").contains("spinner")
  expect screen_after(trace_the_spinner + "j").contains("Confiscate it")
}
