import /src/player { Deed }
import /src/reader { detail_on, expect_list, says, screen_after, screen_of }
import /src/town { Site }
import /test/routes { to_the_sketchbook, trace_the_spinner }

// Takes the sketchbook from the chapel in 1420, and goes into the wheelyard.
const fetch_the_sketchbook = to_the_sketchbook + "\r\r\x1bLJH\r"

// What the satchel should say of an object, to an officer who's here or else in the street.
fn expected_offer(app: App, object: Object, workshop: Site?) -> Text {
  if app.patrol.timeline.site_of(object) is some(site) { return "You left it at {site}." }
  here = workshop else return "Step into a workshop"
  if here == object.home() { return "Enter Put it back" }
  if object.is_contraband { return "Evidence can only be put back" }
  if here.era.year < object.era.year {
    "It hasn't been made yet"
  } else {
    "Enter Leave it at {here}"
  }
}

test "the satchel lists what has been moved, and Enter does what it offers" (
  deeds: List<Deed>,
  workshop: Site?,
) {
  var app = player.game_after(deeds)
  player.go_outside(edit app)
  if workshop is some(site) { player.go_into(edit app, site) }
  app.obey(:satchel)

  objects = Object.all.filter(object => app.patrol.timeline.site_of(object) != object.home())
  rows = objects.map(
    object => "{if app.patrol.timeline.is_carried(object) { "◆" } else { "→" }}  {object.title}"
  )
  expect screen_of(app).contains("A sandwich") == objects.is_empty()
  for row, object in objects {
    screen = screen_of(app)
    expect_list(screen, 4, rows, row)
    offer = expected_offer(app, object, workshop)
    expect detail_on(screen)[0].equals_no_case_ascii(object.title)
      and says(detail_on(screen), offer)

    pressed = player.if_pressed(app, [:act])
    if offer.starts_with("Enter") {
      expect pressed.patrol.timeline.site_of(object) == workshop
    } else {
      expect pressed == app
    }

    player.step_down(edit app)
  }
}

test "contraband can't be left anywhere else" {
  screen = screen_after(trace_the_spinner + "j\r\r2s\r")
  expect screen.contains("Evidence can only be put back") and screen.contains("Seized 1/4")
}

test "an honest object can be left in a workshop, and the satchel remembers where" {
  screen = screen_after(fetch_the_sketchbook + "s\r")
  expect screen.contains("✓  the treadwheel") and screen.contains("✓♥ the spire")
  expect screen_after(fetch_the_sketchbook + "s\rs").contains("left it at the Wheelyard in 1420")
}

test "an object left too late does nothing, and one can't be left in the street" {
  expect screen_after(fetch_the_sketchbook + "2s\r").contains("Nothing changes.")
  expect screen_after(fetch_the_sketchbook + "\x1bs\r").contains("Step into a workshop")
}
