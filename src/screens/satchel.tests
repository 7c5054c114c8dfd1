import /src/player { Deed }
import /src/reader { detail_on, expect_list, says, screen_of }
import /src/town { Site }

// What NOTES.md has the satchel say of an object, to an officer who's here or else in the street.
fn expected_offer(app: App, object: Object, workshop: Site?) -> Text {
  if app.patrol.timeline.site_of(object) is some(site) { return "You left it at {site}." }
  here = workshop else return "Step into a workshop"
  if here == object.home() { return "Enter Put it back" }
  if object.is_contraband { return "Evidence can only be put back" }
  if here.era.year < object.era.year {
    "It hasn't been made yet"
  } else {
    "Enter Leave it at {here}"
  }
}

test "the satchel lists what has been moved, and Enter does what it offers" (
  deeds: List<Deed>,
  workshop: Site?,
) {
  var app = player.game_after(deeds)
  player.go_outside(edit app)
  if workshop is some(site) { player.go_into(edit app, site) }
  app.obey(:satchel)

  objects = Object.all.filter(object => app.patrol.timeline.site_of(object) != object.home())
  rows = objects.map(
    object => "{if app.patrol.timeline.is_carried(object) { "◆" } else { "→" }}  {object.title}"
  )
  expect screen_of(app).contains("A sandwich") == objects.is_empty()
  for row, object in objects {
    screen = screen_of(app)
    expect_list(screen, 4, rows, row)
    offer = expected_offer(app, object, workshop)
    expect detail_on(screen)[0].equals_no_case_ascii(object.title)
      and says(detail_on(screen), offer)

    pressed = player.if_pressed(app, [:act])
    if offer.starts_with("Enter") {
      expect pressed.patrol.timeline.site_of(object) == workshop
    } else {
      expect pressed == app
    }

    player.step_down(edit app)
  }
}
