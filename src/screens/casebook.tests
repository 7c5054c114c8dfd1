import /src/notebook
import /src/player
import /src/town { Era, Object, Place, Site }

fn well_informed() -> App {
  var app = App.new()
  for era in Era.all {
    for place in Place.all { player.go_into(edit app, Site { place, era }) }
  }

  player.follow_every_lead(edit app)
  app
}

test "asking around brings up everything in the chronicle" {
  expect well_informed().notebook.things() == Thing.all
}

test "every cause has a key to follow it by" {
  expect Thing.all.all(thing => notebook.causes_of(thing).size <= "abcdef".size)
}

// The notebook's account is longer than the workshop's, so this covers both.
test "every account fits on the screen" (moves: List<(Object, Place)>) {
  var app = well_informed()
  for (object, place) in moves {
    if not app.timeline.is_carried(object) { player.pick_up(edit app, object) }
    player.leave(edit app, object, Site { place, era: object.era })
  }

  for thing in Thing.all {
    rows = paint.wrapped(account(app, thing), paint.detail_columns).size
    expect rows <= paint.detail_rows
  }
}
