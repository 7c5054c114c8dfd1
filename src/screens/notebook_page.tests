import /src/app { Command }
import /src/notebook
import /src/player { Deed }
import /src/reader {
  detail_on, expect_account, expect_effects, expect_list, screen_after, screen_of, thing_row,
}
import /src/story { chronicle }
import /src/town { Era, Object, Petition, Place, Site }

fn well_informed(petition: Petition) -> App {
  var app = player.starting(petition)
  for era in Era.all {
    for place in Place.all { player.go_into(edit app, Site { place, era }) }
  }

  player.follow_every_lead(edit app)
  app
}

test "asking around brings up everything in the chronicle" {
  expect well_informed(:town).notebook.things() == Thing.all
}

test "every cause has a key to follow it by" {
  expect Thing.all.all(thing => notebook.causes_of(thing).size <= "abcdef".size)
}

// The notebook's account is longer than the workshop's, so this covers both.
test "every account fits on the screen" (petition: Petition, moves: List<(Object, Place)>) {
  var app = well_informed(petition)
  for (object, place) in moves {
    if not app.patrol.timeline.is_carried(object) { player.pick_up(edit app, object) }
    player.leave(edit app, object, Site { place, era: object.era })
  }

  for thing in Thing.all {
    rows = paint.wrapped(account(app, thing), paint.detail_columns).size
    expect rows <= paint.detail_rows
  }
}

fn rows_of(words: Str) -> Int { paint.wrapped([[run(words)]], paint.detail_columns).size }

// How many more rows an account would need, with the longer of these in place of the one shown.
fn growth(is_first_shown: Bool, first: Str, second: Str) -> Int {
  max(rows_of(first), rows_of(second)) - rows_of(if is_first_shown { first } else { second })
}

// Several accounts have no row to spare, and only in histories that are seldom drawn.
test "every account would fit if all its longest words were shown at once" {
  app = well_informed(each(Petition.all))
  var too_long = List<Thing>()
  for entry in chronicle.entries {
    var rows = paint.wrapped(account(app, entry.thing), paint.detail_columns).size
    rows += growth(app.patrol.timeline.stands(entry.thing), entry.look, entry.absence)
    for way in entry.ways {
      is_complete = way.is_complete(app.patrol.timeline.history, app.patrol.timeline.whereabouts)
      rows += growth(is_complete, "“{way.story}”", "“{way.hint}”")
    }

    if rows > paint.detail_rows { too_long.push(entry.thing) }
  }

  expect too_long == []
}

// Expects each letter to open the cause that it's drawn beside, and Left to come back.
fn expect_letters(screen: Str, app: App) {
  for index, letter in ["a", "b", "c", "d", "e", "f"] {
    var followed = copy app
    followed.obey(:follow(index))
    line =
      detail_on(screen).first_where(row => row.starts_with("{letter} ") and row.contains(" · "))
    if line is some(cause) {
      expect followed.page is some(:notebook(reading))
        and cause.contains(" {reading.thing.title} · ")
      followed.obey(:step(:west))
    }

    expect followed == app
  }
}

test "each page of the notebook agrees with history, and its letters follow its causes" (
  petition: Petition,
  deeds: List<Deed>,
  is_informed: Bool,
) {
  var app = if is_informed { well_informed(petition) } else { player.starting(petition) }
  for deed in deeds { player.carry_out(edit app, deed) }
  player.go_outside(edit app)
  app.obey(:notebook)

  things = Thing.all.filter(thing => app.notebook.knows(thing))
  rows = things.map(thing => thing_row(app, thing))
  start = things.find(:bicycles) else panic("they're in the briefing")
  for steps in 0..things.size {
    row = (start + steps) % things.size
    screen = screen_of(app)
    expect_list(screen, 4, rows, row)
    expect_account(screen, app, things[row])
    expect_effects(detail_on(screen), app, :thing(things[row]))
    expect_letters(screen, app)
    player.step_down(edit app)
  }
}

test "the Chandlers begin with two wishes that never happened, in the notebook" {
  var app = player.starting(:chandlers)
  expect screen_of(app).contains("Kept 3/5")
  app.obey(:notebook)
  wish = each(Thing.candles, Thing.chintz)
  while app.page is some(:notebook(open)) and open.thing != wish { app.obey(:step(:south)) }
  screen = screen_of(app)
  expect screen.contains("▶ ✗♥ {wish.title}") and not screen.contains("to keep")
  expect screen.contains("♥ The Chandlers have asked for this.")
}

test "a heart doesn't push the end of a long account off the screen" {
  var app = well_informed(:lacemakers)
  player.ask(edit app, :fuller_fortune)
  app.obey(:notebook)
  lines = detail_on(screen_of(app))
  expect lines[0] == "The Fuller fortune" and lines.last() == "Leads to the hospital."
}

test "the notebook follows a cause, says who to ask, and retraces its steps" {
  expect screen_after("\r\rn").contains("a ✓ ball-race wheels")
  expect screen_after("\r\rna").contains("Ask Humility Spoke, at the Wheelyard in")
  expect screen_after("\r\rna").contains("Leads to bicycles.")
  expect screen_after("\r\rnah") == screen_after("\r\rn")
}

test "the notebook gives away nothing that hasn't been asked" {
  expect screen_after("na") == screen_after("n")
  expect not screen_after("n").contains("ball-race")
}
