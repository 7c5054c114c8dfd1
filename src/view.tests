// The window, the header, and what's true of every screen. A Session runs the view with no
// terminal.
import /test/routes { to_the_sketchbook }
import ./app { Command }
import ./notebook
import ./player { Deed }
import ./reader { officer_on, screen_of_size, type_into }
import ./town { Object, Petition, Thing }

test "a large terminal has the page in its middle, and a small one is asked to grow" {
  expect officer_on(screen_of_size((100, 40), "")).0 == 18
  expect screen_of_size(each((79, 24), (80, 23)), "").contains("Needs 80x24")
}

test "a window that's too small neither takes an object nor gives up the patrol" {
  var app = App.new(), session = ui.Session.new((80, 24))
  before = type_into(edit session, edit app, "\r" + to_the_sketchbook)
  expect before.contains("Take it")
  session.resize((79, 24))
  expect type_into(edit session, edit app, each("\r\r", "qy")).contains("Needs 80x24")
  expect not session.has_quit()
  session.resize((80, 24))
  expect type_into(edit session, edit app, "") == before
}

const some_keys = "\r hjklHJKL1234usnrpxqy?"

test "a key reaches the game just if the game can be seen, however the window is resized" (
  deeds: List<Deed>,
  turns: List<(u8, u8, u8)>,
) {
  var app = player.game_after(deeds), session = ui.Session.new((80, 24))
  var expected = copy app
  for (width, height, choice) in turns {
    if app.has_quit { return }  // The program has ended.
    (columns, rows) = (Int(width), Int(height) % 60)
    key = some_keys[choice % some_keys.size]
    has_room = columns >= 80 and rows >= 24
    if has_room {
      pressed: tui.Key = if key == '\r' { :enter } else { :char(Char(key)) }
      expected.obey(keys.command(pressed, :plain) else panic("each of these means something"))
    }

    session.resize((columns, rows))
    screen = type_into(edit session, edit app, "{Char(key)}")
    expect app == expected and session.has_quit() == expected.has_quit
    expect app.has_quit or screen.contains("OVERSOON") == has_room
  }
}

test "every screen says when the game isn't saved, and that hides nothing" {
  var app = player.starting(each(Petition.all))
  player.finish_with(edit app, player.best_loans(app.petition))
  var session = ui.Session.new((80, 24))

  // The verdict, the other pages, a workshop, its changes, a report that can't be filed, the
  // street, an undo, and nothing to undo
  for typed in ["", "?", "n", "s", "r", "p", "x", "pp", "k\r", "r", "r\x7f", "u", "pxypu"] {
    app.note_save(true)
    saved = type_into(edit session, edit app, typed)
    app.note_save(false)
    unsaved = type_into(edit session, edit app, "")
    expect not saved.contains("Not saved") and unsaved.lines()[..23] == saved.lines()[..23]
    expect unsaved.lines()[23].strip_suffix("  Not saved")?.trim_end() == saved.lines()[23]
  }

  session.resize((40, 10))
  expect type_into(edit session, edit app, "").contains("Not saved")
}

test "every screen can be drawn, whatever is pressed" (is_informed: Bool, commands: List<Command>) {
  var app = App.new()
  if is_informed { player.follow_every_lead(edit app) }
  for beat, command in commands {
    app.obey(command)
    expect page(app, beat).text().contains("OVERSOON")
  }
}

test "no screen names contraband before an answer has, whatever is done" (deeds: List<Deed>) {
  var app = App.new()
  for deed in deeds {
    player.carry_out(edit app, deed)
    named = Thing.all.filter(thing => app.notebook.has_asked(thing)).flat_map(notebook.causes_of)
    secrets = Object.all.filter(
      object => object.is_contraband and not named.has(:object(object, object.home()))
    )
    for shown in [
      app,
      player.if_pressed(app, [:back]),
      player.if_pressed(app, [:report]),
      player.if_pressed(app, [:satchel]),
      player.if_pressed(app, [:notebook]),
    ] {
      screen = page(shown, 0).text().lower_ascii()
      expect not secrets.any(object => screen.contains(object.title.lower_ascii()))
    }
  }
}

test "the header picks out the era that the officer is in" {
  era = each(Era.all)
  app = player.if_pressed(App.new(), [:back, :travel(era)])
  picked = page(app, 0).runs()[0].filter(run => run.style.reverse)
  expect picked.map(run => run.text) == [" {era.year} "]
}
