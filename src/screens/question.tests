import extra/term_ui as ui
import /src/app { App }
import /src/player
import /src/reader { screen_after, type_into }

test "q asks before it quits" {
  expect screen_after("q").contains("Stop for now? The patrol is saved.")
    and screen_after("q\x1b") == screen_after("")
}

test "q on the verdict asks first just if the patrol isn't saved" {
  is_saved = each(true, false)
  var app = App.new(), session = ui.Session.new((80, 24))
  player.finish_with(edit app, player.best_loans(:town))
  app.note_save(is_saved)
  screen = type_into(edit session, edit app, "q")
  expect session.has_quit() == is_saved
  expect is_saved or screen.contains("Give up the patrol? It isn't saved.")
}
