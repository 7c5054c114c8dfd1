// Runs copies of the real main on a simulated machine, each with its own terminal, for the tests
// beside this.
import io
import extra/tui
import server/scenarios { HostProcess, becomes_true, main_host, read_file_bytes, start_command }
import /src/app { App }
import /src/main
import /src/player
import /test/routes

pub const folder = "/state/nothing-to-declare"
pub const path = "/state/nothing-to-declare/campaign.save"

pub fn on_machine(scene: fn(), settings: [Str] = ["XDG_STATE_HOME=/state"]) {
  scenarios.run(main.main, autostart: false, settings: settings, scene)
}

pub fn saved_bytes() -> List<u8> { read_file_bytes(path) else panic("there's no save") }

// Like rm -r, this fails if the game saves into a folder that it has just emptied, so it's tried
// again.
pub fn remove(gone: Path) {
  main_host().run_function(() => {
    loop {
      io.remove_tree(gone) catch io.Error { reason: :not_empty, .. } { continue }
      break
    }
  })
}

// The Town's best report is 9, and the patrol in hand would file 7.
pub fn ready_to_file() -> App {
  var app = App.new()
  player.finish_with(edit app, player.best_loans(:innkeepers))
  player.lend(edit app, [(:handbell, :chapel, :medieval), (:grease, :mill, :medieval)])
  app
}

fn text_on(game: HostProcess, columns: tui.Dimension) -> Text {
  var pane = tui.Pane.new(columns, 24, 0)
  _ = pane.push(game.terminal_output().bytes)
  pane.frame(0).text()
}

pub fn screen(game: HostProcess) -> Text { text_on(game, 80) }

// Types the keys, and waits for the screen to show the text.
pub fn press(game: HostProcess, keys: Str, expected: Str) {
  game.type_text(keys)
  expect becomes_true(1s, () => screen(game).contains(expected))
}

pub fn start_game() -> HostProcess {
  game = start_command("", has_terminal: true)
  press(game, "", "Petition: The Town")
  game
}

// Leaves the sketchbook one Enter away.
pub fn choose_the_sketchbook(game: HostProcess) {
  press(game, routes.to_the_sketchbook_after_asking, "Take it")
}

pub fn take_the_sketchbook(game: HostProcess) {
  press(game, routes.to_the_sketchbook_after_asking + "\r", "You take a mason's sketchbook")
}

// Starts another game, and expects it to carry on from `take_the_sketchbook`.
pub fn expect_the_sketchbook_taken() {
  game = start_game()
  press(game, "\r", "Chapel, 1420 · Odo")
  expect screen(game).contains("Kept 4/5  Disruption 3") and not screen(game).contains("Not saved")
  press(game, "s", "◆  a mason's sketchbook")
  press(game, "n", "Father taught me the hubs")
}

pub type Exit = quit | ctrl_c | hangup | term | kill

pub fn begin_to_end(game: HostProcess, exit: Exit) {
  match exit {
    :quit => game.type_text("qy")
    :ctrl_c => game.type_text("\x03")
    :hangup => game.signal(:hup)
    :term => game.signal(:term)
    :kill => {
      scenarios.wait(1s)
      game.signal(:kill)
    }
  }
}

pub fn end(game: HostProcess, exit: Exit) {
  begin_to_end(game, exit)
  expect game.wait_for_exit(1s) is some(code) and (exit is not :ctrl_c or code == 130)
}

// Returns the lines that a game left on the terminal when it ended, with none of them wrapped.
pub fn last_words(game: HostProcess) -> List<Text> {
  text_on(game, 500).lines().filter(line => not line.is_blank()).map(line => "{line}")
}

// Expects the game to have left just one line, which has all of these in it.
pub fn expect_last_line(game: HostProcess, phrases: [Str]) {
  expect last_words(game) is [line] and phrases.all(phrase => line.contains(phrase))
}

pub fn expect_silent_success(game: HostProcess) {
  expect game.wait_for_exit(1s) == 0 and last_words(game).is_empty()
}

// Expects a start to end with one line that names the save and gives this reason.
pub fn expect_refusal(reason: Str, save: Str = path) {
  before = read_file_bytes(save)
  game = start_command("", has_terminal: true)
  expect game.wait_for_exit(1s) == 1 and read_file_bytes(save) == before
  expect_last_line(game, [save, reason])
  expect game.terminal_output().count("\n") == 1  // so there's no blank line either
}
