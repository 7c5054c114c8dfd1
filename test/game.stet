// Runs the built program, PROGRAM, on a terminal of its own, for the scripts beside this.
import exec
import net
import settings
import tasks
import extra/tui
import ./routes

// `screen` is a terminal emulator, on which the program's output is played.
pub type Game { child: exec.Child, terminal: net.ConnId, screen: tui.Pane }

pub fn save_in(state: Path) -> Path { "{state}/nothing-to-declare/campaign.save" }

// The game saves under `state`, and has nowhere to save if that's none. It never sees the real
// home.
pub fn Game.start(state: Path?) -> Game {
  Game.run(settings.program("PROGRAM") else panic("PROGRAM isn't set"), state)
}

// Starts it as a job of a shell, which gets the terminal back at Ctrl-Z.
pub fn Game.start_from_shell(state: Path) -> Game {
  var shell = Game.run("sh -i", state)
  shell.press("\"$PROGRAM\"\r", "Petition: The Town")
  shell
}

fn Game.run(command: exec.Command, state: Path?) -> Game {
  options = exec.Start {
    input: :terminal,
    output: :terminal,
    error: :terminal,
    rows: 24,
    columns: 80,
    input_permit: exec.any_input(),
    settings: [
      exec.unset("HOME"),
      if state is some(folder) {
        exec.any_env("XDG_STATE_HOME", "{folder.display()}")
      } else {
        exec.unset("XDG_STATE_HOME")
      },
    ],
  }

  :started(child) = exec.start(command, options) else panic("it didn't start")
  terminal = Exec.stream(child, :input) else panic("it has no terminal")
  Game { child, terminal, screen: tui.Pane.new(80, 24, 0) }
}

fn Game.text(self) -> Text { @screen.frame(0).text() }

// Types the keys, and waits for the screen to show `expected`.
pub fn Game.press(edit self, keys: Str, expected: Str = "") {
  @terminal.add(keys.bytes)
  deadline = Clock.monotonic() + 30s  // The picture moves, so output alone is no sign of progress.
  while not @text().contains(expected) {
    if Clock.monotonic() > deadline { panic("it didn't show {expected}, but {@text()}") }
    output = tasks.limit_waits(10s, () => @terminal.next()) catch _ { none }
    _ = @screen.push(output else panic("it didn't show {expected}, but {@text()}"))
  }
}

// Leaves the sketchbook one Enter away.
pub fn Game.choose_the_sketchbook(edit self) {
  @press(routes.to_the_sketchbook_after_asking, "Take it")
}

pub fn Game.take_the_sketchbook(edit self) {
  @press(routes.to_the_sketchbook_after_asking + "\r", "You take a mason's sketchbook")
}

// The keys that quit depend on the page, and on whether the patrol is saved.
pub type Exit = quit(keys: Text) | ctrl_c | closed_terminal | kill

// Ends the game, and waits until it has gone.
pub fn Game.end(edit self, exit: Exit) {
  match exit {
    :quit(keys) => {
      @press(keys)
      @check_exit_code(0)
    }
    :ctrl_c => {
      @press("\x03")
      @check_exit_code(130)
    }
    :closed_terminal => {
      _ = @terminal.into_owner()
      if tasks.limit_waits(10s, () => exec.wait_for_end(@child)) is :timed_out {
        panic("it didn't end")
      }
    }
    :kill => {
      _ = tasks.sleep(2s)  // A kill may lose the last second.
      _ = exec.stop(@child, :kill, 0s)
    }
  }
}

pub fn Game.wait_for_end(edit self) -> exec.StopResult {
  // Read to the end, since it can't end while the terminal's buffer is full.
  while tasks.limit_waits(10s, () => @terminal.next()) is some(output) { _ = @screen.push(output) }
  exec.wait_for_end(@child)
}

pub fn Game.check_exit_code(edit self, code: Int) {
  if @wait_for_end() != exec.StopResult.exited(code) { panic("it didn't exit with {code}") }
}

// Expects a game that has ended to have left just this line on the terminal.
pub fn Game.check_last_line(self, line: Str) {
  // The terminal has wrapped the line, at spaces or not.
  shown = @text().replace("\n", "").replace(" ", "")
  if shown != line.replace(" ", "") { panic("it said {@text()}") }
}

pub fn Game.check_said_nothing(self) {
  if not @text().is_blank() { panic("it said {@text()}") }
}

// What the game says of a save that it won't use.
pub fn complaint(state: Path, reason: Str) -> Text {
  "can't use the save \"{save_in(state).display()}\": {reason}"
}

// Expects a start to be refused for this reason.
pub fn check_refusal(state: Path, reason: Str) {
  var game = Game.start(state)
  game.check_exit_code(1)
  game.check_last_line("declare: {complaint(state, reason)}")
}
