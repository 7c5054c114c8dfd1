// Ends the built program, PROGRAM, in each way that a player might, and starts it again.
import file_details
import io
import tasks
import ./game { Game, save_in }

type Exit = ctrl_c | closed_terminal | kill

fn end(edit game: Game, exit: Exit) {
  match exit {
    :ctrl_c => {
      game.press("\x03")
      if game.wait_for_end() is not :exited(130) { panic("Ctrl-C didn't end it") }
    }
    :closed_terminal => game.close_terminal()
    :kill => {
      _ = tasks.sleep(2s)
      game.kill()
    }
  }
}

fn check_the_sketchbook_is_taken(state: Path) {
  var game = Game.start(state)
  game.press("", "Petition: The Town")
  game.press("\r", "Chapel, 1420 · Odo")
  game.press("", "Kept 4/5  Disruption 3")
  game.press("s", "◆  a mason's sketchbook")
  game.press("n", "Father taught me the hubs")
  end(edit game, :ctrl_c)
}

fn check_refusal(state: Path, reason: Str) {
  before = io.read(save_in(state))
  var game = Game.start(state)
  game.check_last_line(1, "declare: can't use the save \"{save_in(state).display()}\": {reason}")
  if io.read(save_in(state)) != before { panic("the save was touched") }
}

fn check_a_pipe_is_refused(state: Path) {
  io.make_folders("{state}/nothing-to-declare")
  file_details.make_pipe(save_in(state), 0x180)  // rw for its owner
  var game = Game.start(state)
  if game.wait_for_end() is not :exited(1) { panic("a pipe wasn't refused") }
}

// Ctrl-Z comes straight after the move, or this long after it.
fn check_a_kill_after_ctrl_z(state: Path, pause: Duration?) {
  var shell = Game.start_from_shell(state)
  shell.press("\r\r\r\x7f1LKH\rj", "Take it")
  if pause is some(time) {
    shell.press("\r")
    _ = tasks.sleep(time)
    shell.press("\x1a", "Stopped")
  } else {
    shell.press("\r\x1a", "Stopped")
  }

  shell.press("kill -9 %1; fg; exit\r")
  _ = shell.wait_for_end()
  check_the_sketchbook_is_taken(state)
}

fn check_fg_after_ctrl_z(state: Path) {
  var shell = Game.start_from_shell(state)
  shell.take_the_sketchbook()
  shell.press("\x1a", "Stopped")
  shell.press("fg; exit\r", "You take a mason's sketchbook")
  shell.press("u", "Kept 5/5  Disruption 0")
  end(edit shell, :ctrl_c)
}

fn check_ctrl_c_repeated(state: Path) {
  var game = Game.start(state)
  game.press("", "Petition: The Town")
  game.press("\r\r\r\x7f1LKH\rj", "Take it")
  game.press("\r")
  for _ in 0..5 {
    game.press("\x03")
    _ = tasks.sleep(1ms)
  }

  _ = game.wait_for_end()
  check_the_sketchbook_is_taken(state)
}

fn main() {
  for _ in 0..10 {
    io.with_temp_folder(state => check_a_kill_after_ctrl_z(state, none))
    io.with_temp_folder(state => check_a_kill_after_ctrl_z(state, 100ms))
    io.with_temp_folder(state => check_ctrl_c_repeated(state))
  }

  io.with_temp_folder(state => check_fg_after_ctrl_z(state))
  io.with_temp_folder(state => check_a_pipe_is_refused(state))
  for exit in Exit.all {
    io.with_temp_folder(state => {
      var game = Game.start(state)
      game.press("", "Petition: The Town")
      check_refusal(state, "another copy of the game is using it")
      game.take_the_sketchbook()
      end(edit game, exit)
      check_the_sketchbook_is_taken(state)

      whole = io.read(save_in(state))
      io.save(save_in(state), whole[..whole.size / 2])
      check_refusal(state, "it's damaged")
    })
  }
}
