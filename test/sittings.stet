// Ends the built program, PROGRAM, in each way that a player might, and starts it again.
import file_details
import io
import tasks
import ./game { Exit, Game, check_refusal, save_in }

fn check_the_sketchbook_is_taken(state: Path) {
  var game = Game.start(state)
  game.press("", "Petition: The Town")
  game.press("\r", "Chapel, 1420 · Odo")
  game.press("", "Kept 4/5  Disruption 3")
  game.press("s", "◆  a mason's sketchbook")
  game.press("n", "Father taught me the hubs")
  game.end(:ctrl_c)
}

fn check_refused_and_untouched(state: Path, reason: Str) {
  before = io.read(save_in(state))
  check_refusal(state, reason)
  if io.read(save_in(state)) != before { panic("the save was touched") }
}

fn check_a_pipe_is_refused(state: Path) {
  io.make_folders("{state}/nothing-to-declare")
  file_details.make_pipe(save_in(state), 0x180)  // rw for its owner
  var game = Game.start(state)
  game.check_exit_code(1)
}

// Ctrl-Z comes straight after the move, or this long after it.
fn check_a_kill_after_ctrl_z(state: Path, pause: Duration?) {
  var shell = Game.start_from_shell(state)
  shell.choose_the_sketchbook()
  if pause is some(time) {
    shell.press("\r")
    _ = tasks.sleep(time)
    shell.press("\x1a", "Stopped")
  } else {
    shell.press("\r\x1a", "Stopped")
  }

  shell.press("kill -9 %1; fg; exit\r")
  _ = shell.wait_for_end()
  check_the_sketchbook_is_taken(state)
}

fn check_fg_after_ctrl_z(state: Path) {
  var shell = Game.start_from_shell(state)
  shell.take_the_sketchbook()
  shell.press("\x1a", "Stopped")
  shell.press("fg; exit\r", "You take a mason's sketchbook")
  shell.press("u", "Kept 5/5  Disruption 0")
  shell.end(:ctrl_c)
}

fn check_ctrl_c_repeated(state: Path) {
  var game = Game.start(state)
  game.press("", "Petition: The Town")
  game.choose_the_sketchbook()
  game.press("\r")
  for _ in 0..5 {
    game.press("\x03")
    _ = tasks.sleep(1ms)
  }

  _ = game.wait_for_end()
  check_the_sketchbook_is_taken(state)
}

fn main() {
  for _ in 0..10 {
    io.with_temp_folder(state => check_a_kill_after_ctrl_z(state, none))
    io.with_temp_folder(state => check_a_kill_after_ctrl_z(state, 100ms))
    io.with_temp_folder(state => check_ctrl_c_repeated(state))
  }

  io.with_temp_folder(state => check_fg_after_ctrl_z(state))
  io.with_temp_folder(state => check_a_pipe_is_refused(state))
  for exit in [Exit.ctrl_c, :closed_terminal, :kill] {
    io.with_temp_folder(state => {
      var game = Game.start(state)
      game.press("", "Petition: The Town")
      check_refused_and_untouched(state, "another copy of the game is using it")
      game.take_the_sketchbook()
      game.end(exit)
      check_the_sketchbook_is_taken(state)

      whole = io.read(save_in(state))
      io.save(save_in(state), whole[..whole.size / 2])
      check_refused_and_untouched(state, "it's damaged")
    })
  }
}
