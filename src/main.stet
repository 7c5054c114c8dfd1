// Nothing to Declare Yet: runs the game on the terminal until the player quits.
import cli
import io
import screen_io { ScreenIo }
import sockets
import tasks
import terminal
import unix
import extra/term_ui as ui
import ./save_file { Latch, LockHolder }
import ./sitting { Sitting }

// Patrol one town in four centuries, and confiscate what was smuggled through time.
data Options is cli.Cli {}

// How long the program has to finish after a signal such as SIGTERM.
const time_to_stop = 5s

// A Ctrl-C that comes just as the terminal is put back would make it discard the codes that do
// that.
fn drop_repeated_keys() {
  tasks.limit_waits(25ms, () => {
    while ScreenIo.read(4096) is :bytes(_) {}
  })
}

// Takes over the terminal, runs the view until it ends, and then puts the terminal back. Also
// returns the signal that ended it, if one did.
fn run_on_screen(edit sitting: Sitting) -> (ui.Ending, unix.SignalKind?) {
  options = ui.Options { uses_mouse: false, uses_alt: false }
  terminal.full_screen(time_to_stop, screen => with ScreenIo = screen.io() {
    sitting.save()  // so that the first frame can say if there's nowhere to save
    ending = ui.run(
      edit sitting,
      options,
      (edit draft, edit provider) => with ui.View = edit provider { draft.show() },
    )

    if ending is :interrupted { drop_repeated_keys() }
    ending
  })
}

// `sockets.ignore_signals` doesn't take this signal, so it's queued and never read.
fn ignore_ctrl_z(work: fn()) { sockets.receive_signals([:tstp], _ => work()) }

// Once the terminal is back, Ctrl-C and Ctrl-Z are signals again, and no signal may cut the last
// save short. The screen catches its own, so ignoring them from before it opens leaves no gap.
fn run_and_save(edit sitting: Sitting) -> (ui.Ending, unix.SignalKind?) {
  sockets.ignore_signals([:int, :quit, :hup, :term], () => {
    outcome = run_on_screen(edit sitting)
    ignore_ctrl_z(() => sitting.save())
    if sitting.problem is some(problem) { Log.line("declare: the patrol isn't saved: {problem}") }
    outcome
  })
}

fn play() -> u8 {
  var sitting = Sitting.open() catch e { return io.report(1, "declare: {e.message}") }
  (ending, received) = run_and_save(edit sitting) catch e {
    return io.report(1, "declare: can't use the terminal: {e}")
  }

  // If a signal stopped the program, it exits by that signal once main has returned.
  if received is some(signal) { Signals.exit_with_signal(signal) }

  match ending {
    :quit => 0
    :interrupted => 130  // as a shell reports Ctrl-C
  }
}

fn main() -> u8 {
  _ = cli.read<Options>("declare") catch e { return cli.report(e) }
  with Latch = LockHolder.new() { play() }
}
