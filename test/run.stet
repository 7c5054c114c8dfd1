// Plays a whole patrol in the built program, PROGRAM, on a terminal of its own. The keys give away
// the best solution.
import exec
import net
import settings
import tasks
import extra/tui

// Each turn has the keys to type, and something that the screen has to show afterward.
const turns: List<(Text, Text)> = [
  ("", "careless with their luggage"),
  ("\r\r\r", "ball-race wheels"),
  // The mill: trace the spinner, and seize it.
  ("\x7fLL2\r\r1j\r", "You confiscate a fidget spinner"),
  // The chapel: borrow the sketchbook and the fiddle.
  ("\r\x7fHKH\rj\r\r3k\r", "You take a fiddle"),
  // The market: borrow the toy coach.
  ("\r\x7fLLLL2\rk\r", "You take a toy coach"),
  // The apothecary: trace the torch, seize it, and borrow the sapling.
  ("\r\x7fLL3\r\r2k\r\r3k\r", "You take a mulberry sapling"),
  // The inn: trace the skate through the dances, swap it for the fiddle, and borrow the rest.
  ("\r\x7fHJL4\r\r3k\r\r1k\r\r2k\r\r3sjjjjjjj\r", "You leave a fiddle"),
  // The weavers: trace the book, and swap it for the sapling.
  ("\r\x7fHH4\r\r3k\r\rsk\r", "You leave a mulberry sapling"),
  // Deliver the flask, the grease, the sketchbook and the toy coach.
  ("\r\x7fLKL2\rsjjjjjj\r", "✓  evening lessons"),
  ("\r\x7fHHHHHJL1\rsjjjjj\r", "✓  fine milling"),
  ("\r\x7fHH\rsjjjj\r", "✓♥ the stone bridge"),
  ("\r2sjjjjjjj\r", "Seized 4/4  Kept 5/5  Disruption 7"),
  ("r\r", "NOTHING TO DECLARE"),
]

// Plays the program's output on `screen`, which is a terminal emulator, until that shows `text`.
fn wait_for(terminal: net.Conn, edit screen: tui.Pane, text: Str) {
  while not screen.frame(0).text().contains(text) {
    output = tasks.limit_waits(10s, () => terminal.next()) catch _ { none }
    _ = screen.push(output else panic("it didn't show {text}, but {screen.frame(0).text()}"))
  }
}

fn main() {
  program = settings.program("PROGRAM") else panic("PROGRAM isn't set")
  options = exec.Start {
    input: :terminal,
    output: :terminal,
    rows: 24,
    columns: 80,
    input_permit: exec.any_input(),
  }

  :started(child) = exec.start(program, options) else panic("it didn't start")
  terminal = Exec.stream(child, :input) else panic("it has no terminal")
  var screen = tui.Pane.new(80, 24, 0)
  for (keys, expected) in turns {
    terminal.add(keys.bytes)
    wait_for(terminal, edit screen, expected)
  }

  terminal.add("q".bytes)

  // Read to the end, since it can't end while the terminal's buffer is full.
  while tasks.limit_waits(10s, () => terminal.next()) is not none {}
  if not exec.wait_for_end(child) is :exited(0) { panic("it didn't end cleanly") }
}
