// Plays a whole patrol in the built program, PROGRAM, on a terminal of its own. The keys give away
// the best solution.
import io
import ./game { Game }

// Each turn has the keys to type, and something that the screen has to show afterward.
const turns: List<(Text, Text)> = [
  ("", "careless with their luggage"),
  ("\r\r\r", "ball-race wheels"),
  // The mill: trace the spinner, and seize it.
  ("\x7fLL2\r\r1j\r", "You confiscate a fidget spinner"),
  // The chapel: borrow the sketchbook and the fiddle.
  ("\r\x7fHKH\rj\r\r3k\r", "You take a fiddle"),
  // The market: borrow the toy coach.
  ("\r\x7fLLLL2\rk\r", "You take a toy coach"),
  // The apothecary: trace the torch, seize it, and borrow the sapling.
  ("\r\x7fLL3\r\r2k\r\r3k\r", "You take a mulberry sapling"),
  // The inn: trace the skate through the dances, swap it for the fiddle, and borrow the rest.
  ("\r\x7fHJL4\r\r3k\r\r1k\r\r2k\r\r3sjjjjjjj\r", "You leave a fiddle"),
  // The weavers: trace the book, and swap it for the sapling.
  ("\r\x7fHH4\r\r3k\r\rsk\r", "You leave a mulberry sapling"),
  // Deliver the flask, the grease, the sketchbook and the toy coach.
  ("\r\x7fLKL2\rsjjjjjj\r", "✓  evening lessons"),
  ("\r\x7fHHHHHJL1\rsjjjjj\r", "✓  fine milling"),
  ("\r\x7fHH\rsjjjj\r", "✓♥ the stone bridge"),
  ("\r2sjjjjjjj\r", "Seized 4/4  Kept 5/5  Disruption 7"),
  ("r\r", "NOTHING TO DECLARE"),
]

fn finished_patrol(state: Path?) -> Game {
  var game = Game.start(state)
  for (keys, expected) in turns { game.press(keys, expected) }
  game
}

fn main() {
  io.with_temp_folder(state => {
    var game = finished_patrol(state)
    game.end(:quit("q"))

    // The report has opened the other petitions, and the last one taken up stays in hand.
    game = Game.start(state)
    game.press("p", "Best 7, Nothing to Declare")
    game.press("jjj\r", "Seized 0/4  Kept 3/5  Disruption 0")
    game.end(:quit("qy"))
    game = Game.start(state)
    game.press("", "Petition: The Chandlers")
    game.end(:quit("qy"))
  })

  // Each of the patrol's 16 moves can be undone, and then no more.
  var regretful = finished_patrol(none)
  regretful.press("\x7f" + "u".repeat(16), "You undo confiscating a fidget spinner")
  regretful.press("u", "Nothing to undo")
  regretful.press("", "Seized 0/4  Kept 5/5  Disruption 0")
  regretful.end(:quit("qy"))

  var unsaved = finished_patrol(none)
  unsaved.press("", "Not saved")
  unsaved.press("q", "It isn't saved.")
  unsaved.end(:quit("y"))
}
