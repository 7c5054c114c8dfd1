// Keys that several tests type, both here and in src/.

// From the street in a new game, goes into the Chapel in 1420 and chooses the sketchbook.
pub const to_the_sketchbook = "1LKH\rj"

// From a new game's orders, asks about the bicycles first, so that the notebook has something to
// lose.
pub const to_the_sketchbook_after_asking = "\r\r\r\x7f" + to_the_sketchbook

// From the street in a new game, walks to the mill, asks about fine milling in 1530, and then goes
// back to 1420.
pub const trace_the_spinner = "LL2\r\r1"
