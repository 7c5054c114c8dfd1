// The questions that y answers: whether to quit, and whether to start a petition over.
import extra/tui { Frame }
import /src/town { Petition }
import ./paint

pub fn draw_quitting(edit frame: Frame, is_saved: Bool) {
  words = if is_saved {
    "Stop for now? The patrol is saved."
  } else {
    "Give up the patrol? It isn't saved."
  }

  draw(edit frame, words, yes: "quit", no: "stay")
}

pub fn draw_starting_over(edit frame: Frame, petition: Petition) {
  draw(
    edit frame,
    "Start {petition.title} over?",
    yes: "start over",
    no: "leave it as it is",
    remark: "Its best report and your notebook are kept.",
  )
}

fn draw(edit frame: Frame, words: Str, yes: Str, no: Str, remark: Str = "") {
  middle = paint.columns / 2
  paint.centered(edit frame, middle, 10, words, paint.strong)
  paint.centered(edit frame, middle, 12, remark, paint.faint)
  paint.key_help(edit frame, [("y", yes), ("Esc", no)])
}
