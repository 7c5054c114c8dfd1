// Shows how history has changed.
import extra/tui { Frame }
import /src/app { App, Changes }
import /src/move { Move }
import /src/story/petitioners
import /src/town { Era, Thing }
import ./dossier
import ./paint { run }

pub fn draw(edit frame: Frame, app: App, changes: Changes) {
  Move { object, site, .. } = changes.move
  (make, making) = verbs(changes.move)
  verb = if changes.is_undo { "undo {making}" } else { "{make}" }
  frame.put(1, 2, "You {verb} {object.title} at {site}.", paint.strong)
  if changes.has_traveled {
    frame.put(
      1,
      3,
      "You've gone back to {site.era.year} to do it, since you can't change your own past.",
      paint.notice,
    )
  }

  if changes.things.is_empty() {
    frame.put(1, 4, "The years go by just as they did. Nothing changes.", paint.plain)
  } else {
    draw_by_era(edit frame, app, 4, changes.things)
  }

  paint.key_help(edit frame, [
    ("Enter", "go on"),
    ("u", "undo"),
    ("✓", "happens"),
    ("✗", "doesn't"),
    ("♥", "{petitioners.whose(app.petition)} wish"),
  ])
}

fn verbs(move: Move) -> (Str, Str) {
  if move.is_take {
    if move.object.is_contraband { ("confiscate", "confiscating") } else { ("take", "taking") }
  } else if move.site == move.object.home() {
    ("put back", "putting back")
  } else {
    ("leave", "leaving")
  }
}

// Lists the things in a column for each era. Nothing can have changed by the first.
pub fn draw_by_era(edit frame: Frame, app: App, top: Int, things: [Thing]) {
  for index, era in Era.all[1..] {
    left = 1 + 26 * index
    frame.put_row(left, top, [run("by {era.year} "), run("─".repeat(17), paint.faint)])
    for row, thing in things.filter(candidate => candidate.site().era == era) {
      frame.put_row(left, top + 1 + row, dossier.label(app, thing))
    }
  }
}
