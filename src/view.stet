// Connects the game to the terminal: keys go to the App, and its screen goes in the middle.
import extra/term_ui as ui
import extra/tui { Frame }
import ./app { App }
import ./keys
import ./report
import ./screens/notebook_page
import ./screens/changes
import ./screens/indoors
import ./screens/office
import ./screens/outdoors
import ./screens/paint
import ./screens/petitions
import ./screens/question
import ./screens/satchel
import ./town { Era }

const beat_length = 200ms
const not_saved = "Not saved"

// In a window that's too small, the game takes no keys, since nobody could see what they did.
pub fn show(edit app: App) {
  ui.with_size((columns, rows) => if columns < paint.columns or rows < paint.rows {
    ui.text(
      "Needs {paint.columns}x{paint.rows}. Please enlarge the window, or press Ctrl-C to quit."
    )
    if not app.is_saved { ui.text(not_saved) }
  } else {
    play(edit app)
  })
}

fn play(edit app: App) {
  ui.intercept_keys(event => {
    :key(key, mods) = event else return false
    app.obey(keys.command(key, mods) else return false)
    if app.has_quit { ui.quit() }
    true
  })

  _ = ui.every("beat", beat_length)
  beat = ui.elapsed().ms() / beat_length.ms()
  ui.canvas(
    (edit frame) => frame.put_frame(
      (frame.columns - paint.columns) / 2,
      (frame.rows - paint.rows) / 2,
      page(app, beat),
    )
  )
}

fn page(app: App, beat: Int) -> Frame {
  var frame = Frame.new((paint.columns, paint.rows))
  draw_header(edit frame, app)
  if app.page is some(open) {
    match open {
      :changes(latest) => changes.draw(edit frame, app, latest)
      :notebook(reading) => notebook_page.draw(edit frame, app, reading)
      :satchel(row) => satchel.draw(edit frame, app, row)
      :orders => office.draw_orders(edit frame, app.petition)
      :report => office.draw_report(edit frame, app)
      :verdict => office.draw_verdict(edit frame, app)
      :petitions(chosen) => petitions.draw(edit frame, app, chosen)
      :starting_over(petition) => question.draw_starting_over(edit frame, petition)
      :quitting => question.draw_quitting(edit frame, app.is_saved)
    }
  } else if app.visit is some(visit) {
    indoors.draw(edit frame, app, visit, beat)
  } else {
    outdoors.draw(edit frame, app, beat)
  }

  if app.had_nothing_to_undo {
    frame.put(0, paint.rows - 1, " Nothing to undo".pad_end(paint.columns), paint.notice)
  }

  if not app.is_saved {
    frame.put(paint.columns - 1 - not_saved.size, paint.rows - 1, not_saved, paint.notice)
  }

  frame
}

fn draw_header(edit frame: Frame, app: App) {
  frame.put(1, 0, "OVERSOON", paint.strong)
  for index, era in Era.all {
    frame.put(
      11 + 7 * index,
      0,
      " {era.year} ",
      if era == app.patrol.era { paint.selected } else { paint.faint },
    )
  }

  seized = report.seized(app.patrol.timeline).size
  wishes = app.petition.wishes()
  kept = report.kept(app.petition, app.patrol.timeline).size
  frame.put_row(43, 0, [
    paint.run(
      "Seized {seized}/{report.contraband.size}  ",
      if seized == report.contraband.size { paint.good } else { paint.plain },
    ),
    paint.run(
      "Kept {kept}/{wishes.size}  ",
      if kept == wishes.size { paint.good } else { paint.bad },
    ),
    paint.run("Disruption {report.disrupted(app.patrol.timeline).size}"),
  ])
}
