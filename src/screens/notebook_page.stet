// The screen for the notebook: all that the officer knows of, with causes that can be followed.
import extra/tui { Frame }
import /src/app { App, Page, Reading }
import /src/story/people
import /src/town { Thing }
import ./dossier
import ./paint { Paragraph, run }

pub fn draw(edit frame: Frame, app: App, reading: Reading) {
  proved require app.page == Page.notebook(reading)

  labels = app.notebook.things().map(known => dossier.list_label(app, known))
  frame.put(2, 2, "Your notebook", paint.strong)
  paint.list(edit frame, 4, labels, app.reading_row(reading))

  paint.detail(edit frame, account(app, reading.thing))
  paint.key_help(edit frame, [
    ("↑↓", "choose"),
    ("a-f", "follow a cause"),
    ("←", "retrace"),
    ("Esc", "close"),
  ])
}

fn account(app: App, thing: Thing) -> List<Paragraph> {
  site = thing.site()
  causes: List<Paragraph> = if app.notebook.has_asked(thing) {
    dossier.testimony(app, thing, has_letters: true)
  } else {
    [[], [run("Ask {people.keeper(site)}, at {site}.", paint.notice)]]
  }

  dossier.describe(app, thing) + causes + dossier.known_effects(app, :thing(thing))
}
