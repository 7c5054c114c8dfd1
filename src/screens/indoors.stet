// The screen for a visit to a workshop: a list of what's there, and an account of one item.
import extra/tui { Frame }
import /src/app { App }
import /src/story/people
import /src/town { Thing }
import /src/workshop { Visit }
import ./dossier
import ./paint { Paragraph, run }
import ./scene { Scene }

pub fn draw(edit frame: Frame, app: App, visit: Visit, beat: Int) {
  proved require app.visit == visit

  site = visit.site
  keeper = people.keeper(site)
  Scene { timeline: app.patrol.timeline, era: site.era, beat }.draw_place(
    edit frame,
    site.place,
    7,
    1,
  )
  paint.centered(edit frame, 14, 8, "{site.place.title}, {site.era.year}", paint.strong)
  paint.centered(edit frame, 14, 9, keeper, paint.faint)

  if app.chosen_row(visit) is some(row) {
    paint.list(edit frame, 11, app.items_at(site).map(item => dossier.item_label(app, item)), row)
  }

  paint.detail(edit frame, match visit.chosen {
    some(:thing(thing)) => interview(app, thing)
    some(:object(object)) => dossier.describe_object(app, object)
      + paint.prompt(if object.is_contraband { "Confiscate it" } else { "Take it" })
    none => [[run("{keeper} has nothing to show you but the weather.")]]
  })

  paint.key_help(edit frame, [
    ("↑↓", "choose"),
    ("1-4", "era"),
    ("s", "leave something"),
    ("n", "notebook"),
    ("Esc", "street"),
  ])
}

fn interview(app: App, thing: Thing) -> List<Paragraph> {
  if app.notebook.has_asked(thing) {
    return dossier.describe(app, thing) + dossier.testimony(app, thing)
  }

  question = if not app.patrol.timeline.stands(thing) {
    "What would it have taken?"
  } else if thing.kind is :skill | :invention {
    "Who taught you?"
  } else {
    "How did that come about?"
  }

  dossier.describe(app, thing) + paint.prompt("“{question}”")
}
