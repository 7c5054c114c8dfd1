// The screen for a visit to a workshop: a list of what's there, and an account of one item.
import extra/tui { Frame }
import /src/app { App, Visit }
import /src/story/people
import ./dossier
import ./paint { run }
import ./scene { Scene }

pub fn draw(edit frame: Frame, app: App, visit: Visit, beat: Int) {
  site = visit.site
  keeper = people.keeper(site)
  Scene { timeline: app.timeline, era: site.era, beat }.draw_place(edit frame, site.place, 7, 1)
  paint.centered(edit frame, 14, 8, "{site.place.title}, {site.era.year}", paint.strong)
  paint.centered(edit frame, 14, 9, keeper, paint.faint)

  things = app.notebook.things_at(site)
  paint.list(edit frame, 11, things.map(thing => dossier.list_label(app, thing)), visit.row)
  thing = things.get(visit.row) else {
    paint.detail(edit frame, [[run("{keeper} has nothing to show you but the weather.")]])
    return paint.key_help(edit frame, [("1-4", "era"), ("Esc", "street")])
  }

  var lines = dossier.describe(app, thing)
  if app.notebook.has_asked(thing) {
    lines += dossier.testimony(app, thing)
  } else {
    question = if not app.timeline.stands(thing) {
      "What would it have taken?"
    } else if thing.kind is :skill | :invention {
      "Who taught you?"
    } else {
      "How did that come about?"
    }

    lines.push([])
    lines.push([run("Enter ", paint.key), run("“{question}”")])
  }

  paint.detail(edit frame, lines)
  paint.key_help(edit frame, [("↑↓", "choose"), ("1-4", "era"), ("Esc", "street")])
}
