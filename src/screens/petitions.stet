// The list of petitions, with each one's best report and the chosen one's wishes.
import extra/tui { Frame }
import /src/app { App }
import /src/report
import /src/town { Petition }
import ./paint { Paragraph, run }

const list_top = 4
const wishes_top = list_top + Petition.all.size + 1

pub fn draw(edit frame: Frame, app: App, chosen: Petition) {
  frame.put(2, 2, "Petitions", paint.strong)
  paint.list(edit frame, list_top, Petition.all.map(petition => label(app, petition)), Int(chosen))

  paint.paragraphs(edit frame, 2, wishes_top, paint.columns - 4, terms(app, chosen))
  offers: List<(Str, Str)> = if app.is_open(chosen) {
    [("Enter", "take it up"), ("x", "start it over")]
  } else {
    []
  }

  paint.key_help(edit frame, [("↑↓", "choose")] + offers + [("Esc", "close")])
}

fn label(app: App, petition: Petition) -> Paragraph {
  title = petition.title.pad_end(17)
  if not app.is_open(petition) { return [run("{title}locked", paint.faint)] }
  [
    run(title),
    run((if petition == app.petition { "in hand" } else { "" }).pad_end(11), paint.notice),
    if app.best_filed(petition) is some(best) {
      run("Best {best}, {report.rank(petition, best).title}", paint.good)
    } else {
      run("No report filed", paint.faint)
    },
  ]
}

fn terms(app: App, petition: Petition) -> List<Paragraph> {
  var lines: List<Paragraph> = [[run(petition.title, paint.strong)]]
  if app.is_open(petition) {
    for wish in petition.wishes() { lines.push([run("♥ ", paint.bad), run(wish.title)]) }
  } else {
    lines.push([run("This opens when you file a report for {Petition.town.title}.", paint.faint)])
  }

  lines
}
