// The paperwork: the officer's orders, the report, and the verdict on it.
import extra/tui { Frame }
import /src/app { App }
import /src/report
import /src/story/petitioners
import /src/town { Object, Petition }
import ./changes
import ./dossier
import ./paint { Paragraph, run }

const margin = 4
const text_columns = paint.columns - 2 * margin
const disruption_top = 9

pub fn draw_orders(edit frame: Frame, petition: Petition) {
  paint.centered(
    edit frame,
    paint.columns / 2,
    2,
    "N O T H I N G   T O   D E C L A R E   Y E T",
    paint.notice,
  )
  paint.centered(edit frame, paint.columns / 2, 3, "Petition: {petition.title}", paint.faint)
  paint.paragraphs(edit frame, margin, 5, text_columns, [
    [
      run("Officer: there are "),
      run("bicycles", paint.odd),
      run(" in Oversoon, and it is 1750. Somebody has been careless with their luggage. "),
      run("We believe that {report.contraband.size} objects were smuggled into earlier centuries."),
    ],
    [],
    with_lead(
      "Trace them. ",
      "Inspect whatever is out of place, and ask who taught whom. Nobody will show you "
        + "contraband until an answer has named it.",
    ),
    with_lead(
      "Seize them. ",
      "All that descends from an object goes with it, unless some other complete set of "
        + "causes remains. You can always put it back.",
    ),
    with_lead(
      "Mend the damage. ",
      "Borrow honest goods, and leave them where and when they'll do instead. They'll be "
        + "missed where they were, so tread lightly.",
    ),
    [],
    [run("♥ ", paint.bad), run(request(petition))],
    [],
    two_keys("arrows", "or hjkl walk, Shift strides", "1-4", "change era"),
    two_keys("Enter", "inspect, ask, take or leave", "Esc u", "go back, undo"),
    two_keys("n s r p", "notebook, satchel, report, petitions", "? q", "these orders, quit"),
  ])
  paint.key_help(edit frame, [("Enter", "patrol")])
}

fn request(petition: Petition) -> Text {
  standing = petition.wishes().filter(report.stood_as_found)
  new = petition.wishes().filter(wish => not report.stood_as_found(wish))
  to_keep = "{petitioners.ask(petition, standing)} {dossier.listed(standing)}."
  if new.is_empty() { return to_keep }
  "{to_keep} They also want {dossier.listed(new)}, which never happened."
}

// A paragraph that begins in bold.
fn with_lead(lead: Str, rest: Str) -> Paragraph { [run(lead, paint.strong), run(rest)] }

// A row of the orders' table of keys.
fn two_keys(first: Str, first_use: Str, second: Str, second_use: Str) -> Paragraph {
  [
    run(first.pad_end(8), paint.key),
    run(first_use.pad_end(39)),
    run(second.pad_end(6), paint.key),
    run(second_use),
  ]
}

pub fn draw_report(edit frame: Frame, app: App) {
  frame.put(1, 1, "Contraband", paint.strong)
  for row, object in report.contraband { frame.put_row(1, 2 + row, contraband_line(app, object)) }
  wishes = app.petition.wishes()
  frame.put(53, 1, petitioners.ask(app.petition, wishes), paint.strong)
  for row, wish in wishes { frame.put_row(53, 2 + row, dossier.label(app, wish)) }

  disrupted = report.disrupted(app.patrol.timeline)
  frame.put_row(1, disruption_top - 1, [
    run("Disruption {disrupted.size}", paint.strong),
    run(
      "  Honest things lost ✗ or new ✓. The job can be done with {app.petition.least}.",
      paint.faint,
    ),
  ])
  changes.draw_by_era(edit frame, app, disruption_top, disrupted)
  if report.is_acceptable(app.petition, app.patrol.timeline) {
    paint.key_help(edit frame, [("Enter", "file the report"), ("Esc", "close")])
  } else {
    paint.key_help(edit frame, [
      (
        "Esc",
        "close. To file this, seize everything and {petitioners.keep_or_grant(wishes)} every wish.",
      ),
    ])
  }
}

fn contraband_line(app: App, object: Object) -> Paragraph {
  if app.patrol.timeline.is_carried(object) {
    [run("✓ ", paint.good), run("{object.title}, seized")]
  } else if app.notebook.can_find(object) {
    [
      run("◆ {object.title}", paint.odd),
      run(" · {object.place.title} {object.era.year}", paint.faint),
    ]
  } else {
    [run("? not traced yet", paint.faint)]
  }
}

pub fn draw_verdict(edit frame: Frame, app: App) {
  disrupted = report.disrupted(app.patrol.timeline)
  rank = report.rank(app.petition, disrupted.size)
  border = "═".repeat(rank.title.size + 4)
  for row, line in ["╔{border}╗", "║  {rank.title.upper_ascii()}  ║", "╚{border}╝"] {
    paint.centered(edit frame, paint.columns / 2, 2 + row, line, paint.good)
  }

  lost = disrupted.filter(thing => not app.patrol.timeline.stands(thing))
  gained = disrupted.filter(thing => app.patrol.timeline.stands(thing))
  paint.paragraphs(edit frame, margin, 6, text_columns, [
    [
      run("It is 1750 in Oversoon, and for once it looks it. "),
      run(petitioners.ending(app.petition)),
    ],
    [],
    [run("The town will never miss {dossier.listed(lost)}.")],
    [],
    [run("It believes that it has always had {dossier.listed(gained)}.")],
    [],
    with_lead(
      "Disruption {disrupted.size}, where the least possible is {app.petition.least}. ",
      rank.remark,
    ),
    [],
    [
      run(
        if app.petition is :town { "The other four petitions are now open." } else { "" },
        paint.notice,
      ),
    ],
  ])
  paint.key_help(edit frame, [("Esc", "back to the patrol"), ("p", "petitions"), ("q", "quit")])
}
