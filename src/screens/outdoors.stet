// The screen for walking the streets.
import extra/tui { Frame, Style }
import /src/app { App }
import /src/story/people
import /src/street
import /src/town { Place, Site }
import ./dossier
import ./paint { run }
import ./scene { Scene }

// The caption has two columns of three. A third would be too narrow for most titles.
const caption_items = 6

pub fn draw(edit frame: Frame, app: App, beat: Int) {
  Scene { timeline: app.patrol.timeline, era: app.patrol.era, beat }.draw(edit frame)
  for place in Place.all {
    (middle, row) = scene.position(street.door(place))
    style = if app.patrol.spot.place() == place { paint.selected } else { paint.plain }
    paint.centered(edit frame, middle, row - 1, " {place.title} ", style)
    draw_lead(
      edit frame,
      app,
      Site { place, era: app.patrol.era },
      middle + (place.title.size + 3) / 2,
      row - 1,
    )
  }

  (column, row) = scene.position(app.patrol.spot)
  frame.put(column - 1, row, " @ ", Style { ..paint.key, reverse: true })
  draw_caption(edit frame, app)
  paint.key_help(
    edit frame,
    [("arrows", "walk"), ("Enter", "inspect"), ("1-4", "era")],
    paint.rows - 2,
  )
  paint.key_help(edit frame, [
    ("s", "satchel"),
    ("n", "notebook"),
    ("r", "report"),
    ("p", "petitions"),
    ("?", "help"),
  ])
}

// Marks a place that has traced contraband, or something that the officer has yet to ask about.
fn draw_lead(edit frame: Frame, app: App, site: Site, column: Int, row: Int) {
  items = app.items_at(site)
  if items.any(item => item is :object(object) and object.is_contraband) {
    frame.put(column, row, "◆", paint.odd)
  } else if items.any(item => item is :thing(thing) and not app.notebook.has_asked(thing)) {
    frame.put(column, row, "?", paint.notice)
  }
}

// Says where the officer is, and what the notebook has on that place.
fn draw_caption(edit frame: Frame, app: App) {
  site = app.site() else return frame.put(1, 18, "A lane, in {app.patrol.era.year}.", paint.faint)
  frame.put_row(1, 18, [
    run("{site.place.title}, {site.era.year}", paint.strong),
    run(" · {people.keeper(site)}", paint.faint),
  ])

  items = app.items_at(site)
  for index, item in items.first_items(caption_items) {
    frame.put_row(1 + 30 * (index / 3), 19 + index % 3, dossier.item_label(app, item))
  }

  if items.size > caption_items {
    frame.put(61, 21, "and {items.size - caption_items} more inside", paint.faint)
  }
}
