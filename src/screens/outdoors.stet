// The screen for walking the streets.
import extra/tui { Frame, Style }
import /src/app { App }
import /src/street
import /src/town { Place }
import ./paint
import ./scene { Scene }

pub fn draw(edit frame: Frame, app: App, beat: Int) {
  Scene { timeline: app.timeline, era: app.era, beat }.draw(edit frame)
  for place in Place.all {
    (middle, row) = scene.position(street.door(place))
    style = if app.spot.place() == place { paint.selected } else { paint.plain }
    paint.centered(edit frame, middle, row - 1, " {place.title} ", style)
  }

  (column, row) = scene.position(app.spot)
  frame.put(column - 1, row, " @ ", Style { ..paint.key, reverse: true })
  paint.key_help(edit frame, [("arrows", "walk"), ("1-4", "era"), ("q", "quit")])
}
