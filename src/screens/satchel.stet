// The screen for the objects that the officer carries, or has left away from home.
import extra/tui { Frame }
import /src/app { App }
import /src/timeline { Refusal }
import /src/town { Object }
import ./dossier
import ./paint { Paragraph, run }

pub fn draw(edit frame: Frame, app: App, row: Size) {
  objects = app.patrol.timeline.displaced()
  frame.put(2, 2, "Your satchel", paint.strong)
  labels = objects.map(object => if app.patrol.timeline.is_carried(object) {
    dossier.object_label(object)
  } else {
    [run("→  {object.title}", paint.faint)]
  })

  paint.list(edit frame, 4, labels, row)
  paint.detail(
    edit frame,
    if objects.get(row) is some(object) {
      dossier.describe_object(app, object) + offer(app, object)
    } else {
      [[run("A sandwich, and nothing else to declare.")]]
    },
  )
  paint.key_help(edit frame, [("↑↓", "choose"), ("Esc", "close")])
}

// Says what Enter will do with this object, or why it won't.
fn offer(app: App, object: Object) -> List<Paragraph> {
  if app.patrol.timeline.site_of(object) is some(site) { return remark("You left it at {site}.") }
  visit = app.visit else return remark("Step into a workshop to leave it there.")
  if app.patrol.timeline.refusal_to_leave(object, visit.site) is some(refusal) {
    return remark(excuse(refusal))
  }

  paint.prompt(if visit.site == object.home() { "Put it back" } else { "Leave it at {visit.site}" })
}

fn remark(text: Str) -> List<Paragraph> { [[], [run(text, paint.notice)]] }

table excuse(refusal: Refusal) -> Str {
  :before_its_time         => "It hasn't been made yet. If you left it here, you'd have to arrest yourself."
  :not_where_it_was_seized => "Evidence can only be put back where and when it was seized."
  :not_carried             => "You don't have it with you."
}
