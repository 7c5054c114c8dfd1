// The account of one thing or object: how it looks, what people say of it, and its causes.
import extra/tui { Run, Style }
import /src/app { App }
import /src/history { Cause }
import /src/notebook
import /src/story { chronicle }
import /src/story/objects
import /src/story/petitioners
import /src/town { Object, Site, Thing }
import /src/workshop { Item }
import ./paint { Paragraph, run }

// Returns a thing's title, after a mark that says whether it stands and whether it belongs.
pub fn label(app: App, thing: Thing) -> Paragraph {
  wish = run(if app.petition.wishes().has(thing) { "♥" } else { " " }, paint.bad)
  if not app.patrol.timeline.stands(thing) {
    [run("✗", paint.bad), wish, run(" {thing.title}", paint.faint)]
  } else if thing.is_out_of_place() {
    [run("!", paint.odd), wish, run(" {thing.title}", paint.odd)]
  } else {
    [run("✓", paint.good), wish, run(" {thing.title}")]
  }
}

// The label, with a question mark if the officer has yet to ask about it.
pub fn list_label(app: App, thing: Thing) -> Paragraph {
  label(app, thing) + [run(if app.notebook.has_asked(thing) { "" } else { " ?" }, paint.notice)]
}

pub fn object_label(object: Object) -> Paragraph {
  [run("◆  {object.title}", if object.is_contraband { paint.odd } else { paint.goods })]
}

pub fn item_label(app: App, item: Item) -> Paragraph {
  match item {
    :thing(thing) => list_label(app, thing)
    :object(object) => object_label(object)
  }
}

// Joins the titles as a sentence would: "a, b and c".
pub fn listed(things: [Thing]) -> Text {
  titles = things.map(thing => thing.title)
  [_, .., last] = titles else return titles.join("")
  "{titles[..titles.size - 1].join(", ")} and {last}"
}

pub fn describe_object(app: App, object: Object) -> List<Paragraph> {
  status = if object.is_contraband {
    run("Contraband, hidden at {object.home()}", paint.odd)
  } else {
    run("Honest goods, from {object.home()}", paint.goods)
  }

  lines: List<Paragraph> = [
    [run(paint.capitalized(object.title), paint.strong)],
    [status],
    [run(objects.look(object))],
  ]
  site = app.patrol.timeline.site_of(object) else return lines
  lines + known_effects(app, :object(object, site))
}

// Lists the things whose answers have named this cause.
pub fn known_effects(app: App, cause: Cause) -> List<Paragraph> {
  effects = Thing.all.filter(
    thing => app.notebook.has_asked(thing) and notebook.causes_of(thing).has(cause)
  )
  if effects.is_empty() { return [] }
  [[], [run("Leads to {listed(effects)}.", paint.faint)]]
}

pub fn describe(app: App, thing: Thing) -> List<Paragraph> {
  entry = chronicle.entry(thing)
  stands = app.patrol.timeline.stands(thing)
  date = if stands { "since {thing.year}" } else { "didn't happen in {thing.year}" }
  var lines: List<Paragraph> = [
    [run(paint.capitalized(thing.title), paint.strong)],
    [run("{paint.capitalized(thing.kind.name)}, {date}", paint.faint)],
  ]
  if thing.due is some(year) {
    lines.push([run("Out of place: not due until {year}.", paint.odd)])
  }

  if app.petition.wishes().has(thing) {
    lines.push([run("♥ {petitioners.have_asked(app.petition, thing)} this.", paint.bad)])
  }

  lines.push([run(if stands { entry.look } else { entry.absence })])
  lines
}

// Returns each set of causes, with what the craftsperson says of it. With `has_letters`, a cause
// that can be followed is marked with its key.
pub fn testimony(app: App, thing: Thing, has_letters: Bool = false) -> List<Paragraph> {
  var lines = List<Paragraph>(), position = 0
  for index, way in chronicle.entry(thing).ways {
    lines.push([run(if index == 0 { "" } else { "or" }, paint.faint)])
    is_complete = way.is_complete(app.patrol.timeline.history, app.patrol.timeline.whereabouts)
    words = if is_complete { way.story } else { way.hint }
    if not words.is_empty() {
      lines.push([
        run("“{words}”", Style { color: if is_complete { :usual } else { :yellow }, italic: true }),
      ])
    }

    for cause in way.causes {
      letter = if has_letters and cause is :thing(_) {
        "abcdef"[position..position + 1]
      } else {
        " "
      }

      lines.push([run("{letter} ", paint.key)] + cause_line(app, cause))
      position += 1
    }
  }

  lines
}

fn cause_line(app: App, cause: Cause) -> Paragraph {
  (title, site, is_odd): (Str, Site, Bool) = match cause {
    :thing(thing) => (thing.title, thing.site(), thing.is_out_of_place())
    :object(object, site) => (
      if app.notebook.can_name(object, site) { object.title } else { "a substitute" },
      site,
      object.is_contraband,
    )
  }

  remains = cause.remains(app.patrol.timeline.history, app.patrol.timeline.whereabouts)
  [
    if remains { run("✓ ", paint.good) } else { run("✗ ", paint.bad) },
    run(title, if is_odd { paint.odd } else { paint.plain }),
    run(" · {site.place.title} {site.era.year}", paint.faint),
  ]
}
