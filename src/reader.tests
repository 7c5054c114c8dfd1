// Reads the screen for tests, as a player would.
import extra/term_ui as ui
import ./app { App }
import ./history { Cause }
import ./model
import ./story { chronicle }
import ./town { Object, Site, Thing }
import ./view

// Types the keys, and returns the text on the screen afterward.
pub fn type_into(edit session: ui.Session, edit app: App, typed: Str) -> Text {
  session.send_keys(typed, uses_alt: false)
  session.render((edit provider) => with ui.View = edit provider { view.show(edit app) }).text()
}

// Dismisses the orders before it types the keys.
pub fn screen_of_size(size: (Int, Int), typed: Str) -> Text {
  var app = App.new(), session = ui.Session.new(size)
  type_into(edit session, edit app, "\r" + typed)
}

// Returns the text on the screen after these keys are typed in a new game, from the street.
pub fn screen_after(typed: Str) -> Text { screen_of_size((80, 24), typed) }

// Returns what the smallest terminal shows.
pub fn screen_of(take app: App) -> Text {
  var session = ui.Session.new((80, 24))
  type_into(edit session, edit app, "")
}

// Returns the part of each line that's in these columns, and leaves out those that are blank.
pub fn columns_of(lines: [Str], left: Size, right: Size) -> List<Text> {
  lines
    .map(line => {
      var part = ""
      for column, char in line.char_list() {
        if left <= column < right { part.push_char(char) }
      }

      copy part.trim_end()
    })
    .filter(part => not part.is_empty())
}

// Whether the header ends with these counts.
pub fn has_counts(app: App, counts: Str) -> Bool {
  screen_of(app).lines()[0].ends_with(" {counts}")
}

// Returns the officer's column and row in the street.
pub fn officer_on(screen: Str) -> (Int, Int) {
  for row, line in screen.lines() {
    if line.char_list().find('@') is some(column) { return (column, row) }
  }

  panic("the officer isn't on the screen")
}

// The rows of a workshop's list, with their marks.
pub fn list_on(screen: Str) -> List<Text> { columns_of(screen.lines()[11..23], 0, 29) }

// The lines on the right side, beginning with the heading.
pub fn detail_on(screen: Str) -> List<Text> { columns_of(screen.lines()[1..23], 32, 80) }

// Whether the lines have this text, however it's wrapped.
pub fn says(lines: [Text], text: Str) -> Bool {
  lines.join("").replace(" ", "").contains(text.replace(" ", ""))
}

// A thing's title, after the marks that README.md gives it in the model's history.
pub fn marked(app: App, thing: Thing) -> Text {
  mark = if not model.survives(thing, app.patrol.timeline.whereabouts) {
    "✗"
  } else if thing.due is none {
    "✓"
  } else {
    "!"
  }

  "{mark}{if model.wishes(app.petition).has(thing) { "♥" } else { " " }} {thing.title}"
}

// Expects the lines to have just these things, whole, in a column under each era's heading.
pub fn expect_by_era(lines: [Str], things: [Thing], app: App) {
  var shown = 0
  for index, year in [1530, 1640, 1750] {
    column = columns_of(lines, 1 + 26 * index, 27 + 26 * index)
    expect column[0].starts_with("by {year} ")
    expect column[1..]
      == things.filter(thing => year - 110 < thing.year <= year).map(thing => marked(app, thing))
    shown += column.size - 1
  }

  expect shown == things.size
}

// A thing's row in a list, which also says whether it has been asked about.
pub fn thing_row(app: App, thing: Thing) -> Text {
  marked(app, thing) + if app.notebook.has_asked(thing) { "" } else { " ?" }
}

// The rows that NOTES.md gives a workshop: its things by year, and then its objects.
pub fn rows_at(app: App, site: Site) -> List<Text> {
  things = Thing.all.filter(thing => app.notebook.knows(thing) and thing.site() == site)
  objects = Object.all.filter(
    object => app.patrol.timeline.site_of(object) == site and app.notebook.can_find(object)
  )
  things.map(thing => thing_row(app, thing)) + objects.map(object => "◆  {object.title}")
}

// Expects a list that begins on this line to show as many of the rows as there's room for, with the
// marker on the chosen one, and an arrow at each end that has more.
pub fn expect_list(screen: Str, top: Size, rows: [Text], chosen: Size) {
  lines = screen.lines()[top..23]
  marker = lines.find_where(line => line.starts_with("▶")) else panic("there's no marker")
  expect lines.count(line => line.starts_with("▶")) == 1
  first = chosen - marker
  end = first + min(rows.size, lines.size)
  expect columns_of(lines, 2, 29) == rows[first..end]
  expect columns_of(lines, 29, 30).join("")
    == "{if first > 0 { "↑" } else { "" }}{if end < rows.size { "↓" } else { "" }}"
}

// Expects the right side to describe the thing as it is in the model's history, and to give all of
// the answer about it, or none if it hasn't been asked about.
pub fn expect_account(screen: Str, app: App, thing: Thing) {
  whereabouts = app.patrol.timeline.whereabouts
  entry = chronicle.entries[Int(thing)]
  lines = detail_on(screen)
  expect lines[0].equals_no_case_ascii(thing.title)
  if model.survives(thing, whereabouts) {
    expect lines[1].ends_with(", since {thing.year}") and says(lines, entry.look)
  } else {
    expect lines[1].ends_with(", didn't happen in {thing.year}")
    expect not entry.absence.is_empty() and says(lines, entry.absence)
  }

  expect says(lines, "Out of place: not due") == (thing.due is not none)
  is_wish = model.wishes(app.petition).has(thing)
  is_old = model.survives(thing, model.as_found())
  asked = if app.petition is :town {
    "The town has asked"
  } else {
    "{app.petition.title} have asked"
  }

  expect says(lines, "♥") == is_wish and says(lines, "asked to keep") == (is_wish and is_old)
  expect says(lines, "{asked} {if is_old { "to keep" } else { "for" }} this") == is_wish

  is_asked = app.notebook.has_asked(thing)
  var causes = List<Text>()
  for index, way in entry.ways {
    is_complete = way.causes.all(cause => model.remains(cause, whereabouts))
    expect says(lines, way.story) == (is_asked and is_complete)
    expect way.hint.is_empty() or says(lines, way.hint) == (is_asked and not is_complete)
    if is_asked {
      if index > 0 { causes.push("or") }
      for cause in way.causes { causes.push(cause_row(app, cause)) }
    }
  }

  shown = lines.filter(line => line == "or" or line.contains(" · "))
  expect shown.map(line => if line == "or" { line } else { copy line[2..] }) == causes
}

fn cause_row(app: App, cause: Cause) -> Text {
  mark = if model.remains(cause, app.patrol.timeline.whereabouts) { "✓" } else { "✗" }
  (title, site): (Str, Site) = match cause {
    :thing(thing) => (thing.title, thing.site())
    :object(object, site) =>
      (if app.notebook.can_name(object, site) { object.title } else { "a substitute" }, site)
  }

  "{mark} {title} · {site.place.title} {site.era.year}"
}

pub fn in_words(things: [Thing]) -> Text {
  var words = ""
  for index, thing in things {
    if index > 0 {
      words.add(if index == things.size - 1 { " and " } else { ", " })
    }

    words.add(thing.title)
  }

  words
}

// Expects the lines to say what this cause leads to, as far as answers have told.
pub fn expect_effects(lines: [Text], app: App, cause: Cause) {
  effects = Thing.all.filter(
    thing => app.notebook.has_asked(thing)
      and chronicle.entries[Int(thing)].ways.any(way => way.causes.has(cause))
  )
  expect if effects.is_empty() {
    not says(lines, "Leads to")
  } else {
    says(lines, "Leads to {in_words(effects)}.")
  }
}
