// Reads the screen for tests, as a player would.
import extra/term_ui as ui
import ./app { App }
import ./history { Whereabouts }
import ./model
import ./town { Era, Thing, wishes }
import ./view

// Returns what the smallest terminal shows.
pub fn screen_of(take app: App) -> Text {
  var session = ui.Session.new((80, 24))
  session.render((edit provider) => with ui.View = edit provider { view.show(edit app) }).text()
}

// Returns the part of each line that's in these columns, and leaves out those that are blank.
pub fn columns_of(lines: [Str], left: Size, right: Size) -> List<Text> {
  lines
    .map(line => {
      var part = ""
      for column, char in line.char_list() {
        if left <= column < right { part.push_char(char) }
      }

      copy part.trim_end()
    })
    .filter(part => not part.is_empty())
}

// The rows of a workshop's list, with their marks.
pub fn list_on(screen: Str) -> List<Text> { columns_of(screen.lines()[11..23], 0, 29) }

// The lines on the right side, beginning with the heading.
pub fn detail_on(screen: Str) -> List<Text> { columns_of(screen.lines()[2..23], 32, 80) }

// Whether the lines have this text, however it's wrapped.
pub fn says(lines: [Text], text: Str) -> Bool {
  lines.join("").replace(" ", "").contains(text.replace(" ", ""))
}

// A thing's title, after the marks that README.md gives it in the model's history.
pub fn marked(thing: Thing, whereabouts: Whereabouts) -> Text {
  mark = if not model.survives(thing, whereabouts) {
    "✗"
  } else if thing.due is none {
    "✓"
  } else {
    "!"
  }

  "{mark}{if wishes.has(thing) { "♥" } else { " " }} {thing.title}"
}

// Expects the lines to have just these things, whole, in a column under each era's heading.
pub fn expect_by_era(lines: [Str], things: [Thing], whereabouts: Whereabouts) {
  var shown = 0
  for index, year in [1530, 1640, 1750] {
    column = columns_of(lines, 1 + 26 * index, 27 + 26 * index)
    expect column[0].starts_with("by {year} ")
    expect column[1..] == things
      .filter(thing => year - 110 < thing.year <= year)
      .map(thing => marked(thing, whereabouts))
    shown += column.size - 1
  }

  expect shown == things.size
}
