// The page's size, the styles, and small helpers that every screen draws with.
import extra/tui { Frame, Run, Style }

pub const columns = 80
pub const rows = 24

pub const plain = Style {}
pub const faint = Style { dim: true }
pub const strong = Style { bold: true }
pub const selected = Style { reverse: true }
pub const good = Style { color: :green }
pub const bad = Style { color: :red }
pub const odd = Style { color: :magenta, bold: true }
pub const goods = Style { color: :cyan }
pub const notice = Style { color: :yellow, bold: true }
pub const key = Style { color: :cyan, bold: true }

// A line of styled text, which is wrapped if it's too long.
pub type Paragraph = List<Run>

// Most screens have a list on the left of this column, and the selected item's detail on the right.
const divider = 30
const detail_top = 2
pub const detail_columns = columns - divider - 3
pub const detail_rows = rows - 2  // all between the header and the keys

pub fn run(text: Str, style: Style = plain) -> Run { Run { text, style } }

pub fn centered(edit frame: Frame, middle: Int, row: Int, text: Str, style: Style) {
  frame.put(middle - text.char_count() / 2, row, text, style)
}

// Lists keys along a row, each with what it does.
pub fn key_help(edit frame: Frame, keys: [(Str, Str)], row: Int = rows - 1) {
  runs = keys.flat_map(((name, action)) => [run(name, key), run(" {action}  ", faint)])
  frame.put_row(1, row, runs)
}

// Says what Enter will do.
pub fn prompt(action: Str) -> List<Paragraph> { [[], [run("Enter ", key), run(action)]] }

pub fn capitalized(title: Str) -> Text { title[..1].upper_ascii() + title[1..] }

pub fn wrapped(lines: [Paragraph], width: Size) -> List<Paragraph> {
  lines.flat_map(line => if line.all(part => part.text.is_empty()) {
    [line]
  } else {
    tui.wrap(line, width)
  })
}

pub fn paragraphs(edit frame: Frame, left: Int, top: Int, width: Size, lines: [Paragraph]) {
  for index, line in wrapped(lines, width) { frame.put_row(left, top + index, line) }
}

// The longest accounts begin a row higher, right under the header.
pub fn detail(edit frame: Frame, lines: [Paragraph]) {
  top = if wrapped(lines, detail_columns).size < detail_rows { detail_top } else { detail_top - 1 }
  for row in top..rows - 1 { frame.put(divider, row, "│", faint) }
  paragraphs(edit frame, divider + 2, top, detail_columns, lines)
}

// Draws a list from this row down, scrolled so that the chosen item shows.
pub fn list(edit frame: Frame, top: Int, items: [Paragraph], chosen: Size) {
  room = rows - 1 - top
  first = (chosen - room / 2).clamp(0, max(items.size - room, 0))
  for index in first..min(first + room, items.size) {
    row = top + index - first
    frame.put_row(2, row, items[index])
    if index == chosen { frame.put(0, row, "▶", key) }
  }

  if first > 0 { frame.put(divider - 1, top, "↑", faint) }
  if first + room < items.size { frame.put(divider - 1, rows - 2, "↓", faint) }
}
