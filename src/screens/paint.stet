// The page's size, the styles, and small helpers that every screen draws with.
import extra/tui { Frame, Run, Style }

pub const columns = 80
pub const rows = 24

pub const plain = Style {}
pub const faint = Style { dim: true }
pub const strong = Style { bold: true }
pub const selected = Style { reverse: true }
pub const good = Style { color: :green }
pub const bad = Style { color: :red }
pub const odd = Style { color: :magenta, bold: true }
pub const notice = Style { color: :yellow, bold: true }
pub const key = Style { color: :cyan, bold: true }

pub fn run(text: Str, style: Style = plain) -> Run { Run { text, style } }

pub fn centered(edit frame: Frame, middle: Int, row: Int, text: Str, style: Style) {
  frame.put(middle - text.char_count() / 2, row, text, style)
}

// Lists keys along the bottom row, each with what it does.
pub fn key_help(edit frame: Frame, keys: [(Str, Str)]) {
  runs = keys.flat_map(((name, action)) => [run(name, key), run(" {action}  ", faint)])
  frame.put_row(1, rows - 1, runs)
}
