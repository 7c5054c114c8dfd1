// A Session runs the view with no terminal.
import ./app { Command }
import ./player

// Dismisses the orders before it types the keys.
fn screen_of_size(size: (Int, Int), typed: Str) -> Text {
  var app = App.new(), session = ui.Session.new(size)
  session.send_keys("\r" + typed, uses_alt: false)
  frame = session.render((edit provider) => with ui.View = edit provider { show(edit app) })
  frame.text()
}

// Returns the text on the screen after these keys are typed.
fn screen_after(typed: Str) -> Text { screen_of_size((80, 24), typed) }

fn officer_column(screen: Str) -> Int? {
  line = try screen.lines().first_where(row => row.contains("@"))
  line.char_list().find('@')
}

test "the officer walks with arrows or letters, and strides with Shift" {
  expect officer_column(screen_after("")) == 8
  expect officer_column(screen_after(each("l", "\x1b[C"))) == 11
  expect officer_column(screen_after(each("L", "\x1b[1;2C"))) == 17
}

test "the bridge isn't there before it's built" {
  expect screen_after("2").contains("════") and not screen_after("1").contains("════")
}

test "a large terminal has the page in its middle, and a small one is asked to grow" {
  expect officer_column(screen_of_size((100, 40), "")) == 18
  expect screen_of_size(each((79, 24), (80, 23)), "").contains("Needs 80x24")
}

test "bicycles and a balloon are seen in 1750, and not before" {
  sight = each("ò^o", "▀███▀")
  expect screen_after("").contains(sight) and not screen_after("3").contains(sight)
}

test "a workshop shows what's out of place, and its keeper says where that came from" {
  expect screen_after("\r").contains("Out of place: not due until 1885.")
  expect screen_after("\r").contains("Who taught you?")
  expect not screen_after("\r").contains("ball-race wheels")
  expect screen_after("\r\r").contains("✓ ball-race wheels · Wheelyard 1640")
}

test "an answer hints at a substitute without naming it" {
  screen = screen_after("\r\rj\x1bLL2\r\r")
  expect screen.contains("✓ a fidget spinner · Mill 1420")
  expect screen.contains("✗ a substitute · Mill 1420") and not screen.contains("handbell")
}

test "the officer can change era without going outside" {
  expect screen_after("\r2").contains("The swivel crane")
}

// Walks to the mill, asks about fine milling in 1530, and then goes back to 1420.
const trace_the_spinner = "LL2\r\r1"

test "contraband can't be found until it has been traced" {
  expect not screen_after("LL1\r").contains("spinner")
  expect screen_after(trace_the_spinner + "j").contains("Confiscate it")
}

test "confiscating an object shows all that went with it" {
  screen = screen_after(trace_the_spinner + "j\r")
  expect screen.contains("You confiscate a fidget spinner at the Mill in 1420.")
  expect screen.contains("✗♥ the stone bridge") and screen.contains("✗  Sam and Bet's wedding")
  expect screen.contains("Seized 1/4  Kept 3/5")
}

test "a ferry runs where the bridge was" {
  expect screen_after(trace_the_spinner + "j\r\r\x1b4").contains("┬──────────┬")
}

test "putting contraband back brings back what it supported" {
  screen = screen_after(trace_the_spinner + "j\r\rs\r")
  expect screen.contains("You put back a fidget spinner") and screen.contains("✓♥ the stone bridge")
  expect screen.contains("Seized 0/4  Kept 5/5  Disruption 0")
}

test "contraband can't be left anywhere else" {
  screen = screen_after(trace_the_spinner + "j\r\r2s\r")
  expect screen.contains("Evidence can only be put back") and screen.contains("Seized 1/4")
}

// Takes the sketchbook from the chapel in 1420, and goes into the wheelyard.
const fetch_the_sketchbook = "1LKH\rj\r\r\x1bLJH\r"

test "an honest object can be left in a workshop, and the satchel remembers where" {
  screen = screen_after(fetch_the_sketchbook + "s\r")
  expect screen.contains("✓  the treadwheel") and screen.contains("✓♥ the spire")
  expect screen_after(fetch_the_sketchbook + "s\rs").contains("left it at the Wheelyard in 1420")
}

test "an object left too late does nothing, and one can't be left in the street" {
  expect screen_after(fetch_the_sketchbook + "2s\r").contains("Nothing changes.")
  expect screen_after(fetch_the_sketchbook + "\x1bs\r").contains("Step into a workshop")
}

test "the notebook follows a cause, says who to ask, and retraces its steps" {
  expect screen_after("\r\rn").contains("a ✓ ball-race wheels")
  expect screen_after("\r\rna").contains("Ask Humility Spoke, at the Wheelyard in")
  expect screen_after("\r\rna").contains("Leads to bicycles.")
  expect screen_after("\r\rnah") == screen_after("\r\rn")
}

test "the notebook gives away nothing that hasn't been asked" {
  expect screen_after("na") == screen_after("n")
  expect not screen_after("n").contains("ball-race")
}

test "the street marks leads and traced contraband" {
  expect not screen_after("3").contains("Wheelyard ?")
  expect screen_after("\r\r\x1b3").contains("Wheelyard ?")
  expect screen_after(trace_the_spinner + "\x1b").contains("Mill ◆")
}

test "the orders can be read again" {
  expect screen_after("?").contains("The town asks to keep")
    and screen_after("??") == screen_after("")
}

test "the report names only traced contraband, and can't be filed early" {
  expect not screen_after("r").contains("spinner")
  expect screen_after(trace_the_spinner + "r").contains("◆ a fidget spinner · Mill 1420")
  expect screen_after("r\r") == screen_after("r")
}

test "q asks before it quits" {
  expect screen_after("q").contains("Give up the patrol?")
    and screen_after("q\x1b") == screen_after("")
}

test "every screen can be drawn, whatever is pressed" (is_informed: Bool, commands: List<Command>) {
  var app = App.new()
  if is_informed { player.follow_every_lead(edit app) }
  for beat, command in commands {
    app.obey(command)
    expect page(app, beat).text().contains("OVERSOON")
  }
}
