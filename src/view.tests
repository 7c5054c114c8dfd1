// A Session runs the view with no terminal.
import random
import ./app { Command }
import ./notebook
import ./player { Deed }
import ./reader { detail_on, list_on, officer_on, says }
import ./town { Object, Petition, Site, Thing }
import ./workshop { Item }

// Types the keys, and returns the text on the screen afterward.
fn type_into(edit session: ui.Session, edit app: App, typed: Str) -> Text {
  session.send_keys(typed, uses_alt: false)
  session.render((edit provider) => with ui.View = edit provider { show(edit app) }).text()
}

// Dismisses the orders before it types the keys.
fn screen_of_size(size: (Int, Int), typed: Str) -> Text {
  var app = App.new(), session = ui.Session.new(size)
  type_into(edit session, edit app, "\r" + typed)
}

// Returns the text on the screen after these keys are typed.
fn screen_after(typed: Str) -> Text { screen_of_size((80, 24), typed) }

test "the officer walks with arrows or letters, and strides with Shift" {
  expect officer_on(screen_after("")).0 == 8
  expect officer_on(screen_after(each("l", "\x1b[C"))).0 == 11
  expect officer_on(screen_after(each("L", "\x1b[1;2C"))).0 == 17
}

test "the bridge isn't there before it's built" {
  expect screen_after("2").contains("════") and not screen_after("1").contains("════")
}

test "a large terminal has the page in its middle, and a small one is asked to grow" {
  expect officer_on(screen_of_size((100, 40), "")).0 == 18
  expect screen_of_size(each((79, 24), (80, 23)), "").contains("Needs 80x24")
}

test "a window that's too small neither takes an object nor gives up the patrol" {
  var app = App.new(), session = ui.Session.new((80, 24))
  before = type_into(edit session, edit app, "\r1LKH\rj")
  expect before.contains("Take it")
  session.resize((79, 24))
  expect type_into(edit session, edit app, each("\r\r", "qy")).contains("Needs 80x24")
  expect not session.has_quit()
  session.resize((80, 24))
  expect type_into(edit session, edit app, "") == before
}

const some_keys = "\r hjklHJKL1234usnrpxqy?"

test "a key reaches the game just if the game can be seen, however the window is resized" (
  deeds: List<Deed>,
  turns: List<(u8, u8, u8)>,
) {
  var app = player.game_after(deeds), session = ui.Session.new((80, 24))
  var expected = copy app
  for (width, height, choice) in turns {
    if app.has_quit { return }  // The program has ended.
    (columns, rows) = (Int(width), Int(height) % 60)
    key = some_keys[choice % some_keys.size]
    has_room = columns >= 80 and rows >= 24
    if has_room {
      pressed: tui.Key = if key == '\r' { :enter } else { :char(Char(key)) }
      expected.obey(keys.command(pressed, :plain) else panic("each of these means something"))
    }

    session.resize((columns, rows))
    screen = type_into(edit session, edit app, "{Char(key)}")
    expect app == expected and session.has_quit() == expected.has_quit
    expect app.has_quit or screen.contains("OVERSOON") == has_room
  }
}

test "bicycles and a balloon are seen in 1750, and not before" {
  sight = each("ò^o", "▀███▀")
  expect screen_after("").contains(sight) and not screen_after("3").contains(sight)
}

test "a workshop shows what's out of place, and its keeper says where that came from" {
  expect screen_after("\r").contains("Out of place: not due until 1885.")
  expect screen_after("\r").contains("Who taught you?")
  expect not screen_after("\r").contains("ball-race wheels")
  expect screen_after("\r\r").contains("✓ ball-race wheels · Wheelyard 1640")
}

test "an answer hints at a substitute without naming it" {
  screen = screen_after("\r\rj\x1bLL2\r\r")
  expect screen.contains("✓ a fidget spinner · Mill 1420")
  expect screen.contains("✗ a substitute · Mill 1420") and not screen.contains("handbell")
}

fn marked_row(screen: Str) -> Text? { list_on(screen).first_where(row => row.starts_with("▶")) }

fn causes_on(screen: Str) -> List<Text> {
  detail_on(screen)
    .filter(line => line == "or" or line.contains(" · "))
    .map(line => copy line.trim().cut_text(" · ").0)
}

// Goes into the Weavers in 1750. The answer names two things that go above the fortune in the list.
const ask_about_the_fortune = "LKLLLLJH\rjj\r"

const weavers_after_asking: List<Text> = [
  "  !  balloon sewing ?",
  "  ✗  printed cloth ?",
  "  ✗  silk weaving ?",
  "  !  the balloon ?",
  "▶ ✓  the Fuller fortune",
]

test "a thing stays chosen when its answer adds rows above it" {
  screen = screen_after(ask_about_the_fortune)
  expect list_on(screen) == weavers_after_asking
  expect detail_on(screen)[0] == "The Fuller fortune" and screen.contains("A guinea a ride")
  expect causes_on(screen).join(", ")
    == "✓ the balloon, ✓ the stone bridge, or, "
      + "✗ printed cloth, ✓ lacemaking, or, ✗ silk weaving, ✓ the coaching trade"
}

test "the fortune's hints don't blame lace and the London coach while the town has both" {
  lines = detail_on(screen_after(ask_about_the_fortune))
  expect says(lines, "✓ lacemaking") and not says(lines, "if we had lace")
  expect says(lines, "✓ the coaching trade") and not says(lines, "if we could get it to London")
}

test "asking again changes nothing" {
  screen = screen_after(ask_about_the_fortune + "\r")
  expect screen == screen_after(ask_about_the_fortune)
  expect list_on(screen) == weavers_after_asking
}

test "the notebook and the arrows carry on from what was asked about" {
  expect detail_on(screen_after(ask_about_the_fortune + "n"))[0] == "The Fuller fortune"
  expect marked_row(screen_after(ask_about_the_fortune + "nn\x1b[A")) == "▶ !  the balloon ?"
}

test "a thing stays chosen when some of its causes were listed already" {
  hear_of_silk = "LKLLLLL\rj\r\x7fHJH\r"  // from Mulberry Walk, at the Apothecary
  expect list_on(screen_after(hear_of_silk)) == [
    "▶ !  balloon sewing ?",
    "  ✗  silk weaving ?",
    "  !  the balloon ?",
    "  ✓  the Fuller fortune ?",
  ]

  screen = screen_after(hear_of_silk + "jjj\r")
  expect list_on(screen) == weavers_after_asking and screen.contains("A guinea a ride")
}

test "a thing that didn't happen stays chosen" {
  take_the_flask = "LKLLLLJL2\rk\r\r\x7f"
  screen = screen_after(take_the_flask + "HH4\rjj\r")
  expect marked_row(screen) == "▶ ✗  the Fuller fortune"
  expect screen.contains("didn't happen in 1726")
  expect causes_on(screen).join(", ")
    == "✗ the balloon, ✓ the stone bridge, or, "
      + "✗ printed cloth, ✓ lacemaking, or, ✗ silk weaving, ✓ the coaching trade"
}

// Takes the fiddle from the chapel, and goes into the Weavers in 1750.
const carry_the_fiddle = "LKH3\rk\r\r\x7fLLLLLJH4\r"

test "asking leaves an object where it is, at the end of the list" {
  bring_the_fiddle = carry_the_fiddle + "s\r\r"
  screen = screen_after(bring_the_fiddle + "jj\r")
  expect list_on(screen) == weavers_after_asking + ["  ◆  a fiddle"]
  expect screen.contains("A guinea a ride")

  below = screen_after(bring_the_fiddle + "jj\r\x1b[B")
  expect marked_row(below) == "▶ ◆  a fiddle"
  expect below.contains("Take it") and below.contains("Weavers, 1750")
}

test "leaving an object leaves the answer in view" {
  screen = screen_after(carry_the_fiddle + "jj\rs\r\r")
  expect list_on(screen) == weavers_after_asking + ["  ◆  a fiddle"]
  expect screen.contains("A guinea a ride")
}

test "the key for the era that the officer is in leaves the answer in view" {
  expect screen_after(ask_about_the_fortune + "4") == screen_after(ask_about_the_fortune)
}

test "the first question of the game is about the bicycles" {
  screen = screen_after("\r\r")
  expect marked_row(screen) == "▶ !  bicycles" and screen.contains("Father taught me the hubs")
}

// Expects the screen to have its marker on this item, and the item's account beside it.
fn expect_chosen(app: App, item: Item) {
  title = match item {
    :thing(thing) => thing.title
    :object(object) => object.title
  }

  screen = page(app, 0).text()
  expect marked_row(screen) is some(row) and row.trim_suffix(" ?").ends_with(" {title}")
  expect detail_on(screen)[0] == paint.capitalized(title)
}

// Asks a new question, and checks the answer and each key that may come next.
fn ask_any_lead(edit app: App, edit rng: random.Rng) {
  thing = rng.choice(player.leads(app)) else panic("there's nothing left to ask")
  before = app
  player.ask(edit app, thing)
  expect_chosen(app, :thing(thing))
  screen = page(app, 0).text()
  expect not causes_on(screen).is_empty() or notebook.causes_of(thing).is_empty()
  expect not screen.contains("Enter “")
  expect app.patrol.timeline.whereabouts == before.patrol.timeline.whereabouts
  expect Thing.all.filter(other => app.notebook.has_asked(other))
    == Thing.all.filter(other => before.notebook.has_asked(other) or other == thing)

  expect player.if_pressed(app, [:act]) == app
  expect player.if_pressed(app, [:notebook]).page is some(:notebook(reading))
    and reading.thing == thing
  items = app.items_at(thing.site())
  row = items.find(Item.thing(thing)) else panic("it has left the list")
  expect_chosen(player.if_pressed(app, [:step(:north)]), items[(row - 1).floor_mod(items.size)])
  expect_chosen(player.if_pressed(app, [:step(:south)]), items[(row + 1).floor_mod(items.size)])
}

test "whatever is asked about stays chosen, in any history and in any order" (
  moves: List<(Object, Site)>,
  seen: List<Site>,
  seed: u64,
) {
  var app = App.new(), rng = random.new(seed)
  for (object, site) in moves {
    while not app.notebook.can_find(object) { ask_any_lead(edit app, edit rng) }
    if not app.patrol.timeline.is_carried(object) { player.pick_up(edit app, object) }
    player.leave(edit app, object, site)  // If that's refused, it stays in the satchel.
  }

  for site in seen { player.go_into(edit app, site) }
  while not player.leads(app).is_empty() { ask_any_lead(edit app, edit rng) }
}

test "the officer can change era without going outside" {
  expect screen_after("\r2").contains("The swivel crane")
}

// Walks to the mill, asks about fine milling in 1530, and then goes back to 1420.
const trace_the_spinner = "LL2\r\r1"

test "contraband can't be found until it has been traced" {
  expect not screen_after("LL1\r").contains("spinner")
  expect screen_after(trace_the_spinner + "j").contains("Confiscate it")
}

test "confiscating an object shows all that went with it" {
  screen = screen_after(trace_the_spinner + "j\r")
  expect screen.contains("You confiscate a fidget spinner at the Mill in 1420.")
  expect screen.contains("✗♥ the stone bridge") and screen.contains("✗  Sam and Bet's wedding")
  expect screen.contains("Seized 1/4  Kept 3/5")
}

test "a ferry runs where the bridge was" {
  expect screen_after(trace_the_spinner + "j\r\r\x1b4").contains("┬──────────┬")
}

test "putting contraband back brings back what it supported" {
  screen = screen_after(trace_the_spinner + "j\r\rs\r")
  expect screen.contains("You put back a fidget spinner") and screen.contains("✓♥ the stone bridge")
  expect screen.contains("Seized 0/4  Kept 5/5  Disruption 0")
}

test "contraband can't be left anywhere else" {
  screen = screen_after(trace_the_spinner + "j\r\r2s\r")
  expect screen.contains("Evidence can only be put back") and screen.contains("Seized 1/4")
}

// Takes the sketchbook from the chapel in 1420, and goes into the wheelyard.
const fetch_the_sketchbook = "1LKH\rj\r\r\x1bLJH\r"

test "an honest object can be left in a workshop, and the satchel remembers where" {
  screen = screen_after(fetch_the_sketchbook + "s\r")
  expect screen.contains("✓  the treadwheel") and screen.contains("✓♥ the spire")
  expect screen_after(fetch_the_sketchbook + "s\rs").contains("left it at the Wheelyard in 1420")
}

test "an object left too late does nothing, and one can't be left in the street" {
  expect screen_after(fetch_the_sketchbook + "2s\r").contains("Nothing changes.")
  expect screen_after(fetch_the_sketchbook + "\x1bs\r").contains("Step into a workshop")
}

test "with no move left, u says so on the bottom row, and the next key works as usual" {
  typed = each("", "\r", "1LKH\rj\ru")  // the street, a workshop and the page of changes
  (before, screen) = (screen_after(typed), screen_after(typed + "u"))
  expect screen.lines()[..23] == before.lines()[..23] and screen.lines()[23] == " Nothing to undo"
  next = each("l", "\r", "\x7f", "n")
  expect screen_after(typed + "u" + next) == screen_after(typed + next)
}

test "the notebook follows a cause, says who to ask, and retraces its steps" {
  expect screen_after("\r\rn").contains("a ✓ ball-race wheels")
  expect screen_after("\r\rna").contains("Ask Humility Spoke, at the Wheelyard in")
  expect screen_after("\r\rna").contains("Leads to bicycles.")
  expect screen_after("\r\rnah") == screen_after("\r\rn")
}

test "the notebook gives away nothing that hasn't been asked" {
  expect screen_after("na") == screen_after("n")
  expect not screen_after("n").contains("ball-race")
}

test "the street marks leads and traced contraband" {
  expect not screen_after("3").contains("Wheelyard ?")
  expect screen_after("\r\r\x1b3").contains("Wheelyard ?")
  expect screen_after(trace_the_spinner + "\x1b").contains("Mill ◆")
}

test "the orders can be read again" {
  expect screen_after("?").contains("The town asks to keep")
    and screen_after("??") == screen_after("")
}

test "the report names only traced contraband, and can't be filed early" {
  expect not screen_after("r").contains("spinner")
  expect screen_after(trace_the_spinner + "r").contains("◆ a fidget spinner · Mill 1420")
  expect screen_after("r\r") == screen_after("r")
}

test "q asks before it quits" {
  expect screen_after("q").contains("Stop for now? The patrol is saved.")
    and screen_after("q\x1b") == screen_after("")
}

test "q on the verdict asks first just if the patrol isn't saved" {
  is_saved = each(true, false)
  var app = App.new(), session = ui.Session.new((80, 24))
  player.finish_with(edit app, player.best_loans(:town))
  app.note_save(is_saved)
  screen = type_into(edit session, edit app, "q")
  expect session.has_quit() == is_saved
  expect is_saved or screen.contains("Give up the patrol? It isn't saved.")
}

test "every screen says when the game isn't saved, and that hides nothing" {
  var app = player.starting(each(Petition.all))
  player.finish_with(edit app, player.best_loans(app.petition))
  var session = ui.Session.new((80, 24))

  // The verdict, the other pages, a workshop, its changes, a report that can't be filed, the
  // street, an undo, and nothing to undo
  for typed in ["", "?", "n", "s", "r", "p", "x", "pp", "k\r", "r", "r\x7f", "u", "pxypu"] {
    app.note_save(true)
    saved = type_into(edit session, edit app, typed)
    app.note_save(false)
    unsaved = type_into(edit session, edit app, "")
    expect not saved.contains("Not saved") and unsaved.lines()[..23] == saved.lines()[..23]
    expect unsaved.lines()[23].strip_suffix("  Not saved")?.trim_end() == saved.lines()[23]
  }

  session.resize((40, 10))
  expect type_into(edit session, edit app, "").contains("Not saved")
}

test "every screen can be drawn, whatever is pressed" (is_informed: Bool, commands: List<Command>) {
  var app = App.new()
  if is_informed { player.follow_every_lead(edit app) }
  for beat, command in commands {
    app.obey(command)
    expect page(app, beat).text().contains("OVERSOON")
  }
}

test "no screen names contraband before an answer has, whatever is done" (deeds: List<Deed>) {
  var app = App.new()
  for deed in deeds {
    player.carry_out(edit app, deed)
    named = Thing.all.filter(thing => app.notebook.has_asked(thing)).flat_map(notebook.causes_of)
    secrets = Object.all.filter(
      object => object.is_contraband and not named.has(:object(object, object.home()))
    )
    for shown in [
      app,
      player.if_pressed(app, [:back]),
      player.if_pressed(app, [:report]),
      player.if_pressed(app, [:satchel]),
      player.if_pressed(app, [:notebook]),
    ] {
      screen = page(shown, 0).text().lower_ascii()
      expect not secrets.any(object => screen.contains(object.title.lower_ascii()))
    }
  }
}

test "the header picks out the era that the officer is in" {
  era = each(Era.all)
  app = player.if_pressed(App.new(), [:back, :travel(era)])
  picked = page(app, 0).runs()[0].filter(run => run.style.reverse)
  expect picked.map(run => run.text) == [" {era.year} "]
}

test "a lane has a caption of its own, and nothing to go into" {
  expect screen_after("Lk").lines()[18] == " A lane, in 1750."
  expect screen_after("Lk\r") == screen_after("Lk")
}

test "the question suits the thing, and whether it stands" {
  chapel = detail_on(screen_after("1LKH\r"))
  expect chapel[0] == "St Tarry's chapel" and chapel.last() == "Enter “How did that come about?”"
  spire = detail_on(screen_after("1LKH\rj\r\r2"))
  expect spire[0] == "The spire" and spire.last() == "Enter “What would it have taken?”"
}

test "an object's account says whether it's honest, and where it's from" {
  expect detail_on(screen_after("1LKH\rj"))[..2]
    == ["A mason's sketchbook", "Honest goods, from the Chapel in 1420"]
  expect detail_on(screen_after(trace_the_spinner + "j"))[..2]
    == ["A fidget spinner", "Contraband, hidden at the Mill in 1420"]
}
