// Asking in a workshop: the answer is about the chosen thing, which stays chosen.
import random
import /src/app { App }
import /src/notebook
import /src/player
import /src/reader { detail_on, list_on, says, screen_after, screen_of }
import /src/town { Object, Site, Thing }
import /src/workshop { Item }
import ./paint

fn marked_row(screen: Str) -> Text? { list_on(screen).first_where(row => row.starts_with("▶")) }

fn causes_on(screen: Str) -> List<Text> {
  detail_on(screen)
    .filter(line => line == "or" or line.contains(" · "))
    .map(line => copy line.trim().cut_text(" · ").0)
}

// Goes into the Weavers in 1750. The answer names two things that go above the fortune in the list.
const ask_about_the_fortune = "LKLLLLJH\rjj\r"

const weavers_after_asking: List<Text> = [
  "  !  balloon sewing ?",
  "  ✗  printed cloth ?",
  "  ✗  silk weaving ?",
  "  !  the balloon ?",
  "▶ ✓  the Fuller fortune",
]

// Takes the fiddle from the chapel, and goes into the Weavers in 1750.
const carry_the_fiddle = "LKH3\rk\r\r\x7fLLLLLJH4\r"

// Expects the screen to have its marker on this item, and the item's account beside it.
fn expect_chosen(app: App, item: Item) {
  title = match item {
    :thing(thing) => thing.title
    :object(object) => object.title
  }

  screen = screen_of(app)
  expect marked_row(screen) is some(row) and row.trim_suffix(" ?").ends_with(" {title}")
  expect detail_on(screen)[0] == paint.capitalized(title)
}

// Asks a new question, and checks the answer and each key that may come next.
fn ask_any_lead(edit app: App, edit rng: random.Rng) {
  thing = rng.choice(player.leads(app)) else panic("there's nothing left to ask")
  before = app
  player.ask(edit app, thing)
  expect_chosen(app, :thing(thing))
  screen = screen_of(app)
  expect not causes_on(screen).is_empty() or notebook.causes_of(thing).is_empty()
  expect not screen.contains("Enter “")
  expect app.patrol.timeline.whereabouts == before.patrol.timeline.whereabouts
  expect Thing.all.filter(other => app.notebook.has_asked(other))
    == Thing.all.filter(other => before.notebook.has_asked(other) or other == thing)

  expect player.if_pressed(app, [:act]) == app
  expect player.if_pressed(app, [:notebook]).page is some(:notebook(reading))
    and reading.thing == thing
  items = app.items_at(thing.site())
  row = items.find(Item.thing(thing)) else panic("it has left the list")
  expect_chosen(player.if_pressed(app, [:step(:north)]), items[(row - 1).floor_mod(items.size)])
  expect_chosen(player.if_pressed(app, [:step(:south)]), items[(row + 1).floor_mod(items.size)])
}

test "the first question of the game is about the bicycles" {
  screen = screen_after("\r\r")
  expect marked_row(screen) == "▶ !  bicycles" and screen.contains("Father taught me the hubs")
}

test "a thing stays chosen when its answer adds rows above it" {
  screen = screen_after(ask_about_the_fortune)
  expect list_on(screen) == weavers_after_asking
  expect detail_on(screen)[0] == "The Fuller fortune" and screen.contains("A guinea a ride")
  expect causes_on(screen).join(", ")
    == "✓ the balloon, ✓ the stone bridge, or, "
      + "✗ printed cloth, ✓ lacemaking, or, ✗ silk weaving, ✓ the coaching trade"
}

test "the fortune's hints don't blame lace and the London coach while the town has both" {
  lines = detail_on(screen_after(ask_about_the_fortune))
  expect says(lines, "✓ lacemaking") and not says(lines, "if we had lace")
  expect says(lines, "✓ the coaching trade") and not says(lines, "if we could get it to London")
}

test "asking again changes nothing" {
  screen = screen_after(ask_about_the_fortune + "\r")
  expect screen == screen_after(ask_about_the_fortune)
  expect list_on(screen) == weavers_after_asking
}

test "the notebook and the arrows carry on from what was asked about" {
  expect detail_on(screen_after(ask_about_the_fortune + "n"))[0] == "The Fuller fortune"
  expect marked_row(screen_after(ask_about_the_fortune + "nn\x1b[A")) == "▶ !  the balloon ?"
}

test "a thing stays chosen when some of its causes were listed already" {
  hear_of_silk = "LKLLLLL\rj\r\x7fHJH\r"  // from Mulberry Walk, at the Apothecary
  expect list_on(screen_after(hear_of_silk)) == [
    "▶ !  balloon sewing ?",
    "  ✗  silk weaving ?",
    "  !  the balloon ?",
    "  ✓  the Fuller fortune ?",
  ]

  screen = screen_after(hear_of_silk + "jjj\r")
  expect list_on(screen) == weavers_after_asking and screen.contains("A guinea a ride")
}

test "a thing that didn't happen stays chosen" {
  take_the_flask = "LKLLLLJL2\rk\r\r\x7f"
  screen = screen_after(take_the_flask + "HH4\rjj\r")
  expect marked_row(screen) == "▶ ✗  the Fuller fortune"
  expect screen.contains("didn't happen in 1726")
  expect causes_on(screen).join(", ")
    == "✗ the balloon, ✓ the stone bridge, or, "
      + "✗ printed cloth, ✓ lacemaking, or, ✗ silk weaving, ✓ the coaching trade"
}

test "asking leaves an object where it is, at the end of the list" {
  bring_the_fiddle = carry_the_fiddle + "s\r\r"
  screen = screen_after(bring_the_fiddle + "jj\r")
  expect list_on(screen) == weavers_after_asking + ["  ◆  a fiddle"]
  expect screen.contains("A guinea a ride")

  below = screen_after(bring_the_fiddle + "jj\r\x1b[B")
  expect marked_row(below) == "▶ ◆  a fiddle"
  expect below.contains("Take it") and below.contains("Weavers, 1750")
}

test "leaving an object leaves the answer in view" {
  screen = screen_after(carry_the_fiddle + "jj\rs\r\r")
  expect list_on(screen) == weavers_after_asking + ["  ◆  a fiddle"]
  expect screen.contains("A guinea a ride")
}

test "the key for the era that the officer is in leaves the answer in view" {
  expect screen_after(ask_about_the_fortune + "4") == screen_after(ask_about_the_fortune)
}

test "whatever is asked about stays chosen, in any history and in any order" (
  moves: List<(Object, Site)>,
  seen: List<Site>,
  seed: u64,
) {
  var app = App.new(), rng = random.new(seed)
  for (object, site) in moves {
    while not app.notebook.can_find(object) { ask_any_lead(edit app, edit rng) }
    if not app.patrol.timeline.is_carried(object) { player.pick_up(edit app, object) }
    player.leave(edit app, object, site)  // If that's refused, it stays in the satchel.
  }

  for site in seen { player.go_into(edit app, site) }
  while not player.leads(app).is_empty() { ask_any_lead(edit app, edit rng) }
}
