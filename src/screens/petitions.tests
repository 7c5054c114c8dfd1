import /src/app { Command }
import /src/model
import /src/player { best_loans, usual_three }
import /src/reader { columns_of, has_counts, screen_of }
import /src/town { Object, Site }

fn list_with(take app: App, chosen: Petition) -> Text {
  player.choose_petition(edit app, chosen)
  screen_of(app)
}

// The list's rows, with single spaces between their words.
fn rows(app: App) -> List<Text> {
  list_with(app, app.petition).lines()[4..9].map(line => line.words().list().join(" "))
}

test "a newcomer has The Town in hand, and can't take up another or start it over" {
  var app = App.new()
  expect rows(app) == [
    "▶ The Town in hand No report filed",
    "The Innkeepers locked",
    "The Ringers locked",
    "The Chandlers locked",
    "The Lacemakers locked",
  ]

  player.choose_petition(edit app, each(Petition.all[1..]))
  before = app
  app.obey(each(Command.act, Command.start_over))
  expect app == before
}

test "the chosen petition shows its wishes, unless it's locked" {
  (in_hand, chosen) = (each(Petition.town, Petition.chandlers), each(Petition.all))
  lines = list_with(player.starting(in_hand), chosen).lines()
  is_locked = in_hand is :town and chosen is not :town
  expect lines[4 + Int(chosen)].starts_with("▶ {chosen.title}")
  expect lines[23].contains("take it up") == not is_locked
  expect columns_of(lines[10..23], 2, 80)[1..]
    == if is_locked {
      ["This opens when you file a report for The Town."]
    } else {
      model.wishes(chosen).map(wish => "♥ {wish.title}")
    }
}

test "any report for The Town opens the others, and the same moves rank differently in each" {
  var app = App.new()
  player.finish_with(edit app, best_loans(:innkeepers))
  expect screen_of(app).contains("A LIGHT TOUCH")
  expect rows(app)[0] == "▶ The Town in hand Best 9, A Light Touch"
  expect rows(app)[1..].all(row => row.ends_with(" No report filed"))

  player.take_up(edit app, :innkeepers)
  expect has_counts(app, "Seized 0/4  Kept 5/5  Disruption 0")
  app.obey(:satchel)
  expect screen_of(app).contains("A sandwich, and nothing else")
  player.go_into(edit app, Object.spinner.home())
  expect screen_of(app).contains("◆  a fidget spinner")

  player.finish_with(edit app, best_loans(:innkeepers))
  expect screen_of(app).contains("NOTHING TO DECLARE")
  expect rows(app)[..2]
    == ["The Town Best 9, A Light Touch", "▶ The Innkeepers in hand Best 9, Nothing to Declare"]
}

test "The Town's best answer doesn't do for the Innkeepers, and trying it leaves The Town alone" {
  var app = App.new()
  player.finish_with(edit app, best_loans(:innkeepers))
  player.take_up(edit app, :innkeepers)
  player.finish_with(edit app, best_loans(:innkeepers))
  player.lend(edit app, [(:handbell, :chapel, :medieval), (:grease, :mill, :medieval)])
  player.file_report(edit app)
  expect has_counts(app, "Seized 4/4  Kept 4/5  Disruption 7")
  expect app.page == :report and screen_of(app).contains("✗♥ the Goose Fair")
  expect app.best_filed(:innkeepers) == 9

  player.ask(edit app, :spire)
  expect screen_of(app).contains("✓  the spire")
  player.take_up(edit app, :town)
  expect app.patrol.timeline.site_of(:handbell) == Site { place: :mill, era: :medieval }
}

// Files a worse report than the Ringers' best, with the block and the bees in place of the sapling.
fn finish_ringers_worse(edit app: App) {
  player.finish_with(
    edit app,
    usual_three
      + [(:toy_coach, :yard, :tudor), (:block, :loft, :stuart), (:bees, :chapel, :medieval)],
  )
  expect screen_of(app).contains("A LIGHT TOUCH") and has_counts(app, "Disruption 13")
}

test "a better report replaces a worse, and a worse never replaces a better" {
  var app = player.starting(:ringers)
  finish_ringers_worse(edit app)
  expect rows(app)[2] == "▶ The Ringers in hand Best 13, A Light Touch"
  player.finish_with(edit app, best_loans(:ringers))
  expect screen_of(app).contains("NOTHING TO DECLARE") and has_counts(app, "Disruption 10")
  finish_ringers_worse(edit app)
  expect rows(app)[2] == "▶ The Ringers in hand Best 10, Nothing to Declare"
}

test "x asks, and then starts the petition over and keeps its best report and the notebook" {
  var app = player.starting(:ringers)
  player.finish_with(edit app, best_loans(:ringers))
  finish_ringers_worse(edit app)
  app.obey(:petitions)
  before = app
  player.press(edit app, [:start_over, :act])
  expect screen_of(app).contains("Start The Ringers over?")
  app.obey(:back)
  expect app == before

  player.press(edit app, [:start_over, :yes])
  expect has_counts(app, "Seized 0/4  Kept 5/5  Disruption 0")
  expect screen_of(app).contains("Best 10, Nothing to Declare")
  expect app.notebook == before.notebook and app.patrol_of(:town) == before.patrol_of(:town)
  app.obey(:back)
  expect screen_of(app).lines()[18].starts_with(" Wheelyard, 1750")
}

test "starting The Town over from another petition leaves that one in hand, and the rest open" {
  var app = player.starting(:chandlers)
  player.pick_up(edit app, :bees)
  player.choose_petition(edit app, :town)
  before = app
  player.press(edit app, [:start_over, :yes])
  expect rows(app) == rows(before) and app.patrol_of(:chandlers) == before.patrol_of(:chandlers)
  app.obey(:act)
  expect app.petition is :town and app.patrol.timeline.whereabouts == model.as_found()
}
