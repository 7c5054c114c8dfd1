import /src/app { Command }
import /src/model
import /src/player { Deed }
import /src/reader { columns_of, expect_by_era, in_words, marked, says, screen_after, screen_of }
import /src/town { Thing }
import /test/routes { trace_the_spinner }

fn expect_report(app: App) {
  whereabouts = app.patrol.timeline.whereabouts
  screen = screen_of(app)
  lines = screen.lines()
  smuggled = Object.all.filter(object => object.is_contraband)
  seized = smuggled.count(object => whereabouts[Int(object)] is none)
  wishes = model.wishes(app.petition)
  kept = wishes.count(wish => model.survives(wish, whereabouts))
  disruption = model.disruption(whereabouts)
  expect lines[0].ends_with(" Seized {seized}/4  Kept {kept}/5  Disruption {disruption}")

  expect columns_of(lines[2..8], 1, 53)
    == smuggled.map(object => if whereabouts[Int(object)] is none {
      "✓ {object.title}, seized"
    } else if app.notebook.can_find(object) {
      "◆ {object.title} · {object.place.title} {object.era.year}"
    } else {
      "? not traced yet"
    })

  expect lines[1].ends_with(match app.petition {
    :town => "The town asks to keep"
    :chandlers => "The Chandlers ask for"
    else => "{app.petition.title} ask to keep"
  })

  expect columns_of(lines[2..8], 53, 80) == wishes.map(wish => marked(app, wish))

  expect lines[8].starts_with(" Disruption {disruption} ")
    and lines[8].ends_with("done with {model.least(app.petition)}.")
  things = (model.lost(whereabouts) + model.gained(whereabouts)).sorted_by(thing => Int(thing))
  expect_by_era(lines[9..23], things, app)
  expect lines[23].contains("file the report") == model.is_job_done(app.petition, whereabouts)
}

test "the header and the report agree with history, and fit" (
  petition: Petition,
  deeds: List<Deed>,
) {
  var app = player.starting(petition)
  for deed in deeds {
    player.carry_out(edit app, deed)
    expect_report(player.if_pressed(app, [:back, :report]))
  }
}

test "the report would fit if every honest thing after 1420 were disrupted" {
  things = Thing.all.filter(thing => thing.year > 1420 and not thing.is_out_of_place())
  var frame = Frame.new((paint.columns, paint.rows))
  changes.draw_by_era(edit frame, App.new(), disruption_top, things)
  expect_by_era(frame.text().lines()[disruption_top..23], things, App.new())
}

fn expect_verdict(app: App) {
  whereabouts = app.patrol.timeline.whereabouts
  (lost, gained) = (model.lost(whereabouts), model.gained(whereabouts))
  disruption = lost.size + gained.size
  least = model.least(app.petition)
  rank: report.Rank = if disruption == least {
    :flawless
  } else if disruption <= least + 4 {
    :light
  } else {
    :heavy
  }

  lines = columns_of(screen_of(app).lines()[1..23], 0, 80)
  expect says(lines, "║ {rank.title.upper_ascii()} ║")
  expect not lost.is_empty() and says(lines, "The town will never miss {in_words(lost)}.")
  expect not gained.is_empty() and says(lines, "it has always had {in_words(gained)}.")
  expect says(lines, "Disruption {disruption}, where the least possible is {least}. {rank.remark}")
  expect says(lines, "The other four petitions are now open.") == (app.petition is :town)

  // Nothing that's missing is spoken of, except among what the town will never miss.
  whole = lines.map(line => copy line.trim()).join(" ")
  rest = whole.replace("The town will never miss {in_words(lost)}.", "")
  expect named_in(rest).filter(thing => not model.survives(thing, whereabouts)) == []
}

// Other words by which a verdict could speak of a thing.
const nicknames: List<(Str, Thing)> = [
  ("Nan and Will", :wedding),
  ("Sam and Bet", :baker_marriage),
  ("coach", :coaching),
  ("bells", :peal),
  ("Fullers", :fuller_fortune),
]

fn named_in(words: Str) -> List<Thing> {
  Thing.all.filter(
    thing => words.contains(thing.title.trim_prefix("the "))
      or words.contains(" {thing.name}")
      or nicknames.any(((nickname, named)) => named == thing and words.contains(nickname))
  )
}

test "a verdict's picture of the town has only the petition's wishes in it" {
  petition = each(Petition.all)
  named = named_in(petitioners.ending(petition))
  expect named.size >= 4 and named.all(thing => model.wishes(petition).has(thing))
}

test "the Chandlers' new wishes have to stand, and count as disruption" {
  var app = player.starting(:chandlers)
  loans = player.best_loans(:chandlers)
  player.finish_with(edit app, loans.filter(loan => loan.0 is not :bees))
  expect app.page == :report
  player.finish_with(edit app, loans)
  lines = columns_of(screen_of(app).lines(), 0, 80)
  expect says(lines, "NOTHING TO DECLARE") and says(lines, "Disruption 11, where")
  expect says(lines, "always had wax candles, the treadwheel and printed cloth.")
}

test "the Lacemakers' verdict speaks of the school, the hospital and the wedding only as lost" {
  var app = player.starting(:lacemakers)
  player.finish_with(edit app, player.best_loans(:lacemakers))
  whole = columns_of(screen_of(app).lines(), 4, 80).join(" ")
  expect whole.contains("NOTHING TO DECLARE") and whole.contains("Disruption 15, where")
  (before, some(after)) = whole.cut_text("will never miss") else panic("nothing is lost")
  (lost, some(rest)) = after.cut('.') else panic("the sentence doesn't end")
  for name in ["school", "hospital", "Nan and Will"] {
    expect lost.contains(name) and not before.contains(name) and not rest.contains(name)
  }
}

test "every way to finish the job gets a report and a verdict that are right, and fit" {
  petition = each(Petition.all)
  var carrying = player.starting(petition)
  for object in Object.all { player.fetch(edit carrying, object) }
  for whereabouts in model.finished_jobs(petition) {
    var app = copy carrying
    for object in Object.all {
      if whereabouts[Int(object)] is some(site) { player.leave(edit app, object, site) }
    }

    app.obey(:report)
    expect_report(app)
    app.obey(:act)
    expect_verdict(app)
  }
}

test "the orders give the petition's wishes, and fit" {
  petition = each(Petition.all)
  lines = screen_of(player.starting(petition)).lines()
  expect lines[3].ends_with("Petition: {petition.title}")
  expect says(columns_of(lines, 0, 80), match petition {
    :town => "The town asks to keep {in_words(model.wishes(petition))}."
    :chandlers =>
      "The Chandlers ask to keep the almshouses, Sam and Bet's wedding and the hospital. "
        + "They also want wax candles and printed cloth, which never happened."
    else => "{petition.title} ask to keep {in_words(model.wishes(petition))}."
  })

  expect lines[..23].any(line => line.ends_with(" Esc u go back, undo"))
  expect lines[..23].any(line => line.contains("n s r p notebook, satchel, report, petitions"))
  expect lines[..23].any(line => line.ends_with("these orders, quit"))
  expect lines[23] == " Enter patrol"
}

test "a report that can't be filed says to keep every wish, or to grant them if some are new" {
  (petition, verb) = each((Petition.town, "keep"), (Petition.chandlers, "grant"))
  var app = player.starting(petition)
  app.obey(:report)
  expect screen_of(app).lines()[23]
    == " Esc close. To file this, seize everything and {verb} every wish."
}

test "the orders can be read again" {
  expect screen_after("?").contains("The town asks to keep")
    and screen_after("??") == screen_after("")
}

test "the report names only traced contraband, and can't be filed early" {
  expect not screen_after("r").contains("spinner")
  expect screen_after(trace_the_spinner + "r").contains("◆ a fidget spinner · Mill 1420")
  expect screen_after("r\r") == screen_after("r")
}
