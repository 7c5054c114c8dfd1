import /src/app { Command }
import /src/model
import /src/player { Deed }
import /src/reader { columns_of, expect_by_era, in_words, marked, says, screen_of }
import /src/town { Thing }

fn expect_report(app: App) {
  whereabouts = app.timeline.whereabouts
  screen = screen_of(app)
  lines = screen.lines()
  smuggled = Object.all.filter(object => object.is_contraband)
  seized = smuggled.count(object => whereabouts[Int(object)] is none)
  wishes = model.wishes(app.petition)
  kept = wishes.count(wish => model.survives(wish, whereabouts))
  disruption = model.disruption(whereabouts)
  expect lines[0].ends_with(" Seized {seized}/4  Kept {kept}/5  Disruption {disruption}")

  expect columns_of(lines[2..8], 1, 53)
    == smuggled.map(object => if whereabouts[Int(object)] is none {
      "✓ {object.title}, seized"
    } else if app.notebook.can_find(object) {
      "◆ {object.title} · {object.place.title} {object.era.year}"
    } else {
      "? not traced yet"
    })

  expect columns_of(lines[2..8], 53, 80) == wishes.map(wish => marked(app, wish))

  expect lines[8].starts_with(" Disruption {disruption} ") and lines[8].ends_with("done with 7.")
  things = (model.lost(whereabouts) + model.gained(whereabouts)).sorted_by(thing => Int(thing))
  expect_by_era(lines[9..23], things, app)
  expect lines[23].contains("file the report") == model.is_job_done(app.petition, whereabouts)
}

test "the header and the report agree with history, and fit" (deeds: List<Deed>) {
  var app = App.new()
  for deed in deeds {
    player.carry_out(edit app, deed)
    var reporting = copy app
    for command in [Command.back, :report] { reporting.obey(command) }
    expect_report(reporting)
  }
}

test "the report would fit if every honest thing after 1420 were disrupted" {
  things = Thing.all.filter(thing => thing.year > 1420 and not thing.is_out_of_place())
  var frame = Frame.new((paint.columns, paint.rows))
  changes.draw_by_era(edit frame, App.new(), disruption_top, things)
  expect_by_era(frame.text().lines()[disruption_top..23], things, App.new())
}

fn expect_verdict(app: App) {
  whereabouts = app.timeline.whereabouts
  (lost, gained) = (model.lost(whereabouts), model.gained(whereabouts))
  disruption = lost.size + gained.size
  rank: report.Rank = if disruption == 7 {
    :flawless
  } else if disruption <= 11 {
    :light
  } else {
    :heavy
  }

  lines = columns_of(screen_of(app).lines()[1..23], 0, 80)
  expect says(lines, "║ {rank.title.upper_ascii()} ║")
  expect not lost.is_empty() and says(lines, "The town will never miss {in_words(lost)}.")
  expect not gained.is_empty() and says(lines, "it has always had {in_words(gained)}.")
  expect says(lines, "Disruption {disruption}, where the least possible is 7. {rank.remark}")
}

test "every way to finish the job gets a report and a verdict that are right, and fit" {
  var carrying = App.new()
  for object in Object.all { player.fetch(edit carrying, object) }
  for whereabouts in model.finished_jobs(:town) {
    var app = copy carrying
    for object in Object.all {
      if whereabouts[Int(object)] is some(site) { player.leave(edit app, object, site) }
    }

    app.obey(:report)
    expect_report(app)
    app.obey(:act)
    expect_verdict(app)
  }
}

test "the orders fit" {
  lines = screen_of(App.new()).lines()
  expect lines[..23].any(line => line.ends_with("these orders, quit"))
  expect lines[23] == " Enter patrol"
}
