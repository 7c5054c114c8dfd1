import /src/player { Deed }
import /src/reader { columns_of, officer_on, rows_at, screen_after, screen_of }
import /src/town { Era, Object, Thing }
import /test/routes { trace_the_spinner }

// Expects the lines under the street to list what's at this site, and to cut nothing short.
fn expect_caption(edit app: App, site: Site) {
  player.go_into(edit app, site)
  app.obey(:back)
  lines = screen_of(app).lines()
  expect lines[18].starts_with(" {site.place.title}, {site.era.year} · ")
  rows = rows_at(app, site)
  expect columns_of(lines[19..22], 1, 31) + columns_of(lines[19..22], 31, 61) == rows.first_items(6)
  expect columns_of(lines[19..22], 61, 80).join("")
    == if rows.size > 6 { "and {rows.size - 6} more inside" } else { "" }
}

test "the caption says how many things it has no room for" {
  site = Site { place: :loft, era: :georgian }
  var app = App.new()
  player.follow_every_lead(edit app)
  for object in Object.all.filter(candidate => not candidate.is_contraband) {
    player.carry_out(edit app, :dump(object, site))
    expect_caption(edit app, site)
  }

  expect screen_of(app).contains("and 8 more inside")
}

test "the caption agrees with history" (deeds: List<Deed>, sites: List<Site>) {
  var app = player.game_after(deeds)
  for site in sites { expect_caption(edit app, site) }
}

test "a place is marked just if it has traced contraband, or something to ask about" (
  deeds: List<Deed>,
) {
  var app = player.game_after(deeds)
  player.go_outside(edit app)
  for era in Era.all {
    app.obey(:travel(era))
    screen = screen_of(app)
    for place in Place.all {
      site = Site { place, era }
      has_contraband = Object.all.any(
        object => object.is_contraband
          and app.patrol.timeline.site_of(object) == site
          and app.notebook.can_find(object)
      )
      has_lead = player.leads(app).any(thing => thing.site() == site)
      expect screen.contains(" {place.title} ◆") == has_contraband
      expect screen.contains(" {place.title} ?") == (has_lead and not has_contraband)
    }
  }
}

test "the street's key help fits, and mentions p" {
  expect screen_of(player.game_after([:press(:back)])).lines()[22..] == [
    " arrows walk  Enter inspect  1-4 era",
    " s satchel  n notebook  r report  p petitions  ? help",
  ]
}

test "the officer walks with arrows or letters, and strides with Shift" {
  expect officer_on(screen_after("")).0 == 8
  expect officer_on(screen_after(each("l", "\x1b[C"))).0 == 11
  expect officer_on(screen_after(each("L", "\x1b[1;2C"))).0 == 17
}

test "the street marks leads and traced contraband" {
  expect not screen_after("3").contains("Wheelyard ?")
  expect screen_after("\r\r\x1b3").contains("Wheelyard ?")
  expect screen_after(trace_the_spinner + "\x1b").contains("Mill ◆")
}

test "a lane has a caption of its own, and nothing to go into" {
  expect screen_after("Lk").lines()[18] == " A lane, in 1750."
  expect screen_after("Lk\r") == screen_after("Lk")
}
