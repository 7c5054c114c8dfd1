import /src/model
import /src/player { Deed }
import /src/reader { screen_after }
import /src/town { Object }
import /test/routes { trace_the_spinner }

fn picture(timeline: Timeline, era: Era) -> Text {
  var frame = Frame.new((paint.columns, paint.rows))
  Scene { timeline, era, beat: 20 }.draw(edit frame)
  frame.text()
}

// Some strokes that are only in the picture of one thing.
const sights: List<(Thing, Text)> = [
  (:spire, "†"),
  (:bridge, "█▛▀▜▛▀▀▜▛▀▜█"),
  (:school, "abc"),
  (:bell_founding, "Ω"),
  (:treadwheel, "╰┴╯"),
  (:swivel_crane, "╦═══╕"),
  (:miller_fortune, "£"),
  (:coaching, "▐▀█▀▌"),
  (:power_house, "┬──*─"),
  (:lace, "§§"),
  (:street_lamps, "☼"),
  (:balloon, "▀███▀"),
  (:bicycles, "ò^o"),
]

test "a thing is in the picture just if it stands and has begun" (deeds: List<Deed>) {
  timeline = player.game_after(deeds).patrol.timeline
  for era in Era.all {
    seen = picture(timeline, era)
    for (thing, strokes) in sights {
      expect seen.contains(strokes)
        == (thing.year <= era.year and model.survives(thing, timeline.whereabouts))
    }

    has_ferry = seen.contains("┬──────────┬")
    expect has_ferry == (era is :medieval or not model.survives(:bridge, timeline.whereabouts))
  }
}

test "taking an object changes no picture of its own era or an earlier one" (deeds: List<Deed>) {
  before = player.game_after(deeds).patrol.timeline
  for object in Object.all {
    site = before.site_of(object) else continue
    var timeline = copy before
    timeline.pick_up(object, site)
    for era in Era.all[..Int(site.era) + 1] {
      expect picture(timeline, era) == picture(before, era)
    }
  }
}

test "a house has its roof just while its thing stands" (deeds: List<Deed>, era: Era) {
  timeline = player.game_after(deeds).patrol.timeline
  for house in houses {
    var frame = Frame.new((plot_columns, plot_rows + 1))
    Scene { timeline, era, beat: 0 }.draw_place(edit frame, house.thing.place, 0, 0)
    eaves = frame.text().lines()[plot_rows - 1 - house.storeys].char_list().get(house.column)
    expect (eaves == '▟')
      == (house.thing.year <= era.year and model.survives(house.thing, timeline.whereabouts))
  }
}

test "the bridge isn't there before it's built" {
  expect screen_after("2").contains("════") and not screen_after("1").contains("════")
}

test "a ferry runs where the bridge was" {
  expect screen_after(trace_the_spinner + "j\r\r\x1b4").contains("┬──────────┬")
}

test "bicycles and a balloon are seen in 1750, and not before" {
  sight = each("ò^o", "▀███▀")
  expect screen_after("").contains(sight) and not screen_after("3").contains(sight)
}
