// The picture of the town in one era.
import extra/tui { Color, Frame, Style }
import /src/street { Spot }
import /src/timeline { Timeline }
import /src/town { Era, Place, Thing }
import ./art
import ./paint

// A plot is the patch of the picture that one place is drawn on.
const plot_columns = 15
const plot_rows = 6

const river_column = 35
const river_columns = 10

// The row for each pace from High Street to Low Street.
const walking_rows = [8, 11, 13, 16]

// A house is drawn while its thing stands. `column` counts from the left of its plot.
data House { thing: Thing, column: Int, width: Size, storeys: Int }

const houses: List<House> = [
  House { thing: :chapel, column: 5, width: 6, storeys: 1 },
  House { thing: :almshouses, column: 11, width: 4, storeys: 1 },
  House { thing: :smithing, column: 2, width: 10, storeys: 1 },
  House { thing: :guildhall, column: 3, width: 8, storeys: 3 },
  House { thing: :school, column: 11, width: 4, storeys: 2 },
  House { thing: :herb_lore, column: 0, width: 5, storeys: 1 },
  House { thing: :hospital, column: 8, width: 7, storeys: 3 },
  House { thing: :wheelmaking, column: 0, width: 7, storeys: 1 },
  House { thing: :bakery, column: 0, width: 4, storeys: 1 },
  House { thing: :watermill, column: 4, width: 8, storeys: 2 },
  House { thing: :weaving, column: 0, width: 6, storeys: 1 },
  House { thing: :wool_fortune, column: 6, width: 4, storeys: 2 },
  House { thing: :fuller_fortune, column: 10, width: 5, storeys: 4 },
  House { thing: :alehouse, column: 0, width: 9, storeys: 2 },
]

// How the town builds in each era.
data Fashion { roof: Str, roof_color: Color, wall: Str, wall_color: Color, paving: Str }

table fashion(era: Era) -> Fashion {
  :medieval => Fashion {
    roof: "▒",
    roof_color: :numbered(178),
    wall: " ",
    wall_color: :numbered(137),
    paving: ".  ,   ",
  }
  :tudor    => Fashion {
    roof: "▓",
    roof_color: :numbered(130),
    wall: "╳",
    wall_color: :numbered(180),
    paving: ". . .",
  }
  :stuart   => Fashion {
    roof: "█",
    roof_color: :numbered(166),
    wall: "░",
    wall_color: :numbered(173),
    paving: "·.",
  }
  :georgian => Fashion {
    roof: "█",
    roof_color: :numbered(67),
    wall: " ",
    wall_color: :numbered(248),
    paving: "╌",
  }
}

const stone = Style { color: :numbered(246) }
const timber = Style { color: :numbered(137) }
const water = Style { color: :numbered(32) }

// What there is to see in one era. `beat` counts up as time passes, to move what moves.
pub data Scene { timeline: read Timeline, era: Era, beat: Int }

fn Scene.shows(self, thing: Thing) -> Bool { thing.year <= @era.year and @timeline.stands(thing) }

// Returns the spot's column and row on the page.
pub fn position(spot: Spot) -> (Int, Int) { (2 + 3 * spot.x, walking_rows[spot.y]) }

pub fn Scene.draw(self, edit frame: Frame) {
  @draw_streets(edit frame)
  @draw_river(edit frame, river_column, 1, walking_rows[street.low_street])
  for place in Place.all {
    (middle, row) = position(street.door(place))
    if place is :crossing {
      @draw_crossing(edit frame, river_column, row)
    } else {
      @draw_plot(edit frame, place, middle - plot_columns / 2, row - 1 - plot_rows)
    }
  }

  @draw_traffic(edit frame)
}

// Draws one place by itself.
pub fn Scene.draw_place(self, edit frame: Frame, place: Place, left: Int, top: Int) {
  if place is not :crossing { return @draw_plot(edit frame, place, left, top) }
  @draw_river(edit frame, left + 2, top + 2, top + plot_rows - 1)
  @draw_crossing(edit frame, left + 2, top + 3)
}

// Draws what passes along High Street, over the bridge if there is one.
fn Scene.draw_traffic(self, edit frame: Frame) {
  row = walking_rows[street.high_street]
  lap = if @shows(:bridge) { paint.columns + 6 } else { river_column - 4 }
  if @shows(:coaching) { frame.put(@beat / 2 % lap - 5, row, "o█o─m", paint.bad) }
  if @shows(:bicycles) {
    for start in [0, 9, 47] {
      frame.put(lap - 4 - (@beat + start) % lap, row, "ò^o", paint.odd)
    }
  }
}

fn Scene.draw_streets(self, edit frame: Frame) {
  paving = fashion(@era).paving.repeat(paint.columns)
  first = walking_rows[street.high_street]
  last = walking_rows[street.low_street]
  for row in [first, last] { frame.put(0, row, paving, paint.faint) }
  for lane in street.lanes {
    (column, _) = position(Spot { x: lane, y: 0 })
    for row in first + 1..last { frame.put(column, row, ":", paint.faint) }
  }
}

fn Scene.draw_river(self, edit frame: Frame, left: Int, top: Int, bottom: Int) {
  for row in top..=bottom {
    for offset in 0..river_columns {
      is_crest = (offset * 3 + (row - @beat / 2) * 5).floor_mod(7) < 2
      frame.put(left + offset, row, if is_crest { "≈" } else { "~" }, Style {
        ..water,
        dim: not is_crest,
      })
    }
  }
}

fn Scene.draw_crossing(self, edit frame: Frame, left: Int, row: Int) {
  if @shows(:bridge) {
    frame.put(left - 1, row, "════════════", stone)
    frame.put(left - 1, row + 1, "█▛▀▜▛▀▀▜▛▀▜█", stone)
  } else {
    frame.put(left - 1, row, "┬──────────┬", timber)
    frame.put(left + (@beat / 3 % 10 - 5).abs(), row + 1, "\u{2572}▄▄▄\u{2571}", timber)
  }
}

fn Scene.draw_plot(self, edit frame: Frame, place: Place, left: Int, top: Int) {
  ground = top + plot_rows - 1
  frame.put(left, ground + 1, "▔".repeat(plot_columns), Style { color: :numbered(65) })
  for house in houses {
    if house.thing.place == place and @shows(house.thing) {
      draw_house(edit frame, house, fashion(@era), left + house.column, ground)
    }
  }

  for sprite in art.sprites {
    if sprite.thing.place != place or not @shows(sprite.thing) { continue }
    lines = if @beat / 3 % 2 == 1 and sprite.flicker is some(other) { other } else { sprite.lines }
    for index, line in lines {
      row = ground - sprite.lift - (lines.size - 1 - index)
      for offset, char in line.char_list() {
        if char != ' ' {
          frame.put(left + sprite.column + offset, row, "{char}", Style { color: sprite.color })
        }
      }
    }
  }
}

fn draw_house(edit frame: Frame, house: House, style: Fashion, left: Int, ground: Int) {
  inside = house.width - 2
  frame.put(left, ground - house.storeys, "▟{style.roof.repeat(inside)}▙", Style {
    color: style.roof_color,
  })

  for storey in 0..house.storeys {
    var wall = ""
    for offset in 0..inside {
      is_door = storey == 0 and offset == inside / 2
      wall.add(if is_door { "█" } else if offset % 2 == 0 { "▪" } else { style.wall })
    }

    frame.put(left, ground - storey, "│{wall}│", Style { color: style.wall_color })
  }
}
