// The small pictures that show on a plot while a thing stands. A space is transparent.
import extra/tui { Color }
import /src/town { Thing }

// `column` counts from the left of the plot, and `lift` from the ground up to the last line. If
// there's a `flicker`, the picture alternates between it and `lines`.
pub data Sprite {
  thing: Thing,
  column: Int,
  lift: Int = 0,
  color: Color,
  lines: List<Text>,
  flicker: List<Text>? = none,
}

const stone: Color = :numbered(246)
const wood: Color = :numbered(137)
const leaf: Color = :numbered(70)
const gold: Color = :numbered(178)
const odd: Color = :magenta  // for all that's out of place

// Later ones are drawn over earlier ones.
pub const sprites: List<Sprite> = [
  Sprite { thing: :chapel, column: 0, color: stone, lines: ["┌┬┬┬┐", "│ ∩ │", "│ █ │"] },
  Sprite {
    thing: :spire,
    column: 0,
    lift: 2,
    color: stone,
    lines: ["  †", "  █", " ▟█▙", "▟███▙"],
  },
  Sprite { thing: :clock, column: 2, lift: 1, color: gold, lines: ["Θ"] },
  Sprite { thing: :candles, column: 6, color: gold, lines: ["¡"] },
  Sprite { thing: :peal, column: 5, lift: 3, color: gold, lines: [")"], flicker: [" )"] },
  Sprite { thing: :band, column: 8, lift: 2, color: :cyan, lines: ["♪"], flicker: [" ♪"] },

  Sprite {
    thing: :smithing,
    column: 9,
    lift: 2,
    color: stone,
    lines: [" °", "o", "█"],
    flicker: ["°", " o", "█"],
  },
  Sprite { thing: :bell_founding, column: 13, color: gold, lines: ["Ω"] },
  Sprite { thing: :ball_grinding, column: 0, color: odd, lines: ["°°"] },
  Sprite { thing: :dynamo, column: 4, lift: 2, color: odd, lines: ["*", "│"], flicker: ["+", "│"] },

  Sprite { thing: :market, column: 0, color: :red, lines: ["▞▞▞", "╥─╥"] },
  Sprite { thing: :school, column: 11, lift: 3, color: :cyan, lines: ["abc"] },
  Sprite { thing: :street_lamps, column: 1, lift: 2, color: odd, lines: ["☼", "│"] },

  Sprite { thing: :herb_lore, column: 5, color: leaf, lines: [",v,"] },
  Sprite { thing: :orchard, column: 5, color: leaf, lines: ["♣♣♣", "│││"] },
  Sprite { thing: :mulberry_walk, column: 5, lift: 2, color: :numbered(97), lines: ["♣♣♣"] },
  Sprite { thing: :distilling, column: 1, lift: 2, color: :cyan, lines: ["°"], flicker: ["·"] },
  Sprite { thing: :hospital, column: 11, lift: 4, color: :red, lines: ["+"] },

  Sprite { thing: :wheelmaking, column: 7, color: wood, lines: ["⊕"] },
  Sprite { thing: :treadwheel, column: 9, color: wood, lines: [" ┌──┐", "╭┴╮ ▪", "│┼│", "╰┴╯"] },
  Sprite {
    thing: :swivel_crane,
    column: 8,
    color: odd,
    lines: ["╦═══╕", "║   │", "║   ■", "║", "╩"],
    flicker: ["╦═══╕", "║   ■", "║", "║", "╩"],
  },
  Sprite { thing: :wedding, column: 3, lift: 2, color: :red, lines: ["♥"] },

  Sprite {
    thing: :watermill,
    column: 12,
    color: wood,
    lines: ["╭─╮", "│+│", "╰─╯"],
    flicker: ["╭─╮", "│x│", "╰─╯"],
  },
  Sprite { thing: :miller_fortune, column: 5, lift: 3, color: gold, lines: ["£"] },
  Sprite { thing: :mill_marriage, column: 7, lift: 3, color: :red, lines: ["♥"] },
  Sprite { thing: :baker_marriage, column: 1, lift: 2, color: :red, lines: ["♥"] },
  Sprite {
    thing: :power_house,
    column: 10,
    lift: 3,
    color: odd,
    lines: ["┬──*─", "│"],
    flicker: ["┬───*", "│"],
  },

  Sprite { thing: :lace, column: 7, lift: 3, color: :usual, lines: ["§§"] },
  Sprite {
    thing: :balloon,
    column: 0,
    lift: 2,
    color: odd,
    lines: ["▄███▄", "▀███▀", ` \_/`, "  ┊"],
  },

  Sprite {
    thing: :goose_fair,
    column: 11,
    lift: 2,
    color: stone,
    lines: ["v", " v v"],
    flicker: ["-", " - -"],
  },
  Sprite { thing: :coaching, column: 10, color: :red, lines: ["▐▀█▀▌", " O─O"] },
  Sprite { thing: :cider, column: 9, color: wood, lines: ["Θ"] },
  Sprite {
    thing: :dances,
    column: 2,
    lift: 3,
    color: :cyan,
    lines: ["♪", "   ♫"],
    flicker: ["   ♪", "♫"],
  },
]
