// What can follow from 1420: the spinner's first descendants, and the bridge.
import /src/history { Entry, Way, at_home, left_at }

pub const entries: List<Entry> = [
  Entry {
    thing: :fine_milling,
    look: "The millstone turns without a sound, and the flour is as white as a bishop.",
    absence: "The stones groan, and the flour has grit in it.",
    ways: [
      Way {
        causes: [:thing(:watermill), at_home(:spinner)],
        story: "My great-grandfather put a pedlar's whirligig under the spindle. It never stops.",
      },
      Way {
        causes: [:thing(:watermill), left_at(:handbell, :mill, :medieval)],
        story: "The spindle sits in an upturned bell. It hums a little, in G.",
        hint: "Old Quern always wanted a cup of hard bronze for the spindle to sit in.",
      },
      Way {
        causes: [:thing(:watermill), left_at(:grease, :mill, :medieval)],
        story: "We grease the spindle daily. That's the whole family secret.",
        hint: "Or anything slippery might have done, if he'd had a tub of it.",
      },
    ],
  },
  Entry {
    thing: :candles,
    look: "Clear, steady beeswax candles, by the gross.",
    absence: "Rushlights. They give more smell than light.",
    ways: [
      Way {
        causes: [:thing(:chapel), left_at(:bees, :chapel, :medieval)],
        story: "Someone left bees in the porch, and we took it as a sign.",
        hint: "We'd have had wax to sell, if the old sexton had kept anything that made it.",
      },
    ],
  },
  Entry {
    thing: :goose_fair,
    look: "Every Michaelmas, ten thousand geese and half the wool buyers in England.",
    absence: "Michaelmas is very quiet here.",
    ways: [
      Way {
        causes: [:thing(:market), at_home(:grease)],
        story: "It began with one tub of grease, so good that people came back for the goose.",
      },
    ],
  },
  Entry {
    thing: :ball_grinding,
    look: "Trays of steel balls, each as true as the next to a hair's breadth.",
    absence: "The smith has tried to make a perfect ball, and has made a sort of turnip.",
    ways: [
      Way {
        causes: [:thing(:smithing), at_home(:spinner)],
        story: "Gran taught me. She had the miller's whirligig apart, and found seven inside.",
      },
    ],
  },
  Entry {
    thing: :bell_founding,
    look: "A casting pit, and a row of bells cooling from large to small.",
    absence: "There's a pit behind the forge, with rain in it.",
    ways: [
      Way {
        causes: [:thing(:smithing), at_home(:handbell)],
        story: "We took a mould from the chapel's handbell, and kept making it bigger.",
      },
    ],
  },
  Entry {
    thing: :orchard,
    look: "Forty apple trees, bent double with fruit.",
    absence: "A few apple trees blossom every year, and nothing comes of it.",
    ways: [
      Way {
        causes: [:thing(:herb_lore), at_home(:bees)],
        story: "The bees do the work. I take the credit.",
      },
    ],
  },
  Entry {
    thing: :wire_drawing,
    look: "Iron wire, pulled through a plate by water power. Ingenious, and quite legal.",
    ways: [
      Way {
        causes: [:thing(:smithing), :thing(:watermill)],
        story: "An apprentice caught his tongs in the mill wheel and wouldn't let go.",
      },
    ],
  },
  Entry {
    thing: :miller_fortune,
    look: "An iron chest, with a miller sitting on it.",
    absence: "The miller keeps the family savings in one sock.",
    ways: [
      Way {
        causes: [:thing(:fine_milling), :thing(:market)],
        story: "White flour sells for double, and we've had a hundred years of Tuesdays.",
      },
    ],
  },
  Entry {
    thing: :wool_fortune,
    look: "The weavers have glass in their windows, and make sure that you notice.",
    absence: "Good cloth, stacked to the rafters, and nobody to buy it.",
    ways: [
      Way {
        causes: [:thing(:weaving), :thing(:goose_fair)],
        story: "The buyers come for the geese, and go home with broadcloth.",
      },
    ],
  },
  Entry {
    thing: :swivel_crane,
    look: "A child is swinging two tons of stone about with one finger.",
    absence: "A patch of nettles, about the size of a crane.",
    ways: [
      Way {
        causes: [:thing(:ball_grinding), :thing(:wheelmaking)],
        story: "Who taught me? The smith, really. It all rides on a ring of those little balls.",
      },
    ],
  },
  Entry {
    thing: :treadwheel,
    look: "A crane, worked by two men who walk inside a great wheel and complain.",
    absence: "It hasn't occurred to anyone to climb inside a wheel.",
    ways: [
      Way {
        causes: [:thing(:wheelmaking), left_at(:sketchbook, :yard, :medieval)],
        story: "A stranger left us a book of drawings. It's only a cartwheel with people in it.",
        hint: "We could have built one, if old Spoke had seen a drawing of how masons do it.",
      },
    ],
  },
  Entry {
    thing: :guildhall,
    look: "Black beams, white plaster, and a long table to disagree across.",
    absence: "The council meets at the market cross, weather permitting.",
    ways: [
      Way {
        causes: [:thing(:market), :thing(:wool_fortune)],
        story: "The weavers paid for the half with the windows.",
      },
      Way {
        causes: [:thing(:market), :thing(:miller_fortune)],
        story: "The Querns paid for the half with the roof.",
      },
    ],
  },
  Entry {
    thing: :spire,
    look: "A hundred and ten feet of it. You can find your way home from three parishes.",
    absence: "The tower stops short, as if it had been interrupted.",
    ways: [
      Way {
        causes: [:thing(:chapel), at_home(:sketchbook)],
        story: "A travelling mason left us his drawings, and we followed them upward.",
      },
      Way {
        causes: [:thing(:chapel), :thing(:treadwheel)],
        story: "The wheelwrights hoisted it for us, a stone at a time.",
        hint: "We could have done without drawings, if the town had an honest crane.",
      },
    ],
  },
  Entry {
    thing: :bridge,
    look: "Three stone arches join the town's two halves.",
    absence: "A punt on a rope. It doesn't run at lunchtime.",
    ways: [
      Way {
        causes: [:thing(:swivel_crane), :thing(:miller_fortune)],
        story: "Quern money and the Spokes' marvellous crane. It was up in one summer.",
      },
      Way {
        causes: [:thing(:treadwheel), :thing(:miller_fortune)],
        story: "Quern money, and nine years of two men walking in a wheel.",
        hint: "A treadwheel would lift the stones too, but it takes that and the Quern fortune.",
      },
      Way {
        causes: [:thing(:treadwheel), :thing(:wool_fortune)],
        story: "The weavers chipped in, tired of wet cloth.",
        hint: "A treadwheel and the wool fortune might do.",
      },
    ],
  },
  Entry {
    thing: :mill_marriage,
    look: "Two mugs on one shelf, and a cradle made from a flour bin.",
    absence: "One mug. Joan sometimes waves to a man across the river.",
    ways: [
      Way {
        causes: [:thing(:bridge), :thing(:miller_fortune)],
        story: "I had a dowry, and Hob couldn't swim. We married as soon as there was a bridge.",
      },
    ],
  },
]
