// What can follow from 1530: the torch's first descendants, and the school.
import /src/history { Entry, Way, at_home, left_at }

pub const entries: List<Entry> = [
  Entry {
    thing: :lessons,
    look: "Farmhands at their letters, long after dark.",
    absence: "The farmhands would like to read, but by the time they're free it's night.",
    ways: [
      Way {
        causes: [:thing(:herb_lore), at_home(:torch)],
        story: "Grandfather taught by the cold lantern. You wind its tail, and it's day.",
      },
      Way {
        causes: [:thing(:herb_lore), left_at(:flask, :garden, :tudor)],
        story: "One rushlight behind a globe of water, and the whole page shines.",
        hint: "Any round, clear glass would have magnified a flame, had Grandfather owned one.",
      },
      Way {
        causes: [:thing(:herb_lore), :thing(:candles)],
        story: "We buy candle ends from the chapel, and spell until they go out.",
        hint: "Or decent candles would do, if anyone in town made them.",
      },
    ],
  },
  Entry {
    thing: :distilling,
    look: "A still, dripping something that cleans wounds and removes varnish.",
    absence: "Wounds are treated with cobwebs and encouragement.",
    ways: [
      Way {
        causes: [:thing(:herb_lore), at_home(:flask)],
        story: "Grandfather borrowed the inn's flask every Sunday, and boiled things in it.",
      },
      Way {
        causes: [:thing(:herb_lore), left_at(:flask, :garden, :tudor)],
        story: "Grandfather had a flask of his own, and boiled things in it when it was free.",
        hint: "Of course, it would have been no worse if the flask had lived here.",
      },
    ],
  },
  Entry {
    thing: :cider,
    look: "Barrels marked Mild, Strong and Tuesday Week.",
    absence: "There's ale, or there's more ale.",
    ways: [
      Way {
        causes: [:thing(:orchard), :thing(:alehouse)],
        story: "Nobody taught us. We forgot about some apples.",
      },
    ],
  },
  Entry {
    thing: :dynamo,
    look: "A lodestone spins in a nest of wire. The smith's hair is standing on end.",
    absence: "The smith's hair lies perfectly flat.",
    ways: [
      Way {
        causes: [:thing(:wire_drawing), at_home(:torch)],
        story: "My master mended the apothecary's lantern once, and had a good look inside.",
      },
    ],
  },
  Entry {
    thing: :toymaking,
    look: "A stall of carved animals on wheels, with very fine little gears.",
    absence: "The children are playing with a stick.",
    ways: [
      Way {
        causes: [:thing(:wheelmaking), at_home(:toy_coach)],
        story: "The mayor's girl had a little coach, and every other child wanted one.",
      },
    ],
  },
  Entry {
    thing: :dished_wheels,
    look: "A coach body, slung on straps between light, dished wheels.",
    absence: "The yard has never built anything that you'd want to sit in for long.",
    ways: [
      Way {
        causes: [:thing(:wheelmaking), left_at(:toy_coach, :yard, :tudor)],
        story: "We copied a toy, and multiplied everything by twelve.",
        hint: "They say that Hungary has fine coaches. Even a small one would have shown us how.",
      },
    ],
  },
  Entry {
    thing: :racing_wheels,
    look: "Someone spun this wheel on Monday. It's Thursday.",
    absence: "The wheels here stop when you do.",
    ways: [
      Way {
        causes: [:thing(:ball_grinding), :thing(:wheelmaking)],
        story: "My mother taught me to pack a hub with the smith's steel balls.",
      },
    ],
  },
  Entry {
    thing: :peal,
    look: "Six bells, and six people who are bound to get it right one day.",
    absence: "The sexton calls people to prayer by going round and asking.",
    ways: [
      Way {
        causes: [:thing(:bell_founding), :thing(:spire)],
        story: "We had the bells and we had the height. The rest was rope.",
      },
    ],
  },
  Entry {
    thing: :bakery,
    look: "White loaves, and a queue.",
    absence: "There's an oven-shaped space in the mill wall.",
    ways: [
      Way {
        causes: [:thing(:mill_marriage), :thing(:fine_milling)],
        story: "Joan and Hob had nine children, and it was cheaper to bake for everyone.",
      },
    ],
  },
  Entry {
    thing: :almshouses,
    look: "Six small doors, with six old people outside them, criticising.",
    absence: "Six old people are living with their relations, and nobody is pleased.",
    ways: [
      Way {
        causes: [:thing(:chapel), :thing(:wool_fortune)],
        story: "A rich weaver died, and got nervous just beforehand.",
      },
      Way {
        causes: [:thing(:guildhall), :thing(:cider)],
        story: "The council keeps them up with a penny on every barrel of cider.",
      },
    ],
  },
  Entry {
    thing: :coaching,
    look: "Horns, ostlers, and the London coach twice a week.",
    absence: "The stables hold one donkey. London is a rumour.",
    ways: [
      Way {
        causes: [:thing(:bridge), :thing(:racing_wheels)],
        story: "With the bridge and those wheels, it's a day to London. Nobody believes us.",
      },
      Way {
        causes: [:thing(:bridge), :thing(:dished_wheels)],
        story: "It's four days to London, and passengers arrive with most of their teeth.",
        hint: "Coach building and the stone bridge, together, would manage without any marvels.",
      },
    ],
  },
  Entry {
    thing: :school,
    look: "Forty children chanting the seven times table, in several versions.",
    absence: "The children are out scaring crows, and can't count how many.",
    ways: [
      Way {
        causes: [:thing(:lessons), :thing(:guildhall)],
        story: "Once the parents could read, they found out how little their children knew.",
      },
    ],
  },
  Entry {
    thing: :power_house,
    look: "A shed that hums. Wires run from it across the river.",
    absence: "The mill is only milling.",
    ways: [
      Way {
        causes: [:thing(:dynamo), :thing(:watermill)],
        story: "The smith showed me. We belted his lightning engine to the wheel.",
      },
    ],
  },
  Entry {
    thing: :lace,
    look: "Lace as fine as frost, made on winter evenings.",
    absence: "It's too dark in here for anything finer than a blanket.",
    ways: [
      Way {
        causes: [:thing(:weaving), :thing(:power_house)],
        story: "My aunt taught me, under the glass pear that the mill keeps alight.",
      },
      Way {
        causes: [:thing(:weaving), left_at(:flask, :loft, :tudor)],
        story: "We sit in a ring around a globe of water, with one flame behind it.",
        hint: "In Flanders they work by a glass globe. We never had one up here.",
      },
      Way {
        causes: [:thing(:weaving), :thing(:candles)],
        story: "My aunt taught me, at a farthing a night in chapel candles.",
        hint: "Good wax candles would be light enough.",
      },
    ],
  },
  Entry {
    thing: :tolls,
    look: "A penny a wheel. The keeper has a new hat.",
    absence: "Nothing comes this way that's worth charging for.",
    ways: [
      Way {
        causes: [:thing(:bridge), :thing(:coaching)],
        story: "Coaches have four wheels. I noticed that myself.",
      },
    ],
  },
]
