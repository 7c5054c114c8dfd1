// What can follow from 1640: bicycles, lamps, the balloon, the hospital and a wedding.
import /src/history { Entry, Way, at_home, left_at }

pub const entries: List<Entry> = [
  Entry {
    thing: :band,
    look: "Two fiddles and a serpent, in the west gallery.",
    absence: "The hymns are unaccompanied, and each goes its own way.",
    ways: [
      Way {
        causes: [:thing(:chapel), at_home(:fiddle)],
        story: "There was a fiddle in the vestry, and the sermons were long.",
      },
      Way {
        causes: [:thing(:peal), :thing(:school)],
        story: "The rest of us are ringers who learned to read music at school.",
      },
    ],
  },
  Entry {
    thing: :surgery,
    look: "Clean knives, and patients who come back to say thank you.",
    absence: "The barber does what he can, and the sexton does the rest.",
    ways: [
      Way {
        causes: [:thing(:distilling), :thing(:school)],
        story: "The school taught me Latin, and my mother taught me to wash things in spirits.",
      },
    ],
  },
  Entry {
    thing: :caged_bearings,
    look: "Sealed bearings in standard sizes. The smith stamps ABEC 7 on each, for luck.",
    absence: "The smith is making a gate.",
    ways: [
      Way {
        causes: [:thing(:wire_drawing), at_home(:skate)],
        story: "My master copied them from the wheeled boot at the inn. We never found the other.",
      },
    ],
  },
  Entry {
    thing: :envelopes,
    look: "Acres of linen, cut like the peel of an orange.",
    absence: "They're making shirts.",
    ways: [
      Way {
        causes: [:thing(:weaving), at_home(:picture_book)],
        story: "Grandmother learned it from a book. It had a rabbit in goggles on every page.",
      },
    ],
  },
  Entry {
    thing: :chintz,
    look: "Bolts of cloth, covered in roses.",
    absence: "The cloth comes in brown, and in a darker brown.",
    ways: [
      Way {
        causes: [:thing(:weaving), left_at(:block, :loft, :stuart)],
        story: "Somebody dropped a carved block in the dye, and then on the cloth.",
        hint: "We'd have printed patterns, if Grandmother had had anything to stamp them with.",
      },
    ],
  },
  Entry {
    thing: :silk,
    look: "Trays of fat worms, and looms full of something like water.",
    absence: "The King sent us silkworms once. They wouldn't touch the turnips.",
    ways: [
      Way {
        causes: [:thing(:weaving), left_at(:sapling, :loft, :stuart)],
        story: "Grandmother planted a twig by the door, and the King's worms loved it.",
        hint: "They eat only one sort of leaf. It needed planting here in Grandmother's day.",
      },
    ],
  },
  Entry {
    thing: :clock,
    look: "It has one hand, and the town is late by it to the hour.",
    absence: "The time is a matter of opinion.",
    ways: [
      Way {
        causes: [:thing(:peal), :thing(:wire_drawing)],
        story: "The ringers wanted a lie-in, so they had the smith wire up the bells.",
      },
      Way {
        causes: [:thing(:toymaking), :thing(:spire)],
        story: "The toymaker cut the gears. That's why a duck comes out at noon.",
      },
    ],
  },
  Entry {
    thing: :dances,
    look: "A long room with a sprung floor, where everyone meets everyone.",
    absence: "On Saturdays, people sit and look at their ale.",
    ways: [
      Way {
        causes: [:thing(:alehouse), at_home(:skate)],
        story: "A potboy stepped on the wheeled boot, and people copied the steps.",
      },
      Way {
        causes: [:thing(:alehouse), left_at(:fiddle, :inn, :stuart)],
        story: "Somebody left a fiddle on the bar, and the furniture got moved back.",
        hint: "Music might have started it too, if the old landlord had had any.",
      },
    ],
  },
  Entry {
    thing: :mulberry_walk,
    look: "A shady avenue, where couples go to get stained purple.",
    absence: "A bare path, in full view of everybody's mother.",
    ways: [
      Way {
        causes: [:thing(:herb_lore), at_home(:sapling)],
        story: "They're all cuttings from one sapling that my grandfather nearly threw out.",
      },
      Way {
        causes: [:thing(:orchard), :thing(:silk)],
        story: "We raised them in the orchard's nursery, from the weavers' prunings.",
        hint: "Silk weaving leaves prunings, and an orchard could raise them. It takes both.",
      },
    ],
  },
  Entry {
    thing: :street_lamps,
    look: "Glass globes on poles, buzzing. The owls have moved away.",
    absence: "After dark, people find their way by bumping into things they know.",
    ways: [
      Way {
        causes: [:thing(:power_house), :thing(:guildhall)],
        story: "The miller showed us. He had more lightning than he could use.",
      },
    ],
  },
  Entry {
    thing: :gazette,
    look: "Four pages a week, with prices, hangings and a lonely hearts column.",
    absence: "News is shouted once, on Tuesdays.",
    ways: [
      Way {
        causes: [:thing(:school), at_home(:block)],
        story: "The schoolmaster inked an old carved block, and got ideas.",
      },
      Way {
        causes: [:thing(:school), :thing(:toymaking)],
        story: "The toymaker cuts our letters. Some of them have ears.",
      },
    ],
  },
  Entry {
    thing: :balloon,
    look: "It's tethered to the chimney, and has FULLER'S AERIAL TOURS on its side.",
    absence: "There's nothing over the town but weather.",
    ways: [
      Way {
        causes: [:thing(:envelopes), :thing(:distilling)],
        story: "Mother taught me the sewing, and the apothecary sold me something that burns.",
      },
    ],
  },
  Entry {
    thing: :fuller_fortune,
    look: "The Fullers have a carriage, a pineapple and a conscience.",
    absence: "The Fullers get by.",
    ways: [
      Way {
        causes: [:thing(:balloon), :thing(:bridge)],
        story: "A guinea a ride, and they queue right across the bridge.",
      },
      Way {
        causes: [:thing(:chintz), :thing(:lace)],
        story: "Printed gowns with lace cuffs. Every farmer's wife in the county has two.",
        hint: "Gowns would sell, but they take both printed cloth and lacemaking.",
      },
      Way {
        causes: [:thing(:silk), :thing(:coaching)],
        story: "Our silk goes up to London on the coach, and comes back as money.",
        hint: "London would pay, but that takes both silk weaving and the coaching trade.",
      },
    ],
  },
  Entry {
    thing: :bicycles,
    look: "Twelve speeds, and a basket. The vicar has done a wheelie.",
    absence: "Nan Spoke is making a wheelbarrow. It's a very good wheelbarrow.",
    ways: [
      Way {
        causes: [:thing(:racing_wheels), :thing(:wire_drawing)],
        story: "Father taught me the hubs, as his gran taught him. I just put one behind another.",
      },
      Way {
        causes: [:thing(:caged_bearings), :thing(:wheelmaking)],
        story: "For the better models I buy bearings from the forge. They have their own secret.",
      },
    ],
  },
  Entry {
    thing: :baker_marriage,
    look: "Sam and Bet sell mulberry tarts, and finish each other's sums.",
    absence: "Sam and Bet nod to each other in the street.",
    ways: [
      Way {
        causes: [:thing(:mulberry_walk), :thing(:bakery)],
        story: "I was delivering buns along the Walk, and she was up a tree.",
      },
    ],
  },
  Entry {
    thing: :post,
    look: "A letter crosses the county for a penny.",
    absence: "If you have something to say to someone, you walk there.",
    ways: [
      Way {
        causes: [:thing(:bicycles), :thing(:school)],
        story: "Everyone can write, and my lads can pedal.",
      },
      Way {
        causes: [:thing(:coaching), :thing(:school)],
        story: "Everyone can write, and the coach was going anyway.",
      },
    ],
  },
  Entry {
    thing: :hospital,
    look: "Thirty beds, with one person in each.",
    absence: "A field, with a sign that says Subscriptions Invited.",
    ways: [
      Way {
        causes: [:thing(:surgery), :thing(:fuller_fortune)],
        story: "We took out old Fuller's stone, and he gave us all the others.",
      },
    ],
  },
  Entry {
    thing: :wedding,
    look: "Nan Spoke and Will Tarry, one year married and still showing off.",
    absence: "Nan Spoke lives alone, and feels that she's forgotten something.",
    ways: [
      Way {
        causes: [:thing(:dances), :thing(:post)],
        story: "We had one dance, and he was too shy to speak. He wrote forty letters instead.",
      },
      Way {
        causes: [:thing(:dances), :thing(:gazette)],
        story: "He even put it in the paper: You, green dress. Me, on your foot.",
      },
    ],
  },
]
