// The town before any smuggler came. Nothing that the officer does can change it.
import /src/history { Entry, Way }

pub const entries: List<Entry> = [
  Entry {
    thing: :river,
    look: "Brown, broad and in no hurry. It cuts the town in two.",
    ways: [Way { causes: [], story: "It was here first." }],
  },
  Entry {
    thing: :bog_iron,
    look: "Rusty lumps from the marsh, heaped against the wall.",
    ways: [Way { causes: [], story: "You put your arm in the bog, and there it is." }],
  },
  Entry {
    thing: :flocks,
    look: "Sheep, all the way up to the clouds.",
    ways: [Way { causes: [], story: "Nobody taught the sheep anything. We've tried." }],
  },
  Entry {
    thing: :road,
    look: "Two ruts, on their way to a better shrine than ours.",
    ways: [Way { causes: [], story: "People kept walking on it." }],
  },
  Entry {
    thing: :watermill,
    look: "An oak wheel, and a pair of stones that have groaned for a century.",
    ways: [Way { causes: [:thing(:river)], story: "The river was going past anyway." }],
  },
  Entry {
    thing: :chapel,
    look: "A low flint chapel, for the patron saint of latecomers.",
    ways: [
      Way {
        causes: [:thing(:road)],
        story: "Built by pilgrims who felt that this was far enough.",
      },
    ],
  },
  Entry {
    thing: :alehouse,
    look: "An alehouse. Its sign shows a smug thrush.",
    ways: [Way { causes: [:thing(:road)], story: "Walking is thirsty work." }],
  },
  Entry {
    thing: :smithing,
    look: "Nails, horseshoes and hinges, all just as lumpy as they ought to be.",
    ways: [Way { causes: [:thing(:bog_iron)], story: "My father taught me, mostly by shouting." }],
  },
  Entry {
    thing: :weaving,
    look: "Broadcloth, thick enough to stop an argument.",
    ways: [
      Way {
        causes: [:thing(:flocks), :thing(:watermill)],
        story: "The hills give the wool and the mill beats it. I only do the dull part.",
      },
    ],
  },
  Entry {
    thing: :market,
    look: "Eleven stalls around a stone cross.",
    ways: [
      Way {
        causes: [:thing(:road), :thing(:weaving)],
        story: "We had cloth, and the pilgrims had holes in theirs.",
      },
    ],
  },
  Entry {
    thing: :wheelmaking,
    look: "Cartwheels. Some are very nearly round.",
    ways: [
      Way {
        causes: [:thing(:smithing), :thing(:road)],
        story: "The road breaks them and the smith hoops them. I learned in between.",
      },
    ],
  },
  Entry {
    thing: :herb_lore,
    look: "Feverfew, comfrey, and a jar of hopeful leeches.",
    ways: [
      Way {
        causes: [:thing(:chapel)],
        story: "The sisters at St Tarry's taught me what's poison, and then how much.",
      },
    ],
  },
]
