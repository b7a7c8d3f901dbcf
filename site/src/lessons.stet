// The coins that the apprentice strikes, and what each of them shows.
import ./blank { Blank }
import ./die { Design }
import ./settings { Settings }

// He gives up after `most_blows`. If `has_stars`, he first punches some into the reverse by hand.
pub data Lesson {
  plan: Text,
  outcome: Text,
  settings: Settings,
  most_blows: Int,
  has_stars: Bool = false,
}

const deep_portrait = Design { motif: :portrait, legend: "QUEEN OF THE ISLES", relief: 170 }
const shallow_wreath = Design { motif: :wreath, legend: "BY RIGHT AND FAVOR", relief: 80 }

pub const lessons: List<Lesson> = [
  Lesson {
    plan: "The apprentice is striking a crown, and blue marks what has yet to fill. Take over whenever you like.",
    outcome: "Every detail has filled. The coin and its rim weigh just what the blank did.",
    settings: Settings { swing: :heavy },
    most_blows: 9,
  },
  Lesson {
    plan: "Now he tries to save metal, with a bronze blank that's only 0.9 mm thick.",
    outcome: "It runs short around the lettering. A thin blank grips the dies, and has little to give.",
    settings: Settings {
      designs: [
        Design { motif: :ship, legend: "FAIR WIND AND TIDE", relief: 40 },
        Design { motif: :star, legend: "HARBOR HALF PENNY", relief: 40 },
      ],
      blank: Blank { alloy: :bronze, tenths: 9 },
    },
    most_blows: 3,
  },
  Lesson {
    plan: "The queen wants her portrait cut very deep. Watch what that does to the other face.",
    outcome: "The portrait has starved the reverse. The crown behind it is shallow, and still can't fill.",
    settings: Settings {
      designs: [deep_portrait, shallow_wreath],
      blank: Blank { alloy: :gold, tenths: 12 },
    },
    most_blows: 6,
  },
  Lesson {
    plan: "He keeps the same two dies, and takes a much thicker blank.",
    outcome: "With metal to spare, both faces fill. It costs more than twice the gold.",
    settings: Settings {
      designs: [deep_portrait, shallow_wreath],
      blank: Blank { alloy: :gold, tenths: 30 },
      swing: :heavy,
    },
    most_blows: 10,
  },
  Lesson {
    plan: "He punches a ring of stars by hand. You can carve too, by pressing either die.",
    outcome: "What's sunk in the die stands up on the coin.",
    settings: Settings {
      designs: [
        Design { motif: :owl, legend: "WISDOM BY NIGHT" },
        Design { motif: :plain, legend: "THIRTEEN STARS" },
      ],
      swing: :heavy,
    },
    most_blows: 9,
    has_stars: true,
  },
]
