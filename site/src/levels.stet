// The ears, in the order that they're played. rules/ear.stet explains the sketches.
import ./rules/ear { Ear }

// `par` is the fewest tips that will do it. Progress is saved under `name`, so keep that as it is.
pub data Level { name: Text, par: Int, advice: Text, sketch: Text }

pub fn Level.ear(self) -> Ear {
  Ear.from_sketch(@sketch) catch _ { panic("a level's sketch has a mistake") }
}

pub const levels: List<Level> = [
  Level {
    name: "A Little Slosh",
    par: 3,
    advice: "Each tip turns his head a quarter turn. Run all three drops to the way out.",
    sketch: """
      . .-.-.
      | |   |
      .-.-. .-E
      | |   |
      o .-.-.
      | |
      o .-o-.
      """,
  },
  Level {
    name: "Brimful",
    par: 4,
    advice: "Water runs to the nearest edge. A cup keeps what it can hold, and the rest spills on.",
    sketch: """
      .-.-.-.
      |   |
      . .-.-.-E
      | |   |
      o . .-.
      | | |
      o o-o-o
      """,
  },
  Level {
    name: "The Flap",
    par: 5,
    advice: "A flap opens only when a puddle of that many drops lies on top of it. Gather all four.",
    sketch: """
      . .-.-.
      | |   |
      .-.-. .4E
          | |
      . .-. .
      | |   |
      o-o o-o
      """,
  },
  Level {
    name: "Wait for Me",
    par: 5,
    advice: "Flaps spring shut again. Let four drops go early, and the fifth can never follow.",
    sketch: """
      .-.-.-.
      | |   |
      . .-. .4E
      |   | |
      . o-o .
      | |   |
      o o-o .
      """,
  },
  Level {
    name: "Odd One Out",
    par: 5,
    advice: "Water that lands on a ridge splits in half. An odd drop follows the arrow.",
    sketch: """
      . .-. .
      | | | |
      .-v o-o2E
      | |   |
      . .-. o
      |   | |
      o .-. o
      """,
  },
  Level {
    name: "Don't Laugh",
    par: 5,
    advice: "The feather marks his ticklish spot. Not one drop may touch it.",
    sketch: """
      . .-.-.
      | |   |
      . .-. .-E
      | | |
      .-. .-.
        | | |
      o-o * o
      """,
  },
]
