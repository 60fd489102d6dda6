// The ears, in the order that they're played. rules/ear.stet explains the sketches.
import ./rules/ear { Ear }

// `par` is the fewest tips that will do it. Progress is saved under `name`, so keep that as it is.
pub data Level { name: Text, par: Int, advice: Text, sketch: Text }

pub fn Level.ear(self) -> Ear {
  Ear.from_sketch(@sketch) catch _ { panic("a level's sketch has a mistake") }
}

pub const levels: List<Level> = [
  Level {
    name: "A Little Slosh",
    par: 3,
    advice: "Each tip turns his head a quarter turn. Run all three drops to the way out.",
    sketch: """
      . .-.-.
      | |   |
      .-.-. .-E
      | |   |
      o .-.-.
      | |
      o .-o-.
      """,
  },
  Level {
    name: "Brimful",
    par: 4,
    advice: "Water runs to the nearest edge. A cup keeps what it can hold, and the rest spills on.",
    sketch: """
      .-.-.-.
      |   |
      . .-.-.-E
      | |   |
      o . .-.
      | | |
      o o-o-o
      """,
  },
  Level {
    name: "The Flap",
    par: 5,
    advice: "A flap opens only when a puddle of that many drops lies on top of it. Gather all four.",
    sketch: """
      . .-.-.
      | |   |
      .-.-. .4E
          | |
      . .-. .
      | |   |
      o-o o-o
      """,
  },
  Level {
    name: "Wait for Me",
    par: 5,
    advice: "Flaps spring shut again. Let four drops go early, and the fifth can never follow.",
    sketch: """
      .-.-.-.
      | |   |
      . .-. .4E
      |   | |
      . o-o .
      | |   |
      o o-o .
      """,
  },
  Level {
    name: "Odd One Out",
    par: 5,
    advice: "Water that lands on a ridge splits in half. An odd drop follows the arrow.",
    sketch: """
      . .-. .
      | | | |
      .-v o-o2E
      | |   |
      . .-. o
      |   | |
      o .-. o
      """,
  },
  Level {
    name: "Don't Laugh",
    par: 5,
    advice: "The feather marks his ticklish spot. Not one drop may touch it.",
    sketch: """
      . .-.-.
      | |   |
      . .-. .-E
      | | |
      .-. .-.
        | | |
      o-o * o
      """,
  },
  Level {
    name: "The Fork",
    par: 7,
    advice: "A ridge only splits the water while it's on the floor.",
    sketch: """
        . .-.
        | |
      .-.-. .-.
          |   |
      .-.-v .-.
      | | | | |
      o o .-. o4E
        |   |
        o-o .
      """,
  },
  Level {
    name: "Tiptoe",
    par: 8,
    advice: "Before each tip, picture where every puddle will land.",
    sketch: """
        E
        2
        .-.-.
            |
      .-. .-.-.
      | | | | |
      . o * o .
      |       |
      .-.-. .-.
        |   |
        o-o-o
      """,
  },
  Level {
    name: "Airlock",
    par: 9,
    advice: "A flap opens from either face, whichever one the puddle is on.",
    sketch: """
        .-. .
        | | |
      o-o .-.-.4E
      |       |
      o .3.-.-.
        | |
      o-. . .-.
          | |
        o-o-.
      """,
  },
  Level {
    name: "Two Ways Out",
    par: 9,
    advice: "Either way out will do. Each drop that leaves is one fewer to press on a flap.",
    sketch: """
          .-. .
            | |
      E6o-.-. .-.
            5 | |
        .-.-. . .-E
        |   | |
        .-o .-.-o
              |
          o-o-o
      """,
  },
  Level {
    name: "Long Division",
    par: 10,
    advice: "Two ridges, and seven drops that won't divide evenly.",
    sketch: """
            E
            2
        .-.-.
        | | |
      o-o-o . .
            | |
      .-.-. ^-.
        | | | |
      .-^ o-. .
        |
        o-o-o
      """,
  },
  Level {
    name: "An Earful",
    par: 10,
    advice: "Flaps, a ridge and a feather. Take your time, as Undo is free.",
    sketch: """
            E
            2
        . . .-.
        | |   |
      .-. .->-.-.
        | | |
      .-.-.-.-.-.
        | | |
      . * o .-.-.
      |       | |
      o-o-.4. . o
            | |
        .-o-o-o
      """,
  },
  Level {
    name: "Fine Feathers",
    par: 11,
    advice: "He has two ticklish spots. Of course he does.",
    sketch: """
        .-.-.-.
        |     |
      .-.-o-o .-.3E
              | |
      .-.-.-. * .
      | | |     |
      . * .->-.-.
      |   | |   |
      o . . .-. o
        |     |
        o-.-o-o
      """,
  },
  Level {
    name: "In a Flap",
    par: 13,
    advice: "Three flaps. Count what you have before you let any go.",
    sketch: """
          . .-.-.
          | | |
        .-. . ^-. .
        | | | | | |
        . .-. . .-.
        |     | |
      E5. . .-. .-.
        | | |   4 |
        o-o o6.-. o
          | | |
          o o o-o
      """,
  },
  Level {
    name: "The Anvil",
    par: 13,
    advice: "One way out is guarded by a 2, and the other by a 4.",
    sketch: """
          .-.-.-.
          | |
        .-.-* .-. .2E
        |       | |
        .-.-.->-.-.
          |   | |
      E-.4.->-. .-.
            | | | |
        .-.-o o o o
              |
          o-o-o-o
      """,
  },
  Level {
    name: "The Cochlea",
    par: 15,
    advice: "It's a long way round. Keep an eye on the stragglers.",
    sketch: """
        .-.-. .-.
          | | | |
      .-*-. . .-. .2E
            |   | |
      .-.-.-. .-. .
        | |   | | |
      .-. .->-. .-.
      |     | |   |
      .5.-.-^ o-.-o
      |   | |
      o .-. o-o-.-.
        |   |   |
        o-. o-o o
      """,
  },
  Level {
    name: "The Deep End",
    par: 16,
    advice: "Ten drops, two feathers, and nearly time for supper.",
    sketch: """
              E
              |
          . .-. .-.
          |   | |
      E3.-.-. . .-.-.
        |   | | | | |
        o o-. .-.-. .
        | 7 | |     |
        o . o * * .-.
        6 |     | |
        .-.-.-. .-. .
        | | | | |   |
        . . o .-^ .-.
          | | | | |
          o-o o-o-o
      """,
  },
  Level {
    name: "The Labyrinth",
    par: 19,
    advice: "The doctors call this part the labyrinth. Now you know why.",
    sketch: """
        .-.-.-. .
        |       |
      . .-. .-.-. .
      | | | |   | |
      .4o v-^ .-.-.
      | | | |   | |
      o o . .-. .-.
      |   | |   | |
      o .-. .-. o .
        | | |   | |
      .-. * . o-o-o3E
        |   9 | |
        .-.-o o o
      """,
  },
]
