// Which ear is in play, and how to find it again on a later visit.
import json { Json }
import ./levels { levels }
import ./making/check { Puzzle }
import ./making/drawing { Drawing }
import ./making/shelf { MyEar }
import ./rules/attempt { Trail }
import ./rules/ear { Ear }

// One of the 18, or one of the player's own as it was drawn when its game began. After a reload,
// that's unchecked until it has passed again.
pub type Choice =
  | level(number: Int)
  | mine(id: Text, puzzle: Frozen<Puzzle>)
  | unchecked(id: Text, drawing: Drawing)

pub fn Choice.ear(self) -> Ear {
  match self {
    :level(number) => levels[number].ear()
    :mine(_, puzzle) => puzzle.drawing.ear()
    :unchecked(_, drawing) => drawing.ear()
  }
}

pub fn Choice.kept(self) -> KeptEar {
  match self {
    :level(number) => :level(levels[number].name)
    :mine(id, puzzle) => :mine(id, puzzle.drawing)
    :unchecked(id, drawing) => :mine(id, drawing)
  }
}

// A level goes by its name, as its record does, so that adding one doesn't move a game to another.
pub type KeptEar = level(name: Text) | mine(id: Text, drawing: Drawing)
pub KeptEar is Json

pub data KeptGame is Json { ear: KeptEar, trail: Trail }

// It's none if the ear has been deleted or redrawn.
pub fn KeptEar.find(self, my_ears: Map<Text, MyEar>) -> Choice? {
  claim if result is some(choice) { choice.kept() == self }
  claim if self is :level(name) {
    (result is not none) == levels.any(level => level.name == name)
  }

  // Old moves are never made in another drawing, and a deleted ear never comes back.
  claim if self is :mine(id, drawing) {
    if my_ears.get(id) is some(ear) and ear.design.drawing == drawing {
      result is some(:unchecked(found, same)) and found == id and same == drawing
    } else {
      result is none
    }
  }

  match self {
    :level(name) => :level(try levels.find_where(level => level.name == name))
    :mine(id, drawing) if my_ears.get(id)?.design.drawing == drawing => :unchecked(id, drawing)
    :mine(_, _) => none
  }
}
