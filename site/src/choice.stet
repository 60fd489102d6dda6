// Which ear is in play, and how to find it again on a later visit.
import json { Json }
import ./levels { levels }
import ./making/check { Puzzle }
import ./rules/attempt { Trail }

// One of the 18, or one of the player's own as it was drawn when its game began.
pub type Choice = level(number: Int) | mine(id: Text, puzzle: Frozen<Puzzle>)

// A level goes by its name, as its record does, so that adding one doesn't move a game to another.
pub type KeptEar = level(name: Text)
pub KeptEar is Json

pub data KeptGame is Json { ear: KeptEar, trail: Trail }

// It's none if the ear is no longer there.
pub fn KeptEar.find(self) -> Choice? {
  match self {
    :level(name) => :level(try levels.find_where(level => level.name == name))
  }
}
