// Which ears have been dried, and how well.
import json { Json }
import ./best { Best }
import ./levels { Level, levels }
import ./rules/game { Game }

// The fewest tips that each level has been won in, by the level's name.
pub type Progress { bests: Map<Text, Int> = Map() }
pub Progress is Json

pub fn Progress.new() -> Progress { Progress {} }

pub fn Progress.best(self, level: Level) -> Best {
  claim result.is_read_from(@bests.get(level.name), level.par)

  Best(@bests.get(level.name), level.par)
}

pub fn Progress.record_win(edit self, level: Level, won: Game) {
  // A game that's lost, or still going, never earns a record.
  proved require won.status() == :dry

  // This level keeps the fewer tips, and no other's record changes.
  claim @bests.get(level.name) == min(won.tips, (old @best(level)).tips else won.tips)
  claim every other: Text {
    other == level.name or @bests.get(other) == (old @bests).get(other)
  }

  @bests[level.name] = @best(level).after_win(won.tips)
}

pub fn Progress.total_stars(self) -> Int { levels.sum(level => @best(level).stars()) }

// The first level that has never been won.
pub fn Progress.first_wet_ear(self) -> Int? {
  levels.find_where(level => @best(level).tips is none)
}
