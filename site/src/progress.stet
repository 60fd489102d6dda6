// Which ears have been dried, and how well.
import json { Json }
import ./levels { Level, levels }
import ./rules/game { Game }

pub const most_stars = 3

// A wrong tip and its correction come to two, so this allows for two slips.
const spare_tips = 4

pub fn stars_for(tips: Int, par: Int) -> Int {
  if tips <= par { 3 } else if tips <= par + spare_tips { 2 } else { 1 }
}

// The fewest tips that each level has been won in, by the level's name.
pub type Progress { pub readonly bests: Map<Text, Int> = Map() }
pub Progress is Json

pub fn Progress.new() -> Progress { Progress {} }

pub fn Progress.record_win(edit self, name: Str, won: Game) {
  // A game that's lost, or still going, never earns a record.
  proved require won.status() == :dry
  claim @bests.get(name) == min(won.tips, (old @bests).get(name) else won.tips)
  claim every other: Text {
    other == name or @bests.get(other) == (old @bests).get(other)
  }

  // No win ever loses a record, or makes one worse.
  claim every level, best in old @bests { @bests.get(level) is some(now) and now <= best }

  @bests[name] = min(won.tips, @bests.get(name) else won.tips)
}

pub fn Progress.stars_at(self, level: Level) -> Int {
  @bests.get(level.name).map(tips => stars_for(tips, level.par)) else 0
}

pub fn Progress.total_stars(self) -> Int { levels.sum(level => @stars_at(level)) }

// The first level that has never been won.
pub fn Progress.first_wet_ear(self) -> Int? {
  levels.find_where(level => not @bests.has(level.name))
}

expect [5, 6, 9, 10].map(tips => stars_for(tips, 5)) == [3, 2, 2, 1]
