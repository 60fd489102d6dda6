// Which ears have been dried, and how well.
import json { Json }
import ./levels { Level, levels }
import ./rules/game { Game }

pub const most_stars = 3

// A wrong tip and its correction come to two, so this allows for two slips.
const spare_tips = 4

pub fn stars_for(tips: Int, par: Int) -> Int {
  if tips <= par { 3 } else if tips <= par + spare_tips { 2 } else { 1 }
}

// The fewest tips that each level has been won in, by the level's name.
pub type Progress { bests: Map<Text, Int> = Map() }
pub Progress is Json

pub fn Progress.new() -> Progress { Progress {} }

pub fn Progress.best(self, level: Level) -> Int? {
  // Whatever storage holds, a best is never below par, and a possible one is never ignored.
  claim if @bests.get(level.name) is some(tips) and tips >= level.par {
    result == tips
  } else {
    result is none
  }

  saved = try @bests.get(level.name)
  if saved >= level.par { saved } else { none }
}

pub fn Progress.record_win(edit self, level: Level, won: Game) {
  // A game that's lost, or still going, never earns a record.
  proved require won.status() == :dry
  claim @bests.get(level.name) == min(won.tips, old @best(level) else won.tips)
  claim every other: Text {
    other == level.name or @bests.get(other) == (old @bests).get(other)
  }

  // No win ever loses a record, or makes one worse, unless that was impossible.
  claim every name, best in old @bests {
    @bests.get(name) is some(now) and (now <= best or (name == level.name and best < level.par))
  }

  // Nothing that was saved before can keep a real win from counting.
  claim if won.tips >= level.par { @best(level) is some(now) and level.par <= now <= won.tips }

  @bests[level.name] = min(won.tips, @best(level) else won.tips)
}

pub fn Progress.stars_at(self, level: Level) -> Int {
  @best(level).map(tips => stars_for(tips, level.par)) else 0
}

pub fn Progress.total_stars(self) -> Int { levels.sum(level => @stars_at(level)) }

// The first level that has never been won.
pub fn Progress.first_wet_ear(self) -> Int? { levels.find_where(level => @best(level) is none) }

expect [5, 6, 9, 10].map(tips => stars_for(tips, 5)) == [3, 2, 2, 1]
