// Which ears have been dried, and how well.
import json { Json }
import ./levels { Level, levels }

pub const most_stars = 3

// A wrong tip and its correction come to two, so this allows for two slips.
const spare_tips = 4

pub fn stars_for(tips: Int, par: Int) -> Int {
  if tips <= par { 3 } else if tips <= par + spare_tips { 2 } else { 1 }
}

// The fewest tips that each level has been won in, by the level's name.
pub data Progress { bests: Map<Text, Int> = Map() }
Progress is Json

pub fn Progress.record_win(edit self, name: Str, tips: Int) {
  claim @bests.get(name) == min(tips, (old @bests).get(name) else tips)

  // No win ever loses a record, or makes one worse.
  claim every level, best in old @bests { @bests.get(level) is some(now) and now <= best }

  @bests[name] = min(tips, @bests.get(name) else tips)
}

pub fn Progress.stars_at(self, level: Level) -> Int {
  @bests.get(level.name).map(tips => stars_for(tips, level.par)) else 0
}

pub fn Progress.total_stars(self) -> Int { levels.sum(level => @stars_at(level)) }

// The first level that has never been won.
pub fn Progress.first_wet_ear(self) -> Int? {
  levels.find_where(level => not @bests.has(level.name))
}

expect [5, 6, 9, 10].map(tips => stars_for(tips, 5)) == [3, 2, 2, 1]
