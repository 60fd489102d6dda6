// How well an ear was dried.

pub const most_stars = 3

// A wrong tip and its correction come to two, so this allows for two slips.
const spare_tips = 4

pub fn stars_for(tips: Int, par: Int) -> Int {
  if tips <= par { 3 } else if tips <= par + spare_tips { 2 } else { 1 }
}

expect [5, 6, 9, 10].map(tips => stars_for(tips, 5)) == [3, 2, 2, 1]
