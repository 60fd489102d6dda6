// An ear's best score, which is the same thing for one of the 18 and for one of My ears.

pub const most_stars = 3

// A wrong tip and its correction come to two, so this allows for two slips.
const spare_tips = 4

pub fn stars_for(tips: Int, par: Int) -> Int {
  if tips <= par { 3 } else if tips <= par + spare_tips { 2 } else { 1 }
}

// `tips` is the fewest that the ear has been won in, or none if it has never been won.
pub type Best { pub readonly tips: Int?, pub readonly par: Int }
  claim if @tips is some(fewest) { fewest >= @par }

// A saved best that's below par can only come from damaged storage.
pub fn Best.new(saved: Int?, par: Int) -> Best {
  claim result.is_read_from(saved, par)

  Best { tips: if saved is some(tips) and tips >= par { tips } else { none }, par }
}

// Whatever storage holds, a best is never below par, and a possible one is never ignored.
pub spec fn Best.is_read_from(self, saved: Int?, par: Int) -> Bool {
  @par == par and if saved is some(tips) and tips >= par { @tips == tips } else { @tips is none }
}

// The number to save after a win in this many tips.
pub fn Best.after_win(self, tips: Int) -> Int {
  // No win ever makes a best worse.
  claim if @tips is some(before) { result <= before }

  // Nothing that was saved before can keep a real win from counting.
  claim if tips >= @par { @par <= result <= tips }

  min(tips, @tips else tips)
}

pub fn Best.stars(self) -> Int { @tips.map(tips => stars_for(tips, @par)) else 0 }

expect [5, 6, 9, 10].map(tips => stars_for(tips, 5)) == [3, 2, 2, 1]
expect [none, 4, 5, 6].map(saved => Best(saved, 5).stars()) == [0, 0, 3, 2]
