// Finds a breakdown's cell by the group that it takes from each axis. A Map would take longer for
// some cells than for others.

pub type Grid {
  pub readonly highest: List<Size>,                  // for each axis, the highest pick
  pub readonly listed: ProofOnly<List<List<Size>>>,  // each cell's picks
  positions: List<Size>,                             // in `listed`, by slot
}
  claim every picks in @listed { are_up_to(picks, @highest) }
  claim are_placed(@positions, @listed, @listed.size, @highest)

pub spec fn are_up_to(picks: [Size], highest: [Size]) -> Bool {
  picks.size == highest.size and every at in 0..picks.size { picks[at] <= highest[at] }
}

// True if the first `count` of `listed` are at their slots, and every other slot has `listed.size`.
spec fn are_placed(positions: [Size], listed: [List<Size>], count: Int, highest: [Size]) -> Bool {
  0 <= count <= listed.size
    and (every at in 0..count {
      positions.get(number(listed[at], highest, highest.size)) == at
    })
    and every place in 0..positions.size {
      positions[place] == listed.size
        or (positions[place] < count
          and number(listed[positions[place]], highest, highest.size) == place)
    }
}

pub fn Grid.new(highest: [Size], listed: [List<Size>]) -> Grid {
  proved require every picks in listed { are_up_to(picks, highest) }
  proved require every j in 0..listed.size {
    every i in 0..j { listed[i] != listed[j] }
  }

  claim result.highest == highest and result.listed == listed

  var positions = List<Size>.filled(slot(highest, highest) + 1, listed.size)
  for at, picks in listed {
    // No two have the same slot, so those that have been placed stay there.
    invariant are_placed(positions, listed, at, highest)

    prove every done in 0..at {
      number(listed[done], highest, highest.size) != number(picks, highest, highest.size)
    } by {
      number_gives_picks(listed[done], picks, highest, highest.size)
    }

    positions[slot(picks, highest)] = at
  }

  Grid { highest, listed: proof_only(listed), positions }
}

// The position of `picks` among those that were listed, or their number if it's not one of them.
pub fn Grid.find(self, picks: [Size]) -> Size {
  proved require are_up_to(picks, @highest)

  claim result <= @listed.size
  claim every at in 0..@listed.size { (result == at) == (@listed[at] == picks) } by {
    number_gives_picks(@listed[at], picks, @highest, @highest.size)
  }

  @positions[slot(picks, @highest)]
}

fn slot(picks: [Size], highest: [Size]) -> Int {
  require picks.size == highest.size

  claim result == number(picks, highest, highest.size)

  var so_far = 0
  for at, pick in picks { so_far = so_far * (highest[at] + 1) + pick }

  so_far
}

// The number whose digits are the first `digits` picks.
spec fn number(picks: [Size], highest: [Size], digits: Int) -> Int {
  if not (0 < digits <= min(picks.size, highest.size)) { return 0 }
  number(picks, highest, digits - 1) * (highest[digits - 1] + 1) + picks[digits - 1]
}

proof fn number_gives_picks(a: [Size], b: [Size], highest: [Size], digits: Int) {
  require are_up_to(a, highest), are_up_to(b, highest), 0 <= digits <= highest.size

  claim (number(a, highest, digits) == number(b, highest, digits))
    == every at in 0..digits { a[at] == b[at] }

  if digits > 0 { number_gives_picks(a, b, highest, digits - 1) }
}
