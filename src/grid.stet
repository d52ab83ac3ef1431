// Finds a breakdown's cell by the group that it takes from each axis. A Map would take longer for
// some cells than for others, and a count's time would then tell an analyst which cells have rows.

// A pick is the position of a group in its axis. Each axis has one more pick than it has groups,
// and that last one means "in no group". So every row has a slot, even if it's in no cell.
pub type Grid {
  pub readonly group_counts: List<Size>,             // for each axis
  pub readonly listed: ProofOnly<List<List<Size>>>,  // each cell's picks
  positions: List<Size>,                             // in `listed`, by slot
}
  claim every picks in @listed { are_up_to(picks, @group_counts) }
  claim are_placed(@positions, @listed, @listed.size, @group_counts)

// True if there's a pick for each axis, which is one of its groups or else "in no group".
spec fn are_up_to(picks: [Size], group_counts: [Size]) -> Bool {
  picks.size == group_counts.size and every at in 0..picks.size { picks[at] <= group_counts[at] }
}

// True if the first `count` of `listed` are at their slots, and every other slot has `listed.size`.
spec fn are_placed(
  positions: [Size],
  listed: [List<Size>],
  count: Int,
  group_counts: [Size],
) -> Bool {
  0 <= count <= listed.size
    and (every at in 0..count {
      positions.get(number(listed[at], group_counts, group_counts.size)) == at
    })
    and every place in 0..positions.size {
      positions[place] == listed.size
        or (positions[place] < count
          and number(listed[positions[place]], group_counts, group_counts.size) == place)
    }
}

pub fn Grid.new(group_counts: [Size], listed: [List<Size>]) -> Grid {
  proved require every picks in listed { are_up_to(picks, group_counts) }
  proved require every j in 0..listed.size {
    every i in 0..j { listed[i] != listed[j] }
  }

  claim result.group_counts == group_counts and result.listed == listed

  // The last slot is that of a row that's in no group of any axis.
  var positions = List<Size>.filled(slot(group_counts, group_counts) + 1, listed.size)
  for at, picks in listed {
    // No two have the same slot, so those that have been placed stay there.
    invariant are_placed(positions, listed, at, group_counts)

    prove every done in 0..at {
      number(listed[done], group_counts, group_counts.size)
        != number(picks, group_counts, group_counts.size)
    } by {
      number_gives_picks(listed[done], picks, group_counts, group_counts.size)
    }

    positions[slot(picks, group_counts)] = at
  }

  Grid { group_counts, listed: proof_only(listed), positions }
}

// The position of `picks` among those that were listed, or their number if it's not one of them.
pub fn Grid.find(self, picks: [Size]) -> Size {
  proved require are_up_to(picks, @group_counts)

  claim result <= @listed.size
  claim every at in 0..@listed.size { (result == at) == (@listed[at] == picks) } by {
    number_gives_picks(@listed[at], picks, @group_counts, @group_counts.size)
  }

  @positions[slot(picks, @group_counts)]
}

fn slot(picks: [Size], group_counts: [Size]) -> Int {
  require picks.size == group_counts.size

  claim result == number(picks, group_counts, group_counts.size)

  var so_far = 0
  for at, pick in picks { so_far = so_far * (group_counts[at] + 1) + pick }

  so_far
}

// The number whose digits are the first `digits` picks.
spec fn number(picks: [Size], group_counts: [Size], digits: Int) -> Int {
  if not (0 < digits <= min(picks.size, group_counts.size)) { return 0 }
  number(picks, group_counts, digits - 1) * (group_counts[digits - 1] + 1) + picks[digits - 1]
}

proof fn number_gives_picks(a: [Size], b: [Size], group_counts: [Size], digits: Int) {
  require are_up_to(a, group_counts), are_up_to(b, group_counts), 0 <= digits <= group_counts.size

  claim (number(a, group_counts, digits) == number(b, group_counts, digits))
    == every at in 0..digits { a[at] == b[at] }

  if digits > 0 { number_gives_picks(a, b, group_counts, digits - 1) }
}
