// Says where a run of 2^level values can start, so that a detail's middle is enough to place it.
// This file is only for proofs.

import ./limits { highest_int }

pub spec fn is_aligned(position: Int, level: Int) -> Bool {
  opaque

  0 <= level <= 63 and 0 <= position and position % (1 << level) == 0
}

// The level of the only run that can have this middle.
pub spec fn level_at(middle: Int) -> Int {
  claim 1 <= result <= 65

  if 0 < middle <= highest_int { middle.trailing_zeros() + 1 } else { 1 }
}

pub proof fn next_run_is_aligned(start: Int, level: Int, smaller: Int) {
  require is_aligned(start, level), 0 <= smaller <= level
  claim is_aligned(start, smaller) and is_aligned(start + (1 << level), smaller)
}

pub proof fn middle_tells_its_level(start: Int, level: Int) {
  require is_aligned(start, level), 1 <= level <= 62, start + (1 << level) <= highest_int

  spec middle = start + (1 << (level - 1))
  claim level_at(middle) == level
  claim is_aligned(start, level - 1) and is_aligned(middle, level - 1)
}

pub proof fn aligned_middle_is_wide(middle: Int, level: Int) {
  require is_aligned(middle, level), 0 < middle <= highest_int
  claim level_at(middle) > level
}
