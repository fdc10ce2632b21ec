// Says what a synopsis remembers about a block. This file is only for proofs.

import ./shortlist { Shortlist }

// Whether every difference inside the block of 2^level values at `start` is accounted for.
pub spec fn is_recorded(values: [Int], kept: Shortlist, start: Int, level: Int) -> Bool {
  if level <= 0 { return true }
  middle = start + (1 << (level - 1))
  end = start + (1 << level)
  0 <= start
    and end <= values.size
    and kept.accounts_for(middle, values[start..middle].sum() - values[middle..end].sum())
    and is_recorded(values, kept, start, level - 1)
    and is_recorded(values, kept, middle, level - 1)
}

pub proof fn survives_a_new_value(
  values: [Int],
  value: Int,
  kept: Shortlist,
  start: Int,
  level: Int,
) {
  require is_recorded(values, kept, start, level)
  claim is_recorded(values + [value], kept, start, level)

  if level > 0 {
    survives_a_new_value(values, value, kept, start, level - 1)
    survives_a_new_value(values, value, kept, start + (1 << (level - 1)), level - 1)
  }
}

// Offering a detail whose middle is outside a block doesn't spoil that block's record.
pub proof fn survives_an_offer(
  values: [Int],
  before: Shortlist,
  after: Shortlist,
  offered: Int,
  start: Int,
  level: Int,
) {
  require level >= 0, offered <= start or offered >= start + (1 << level)
  require is_recorded(values, before, start, level)
  require after.follows(before, offered)

  claim is_recorded(values, after, start, level)

  if level > 0 {
    middle = start + (1 << (level - 1))
    end = start + (1 << level)
    survives_an_offer(values, before, after, offered, start, level - 1)
    survives_an_offer(values, before, after, offered, middle, level - 1)
    difference = values[start..middle].sum() - values[middle..end].sum()
    prove before.accounts_for(middle, difference)
    prove after.accounts_for(middle, difference)
  }
}
