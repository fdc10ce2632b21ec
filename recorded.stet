// Says what a synopsis remembers about a block. This file is only for proofs.

import ./block { Detail, weight_of, weight_within }
import ./shortlist { Shortlist }

// Whether every difference inside the block of 2^level values at `start` is accounted for, and its
// weight is counted just once.
pub spec fn is_recorded(values: [Int], kept: Shortlist, start: Int, level: Int) -> Bool {
  if level <= 0 { return true }
  middle = start + (1 << (level - 1))
  end = start + (1 << level)
  if start < 0 or end > values.size { return false }
  difference = values[start..middle].sum() - values[middle..end].sum()
  kept.accounts_for(middle, difference)
    and weight_within(kept.seen(), middle, middle + 1) == weight_of(difference, level)
    and is_recorded(values, kept, start, level - 1)
    and is_recorded(values, kept, middle, level - 1)
}

pub proof fn survives_a_new_value(
  values: [Int],
  value: Int,
  kept: Shortlist,
  start: Int,
  level: Int,
) {
  require is_recorded(values, kept, start, level)
  claim is_recorded(values + [value], kept, start, level)

  if level > 0 {
    survives_a_new_value(values, value, kept, start, level - 1)
    survives_a_new_value(values, value, kept, start + (1 << (level - 1)), level - 1)
  }
}

// Offering a detail whose middle is outside a block doesn't spoil that block's record.
pub proof fn survives_an_offer(
  values: [Int],
  before: Shortlist,
  after: Shortlist,
  offered: Detail,
  start: Int,
  level: Int,
) {
  require level >= 0, offered.middle <= start or offered.middle >= start + (1 << level)
  require is_recorded(values, before, start, level)
  require after.follows(before, offered)

  claim is_recorded(values, after, start, level)

  if level > 0 {
    middle = start + (1 << (level - 1))
    end = start + (1 << level)
    survives_an_offer(values, before, after, offered, start, level - 1)
    survives_an_offer(values, before, after, offered, middle, level - 1)
    difference = values[start..middle].sum() - values[middle..end].sum()
    prove before.accounts_for(middle, difference)
    prove after.accounts_for(middle, difference)
    offer_adds_its_weight(before, after, offered, middle)
  }
}

pub proof fn offer_adds_its_weight(
  before: Shortlist,
  after: Shortlist,
  offered: Detail,
  middle: Int,
) {
  require after.follows(before, offered)

  spec added = if offered.middle == middle and offered.difference != 0 {
    offered.weight.units()
  } else {
    0
  }

  claim weight_within(after.seen(), middle, middle + 1)
    == weight_within(before.seen(), middle, middle + 1) + added
}
