// Says what a synopsis remembers about its series. This file is only for proofs.

import ./block { Detail, covers, joining_keeps_line, lines_up, weight_of, weight_within }
import ./contents { Contents }
import ./shortlist { Shortlist, cut_still_accounts }

// Whether these contents are what this whole series leaves.
internal spec fn is_faithful(contents: Contents, values: [Int]) -> Bool {
  (blocks, kept) = (contents.blocks, contents.kept)
  covers(blocks, values, values.size)
    and blocks.sum(block => block.sum) == values.sum()
    and (every detail in kept.seen() { detail.describes(values) })
    and kept.seen().size + blocks.size <= values.size
    and kept.inherited_weight.units() == 0
    and every block in blocks { is_recorded(values, kept, block.start, block.level) }
}

internal proof fn new_value_is_faithful(
  before: Contents,
  after: Contents,
  values: [Int],
  value: Int,
) {
  require is_faithful(before, values), after.appends(before, value)

  spec longer = values + [value]
  claim is_faithful(after, longer)

  prove every block in before.blocks {
    is_recorded(longer, before.kept, block.start, block.level)
  } by {
    survives_a_new_value(values, value, before.kept, block.start, block.level)
  }

  prove lines_up(after.blocks, longer.size)
}

internal proof fn joining_is_faithful(
  before: Contents,
  after: Contents,
  detail: Detail,
  values: [Int],
) {
  require is_faithful(before, values)
  require after.joins(before, detail), after.kept.follows(before.kept, detail)
  require every seen in before.kept.seen() { seen.middle != detail.middle }

  claim is_faithful(after, values)

  last = after.blocks.size - 1
  (rest, joined) = (after.blocks[..last], after.blocks[last])
  (left, right) = (before.blocks[last], before.blocks[last + 1])
  prove before.blocks == rest + [left, right] and after.blocks == rest + [joined]
  prove right.start == left.start + (1 << left.level)
  prove left.summarizes(values) and right.summarizes(values)
  prove joined.summarizes(values)
  prove detail.describes(values)
  joining_keeps_line(rest, left, right, joined, values.size)
  prove every block in before.blocks {
    block == right or block.start + (1 << block.level) <= right.start
  }

  prove every block in before.blocks {
    is_recorded(values, after.kept, block.start, block.level)
  } by {
    survives_an_offer(values, before.kept, after.kept, detail, block.start, block.level)
  }

  prove weight_within(before.kept.seen(), right.start, right.start + 1) == 0
  offer_adds_its_weight(before.kept, after.kept, detail, right.start)
  prove is_recorded(values, after.kept, joined.start, joined.level)
  prove every seen in after.kept.seen() { seen == detail or before.kept.seen().has(seen) }
}

internal proof fn cutting_is_faithful(before: Contents, after: Contents, values: [Int]) {
  require is_faithful(before, values)
  require after.blocks == before.blocks, after.kept.is_cut_from(before.kept)

  claim is_faithful(after, values)

  prove every block in before.blocks {
    is_recorded(values, after.kept, block.start, block.level)
  } by {
    survives_a_cut(values, before.kept, after.kept, block.start, block.level)
  }
}

// Whether every difference inside the block of 2^level values at `start` is accounted for, and its
// weight is counted just once.
pub spec fn is_recorded(values: [Int], kept: Shortlist, start: Int, level: Int) -> Bool {
  if level <= 0 { return true }
  middle = start + (1 << (level - 1))
  end = start + (1 << level)
  if start < 0 or end > values.size { return false }
  difference = values[start..middle].sum() - values[middle..end].sum()
  kept.accounts_for(middle, difference)
    and weight_within(kept.seen(), middle, middle + 1) == weight_of(difference, level)
    and is_recorded(values, kept, start, level - 1)
    and is_recorded(values, kept, middle, level - 1)
}

proof fn survives_a_new_value(values: [Int], value: Int, kept: Shortlist, start: Int, level: Int) {
  require is_recorded(values, kept, start, level)
  claim is_recorded(values + [value], kept, start, level)

  if level > 0 {
    survives_a_new_value(values, value, kept, start, level - 1)
    survives_a_new_value(values, value, kept, start + (1 << (level - 1)), level - 1)
  }
}

proof fn survives_a_cut(
  values: [Int],
  before: Shortlist,
  after: Shortlist,
  start: Int,
  level: Int,
) {
  require is_recorded(values, before, start, level), after.is_cut_from(before)
  claim is_recorded(values, after, start, level)

  if level > 0 {
    middle = start + (1 << (level - 1))
    end = start + (1 << level)
    survives_a_cut(values, before, after, start, level - 1)
    survives_a_cut(values, before, after, middle, level - 1)
    cut_still_accounts(
      before,
      after,
      middle,
      values[start..middle].sum() - values[middle..end].sum(),
    )
  }
}

// Offering a detail whose middle is outside a block doesn't spoil that block's record.
proof fn survives_an_offer(
  values: [Int],
  before: Shortlist,
  after: Shortlist,
  offered: Detail,
  start: Int,
  level: Int,
) {
  require level >= 0, offered.middle <= start or offered.middle >= start + (1 << level)
  require is_recorded(values, before, start, level)
  require after.follows(before, offered)

  claim is_recorded(values, after, start, level)

  if level > 0 {
    middle = start + (1 << (level - 1))
    end = start + (1 << level)
    survives_an_offer(values, before, after, offered, start, level - 1)
    survives_an_offer(values, before, after, offered, middle, level - 1)
    difference = values[start..middle].sum() - values[middle..end].sum()
    prove before.accounts_for(middle, difference)
    prove after.accounts_for(middle, difference)
    offer_adds_its_weight(before, after, offered, middle)
  }
}

proof fn offer_adds_its_weight(before: Shortlist, after: Shortlist, offered: Detail, middle: Int) {
  require after.follows(before, offered)

  spec added = if offered.middle == middle and offered.difference != 0 {
    offered.weight.units()
  } else {
    0
  }

  claim weight_within(after.seen(), middle, middle + 1)
    == weight_within(before.seen(), middle, middle + 1) + added
}
