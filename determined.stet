// Shows that a series and a budget leave no choice in what a synopsis holds, whatever budgets it
// had on the way. This file is only for proofs.

import ./aligned { is_aligned, middle_tells_its_level }
import ./block { Block, Detail, block_is_highest_bit, covers, one_per_level, reach, weight_within }
import ./contents { Contents }
import ./recorded { is_faithful, is_recorded }
import ./shortlist { Shortlist, seen_decides_shortlist }
import ./sound { is_valid }

internal proof fn series_decides_contents(a: Contents, b: Contents, values: [Int]) {
  require is_valid(a), is_faithful(a, values)
  require is_valid(b), is_faithful(b, values)
  require a.kept.budget == b.kept.budget

  claim a.matches(b)

  same_blocks(a.blocks, b.blocks, values, min(a.blocks.size, b.blocks.size))
  prove a.blocks == b.blocks

  // Each has seen every one of the series' details, just once.
  prove every detail in a.kept.seen() + b.kept.seen() {
    a.kept.seen().count_of(detail) == 1 and b.kept.seen().count_of(detail) == 1
  } by {
    is_seen_in_blocks(a, values, detail, a.blocks.size)
    is_seen_in_blocks(b, values, detail, b.blocks.size)
  }

  seen_decides_shortlist(a.kept, b.kept)
}

proof fn same_blocks(a: [Block], b: [Block], values: [Int], count: Int) {
  require covers(a, values, values.size), one_per_level(a)
  require covers(b, values, values.size), one_per_level(b)
  require 0 <= count <= min(a.size, b.size)

  claim a[..count] == b[..count] and reach(a, count) == reach(b, count)

  if count > 0 {
    same_blocks(a, b, values, count - 1)

    // The next block of each starts at the same place, and is as large as will fit there.
    prove a[count - 1] == b[count - 1] by {
      block_is_highest_bit(a, values.size, count - 1)

      // The same goes for the other.
      block_is_highest_bit(b, values.size, count - 1)
    }
  }
}

// Whether this is one of the series' details, and isn't 0.
spec fn is_detail_of(detail: Detail, values: [Int]) -> Bool {
  detail.is_possible(values.size) and detail.describes(values) and detail.difference != 0
}

proof fn is_seen_in_blocks(held: Contents, values: [Int], detail: Detail, count: Int) {
  require is_valid(held), is_faithful(held, values), is_detail_of(detail, values)
  require 0 <= count <= held.blocks.size, detail.middle < reach(held.blocks, count)
  require every block in held.blocks { detail.middle != block.start }

  claim held.kept.seen().count_of(detail) == 1

  last = held.blocks[count - 1]
  if detail.middle < last.start {
    is_seen_in_blocks(held, values, detail, count - 1)
  } else {
    is_seen_in_run(held.kept, values, detail, last.start, last.level)
  }
}

proof fn is_seen_in_run(kept: Shortlist, values: [Int], detail: Detail, start: Int, level: Int) {
  require 0 <= level <= 62, is_aligned(start, level), is_recorded(values, kept, start, level)
  require start < detail.middle < start + (1 << level) <= Int.max_value()
  require is_detail_of(detail, values)
  require every seen in kept.seen() { is_detail_of(seen, values) }

  claim kept.seen().count_of(detail) == 1

  middle = start + (1 << (level - 1))
  middle_tells_its_level(start, level)
  if detail.middle < middle {
    is_seen_in_run(kept, values, detail, start, level - 1)
  } else if detail.middle > middle {
    is_seen_in_run(kept, values, detail, middle, level - 1)
  } else {
    prove every seen in kept.seen() { (seen.middle == middle) == (seen == detail) }
    prove weight_within(kept.seen(), middle, middle + 1) == detail.weight.units() > 0
    weight_counts_copies(kept.seen(), detail)
  }
}

proof fn weight_counts_copies(details: [Detail], detail: Detail) {
  require every other in details { (other.middle == detail.middle) == (other == detail) }
  claim weight_within(details, detail.middle, detail.middle + 1)
    == details.count_of(detail) * detail.weight.units()

  if details.size > 0 { weight_counts_copies(details[..details.size - 1], detail) }
}
