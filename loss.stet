// Shows that the weight of the discarded details is the estimates' squared error, which is
// Parseval's identity for the Haar transform. This file is only for proofs.

import ./block { Block, Detail, covers, reach, share_of, weight_of, weight_within }
import ./fraction { units_in_one }
import ./rebuilt { means_of_halves, rebuild, rebuild_block, rebuild_run, whole_blocks_are_exact }
import ./recorded { is_recorded }
import ./shortlist { Shortlist }

// The sum of (value - estimate)², for estimates that are in a Fraction's units. So the result is in
// those units squared.
pub spec fn squared_misses(values: [Int], estimates: [Int]) -> Int {
  range_list(0, min(values.size, estimates.size))
    .sum(i => square(values[i] * units_in_one - estimates[i]))
}

pub spec fn square(n: Int) -> Int {
  claim result >= 0

  n * n
}

pub proof fn error_is_discarded_weight(blocks: [Block], kept: Shortlist, values: [Int]) {
  require covers(blocks, values, values.size), kept.inherited_weight.units() == 0
  require every block in blocks { is_recorded(values, kept, block.start, block.level) }
  require every lost in kept.discarded { 0 <= lost.middle < values.size }
  require every block in blocks {
    every lost in kept.discarded { lost.middle != block.start }
  }

  claim squared_misses(values, rebuild(blocks, kept))
    == kept.discarded_weight.units() * units_in_one

  error_of_blocks(blocks, kept, values, blocks.size)
}

proof fn error_of_blocks(blocks: [Block], kept: Shortlist, values: [Int], count: Int) {
  require covers(blocks, values, values.size), 0 <= count <= blocks.size
  require every block in blocks { is_recorded(values, kept, block.start, block.level) }
  require every block in blocks {
    every lost in kept.discarded { lost.middle != block.start }
  }

  spec end = reach(blocks, count)
  claim squared_misses(values[..end], rebuild(blocks[..count], kept))
    == weight_within(kept.discarded, 0, end) * units_in_one

  if count > 0 {
    last = blocks[count - 1]
    (before, inside) = (rebuild(blocks[..count - 1], kept), rebuild_block(last, kept))
    prove last.summarizes(values) and last.start == reach(blocks, count - 1)
    error_of_blocks(blocks, kept, values, count - 1)
    whole_blocks_are_exact(blocks, kept, values.size, count - 1)
    error_of_run(values, kept, last.start, last.level, share_of(last.sum, last.level))
    prove rebuild(blocks[..count], kept) == before + inside
    prove values[..end] == values[..last.start] + values[last.start..end]
    misses_add_up(values[..last.start], before, values[last.start..end], inside)
    weights_add_up(kept.discarded, 0, last.start, end)
    prove weight_within(kept.discarded, last.start, last.start + 1) == 0
  }
}

// A run's error has two parts: how far its mean is off, and the details that it lost.
proof fn error_of_run(values: [Int], kept: Shortlist, start: Int, level: Int, mean: Int) {
  require 0 <= level <= 62, 0 <= start, start + (1 << level) <= values.size
  require is_recorded(values, kept, start, level)

  spec end = start + (1 << level)
  spec offset = share_of(values[start..end].sum(), level) - mean
  claim squared_misses(values[start..end], rebuild_run(kept, start, level, mean))
    == square(offset) * (1 << level) + weight_within(kept.discarded, start + 1, end) * units_in_one

  if level > 0 {
    half = 1 << (level - 1)
    middle = start + half
    (left, right) = (values[start..middle], values[middle..end])
    difference = left.sum() - right.sum()
    share = share_of(kept.difference_or_zero(middle), level)

    error_of_run(values, kept, start, level - 1, mean + share)
    error_of_run(values, kept, middle, level - 1, mean - share)
    misses_add_up(
      left,
      rebuild_run(kept, start, level - 1, mean + share),
      right,
      rebuild_run(kept, middle, level - 1, mean - share),
    )

    means_of_halves(left.sum(), right.sum(), level)

    // Whatever is missed of the difference puts the two halves off in opposite directions, so the
    // cross terms of their squares cancel.
    missed = share_of(difference, level) - share
    prove share_of(left.sum(), level - 1) - (mean + share) == offset + missed
    prove share_of(right.sum(), level - 1) - (mean - share) == offset - missed

    what_is_missed_is_discarded(kept, middle, difference, level)
    weights_add_up(kept.discarded, start + 1, middle, end)
  } else {
    prove weight_within(kept.discarded, start + 1, end) == 0
  }
}

proof fn what_is_missed_is_discarded(kept: Shortlist, middle: Int, difference: Int, level: Int) {
  require 1 <= level <= 62, kept.accounts_for(middle, difference)
  require weight_within(kept.seen(), middle, middle + 1) == weight_of(difference, level)

  spec missed = share_of(difference, level) - share_of(kept.difference_or_zero(middle), level)
  spec lost = weight_within(kept.discarded, middle, middle + 1)
  claim square(missed) * (1 << level) == lost * units_in_one

  if not kept.has(middle) { prove weight_within(kept.items(), middle, middle + 1) == 0 }
}

proof fn misses_add_up(first: [Int], of_first: [Int], second: [Int], of_second: [Int]) {
  require first.size == of_first.size, second.size == of_second.size
  claim squared_misses(first + second, of_first + of_second)
    == squared_misses(first, of_first) + squared_misses(second, of_second)

  if second.size > 0 {
    last = second.size - 1
    misses_add_up(first, of_first, second[..last], of_second[..last])
    last_miss(second, of_second)
  }
}

pub proof fn no_miss_exceeds_the_sum(values: [Int], estimates: [Int], index: Int) {
  require values.size == estimates.size, 0 <= index < values.size
  claim square(values[index] * units_in_one - estimates[index]) <= squared_misses(values, estimates)

  last = values.size - 1
  if index < last {
    no_miss_exceeds_the_sum(values[..last], estimates[..last], index)
  }
}

proof fn last_miss(values: [Int], estimates: [Int]) {
  require values.size == estimates.size > 0

  spec last = values.size - 1
  claim squared_misses(values, estimates)
    == squared_misses(values[..last], estimates[..last])
      + square(values[last] * units_in_one - estimates[last])
}

proof fn weights_add_up(details: [Detail], from: Int, at: Int, to: Int) {
  require from <= at < to
  claim weight_within(details, from, to)
    == weight_within(details, from, at)
      + weight_within(details, at, at + 1)
      + weight_within(details, at + 1, to)
}
