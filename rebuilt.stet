// Defines the estimates, as the series that the inverse Haar transform makes from what's kept.
// They're in a Fraction's units. This file is only for proofs.

import ./block { Block, covers, lines_up, reach, share_of }
import ./fraction { units_in_one }
import ./recorded { is_recorded }
import ./shortlist { Shortlist }

// The estimates of all the values in some blocks.
pub spec fn rebuild(blocks: [Block], kept: Shortlist) -> [Int] {
  last = blocks.last() else return []
  rebuild(blocks[..blocks.size - 1], kept) + rebuild_block(last, kept)
}

pub spec fn rebuild_block(block: Block, kept: Shortlist) -> [Int] {
  rebuild_run(kept, block.start, block.level, share_of(block.sum, block.level))
}

// The estimates of the 2^level values at `start`, given their mean. If their difference is kept, it
// raises the first half's mean and lowers the second's.
pub spec fn rebuild_run(kept: Shortlist, start: Int, level: Int, mean: Int) -> [Int] {
  claim if level >= 0 { result.size == 1 << level }

  if level <= 0 { return [mean] }
  middle = start + (1 << (level - 1))
  share = share_of(kept.difference_or_zero(middle), level)
  rebuild_run(kept, start, level - 1, mean + share)
    + rebuild_run(kept, middle, level - 1, mean - share)
}

// Details only move amounts about within a run, so they leave its sum alone.
pub proof fn run_keeps_its_mean(kept: Shortlist, start: Int, level: Int, mean: Int) {
  require level >= 0
  claim rebuild_run(kept, start, level, mean).sum() == mean * (1 << level)

  if level > 0 {
    middle = start + (1 << (level - 1))
    share = share_of(kept.difference_or_zero(middle), level)
    run_keeps_its_mean(kept, start, level - 1, mean + share)
    run_keeps_its_mean(kept, middle, level - 1, mean - share)
  }
}

// How far the first `count` estimates of a run add up to more than its mean alone would give.
pub spec fn excess(kept: Shortlist, start: Int, level: Int, count: Int) -> Int {
  if level <= 0 { return 0 }
  half = 1 << (level - 1)
  share = share_of(kept.difference_or_zero(start + half), level)
  if count < half {
    share * count + excess(kept, start, level - 1, count)
  } else {
    share * (2 * half - count) + excess(kept, start + half, level - 1, count - half)
  }
}

pub proof fn sum_of_prefix(kept: Shortlist, start: Int, level: Int, mean: Int, count: Int) {
  require level >= 0, 0 <= count < 1 << level
  claim rebuild_run(kept, start, level, mean)[..count].sum()
    == mean * count + excess(kept, start, level, count)

  if level > 0 {
    half = 1 << (level - 1)
    share = share_of(kept.difference_or_zero(start + half), level)
    left = rebuild_run(kept, start, level - 1, mean + share)
    right = rebuild_run(kept, start + half, level - 1, mean - share)
    if count < half {
      sum_of_prefix(kept, start, level - 1, mean + share, count)
    } else {
      run_keeps_its_mean(kept, start, level - 1, mean + share)
      sum_of_prefix(kept, start + half, level - 1, mean - share, count - half)
      prove (left + right)[..count] == left + right[..count - half]
    }
  }
}

// The first blocks' estimates start the whole series' estimates.
pub proof fn starts_with_first_blocks(blocks: [Block], kept: Shortlist, count: Int) {
  require 0 <= count <= blocks.size
  claim rebuild(blocks[..count], kept).is_prefix_of(rebuild(blocks, kept))

  if count < blocks.size {
    starts_with_first_blocks(blocks[..blocks.size - 1], kept, count)
  }
}

// Whole blocks have an estimate for each of their values, and those add up to their exact sum.
pub proof fn whole_blocks_are_exact(blocks: [Block], kept: Shortlist, size: Int, count: Int) {
  require lines_up(blocks, size), 0 <= count <= blocks.size

  spec (estimates, end) = (rebuild(blocks[..count], kept), reach(blocks, count))
  claim 0 <= end <= size and estimates.size == end
  claim estimates.sum() == blocks[..count].sum(block => block.sum) * units_in_one

  if count > 0 {
    last = blocks[count - 1]
    whole_blocks_are_exact(blocks, kept, size, count - 1)
    run_keeps_its_mean(kept, last.start, last.level, share_of(last.sum, last.level))
  }
}

// With nothing discarded, the transform's inverse gives back the values.
pub proof fn lossless_run_is_exact(values: [Int], kept: Shortlist, start: Int, level: Int) {
  require 0 <= level <= 62, 0 <= start, start + (1 << level) <= values.size
  require kept.is_lossless(), is_recorded(values, kept, start, level)

  spec run = values[start..start + (1 << level)]
  claim rebuild_run(kept, start, level, share_of(run.sum(), level))
    == run.map(value => value * units_in_one)

  if level > 0 {
    middle = start + (1 << (level - 1))
    (left, right) = (values[start..middle], values[middle..middle + (1 << (level - 1))])
    lossless_run_is_exact(values, kept, start, level - 1)
    lossless_run_is_exact(values, kept, middle, level - 1)
    prove run == left + right
    prove kept.difference_or_zero(middle) == left.sum() - right.sum()
    means_of_halves(left.sum(), right.sum(), level)
  }
}

pub proof fn means_of_halves(left: Int, right: Int, level: Int) {
  require 1 <= level <= 62

  spec (mean, share) = (share_of(left + right, level), share_of(left - right, level))
  claim share_of(left, level - 1) == mean + share and share_of(right, level - 1) == mean - share
}

pub proof fn lossless_blocks_are_exact(
  blocks: [Block],
  kept: Shortlist,
  values: [Int],
  count: Int,
) {
  require covers(blocks, values, values.size), 0 <= count <= blocks.size, kept.is_lossless()
  require every block in blocks { is_recorded(values, kept, block.start, block.level) }

  claim rebuild(blocks[..count], kept)
    == values[..reach(blocks, count)].map(value => value * units_in_one)

  if count > 0 {
    last = blocks[count - 1]
    lossless_blocks_are_exact(blocks, kept, values, count - 1)
    lossless_run_is_exact(values, kept, last.start, last.level)
  }
}

pub proof fn sum_in_units(values: [Int], start: Int, end: Int) {
  require 0 <= start <= end <= values.size
  claim values.map(value => value * units_in_one)[start..end].sum()
    == values[start..end].sum() * units_in_one
}
