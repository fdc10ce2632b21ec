// The Haar transform's one step, which pairs two neighboring blocks of values.

import ./aligned { level_at }
import ./fraction { Fraction, product, units_in_one }
import ./limits { highest_int, lowest_int, widest_gap }

// A series is counted in an Int, so its largest block has 2^62 values.
pub type Level = Int where 0 <= it <= 62

// A run of 2^level values, and their sum.
pub data Block { start: Int, level: Level, sum: i128 }

// One Haar coefficient, which says how the two halves of a block differ.
pub data Detail {
  start: Int,
  // Where the second half starts. No two details of a series have the same middle.
  middle: Int,
  end: Int,
  // The sum of start..middle, less the sum of middle..end.
  difference: i128,
  // The difference squared, divided by end - start. Discarding the detail adds this much to the
  // squared error.
  weight: Fraction,
}

// Whether the detail has the difference and the weight that the transform defines.
pub spec fn Detail.describes(self, values: [Int]) -> Bool {
  0 <= @start < @middle < @end <= values.size
    and @middle - @start == @end - @middle
    and @difference == values[@start..@middle].sum() - values[@middle..@end].sum()
    and @weight.units() * (@end - @start) == @difference * @difference * units_in_one
}

// Whether a series of `size` Ints could have this detail.
pub spec fn Detail.is_possible(self, size: Int) -> Bool {
  level = level_at(@middle)
  half = 1 << (level - 1)
  0 <= @start
    and @start + half == @middle
    and @middle + half == @end
    and @end <= size
    and -half * widest_gap <= @difference <= half * widest_gap
    and @weight.units() == weight_of(@difference, level)
}

// Whether each detail's middle is beyond those of all that come before it.
pub spec fn is_in_order(details: [Detail]) -> Bool {
  every j in 0..details.size {
    every i in 0..j { details[i].middle < details[j].middle }
  }
}

// Whether this is the detail that's left over when two blocks are joined.
internal spec fn Detail.contrasts(self, left: Block, right: Block) -> Bool {
  @start == left.start
    and @middle == right.start
    and @end == right.start + (1 << right.level)
    and @difference == left.sum - right.sum
    and @weight.units() == weight_of(@difference, left.level + 1)
}

pub spec fn is_join(joined: Block, left: Block, right: Block) -> Bool {
  left.level == right.level
    and joined.level == left.level + 1
    and joined.start == left.start
    and joined.sum == left.sum + right.sum
}

// Whether the block lies within a series, and has the sum of its values there.
pub spec fn Block.summarizes(self, values: [Int]) -> Bool {
  end = @start + (1 << @level)
  0 <= @start and end <= values.size and @sum == values[@start..end].sum()
}

// Whether `count` Ints could have this sum.
pub spec fn is_possible_sum(sum: Int, count: Int) -> Bool {
  lowest_int * count <= sum <= highest_int * count
}

pub spec fn Block.is_possible(self) -> Bool { is_possible_sum(@sum, 1 << @level) }

// Whether the blocks run from 0 to `end`, in order, with no gap or overlap.
pub spec fn lines_up(blocks: [Block], end: Int) -> Bool {
  (every j in 0..=blocks.size {
    every i in 0..j { reach(blocks, i + 1) <= reach(blocks, j) }
  })
    and (every i in 0..blocks.size { 0 <= blocks[i].start == reach(blocks, i) })
    and end == reach(blocks, blocks.size)
}

// Whether the blocks summarize the values before `end`, in order, with no gap or overlap.
pub spec fn covers(blocks: [Block], values: [Int], end: Int) -> Bool {
  (every block in blocks { block.summarizes(values) }) and lines_up(blocks, end)
}

// Where the first `count` blocks end.
pub spec fn reach(blocks: [Block], count: Int) -> Int {
  if 0 < count <= blocks.size {
    blocks[count - 1].start + (1 << blocks[count - 1].level)
  } else {
    0
  }
}

pub proof fn joining_keeps_line(rest: [Block], left: Block, right: Block, joined: Block, end: Int) {
  require lines_up(rest + [left, right], end), is_join(joined, left, right)
  claim lines_up(rest + [joined], end)
}

pub proof fn first_blocks_are_possible(blocks: [Block], end: Int, count: Int) {
  require lines_up(blocks, end), 0 <= count <= blocks.size
  require every block in blocks { block.is_possible() }

  claim 0 <= reach(blocks, count) <= end
  claim is_possible_sum(blocks[..count].sum(block => block.sum), reach(blocks, count))

  if count > 0 { first_blocks_are_possible(blocks, end, count - 1) }
}

// Whether each block is smaller than all that come before it.
pub spec fn one_per_level(blocks: [Block]) -> Bool {
  every i in 1..blocks.size { blocks[i - 1].level > blocks[i].level }
}

// The same, except that the last block may be as large as the one before it.
pub spec fn only_last_may_pair(blocks: [Block]) -> Bool {
  every i in 1..blocks.size {
    blocks[i - 1].level > blocks[i].level
      or (i == blocks.size - 1 and blocks[i - 1].level == blocks[i].level)
  }
}

pub proof fn few_blocks_wait(blocks: [Block]) {
  require one_per_level(blocks)
  claim blocks.size <= 63
}

// The blocks after one can't add up to its size, so it stands for the highest bit that's left.
pub proof fn block_is_highest_bit(blocks: [Block], size: Int, index: Int) {
  require lines_up(blocks, size), one_per_level(blocks), 0 <= index < blocks.size
  claim 1 << blocks[index].level <= size - blocks[index].start < 2 << blocks[index].level
  decreases blocks.size - index

  if index + 1 < blocks.size { block_is_highest_bit(blocks, size, index + 1) }
}

pub fn Block.width(self) -> Int { 1 << @level }

pub fn Block.end(self) -> Int { @start + @width() }

// Returns the block that covers two neighbors of one size.
pub fn join(left: Block, right: Block) -> Block {
  Block { start: left.start, level: left.level + 1, sum: left.sum + right.sum }
}

// Returns what `join` forgets about two neighbors.
internal fn contrast(left: Block, right: Block) -> Detail {
  proved require left.level == right.level and right.start == left.start + (1 << left.level)
  proved require left.level < 62 and right.start + (1 << right.level) <= highest_int
  proved require left.is_possible() and right.is_possible()

  claim every values: [Int] {
    if left.summarizes(values) and right.summarizes(values) { result.describes(values) }
  }

  claim result.contrasts(left, right)
  claim never panics

  difference = left.sum - right.sum
  weight = weigh(difference, left.level + 1)
  Detail { start: left.start, middle: right.start, end: right.end(), difference, weight }
}

// Squares the sum or the difference of 2^level values, and divides by their number.
internal fn weigh(amount: i128, level: Level) -> Fraction {
  proved require can_be_shared(amount, level)

  claim result.units() == weight_of(amount, level)
  claim never panics

  product(per_value(amount, level), amount)
}

// An amount divided by 2^level, in a Fraction's units.
pub spec fn share_of(amount: Int, level: Int) -> Int {
  claim if 0 <= level <= 64 { result * (1 << level) == amount * units_in_one }

  if 0 <= level <= 64 { amount * (1 << (64 - level)) } else { 0 }
}

// The weight of a difference across 2^level values, in a Fraction's units.
pub spec fn weight_of(difference: Int, level: Int) -> Int {
  claim result >= 0

  share_of(difference, level) * difference
}

// The total weight of the details whose middles are in from..to.
pub spec fn weight_within(details: [Detail], from: Int, to: Int) -> Int {
  details.sum(detail => if from <= detail.middle < to { detail.weight.units() } else { 0 })
}

// Whether each of 2^level values would get a share of the amount that's at least -2^63 and less
// than 2^63.
pub spec fn can_be_shared(amount: Int, level: Level) -> Bool {
  -(1 << 63) * (1 << level) <= amount < (1 << 63) * (1 << level)
}

// Shares a block's sum or difference among its values, and returns one share in a Fraction's units.
// A share is within an Int's range, so its units fit in an i128.
internal fn per_value(amount: i128, level: Level) -> i128 {
  proved require can_be_shared(amount, level)

  claim result * (1 << level) == amount * units_in_one
  claim result == share_of(amount, level)
  claim never panics

  proof share_fits(amount, level)
  prove amount * (units_in_one >> level) == share_of(amount, level)
  amount * (units_in_one >> level)
}

proof fn share_fits(amount: Int, level: Level) {
  require can_be_shared(amount, level)
  claim i128.min_value() <= share_of(amount, level) <= i128.max_value()
}
