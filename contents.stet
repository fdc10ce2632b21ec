// Turns what a synopsis holds into the numbers that are saved, and back. FORMAT.md says what each
// number means.

import ./aligned {
  aligned_middle_is_wide, is_aligned, level_at, next_run_is_aligned, run_starts_in_series,
}
import ./block { Block, Detail, is_in_order, lines_up, one_per_level, weigh, weight_of }
import ./energy { energy, most_per_value }
import ./fraction { Fraction, product, units_in_one }
import ./shortlist { Shortlist }
import ./sound { is_sound }

// The budget, the size and the error's three words come before the sums.
const sums_at = 5

internal data Contents { size: Int, blocks: List<Block>, kept: Shortlist }

internal fn write(size: Int, blocks: [Block], kept: Shortlist) -> List<i128> {
  (high, middle, low) = kept.discarded_weight.words()
  var numbers: List<i128> = [kept.budget, size, high, middle, low]
  for block in blocks { numbers.push(block.sum) }

  // The heap's own order depends on when the synopsis was last restored.
  for detail in kept.earliest_first() {
    numbers.push(detail.middle)
    numbers.push(detail.difference)
  }

  numbers
}

// Returns none unless the numbers could be a synopsis's.
//
// Adding a value has to keep every rule that's checked here. Otherwise false contents could be
// accepted, and a later save of them refused.
internal fn read(numbers: [i128]) -> Contents? {
  claim if result is some(saved) {
    is_sound(saved.blocks, saved.kept, saved.size) and one_per_level(saved.blocks)
  }

  claim never panics
  claim terminates

  if numbers.size < sums_at { return none }
  budget = try count_of(numbers[0])
  size = try count_of(numbers[1])
  error = Fraction.of_words(numbers[2], try u64.of(numbers[3]), try u64.of(numbers[4]))
  blocks = try read_blocks(size, numbers[sums_at..])
  details = try read_details(size, numbers[sums_at + blocks.size..])

  if details.size > budget or error < Fraction.of(0) { return none }
  if details.size < budget and error != Fraction.of(0) { return none }
  if is_too_heavy(size, blocks, details, error) { return none }

  prove every block in blocks {
    every detail in details { detail.middle != block.start }
  } by {
    if block.start > 0 { aligned_middle_is_wide(block.start, block.level + 1) }
  }

  spec listed = details
  kept = Shortlist.resume(budget, details, error)
  prove kept.seen() == kept.items()
  prove energy(blocks, kept.seen()) == energy(blocks, listed)
  Contents { size, blocks, kept }
}

fn count_of(number: i128) -> Int? {
  if number < 0 { none } else { Int.of(number) }
}

// Whether the block is the one that a bit of the size stands for.
spec fn is_bit_of(block: Block, size: Int) -> Bool {
  is_aligned(block.start, block.level)
    and is_aligned(block.start, block.level + 1)
    and 0 <= block.start
    and 1 << block.level <= size - block.start < 2 << block.level
}

// Reads a sum for each bit that's set in the size.
fn read_blocks(size: Int, numbers: [i128]) -> List<Block>? {
  require size >= 0

  claim if result is some(blocks) {
    blocks.size <= numbers.size
      and lines_up(blocks, size)
      and one_per_level(blocks)
      and every block in blocks { block.is_possible() and is_bit_of(block, size) }
  }

  claim never panics
  claim terminates

  var blocks = List<Block>(), start = 0
  while start < size {
    invariant 0 <= start <= size and blocks.size <= numbers.size
    invariant lines_up(blocks, start) and one_per_level(blocks)
    invariant every block in blocks { block.is_possible() and is_bit_of(block, size) }
    decreases size - start

    block = Block {
      start,
      level: (size - start).bit_width() - 1,
      sum: try numbers.get(blocks.size),
    }

    width = i128(block.width())
    if not (width * Int.min_value() <= block.sum <= width * Int.max_value()) { return none }
    prove 1 << block.level <= size - start < 2 << block.level
    proof if blocks.last() is some(previous) {
      prove is_bit_of(previous, size) and previous.level > block.level
      next_run_is_aligned(previous.start, previous.level, block.level)
      next_run_is_aligned(previous.start, previous.level, block.level + 1)
    }

    prove is_bit_of(block, size)
    blocks.push(block)
    start = block.end()
  }

  blocks
}

fn read_details(size: Int, numbers: [i128]) -> List<Detail>? {
  claim if result is some(details) {
    is_in_order(details)
      and every detail in details { detail.is_possible(size) and detail.difference != 0 }
  }

  claim never panics

  if numbers.size % 2 != 0 { return none }
  var details = List<Detail>()
  for index in 0..numbers.size / 2 {
    invariant is_in_order(details)
    invariant every detail in details { detail.is_possible(size) and detail.difference != 0 }

    detail = try read_detail(size, try Int.of(numbers[2 * index]), numbers[2 * index + 1])
    if details.last() is some(previous) and previous.middle >= detail.middle { return none }
    details.push(detail)
  }

  details
}

fn read_detail(size: Int, middle: Int, difference: i128) -> Detail? {
  claim if result is some(detail) { detail.is_possible(size) and detail.difference != 0 }
  claim never panics

  if not (0 < middle < size) { return none }
  proof run_starts_in_series(middle)
  level = middle.trailing_zeros() + 1
  half = 1 << (level - 1)
  if half > size - middle { return none }

  // The halves differ most when one has the highest Ints, and the other the lowest.
  most = i128(half) * u64.max_value()
  if difference == 0 or not (-most <= difference <= most) { return none }
  weight = weigh(difference, level)
  Detail { start: middle - half, middle, end: middle + half, difference, weight }
}

// Whether the contents have more energy than any `size` Ints do (see energy.stet). If those were
// accepted, later adds could overflow the error.
fn is_too_heavy(size: Int, blocks: [Block], details: [Detail], error: Fraction) -> Bool {
  proved require size >= 0 and error.units() >= 0
  proved require every block in blocks { block.is_possible() }
  proved require every detail in details { detail.weight.units() >= 0 }

  claim result == (energy(blocks, details) + error.units() > size * most_per_value())
  claim never panics

  weights = [error]
    + blocks.map(block => weigh(block.sum, block.level))
    + details.map(detail => detail.weight)

  // The weights are taken away one at a time, since their sum may not fit in a Fraction.
  var room = product(units_in_one * size, 1 << 126)
  prove every weight in weights { weight.units() >= 0 }
  prove weights.sum(weight => weight.units()) == energy(blocks, details) + error.units()
  for index, weight in weights {
    invariant 0 <= room.units() <= size * most_per_value()
    invariant room.units() == size * most_per_value() - weights[..index].sum(done => done.units())

    prove weights[index + 1..].sum(later => later.units()) >= 0
    if weight > room { return true }
    room = room.minus(weight)
  }

  false
}
