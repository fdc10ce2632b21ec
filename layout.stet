// Turns what a synopsis holds into the numbers that are saved, and back. FORMAT.md says what each
// number means.

import ./aligned { aligned_middle_is_wide, is_aligned, next_run_is_aligned }
import ./block {
  Block, Detail, block_is_highest_bit, is_in_order, lines_up, one_per_level, reach, weigh,
  weight_of,
}
import ./contents { Contents }
import ./energy { energy }
import ./fraction { Fraction, product, units_in_one }
import ./limits { highest_int, most_per_value }
import ./shortlist { Shortlist }
import ./sound { is_sound, is_valid, parts_are_small }
import ./varints

// The budget, the size and the error's three words come before the sums.
const sums_at = 5

// The square of the lowest Int.
const largest_square: i128 = 1 << 126

// Whether these are the numbers for contents whose details, in order, are the ones given.
spec fn lays_out(numbers: [i128], contents: Contents, details: [Detail]) -> Bool {
  (blocks, kept) = (contents.blocks, contents.kept)
  (high, middle, low) = kept.discarded_weight.words()
  numbers.size >= sums_at + blocks.size
    and numbers[0] == kept.budget
    and numbers[1] == contents.size()
    and numbers[2] == high
    and numbers[3] == middle
    and numbers[4] == low
    and starts_with_sums(numbers[sums_at..], blocks)
    and are_pairs(numbers[sums_at + blocks.size..], details)
    and is_permutation(details, kept.items())
    and is_in_order(details)
}

spec fn starts_with_sums(numbers: [i128], blocks: [Block]) -> Bool {
  blocks.size <= numbers.size and every i, block in blocks { numbers[i] == block.sum }
}

spec fn are_pairs(numbers: [i128], details: [Detail]) -> Bool {
  numbers.size == 2 * details.size and every i, detail in details {
    numbers[2 * i] == detail.middle and numbers[2 * i + 1] == detail.difference
  }
}

internal fn write(contents: Contents) -> List<i128> {
  claim lays_out(result, contents, contents.kept.earliest_first())
  claim if is_sound(contents) { result.all(number => varints.fits(number)) }

  (high, middle, low) = contents.kept.discarded_weight.words()
  var numbers: List<i128> = [contents.kept.budget, contents.count_values(), high, middle, low]
  for block in contents.blocks { numbers.push(block.sum) }

  // The heap's own order depends on when the synopsis was last restored.
  details = contents.kept.earliest_first()
  proof if is_sound(contents) { parts_are_small(contents) }
  for detail in details {
    numbers.push(detail.middle)
    numbers.push(detail.difference)
  }

  numbers
}

internal spec fn is_written(numbers: [i128], original: Contents) -> Bool {
  is_valid(original) and lays_out(numbers, original, original.kept.earliest_first())
}

// Returns none unless the numbers could be a synopsis's.
//
// Adding a value has to keep every rule that's checked here. Otherwise false contents could be
// accepted, and a later save of them refused.
internal fn read(numbers: [i128]) -> Contents? {
  claim if result is some(saved) { is_valid(saved) }
  claim every original: Contents {
    if is_written(numbers, original) { result is some(saved) and saved.matches(original) }
  }

  claim never panics
  claim terminates

  if numbers.size < sums_at { return none }
  budget = try count_of(numbers[0])
  size = try count_of(numbers[1])
  error = Fraction.of_words(numbers[2], try u64.of(numbers[3]), try u64.of(numbers[4]))
  blocks = try read_blocks(size, numbers[sums_at..])
  prove every original: Contents {
    if is_written(numbers, original) {
      blocks == original.blocks
        and are_details_of(numbers[sums_at + blocks.size..], size, original.kept.earliest_first())
    }
  }

  details = try read_details(size, numbers[sums_at + blocks.size..])

  // A true save gives back the details that were kept, and the error.
  prove every original: Contents {
    if is_written(numbers, original) {
      is_permutation(details, original.kept.items()) and error == original.kept.discarded_weight
    }
  }

  if details.size > budget or error < Fraction.of(0) { return none }
  if details.size < budget and error != Fraction.of(0) { return none }

  prove every original: Contents {
    if is_written(numbers, original) {
      energy(blocks, details) + error.units() <= size * most_per_value()
    }
  } by {
    what_is_written_is_light(original, details)
  }

  if is_too_heavy(size, blocks, details, error) { return none }

  spec listed = details
  contents = Contents { blocks, kept: Shortlist.resume(budget, details, error) }
  proof what_is_read_is_sound(contents, size, listed)
  contents
}

// These two lemmas keep `read`'s own search short (see IMPORTERS.md).

// A true save isn't too heavy.
proof fn what_is_written_is_light(original: Contents, details: [Detail]) {
  require is_sound(original), is_permutation(details, original.kept.items())

  spec (blocks, kept) = (original.blocks, original.kept)
  claim energy(blocks, details) + kept.discarded_weight.units()
    <= original.size() * most_per_value()

  // The details' order makes no difference.
  prove energy(blocks, details) == energy(blocks, kept.items())

  // The error is the weight of the details that the save left out.
  prove energy(blocks, kept.items()) + kept.discarded_weight.units()
    == energy(blocks, kept.seen()) + kept.inherited_weight.units()
}

// The checks that `read` makes are enough.
proof fn what_is_read_is_sound(contents: Contents, size: Int, details: [Detail]) {
  spec (blocks, kept) = (contents.blocks, contents.kept)

  require 0 <= size <= highest_int, lines_up(blocks, size)
  require every block in blocks { block.is_possible() and is_bit_of(block, size) }
  require every detail in details { detail.is_possible(size) }
  require is_permutation(kept.items(), details), kept.discarded == []
  require energy(blocks, details) + kept.inherited_weight.units() <= size * most_per_value()

  claim is_sound(contents)

  prove every block in blocks {
    every detail in details { detail.middle != block.start }
  } by {
    if block.start > 0 { aligned_middle_is_wide(block.start, block.level + 1) }
  }

  prove kept.seen() == kept.items()
  prove energy(blocks, kept.seen()) == energy(blocks, details)
}

fn count_of(number: i128) -> Int? {
  if number < 0 { none } else { Int.of(number) }
}

// Whether the block is the one that a bit of the size stands for.
spec fn is_bit_of(block: Block, size: Int) -> Bool {
  is_aligned(block.start, block.level)
    and is_aligned(block.start, block.level + 1)
    and 0 <= block.start
    and 1 << block.level <= size - block.start < 2 << block.level
}

spec fn are_blocks_of(numbers: [i128], size: Int, blocks: [Block]) -> Bool {
  starts_with_sums(numbers, blocks)
    and lines_up(blocks, size)
    and one_per_level(blocks)
    and every block in blocks { block.is_possible() }
}

// Reads a sum for each bit that's set in the size.
fn read_blocks(size: Int, numbers: [i128]) -> List<Block>? {
  require size >= 0

  claim if result is some(blocks) {
    blocks.size <= numbers.size
      and lines_up(blocks, size)
      and one_per_level(blocks)
      and every block in blocks { block.is_possible() and is_bit_of(block, size) }
  }

  claim every original: List<Block> {
    if are_blocks_of(numbers, size, original) { result == original }
  }

  claim never panics
  claim terminates

  var blocks = List<Block>(), start = 0
  while start < size {
    invariant 0 <= start <= size and blocks.size <= numbers.size
    invariant lines_up(blocks, start) and one_per_level(blocks)
    invariant every original: List<Block> {
      if are_blocks_of(numbers, size, original) {
        blocks.is_prefix_of(original) and start == reach(original, blocks.size)
      }
    }

    decreases size - start

    prove every original: List<Block> {
      if are_blocks_of(numbers, size, original) {
        blocks.size < original.size
          and original[blocks.size].start == start
          and original[blocks.size].level == (size - start).bit_width() - 1
      }
    } by {
      block_is_highest_bit(original, size, blocks.size)
    }

    block = Block {
      start,
      level: (size - start).bit_width() - 1,
      sum: try numbers.get(blocks.size),
    }

    width = i128(block.width())
    if not (width * Int.min_value() <= block.sum <= width * Int.max_value()) { return none }
    proof if blocks.last() is some(previous) {
      next_run_is_aligned(previous.start, previous.level, block.level + 1)
    }

    // The block stands for the highest bit of the size that's left.
    prove is_bit_of(block, size)
    blocks.push(block)
    start = block.end()
  }

  blocks
}

spec fn are_details_of(numbers: [i128], size: Int, details: [Detail]) -> Bool {
  are_pairs(numbers, details)
    and is_in_order(details)
    and every detail in details { detail.is_possible(size) and detail.difference != 0 }
}

fn read_details(size: Int, numbers: [i128]) -> List<Detail>? {
  claim every original: List<Detail> {
    if are_details_of(numbers, size, original) { result == original }
  }

  claim if result is some(details) {
    is_in_order(details)
      and every detail in details { detail.is_possible(size) and detail.difference != 0 }
  }

  claim never panics

  if numbers.size % 2 != 0 { return none }
  var details = List<Detail>()
  for index in 0..numbers.size / 2 {
    invariant every original: List<Detail> {
      if are_details_of(numbers, size, original) { details == original[..index] }
    }

    detail = try read_detail(size, try Int.of(numbers[2 * index]), numbers[2 * index + 1])
    if details.last() is some(previous) and previous.middle >= detail.middle { return none }
    details.push(detail)
  }

  details
}

fn read_detail(size: Int, middle: Int, difference: i128) -> Detail? {
  claim if result is some(detail) { detail.is_possible(size) and detail.difference != 0 }
  claim every original: Detail {
    if original.is_possible(size)
        and original.middle == middle
        and original.difference == difference
        and difference != 0 {
      result == original
    }
  }

  claim never panics

  if not (0 < middle < size) { return none }
  level = middle.trailing_zeros() + 1
  half = 1 << (level - 1)
  if half > size - middle { return none }

  // The halves differ most when one has the highest Ints, and the other the lowest.
  most = i128(half) * u64.max_value()
  if difference == 0 or not (-most <= difference <= most) { return none }
  weight = weigh(difference, level)
  Detail { start: middle - half, middle, end: middle + half, difference, weight }
}

// Whether the contents have more energy than any `size` Ints do (see energy.stet). If those were
// accepted, later adds could overflow the error.
fn is_too_heavy(size: Int, blocks: [Block], details: [Detail], error: Fraction) -> Bool {
  proved require size >= 0 and error.units() >= 0
  proved require every block in blocks { block.is_possible() }
  proved require every detail in details { detail.weight.units() >= 0 }

  claim result == (energy(blocks, details) + error.units() > size * most_per_value())
  claim never panics

  of_blocks = blocks.map(block => weigh(block.sum, block.level))
  of_details = details.map(detail => detail.weight)

  // Unless each list's sum is proved by itself, an importer's search gives up (see IMPORTERS.md).
  prove of_blocks.sum(weight => weight.units())
    == blocks.sum(block => weight_of(block.sum, block.level))
  prove of_details.sum(weight => weight.units()) == details.sum(detail => detail.weight.units())
  weights = [error] + of_blocks + of_details

  // The weights are taken away one at a time, since their sum may not fit in a Fraction.
  var room = product(units_in_one * size, largest_square)
  prove every weight in weights { weight.units() >= 0 }
  prove weights.sum(weight => weight.units()) == energy(blocks, details) + error.units()
  for index, weight in weights {
    invariant 0 <= room.units() <= size * most_per_value()
    invariant room.units() == size * most_per_value() - weights[..index].sum(done => done.units())

    prove weights[index + 1..].sum(later => later.units()) >= 0
    if weight > room { return true }
    room = room.small_minus(weight)
  }

  false
}
