// Turns what a synopsis holds into the numbers that are saved, and back. FORMAT.md says what each
// number means.

import ./block { Block, Detail, weigh }
import ./fraction { Fraction, product, units_in_one }
import ./shortlist { Budget, Shortlist }

// The budget, the size and the error's three words come before the sums.
const sums_at = 5

internal data Contents { size: Int, blocks: List<Block>, kept: Shortlist }

internal fn write(size: Int, blocks: [Block], kept: Shortlist) -> List<i128> {
  (high, middle, low) = kept.discarded_weight.words()
  var numbers: List<i128> = [kept.budget, size, high, middle, low]
  for block in blocks { numbers.push(block.sum) }

  // The heap's own order depends on when the synopsis was last restored.
  for detail in kept.earliest_first() {
    numbers.push(detail.middle)
    numbers.push(detail.difference)
  }

  numbers
}

// Returns none unless the numbers could be a synopsis's.
//
// Adding a value has to keep every rule that's checked here. Otherwise false contents could be
// accepted, and a later save of them refused.
internal fn read(numbers: [i128]) -> Contents? {
  if numbers.size < sums_at { return none }
  budget = try count_of(numbers[0])
  size = try count_of(numbers[1])
  error = Fraction.of_words(numbers[2], try u64.of(numbers[3]), try u64.of(numbers[4]))
  blocks = try read_blocks(size, numbers[sums_at..])
  details = try read_details(size, numbers[sums_at + blocks.size..])

  if details.size > budget or error < Fraction.of(0) { return none }
  if details.size < budget and error != Fraction.of(0) { return none }
  if is_too_heavy(size, blocks, details, error) { return none }
  Contents { size, blocks, kept: Shortlist.resume(budget, details, error) }
}

fn count_of(number: i128) -> Int? {
  if number < 0 { none } else { Int.of(number) }
}

// Reads a sum for each bit that's set in the size.
fn read_blocks(size: Int, numbers: [i128]) -> List<Block>? {
  var blocks = List<Block>(), start = 0
  while start < size {
    block = Block {
      start,
      level: (size - start).bit_width() - 1,
      sum: try numbers.get(blocks.size),
    }

    width = i128(block.width())
    if not (width * Int.min_value() <= block.sum <= width * Int.max_value()) { return none }
    blocks.push(block)
    start = block.end()
  }

  blocks
}

fn read_details(size: Int, numbers: [i128]) -> List<Detail>? {
  if numbers.size % 2 != 0 { return none }
  var details = List<Detail>()
  for index in 0..numbers.size / 2 {
    detail = try read_detail(size, try Int.of(numbers[2 * index]), numbers[2 * index + 1])
    if details.last() is some(previous) and previous.middle >= detail.middle { return none }
    details.push(detail)
  }

  details
}

fn read_detail(size: Int, middle: Int, difference: i128) -> Detail? {
  if not (0 < middle < size) { return none }
  level = middle.trailing_zeros() + 1
  half = 1 << (level - 1)
  if half > size - middle { return none }

  // The halves differ most when one has the highest Ints, and the other the lowest.
  most = i128(half) * u64.max_value()
  if difference == 0 or not (-most <= difference <= most) { return none }
  weight = weigh(difference, level)
  Detail { start: middle - half, middle, end: middle + half, difference, weight }
}

// Whether the contents have more energy than any `size` Ints do (see energy.stet). If those were
// accepted, later adds could overflow the error.
fn is_too_heavy(size: Int, blocks: [Block], details: [Detail], error: Fraction) -> Bool {
  weights = [error]
    + blocks.map(block => weigh(block.sum, block.level))
    + details.map(detail => detail.weight)

  // The weights are taken away one at a time, since their sum may not fit in a Fraction.
  var room = product(units_in_one * size, 1 << 126)
  for weight in weights {
    if weight > room { return true }
    room = room.minus(weight)
  }

  false
}
