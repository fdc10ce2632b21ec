// Restores contents that no test could build by adding values, some of them false, and checks that
// the synopsis goes on working.

import random
import wavelet { Fraction, Synopsis }
import ./helpers { answers, estimates, from_hex, high, low, restored, sample, sealed, written }

fn expect_to_carry_on(take synopsis: Synopsis, values: [Int]) {
  var unbroken = copy synopsis, total = synopsis.total()
  for value in values {
    if synopsis.size == high { break }
    synopsis.add(value)
    unbroken.add(value)
    total += value
    synopsis = restored(synopsis)
    expect synopsis.save() == unbroken.save()
  }

  synopsis = restored(synopsis)
  expect answers(synopsis) == answers(unbroken)
  expect synopsis.range_sum(0, synopsis.size) == Fraction.of(total)
  expect synopsis.save().size <= 1300 + 32 * synopsis.details().size
}

fn widths(size: Int) -> List<i128> {
  List.filled_by(63, level => i128(size & (1 << level))).filter(width => width != 0).reversed()
}

test "any contents are refused, or else go on working" (contents: List<u8>, values: List<Int>) {
  synopsis = Synopsis.restore(sealed(contents)) catch :damaged { return }
  expect_to_carry_on(synopsis, values)
}

// Each number could be true by itself, but they were chosen without regard to one another.
fn false_numbers(edit rng: random.Rng) -> List<i128> {
  size = max((high >> rng.below(62)) - rng.below(4), 0)
  var details = List<i128>()
  for level in 0..62 {
    half = 1 << level
    if 2 * half > size or rng.below(4) != 0 { continue }
    details.extend([half, i128(half) * [1, -1, high, low][rng.below(4)]])
  }

  var numbers: List<i128> = [details.size / 2, size, size >> rng.below(63), rng.below(high), 1]
  for width in widths(size) {
    numbers.push(width * [0, 1, high / 2, low / 2][rng.below(4)])
  }

  numbers + details
}

test "false contents go on working" (seed: u64, values: List<Int>) {
  var rng = random.new(seed)
  synopsis = Synopsis.restore(written(false_numbers(edit rng))) catch :damaged { return }
  expect_to_carry_on(synopsis, [low, high, low, low] + values)
}

test "false contents go on working with a lower budget" (seed: u64, values: List<Int>) {
  var rng = random.new(seed)
  var synopsis = Synopsis.restore(written(false_numbers(edit rng))) catch :damaged { return }
  before = answers(synopsis)
  budget = rng.below(before.budget + 1)
  synopsis.set_budget(budget)

  var error = before.error
  for lost in before.details[budget..] { error = error.plus(lost.weight) }
  expect synopsis.details() == before.details[..budget] and synopsis.squared_error() == error
  expect synopsis.size == before.size and synopsis.total() == before.total
  expect_to_carry_on(synopsis, [low, high, low, low] + values)
}

test "false contents carry on by the usual rules" {
  var synopsis = Synopsis.restore(from_hex("5753594e01000000000000000600020000000545085524"))
  expect "{estimates(synopsis)}" == "[2.5, 2.5]" and synopsis.squared_error() == Fraction.of(0)

  synopsis.set_budget(1)
  synopsis.add_all([1, 5])
  expect synopsis.total() == 11 and "{synopsis.squared_error()}" == "0.25"
  expect "{estimates(synopsis)}" == "[2.75, 2.75, 0.75, 4.75]"
}

test "the smallest error that a save can hold rules out a higher budget" {
  var synopsis = Synopsis.restore(written([0, 2, 0, 0, 1, 0]))
  expect synopsis.set_budget(1) fails :already_discarded
}

test "the longest series can have its budget changed" {
  numbers: List<i128> = [1, high, 0, 0, 0]
  var synopsis = Synopsis.restore(written(numbers + widths(high).map(_ => i128(0)) + [1, 2]))
  synopsis.set_budget(high)
  expect restored(synopsis).budget() == high and synopsis.value_at(0) == Fraction.of(1)

  synopsis.set_budget(0)
  expect synopsis.size == high and restored(synopsis).squared_error() == Fraction.of(2)
}

test "adding an empty list changes nothing, even when the series is full" {
  numbers: List<i128> = [0, high, 0, 0, 0]
  full = written(numbers + widths(high).map(_ => i128(0)))
  expect full.size == 94

  saved = each(sample(), full)
  var synopsis = Synopsis.restore(saved)
  synopsis.add_all([])
  expect synopsis.save() == saved
}

test "the largest error that's accepted leaves room for the heaviest values" {
  size = each(1, 7, (1 << 62) - 1, high - 3)
  numbers: List<i128> = [0, size, i128(size) << 62, 0, 0]
  synopsis = Synopsis.restore(written(numbers + widths(size).map(_ => i128(0))))
  expect_to_carry_on(synopsis, [low, high, low, low])
}

test "the longest series, with every sum as long as it gets, saves in 1,300 bytes" {
  value = each(low, high)
  numbers: List<i128> = [high, high, 0, 0, 0]
  saved = written(numbers + widths(high).map(width => width * value))
  synopsis = Synopsis.restore(saved)
  expect synopsis.total() == i128(high) * value
    and synopsis.value_at(high - 1) == Fraction.of(value)
  expect synopsis.save() == saved and saved.size <= 1300
}
