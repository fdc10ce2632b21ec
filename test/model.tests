// Compares the package with a slow model, which holds the whole series and works straight from the
// definition of the Haar transform. The model uses none of the package's code.

import big { Integer }
import random
import wavelet { Fraction, Synopsis }
import ./helpers { SmallBudget, synopsis_of }

// The model counts in billionths. That's exact for blocks of up to 2^9 values.
const places = 9
const billion = 1_000_000_000

data Coefficient { start: Int, width: Int, difference: Integer }

fn sum_of(numbers: [Integer]) -> Integer {
  var sum = Integer.from_int(0)
  for number in numbers { sum = sum.add(number) }
  sum
}

fn plain_sum(values: [Int]) -> Integer { sum_of(values.map(value => Integer.from_int(value))) }

// Every coefficient that isn't 0, and whose values have all arrived.
fn coefficients(values: [Int]) -> List<Coefficient> {
  var found = List<Coefficient>()
  for level in 1..=places {
    width = 1 << level
    for number in 0..values.size / width {
      start = number * width
      run = values[start..start + width]
      difference = plain_sum(run[..width / 2]).sub(plain_sum(run[width / 2..]))
      if not difference.is_zero() { found.push(Coefficient { start, width, difference }) }
    }
  }

  found
}

fn Coefficient.middle(self) -> Int { @start + @width / 2 }

fn Coefficient.weight(self) -> Integer { @difference.mul(@difference).mul_int(billion / @width) }

fn heaviest(values: [Int], budget: Int) -> List<Coefficient> {
  var ranked = coefficients(values).sorted_by(coefficient => coefficient.middle())
  ranked.sort_with((a, b) => a.weight().compare(b.weight()) > 0)
  ranked.truncate(min(budget, ranked.size))
  ranked
}

// The mean of the widest aligned run around the index, as changed by each coefficient that covers
// it.
fn estimate(values: [Int], kept: [Coefficient], index: Int) -> Integer {
  var width = 1 << places
  while index.round_down(width) + width > values.size { width /= 2 }
  start = index.round_down(width)
  mean = plain_sum(values[start..start + width]).mul_int(billion / width)

  changes = kept.filter(c => c.start <= index < c.start + c.width).map(c => {
    sign = if index < c.middle() { 1 } else { -1 }
    c.difference.mul_int(sign * billion / c.width)
  })

  mean.add(sum_of(changes))
}

// Reads an answer as a user would, from its text.
fn billionths(answer: Fraction?) -> Integer {
  text = "{answer else panic("the question was in range")}"
  (whole, decimals) = text.cut('.')
  Integer.parse_decimal(whole + (decimals else "").pad_end(places, '0')) else panic("it's a number")
}

fn expect_agreement(synopsis: Synopsis, values: [Int], budget: Int) {
  kept = heaviest(values, budget)
  expect synopsis.details()
      .map(d => (d.start, d.middle, d.end, Integer.from_i128(d.difference), billionths(d.weight)))
    == kept.map(c => (c.start, c.middle(), c.start + c.width, c.difference, c.weight()))

  estimates = List.filled_by(values.size, index => estimate(values, kept, index))
  expect List.filled_by(values.size, index => billionths(synopsis.value_at(index))) == estimates

  // The error is measured from the estimates, and not from the weights that were discarded.
  misses =
    List.filled_by(values.size, i => Integer.from_int(values[i]).mul_int(billion).sub(estimates[i]))
  expect billionths(synopsis.squared_error()).mul_int(billion)
    == sum_of(misses.map(miss => miss.mul(miss)))

  expect billionths(synopsis.range_sum(0, values.size)) == plain_sum(values).mul_int(billion)
  for start in 0..=values.size {
    end = (start + values.size + 1) / 2
    expect billionths(synopsis.range_sum(start, end)) == sum_of(estimates[start..end])
  }
}

fn expect_agreement_at_end(values: [Int], budget: Int) {
  expect_agreement(synopsis_of(values, budget), values, budget)
}

type ShortSeries = List<Int> where it.size <= 24

test "it agrees with the model after every value" (values: ShortSeries, budget: SmallBudget) {
  var synopsis = Synopsis.new(budget)
  for index, value in values {
    synopsis.add(value)
    expect_agreement(synopsis, values[..index + 1], budget)
  }
}

test "it agrees with the model when the budget changes before every value" (
  values: ShortSeries,
  budgets: [SmallBudget; 24],
) {
  var synopsis = Synopsis.new(budget: 0), budget = 0
  for index, value in values {
    wanted = budgets[index]
    if wanted > budget and coefficients(values[..index]).size > budget {
      expect synopsis.set_budget(wanted) fails :already_discarded
    } else {
      synopsis.set_budget(wanted)
      budget = wanted
    }

    synopsis.add(value)
    expect_agreement(synopsis, values[..index + 1], budget)
  }
}

test "it agrees on every series of up to eight bits, where most weights tie" {
  (size, budget) = (each(0..=8), each(0..=3))
  for bits in 0..1 << size {
    expect_agreement_at_end(List.filled_by(size, index => (bits >> index) & 1), budget)
  }
}

test "it agrees on long series, of small values and of extreme ones" {
  choices: List<Int> = each([-2, 0, 1, 3], [Int.min_value(), -1, 0, Int.max_value()])
  (size, budget) = (each(255, 256, 300), each(1, 20, 150))
  var rng = random.new(u64(size + budget))
  expect_agreement_at_end(List.filled_by(size, _ => choices[rng.below(choices.size)]), budget)
}
