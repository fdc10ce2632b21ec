// Runs series of millions of values through the package, and checks what it says about them.

import math
import random
import wavelet { Fraction, Synopsis }

const size = 10_000_019

data WrongAnswer { about: Text }

fn check(is_right: Bool, about: Str) {
  if not is_right { fail WrongAnswer { about } }
}

// A step cuts through at most one detail at each of the 23 levels, so 40 steps fit in the budget.
fn check_steps() {
  var synopsis = Synopsis.new(budget: 1000)
  for index in 0..size { synopsis.add(step_at(index)) }

  check(synopsis.squared_error() == Fraction.of(0), "the error of the steps")
  for index in 0..size by 997 {
    check(synopsis.value_at(index) == Fraction.of(step_at(index)), "the value at {index}")
  }
}

fn step_at(index: Int) -> Int {
  if index / 250_001 % 2 == 0 { Int.max_value() } else { Int.min_value() }
}

// The noise keeps getting louder, so new details keep pushing old ones out.
fn check_noise() {
  var synopsis = Synopsis.new(budget: 10_000), rng = random.new(7), total: i128 = 0
  for index in 0..size {
    value = rng.below(index + 1)
    synopsis.add(value)
    total += value
  }

  check(synopsis.total() == total, "the total of the noise")
  check(synopsis.details().size == 10_000, "the number of details")

  var replay = random.new(7), error = math.ExactSum.new()
  for index in 0..size {
    estimate = synopsis.value_at(index) else fail WrongAnswer { about: "the value at {index}" }
    miss = estimate.minus(Fraction.of(replay.below(index + 1))).to_float()
    error.add_product(miss, miss)
  }

  check(error.value() == synopsis.squared_error().to_float(), "the error of the noise")
}

fn main() {
  check_steps()
  check_noise()
}
