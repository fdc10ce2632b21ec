// Runs series of millions of values through the package, and checks what it says about them.

import math
import random
import wavelet { Budget, Fraction, Synopsis }

const size = 10_000_019

data WrongAnswer { about: Text }

fn check(is_right: Bool, about: Str) {
  if not is_right { fail WrongAnswer { about } }
}

// A step cuts through at most one detail at each of the 23 levels, so 40 steps fit in the budget.
fn check_steps() {
  var synopsis = Synopsis.new(budget: 1000)
  for index in 0..size { synopsis.add(step_at(index)) }

  check(synopsis.squared_error() == Fraction.of(0), "the error of the steps")
  for index in 0..size by 997 {
    check(synopsis.value_at(index) == Fraction.of(step_at(index)), "the value at {index}")
  }
}

fn step_at(index: Int) -> Int {
  if index / 250_001 % 2 == 0 { Int.max_value() } else { Int.min_value() }
}

// The noise keeps getting louder, so new details keep pushing old ones out.
fn check_noise() {
  var synopsis = Synopsis.new(budget: 10_000), rng = random.new(7), total: i128 = 0
  for index in 0..size {
    value = rng.below(index + 1)
    synopsis.add(value)
    total += value
  }

  check(synopsis.total() == total, "the total of the noise")
  check(synopsis.details().size == 10_000, "the number of details")

  var replay = random.new(7), error = math.ExactSum.new()
  for index in 0..size {
    estimate = synopsis.value_at(index) else fail WrongAnswer { about: "the value at {index}" }
    miss = estimate.minus(Fraction.of(replay.below(index + 1))).to_float()
    error.add_product(miss, miss)
  }

  check(error.value() == synopsis.squared_error().to_float(), "the error of the noise")
}

// Readings from 0 to 10,000 have a tighter limit on their save. Long runs at the two ends of that
// range give the largest differences, and the noise gives a detail to nearly every place.
fn check_save(count: Int, budget: Budget) {
  var synopsis = Synopsis.new(budget), rng = random.new(7)
  for index in 0..count {
    noise = rng.below(100)
    synopsis.add(if index / (1 << 18) % 3 == 0 { noise } else { 10_000 - noise })
  }

  saved = synopsis.save()
  details = synopsis.details()
  check(saved.size <= 300 + 10 * details.size, "the size of a save with a budget of {budget}")

  restored = Synopsis.restore(saved)
  check(restored.details() == details, "the restored details")
  check(restored.squared_error() == synopsis.squared_error(), "the restored error")
  check(restored.overview(1000) == synopsis.overview(1000), "the restored overview")
}

// The budget is raised before anything is discarded, and comes down in stages from millions of
// details.
fn check_budget_changes() {
  var synopsis = Synopsis.new(budget: 1000), unchanged = Synopsis.new(budget: 1000)
  var rng = random.new(7)
  for index in 0..size {
    if index == 1000 { synopsis.set_budget(Int.max_value()) }
    if index == 2_000_001 { synopsis.set_budget(100_000) }
    value = rng.below(10_000)
    synopsis.add(value)
    unchanged.add(value)
  }

  for budget in reverse 1000..100_000 { synopsis.set_budget(budget) }
  check(synopsis.save() == unchanged.save(), "the save after changes of budget")
  check(synopsis.overview(1000) == unchanged.overview(1000), "the overview after changes of budget")
}

fn main() {
  check_steps()
  check_noise()
  check_budget_changes()

  // The first count has the most blocks of any up to ten million.
  for count in [(1 << 23) - 1, 10_000_000] {
    for budget in [0, 30, 1_000_000] { check_save(count, budget) }
  }
}
