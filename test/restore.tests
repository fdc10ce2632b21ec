// Checks that a restored synopsis answers, and carries on, as the original would have.

import wavelet { Budget, Fraction, Synopsis }
import ./helpers { SmallBudget, answers, estimates, high, low, restored, synopsis_of }

test "a restored synopsis has the same answers, and can be added to" {
  var synopsis = restored(synopsis_of([9, 7, 3, 6, 20], budget: 2))
  expect synopsis.budget() == 2 and synopsis.size == 5 and synopsis.total() == 45
  expect synopsis.squared_error() == Fraction.of(2)
    and "{estimates(synopsis)}" == "[8, 8, 3, 6, 20]"

  synopsis.add_all([20, 1, 1])
  expect synopsis.total() == 67 and "{synopsis.squared_error()}" == "18.75"
  expect "{estimates(synopsis)}" == "[6.25, 6.25, 6.25, 6.25, 20, 20, 1, 1]"
  expect synopsis.save() == synopsis_of([9, 7, 3, 6, 20, 20, 1, 1], budget: 2).save()
}

test "a restored detail still wins a tie with a later one" {
  var synopsis = restored(synopsis_of([5, 1, 1], budget: 1))
  synopsis.add(5)
  expect "{estimates(synopsis)}" == "[5, 1, 3, 3]" and synopsis.squared_error() == Fraction.of(8)
}

test "an empty synopsis with the largest budget is small, and keeps that budget" {
  saved = Synopsis.new(budget: high).save()
  expect saved.size <= 300

  var synopsis = Synopsis.restore(saved)
  expect synopsis.budget() == high and synopsis.size == 0 and synopsis.overview(1).is_empty()
  synopsis.add_all([4, 4, 4, 8])
  expect "{estimates(synopsis)}" == "[4, 4, 4, 8]" and synopsis.details().size == 2
}

test "the error of extreme values is restored exactly" {
  var synopsis = restored(synopsis_of([high, low, high], budget: 0))
  expect synopsis.total() == 9223372036854775806
  expect "{synopsis.squared_error()}" == "170141183460469231713240559642174554112.5"

  synopsis.add(low)
  expect synopsis.total() == -2 and "{estimates(synopsis)}" == "[-0.5, -0.5, -0.5, -0.5]"
  expect "{synopsis.squared_error()}" == "340282366920938463426481119284349108225"
}

test "a million values give the same save, however often they were restored" {
  var synopsis = Synopsis.new(budget: 1000), unbroken = Synopsis.new(budget: 1000)
  for i in 0..1_000_000 {
    synopsis.add(i * i % 1009)
    unbroken.add(i * i % 1009)
    if synopsis.size % 9973 == 0 { synopsis = restored(synopsis) }
  }

  expect synopsis.total() == 503992805
  expect "{synopsis.squared_error()}" == "87692610300.2318572998046875"
  expect synopsis.value_at(0) is some(first) and "{first}" == "256.00756072998046875"
  expect synopsis.save().size <= 10_300 and synopsis.save() == unbroken.save()
}

// Each batch is added at once to a synopsis that's then restored, and a value at a time to one that
// never is.
fn expect_restoring_changes_nothing(batches: [List<Int>], budget: Budget) {
  var synopsis = Synopsis.new(budget), unbroken = Synopsis.new(budget)
  for batch in batches {
    synopsis.add_all(batch)
    for value in batch { unbroken.add(value) }
    expect answers(synopsis) == answers(unbroken) and synopsis.save() == unbroken.save()

    synopsis = restored(synopsis)
    expect answers(synopsis) == answers(unbroken) and synopsis.save() == unbroken.save()
  }
}

test "restoring changes no answer, then or later" (batches: List<List<Int>>, budget: SmallBudget) {
  expect_restoring_changes_nothing(batches, budget)
}

test "restoring changes nothing in any series of eight values that tie, or are extreme" {
  (choices, budget) = (each([0, 1], [low, high]), each(0, 1, 3, 7))
  for bits in 0..256 {
    batches: List<List<Int>> = List.filled_by(8, index => [choices[(bits >> index) & 1]])
    expect_restoring_changes_nothing(batches, budget)
  }
}
