// Checks what a change of budget does, and which changes are refused.

import wavelet { Budget, BudgetRefusal, Fraction, Synopsis }
import ./helpers {
  SmallBudget, answers, estimates, high, low, middles, restored, sample, synopsis_of,
}

test "a lower budget discards the lightest details until the rest fit" {
  var synopsis = synopsis_of([9, 7, 3, 6, 20], budget: 4)
  synopsis.set_budget(3)
  expect synopsis.squared_error() == Fraction.of(0) and synopsis.details().size == 3

  synopsis.set_budget(2)
  expect synopsis.budget() == 2 and synopsis.size == 5 and synopsis.total() == 45
  expect synopsis.squared_error() == Fraction.of(2)
    and "{estimates(synopsis)}" == "[8, 8, 3, 6, 20]"
  expect synopsis.save() == sample()

  synopsis.set_budget(2)
  expect synopsis.save() == sample()

  synopsis.set_budget(1)
  expect "{synopsis.squared_error()}" == "6.5" and "{estimates(synopsis)}" == "[8, 8, 4.5, 4.5, 20]"

  synopsis.set_budget(0)
  expect "{synopsis.squared_error()}" == "18.75"
  expect "{estimates(synopsis)}" == "[6.25, 6.25, 6.25, 6.25, 20]"
}

test "a lower budget keeps the earlier of two details that tie" {
  var synopsis = synopsis_of([5, 1, 1, 5], budget: 2)
  synopsis.set_budget(1)
  expect "{estimates(synopsis)}" == "[5, 1, 3, 3]" and synopsis.squared_error() == Fraction.of(8)
}

test "a higher budget gives its room to later details" {
  var synopsis = synopsis_of([4, 4, 8, 8], budget: 1)
  synopsis.set_budget(3)
  synopsis.add_all([1, 5, 2, 9])
  expect synopsis.details().size == 3 and synopsis.total() == 41
  expect "{synopsis.squared_error()}" == "12.375"
  expect "{estimates(synopsis)}" == "[3.125, 3.125, 7.125, 7.125, 3.125, 7.125, 1.625, 8.625]"
}

test "a budget that was lowered with no loss can be raised again" {
  var synopsis = synopsis_of([9, 7, 3, 6, 20], budget: 4)
  synopsis.set_budget(3)
  synopsis.set_budget(5)
  synopsis.add_all([20, 1, 1])
  expect synopsis.squared_error() == Fraction.of(0) and middles(synopsis) == [6, 4, 2, 3, 1]
}

test "a copy goes its own way" {
  original = synopsis_of([9, 7, 3, 6, 20], budget: 2)
  var copied = copy original
  copied.add_all([20, 1, 1])
  copied.set_budget(0)
  expect copied.total() == 67 and "{copied.squared_error()}" == "415.875"
  expect original.save() == sample()
}

test "a restored synopsis refuses a negative budget, and takes a lower one" {
  var synopsis = Synopsis.restore(sample())
  expect synopsis.set_budget(-1) fails :negative(-1)
  expect synopsis.save() == sample()

  synopsis.set_budget(1)
  synopsis.add_all([20, 1, 1])
  expect synopsis.total() == 67 and "{synopsis.squared_error()}" == "54.875"
  expect "{estimates(synopsis)}" == "[8.375, 8.375, 8.375, 8.375, 17.875, 17.875, -1.125, -1.125]"
  expect restored(synopsis).budget() == 1
}

test "a budget can go from 0 to the largest, and back" {
  var synopsis = Synopsis.new(budget: 0)
  synopsis.set_budget(high)
  synopsis.add_all([high, low, high, low])
  expect "{estimates(synopsis)}" == "{[high, low, high, low]}" and synopsis.details().size == 2

  synopsis.set_budget(0)
  expect synopsis.total() == -2 and "{estimates(synopsis)}" == "[-0.5, -0.5, -0.5, -0.5]"
  expect "{synopsis.squared_error()}" == "340282366920938463426481119284349108225"
}

test "a million values give the same save, whenever their budget was lowered" {
  var synopsis = Synopsis.new(budget: 100_000), unchanged = Synopsis.new(budget: 1000)
  for i in 0..1_000_000 {
    synopsis.add(i * i % 1009)
    unchanged.add(i * i % 1009)
    if synopsis.size == 500_001 { synopsis.set_budget(20_000) }
  }

  synopsis.set_budget(1000)
  expect synopsis.total() == 503992805
  expect "{synopsis.squared_error()}" == "87692610300.2318572998046875"
  expect synopsis.value_at(0) is some(first) and "{first}" == "256.00756072998046875"
  expect synopsis.save().size == 5809 and synopsis.save() == unchanged.save()
}

test "a higher budget is refused once a detail has been discarded, however that happened" {
  var lowered = synopsis_of([9, 7, 3, 6, 20], budget: 4)
  lowered.set_budget(2)
  lossy = [synopsis_of([9, 7, 3, 6, 20], budget: 2), lowered, Synopsis.restore(sample())]

  var synopsis = copy lossy[each(0..3)]
  expect synopsis.set_budget(each(3, 4, high)) fails :already_discarded
  expect synopsis.save() == sample()
}

test "a refusal prints as a sentence" {
  expect "{BudgetRefusal.negative(-3)}" == "a budget can't be negative, but this one is -3"
  expect "{BudgetRefusal.already_discarded}"
    == "the budget can't be raised, since details have already been discarded"
}

type Step = add(Int) | change(SmallBudget) | change_to_any(Int) | restore

// After each step, the synopsis is compared with one that had its budget from the start.
fn expect_as_from_the_start(first_budget: Budget, steps: [Step]) {
  var synopsis = Synopsis.new(first_budget), budget = first_budget, values = List<Int>()
  for step in steps {
    match step {
      :add(value) => {
        synopsis.add(value)
        values.push(value)
      }
      :change(wanted) => budget = try_change(edit synopsis, wanted, values)
      :change_to_any(wanted) => budget = try_change(edit synopsis, wanted, values)
      :restore => synopsis = restored(synopsis)
    }

    unchanged = synopsis_of(values, budget)
    expect answers(synopsis) == answers(unchanged) and synopsis.save() == unchanged.save()
  }
}

// Checks whether a change is refused, and returns the budget that should then be in force.
fn try_change(edit synopsis: Synopsis, wanted: Int, values: [Int]) -> Budget {
  before = synopsis.budget()
  if wanted < 0 {
    expect synopsis.set_budget(wanted) fails reason and reason == :negative(wanted)
    before
  } else if wanted > before and synopsis_of(values, budget: high).details().size > before {
    expect synopsis.set_budget(wanted) fails :already_discarded
    before
  } else {
    synopsis.set_budget(wanted)
    wanted
  }
}

test "any changes leave a synopsis as if it had had its budget from the start" (
  budget: SmallBudget,
  steps: List<Step>,
) {
  expect_as_from_the_start(budget, steps)
}

test "a change leaves no trace, at any point in eight values that tie or are extreme" {
  (choices, position) = (each([0, 1], [low, high]), each(0..=8))
  (first, second) = each((7, 0), (7, 1), (7, 3), (3, 2), (2, 2), (0, 1), (2, 4))
  for bits in 0..256 {
    var steps = List.filled_by(8, index => Step.add(choices[(bits >> index) & 1]))
    steps.insert(position, :change(second))
    expect_as_from_the_start(first, steps)
  }
}
