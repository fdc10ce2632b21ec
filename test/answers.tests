// Checks what a synopsis says about its series: its total, details, estimates and overviews.

import wavelet { Budget, Fraction, SpanCount }
import ./helpers { estimates, high, low, middles, synopsis_of }

test "the total is exact" (values: List<Int>, budget: Budget) {
  synopsis = synopsis_of(values, budget)
  expect synopsis.size == values.size
  expect synopsis.total() == values.sum(value => i128(value))
}

test "the budget is the one that was asked for" (values: List<Int>, budget: Budget) {
  expect synopsis_of(values, budget).budget() == budget
}

test "the total may be too large for an Int" {
  extreme = each(Int.min_value(), Int.max_value())
  expect synopsis_of(List.filled(1000, extreme)).total() == i128(extreme) * 1000
}

test "a detail is the difference between the halves of a block" {
  expect synopsis_of([9, 7, 3, 6], budget: 3)
      .details()
      .map(d => "{d.start}..{d.end} {d.difference} {d.weight}")
    == ["0..4 7 12.25", "2..4 -3 4.5", "0..2 2 2"]
}

test "the error is the weight of what didn't fit" {
  errors = [0, 1, 2, 3].map(budget => "{synopsis_of([9, 7, 3, 6], budget).squared_error()}")
  expect errors == ["18.75", "6.5", "2", "0"]
}

test "a narrow difference outweighs a larger one that's spread thin" {
  // The differences are 5 over two values, and 7 over four.
  expect middles(synopsis_of([6, 1, 0, 0], budget: 1)) == [1]
}

test "a flat stretch uses none of the budget" {
  synopsis = synopsis_of(List.filled(1001, 7), budget: 5)
  expect synopsis.details().is_empty() and synopsis.squared_error() == Fraction.of(0)
}

test "of two details that weigh the same, the earlier one is kept" {
  expect middles(synopsis_of([1, 0, 0, 1, 1, 0], budget: 2)) == [1, 3]
  expect middles(synopsis_of([1, 0, 0, 1, 9, 0], budget: 2)) == [5, 1]
}

test "a tie between scales goes to the earlier middle, even when that detail arrives later" {
  values = [1, 1, 1, 1, 0, 0, 1, -1]
  synopsis = synopsis_of(values, budget: 1)
  expect synopsis.details().map(d => (d.middle, d.difference, d.weight)) == [(4, 4, Fraction.of(2))]
  expect "{estimates(synopsis)}" == "[1, 1, 1, 1, 0, 0, 0, 0]"
  expect synopsis.squared_error() == Fraction.of(2)

  roomier = synopsis_of(values, budget: 2)
  expect middles(roomier) == [4, 7] and roomier.squared_error() == Fraction.of(0)
}

test "weights that a float would call equal are told apart" {
  large = Int.max_value()
  expect middles(synopsis_of([large - 1, 0, large, 0], budget: 1)) == [3]
}

test "estimates sharpen as the budget grows" {
  texts = [0, 1, 2, 3].map(budget => "{estimates(synopsis_of([9, 7, 3, 6], budget))}")
  expect texts == ["[6.25, 6.25, 6.25, 6.25]", "[8, 8, 4.5, 4.5]", "[8, 8, 3, 6]", "[9, 7, 3, 6]"]
}

test "with enough budget every value comes back" (values: List<Int>) {
  // Each block that's still waiting stands for one value without using any of the budget.
  synopsis = synopsis_of(values, budget: values.size - values.size.count_ones())
  expect estimates(synopsis) == values.map(value => Fraction.of(value))
  expect synopsis.squared_error() == Fraction.of(0)
}

test "a constant series of any length needs no budget" {
  size = each(0..70)
  expect estimates(synopsis_of(List.filled(size, -5))) == List.filled(size, Fraction.of(-5))
}

test "an estimate may lie outside an Int's range" {
  synopsis = synopsis_of([high, low, high, high], budget: 1)
  expect "{estimates(synopsis)[0]}" == "13835058055282163710.75"
}

test "a question about values that weren't added has no answer" {
  synopsis = synopsis_of([4, 5, 6])
  expect synopsis.value_at(each(Int.min_value(), -1, 3, Int.max_value())) is none
  expect synopsis.range_sum(-1, 2) is none and synopsis.range_sum(0, 4) is none
  expect synopsis.range_sum(2, 1) is none
  expect synopsis.range_sum(3, 3) == Fraction.of(0)
}

test "an empty series has a sum, but no values" {
  empty = synopsis_of([])
  expect empty.range_sum(0, 0) == Fraction.of(0) and empty.value_at(0) is none
  expect empty.overview(3).is_empty()
}

test "an overview gives each span's mean" {
  spans = synopsis_of([1, 2, 10, 10, 4, 4, 7], budget: 4).overview(3)
  expect spans.map(span => (span.start, span.end, span.mean()))
    == [(0, 2, 1.5), (2, 4, 10.0), (4, 7, 5.0)]
}

test "a span's mean is right when its sum is too large for an Int" {
  extreme = each(Int.min_value(), Int.max_value())
  means = synopsis_of(List.filled(11, extreme)).overview(3).map(span => span.mean())
  expect means == List.filled(3, F64(extreme))
}

test "a constant series has its value as its mean, when its sum is too long for a float" {
  (value, size) = each(((1 << 53) - 1, 5), (1_700_000_000_000_001, 7), (-1_000_000_000_001, 9009))
  spans = synopsis_of(List.filled(size, value)).overview(1)
  expect spans.map(span => span.mean()) == [F64(value)]
}

test "a span's mean keeps its binary places" {
  expect synopsis_of([-9, -7, -3, -6]).overview(3).map(span => span.mean()) == [-6.25, -6.25, -6.25]
}

test "a span's start is rounded down" {
  starts = [4, 6, 7].map(count => synopsis_of(List.filled(11, 0)).overview(count).map(s => s.start))
  expect starts == [[0, 2, 5, 8], [0, 1, 3, 5, 7, 9], [0, 1, 3, 4, 6, 7, 9]]
}

test "an overview covers the series evenly" (values: List<Int>, budget: u8, count: SpanCount) {
  synopsis = synopsis_of(values, budget)
  spans = synopsis.overview(count)
  expect spans.size == min(count, values.size)

  var covered = 0, sum = Fraction.of(0)
  for span in spans {
    expect span.start == covered and synopsis.range_sum(span.start, span.end) == span.sum
    expect values.size / spans.size <= span.end - span.start <= values.size.ceil_div(spans.size)
    (covered, sum) = (span.end, sum.plus(span.sum))
  }

  expect covered == values.size and sum == Fraction.of(synopsis.total())
}
