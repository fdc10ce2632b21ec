// Summarizes a growing series of whole numbers in one pass, by its Haar wavelet transform.

pub module

import ./block { is_possible_sum, reach }
import ./contents { Contents }
import ./envelope
import ./estimate { sum_before }
import ./fraction { units_in_one }
import ./layout
import ./loss { error_is_discarded_weight, no_miss_exceeds_the_sum, square, squared_misses }
import ./matching { is_add }
import ./overview { boundary }
import ./pairing
import ./rebuilt { lossless_blocks_are_exact, rebuild, sum_in_units, whole_blocks_are_exact }
import ./recorded { cutting_is_faithful, is_faithful }
import ./shortlist { Shortlist, cut_keeps_the_heaviest }
import ./sound { cutting_is_sound, is_valid, total_weight_fits }
import ./varints

pub type Budget = shortlist.Budget
pub type Detail = block.Detail
pub type Fraction = fraction.Fraction
pub type Refusal = envelope.Refusal
pub type Span = overview.Span

pub type SpanCount = Int where it >= 1

// Why a budget couldn't be changed.
pub type BudgetRefusal = negative(Int) | already_discarded

pub BudgetRefusal is Shown {
  fn text(self) -> Text {
    match self {
      :negative(budget) => "a budget can't be negative, but this one is {budget}"
      :already_discarded => "the budget can't be raised, since details have already been discarded"
    }
  }
}

pub type Synopsis {
  // How many values have been added.
  pub readonly size: Int,
  internal readonly contents: Contents,
  // The values added since the synopsis was started or restored, for claims to refer to. They take
  // no memory.
  pub readonly values: ProofOnly<List<Int>>,
}
  claim is_valid(@contents)
  claim @size == @contents.size()
  claim @values.size <= @size
  claim if @has_whole_series() { is_faithful(@contents, @values) }

// Whether `values` goes back to the first value. It does unless some came before a restore.
pub spec fn Synopsis.has_whole_series(self) -> Bool { @values.size == @size }

// Whether the whole series is known, and no detail of it was discarded.
spec fn Synopsis.is_exact(self) -> Bool { @has_whole_series() and @contents.kept.is_lossless() }

// The estimate of each value, in a Fraction's units. Every answer is stated in terms of these.
pub spec fn Synopsis.estimates(self) -> [Int] {
  claim result.size == @size
  claim result.sum() == @contents.total() * units_in_one
  claim if @has_whole_series() { result.sum() == @values.sum() * units_in_one }
  claim if @is_exact() { result == @values.map(value => value * units_in_one) }

  proof whole_blocks_are_exact(@contents.blocks, @contents.kept, @size, @contents.blocks.size)
  proof if @is_exact() {
    lossless_blocks_are_exact(@contents.blocks, @contents.kept, @values, @contents.blocks.size)
  }

  rebuild(@contents.blocks, @contents.kept)
}

// Starts an empty series that keeps at most `budget` details. Memory is only used as they're found.
pub fn Synopsis.new(budget: Budget) -> Synopsis {
  claim result.values == [] and result.contents.kept.budget == budget
  claim result.has_whole_series()
  claim never panics
  claim terminates

  contents = Contents { blocks: [], kept: Shortlist.new(budget) }
  Synopsis { size: 0, contents, values: proof_only([]) }
}

// Returns the most details that the synopsis will keep.
pub fn Synopsis.budget(self) -> Budget {
  claim result == @contents.kept.budget
  claim never panics
  claim terminates

  @contents.kept.budget
}

// Changes the budget, and leaves the synopsis as if it had had the new one from the start. A lower
// budget discards the lightest details. A higher one is refused unless the squared error is 0.
pub fn Synopsis.set_budget(edit self, budget: Int) fails BudgetRefusal {
  spec details = (old self).details()
  spec error = (old self).squared_error().units()
  claim fails == (budget < 0 or (budget > (old self).budget() and error > 0))
  claim if fails { identical(self, old self) }
  claim if succeeds {
    @budget() == budget and @details() == details[..min(budget, details.size)]
  }

  claim if succeeds {
    @squared_error().units()
      == error + details[min(budget, details.size)..].sum(lost => lost.weight.units())
  }

  claim @size == old @size and @values == old @values and @total() == (old self).total()
  claim never panics
  claim terminates

  if budget < 0 { fail :negative(budget) }
  prove error >= 0

  // What was discarded can't come back, so the new room could go to lighter details than those. And
  // until it was filled, a save would be refused as damaged.
  if budget > @budget() and @squared_error() != Fraction.of(0) { fail :already_discarded }

  proof total_weight_fits(@contents)
  @contents.kept.set_budget(budget)
  proof cut_keeps_the_heaviest(old @contents.kept, @contents.kept)
  proof cutting_is_sound(old @contents, @contents)
  proof if @has_whole_series() { cutting_is_faithful(old @contents, @contents, @values) }
}

// Adds a value to the end of the series.
pub fn Synopsis.add(edit self, value: Int) {
  claim @values == old @values + [value] and @contents.kept.budget == old @contents.kept.budget
  claim @size == old @size + 1
  claim is_add(old @contents, value, @contents)
  claim @estimates().sum() == (old self).estimates().sum() + value * units_in_one
  claim never panics except [series_is_full]
  claim before series_is_full() { old @size == Int.max_value() }
  claim terminates

  if @size == Int.max_value() { series_is_full() }

  // Counting the value first makes an add a little faster.
  index = @size
  @size += 1
  pairing.add(edit @contents, index, value, @values)
  @values = proof_only(@values + [value])
}

// At a billion values a second, it would take 292 years to get here.
fn series_is_full() -> never { panic("a series can't have more than 2^63 - 1 values") }

// Adds each of the values in turn.
pub fn Synopsis.add_all(edit self, values: [Int]) {
  claim @values == old @values + values and @contents.kept.budget == old @contents.kept.budget
  claim @size == old @size + values.size
  claim @estimates().sum() == (old self).estimates().sum() + values.sum() * units_in_one
  claim never panics except [series_is_full]
  claim before series_is_full() { old @size + values.size > Int.max_value() }
  claim terminates

  for value in values { @add(value) }
}

// Returns the exact sum of the series.
pub fn Synopsis.total(self) -> i128 {
  claim never panics
  claim terminates
  claim result * units_in_one == @estimates().sum()
  claim if @has_whole_series() { result == @values.sum() }

  spec blocks = @contents.blocks
  prove every count in 0..=blocks.size {
    is_possible_sum(blocks[..count].sum(waiting => waiting.sum), reach(blocks, count))
      and 0 <= reach(blocks, count) <= @size
  }

  @contents.blocks.sum(waiting => waiting.sum)
}

// Estimates the value at an index, counted from 0. Returns none if the series has no such index.
pub fn Synopsis.value_at(self, index: Int) -> Fraction? {
  claim never panics
  claim terminates
  claim (result is not none) == (0 <= index < @size)
  claim if result is some(value) { value.units() == @estimates()[index] }
  claim if result is some(value) and @is_exact() { value == Fraction.of(@values[index]) }

  if 0 <= index < @size { @range_sum(index, index + 1) } else { none }
}

// Estimates the sum of the values from `start` up to but not including `end`. Returns none unless
// 0 <= start <= end <= size.
pub fn Synopsis.range_sum(self, start: Int, end: Int) -> Fraction? {
  claim never panics
  claim terminates
  claim (result is not none) == (0 <= start <= end <= @size)
  claim if result is some(sum) { sum.units() == @estimates()[start..end].sum() }
  claim if result is some(sum)
      and @has_whole_series()
      and (@contents.kept.is_lossless() or end - start == @size) {
    sum.units() == @values[start..end].sum() * units_in_one
  }

  if not (0 <= start <= end <= @size) { return none }
  prove if @is_exact() {
    @estimates()[start..end].sum() == @values[start..end].sum() * units_in_one
  } by {
    sum_in_units(@values, start, end)
  }

  sum_before(@contents, end).small_minus(sum_before(@contents, start))
}

// Divides the series into `count` spans, whose widths differ by at most 1. A series that's too
// short for that gets one span for each value.
pub fn Synopsis.overview(self, count: SpanCount) -> List<Span> {
  claim never panics
  claim terminates
  claim result.size == min(count, @size)
  claim every i, span in result {
    span.start == boundary(@size, result.size, i)
      and span.end == boundary(@size, result.size, i + 1)
  }

  claim every span in result { span.sums_up(@estimates()) }

  // No value is left out or counted twice, and no span is much wider than another.
  claim if @size > 0 {
    result[0].start == 0 and result[result.size - 1].end == @size
  }

  claim every i in 1..result.size { result[i].start == result[i - 1].end }
  claim every span in result { 0 <= span.end - span.start - @size / result.size <= 1 }

  overview.divide(@contents, @size, min(count, @size))
}

// Returns the details that are kept, from the heaviest to the lightest.
pub fn Synopsis.details(self) -> List<Detail> {
  claim never panics
  claim terminates
  claim is_permutation(result, @contents.kept.items())
  claim result.size <= @contents.kept.budget
    and (@contents.kept.is_lossless() or result.size == @contents.kept.budget)
  claim every detail in result { detail.is_possible(@size) }
  claim if @has_whole_series() {
    every detail in result { detail.describes(@values) }
  }

  claim every lost in @contents.kept.discarded {
    every detail in result { lost.weight <= detail.weight }
  }

  // Of two that weigh the same, the earlier one is kept.
  claim every lost in @contents.kept.discarded {
    every detail in result {
      if lost.weight == detail.weight { detail.middle < lost.middle }
    }
  }

  claim every i in 1..result.size { result[i - 1].weight >= result[i].weight }

  @contents.kept.heaviest_first()
}

// Returns the sum of (value - estimate)² over the whole series. It's exact, and not a bound.
pub fn Synopsis.squared_error(self) -> Fraction {
  claim never panics
  claim terminates
  claim if @has_whole_series() {
    result.units() * units_in_one == squared_misses(@values, @estimates())
  }

  claim if @has_whole_series() {
    every i in 0..@size {
      square(@values[i] * units_in_one - @estimates()[i]) <= result.units() * units_in_one
    }
  }

  claim result.units()
    == @contents.kept.inherited_weight.units()
      + @contents.kept.discarded.sum(lost => lost.weight.units())
  claim if @has_whole_series() {
    result.units() == @contents.kept.discarded.sum(lost => lost.weight.units())
  }

  claim (result == Fraction.of(0)) == @contents.kept.is_lossless()
  claim if @has_whole_series() and @contents.kept.budget >= @size - 1 { result == Fraction.of(0) }

  proof if @has_whole_series() {
    error_is_discarded_weight(@contents.blocks, @contents.kept, @values)
    prove every i in 0..@size {
      square(@values[i] * units_in_one - @estimates()[i]) <= squared_misses(@values, @estimates())
    } by {
      // No square is negative.
      no_miss_exceeds_the_sum(@values, @estimates(), i)
    }
  }

  prove every lost in @contents.kept.discarded { lost.weight.units() > 0 } by {
    // Its weight comes from squaring a difference that isn't 0.
    prove lost.is_possible(@size) and lost.difference != 0
  }

  @contents.kept.discarded_weight
}

// Returns the bytes to store, in the format that FORMAT.md describes. They depend only on the
// budget and the values.
pub fn Synopsis.save(self) -> List<u8> {
  claim envelope.is_sealed(result)
  claim never panics
  claim terminates

  envelope.seal(varints.encode(layout.write(@contents)))
}

// Returns a synopsis that answers, and carries on, just as the one that was saved would have.
pub fn Synopsis.restore(bytes: [u8]) -> Synopsis fails Refusal {
  claim if succeeds { envelope.is_sealed(bytes) }
  claim never panics
  claim terminates

  numbers = varints.decode(envelope.open(bytes)) else fail :damaged
  contents = layout.read(numbers) else fail :damaged
  Synopsis { size: contents.count_values(), contents, values: proof_only([]) }
}
