// Summarizes a growing series of whole numbers in one pass, by its Haar wavelet transform.

pub module

import ./block {
  Block, contrast, covers, first_blocks_sum, is_possible_sum, join, joining_keeps_cover,
  one_per_level, only_last_may_pair, reach, sum_is_possible, weight_within,
}
import ./contents
import ./energy { a_value_adds_little, energy, most_per_value, pairing_adds_nothing }
import ./envelope
import ./estimate
import ./fraction { units_in_one }
import ./loss { error_is_discarded_weight, no_miss_exceeds_the_sum, square, squared_misses }
import ./rebuilt { lossless_blocks_are_exact, rebuild, sum_in_units, whole_blocks_are_exact }
import ./recorded { is_recorded, offer_adds_its_weight, survives_a_new_value, survives_an_offer }
import ./shortlist { Shortlist }
import ./varints

pub type Budget = shortlist.Budget
pub type Detail = block.Detail
pub type Fraction = fraction.Fraction
pub type Refusal = envelope.Refusal

pub type SpanCount = Int where it >= 1

// One part of an overview, with the estimated sum of the values in start..end.
pub data Span { start: Int, end: Int, sum: Fraction } where 0 <= start < end

// Returns the float that's nearest to the mean of the span's estimates.
pub fn Span.mean(self) -> F64 { @sum.divide_to_float(@end - @start) }

spec fn Span.sums_up(self, estimates: [Int]) -> Bool {
  @end <= estimates.size and @sum.units() == estimates[@start..@end].sum()
}

pub type Synopsis {
  // How many values have been added.
  pub readonly size: Int,
  // The blocks that are still waiting for a partner. They cover the series from the largest to the
  // smallest, one for each bit that's set in `size`, so a series never needs padding.
  blocks: List<Block>,
  kept: Shortlist,
  // The series itself, for claims to refer to. It takes no memory.
  pub readonly values: ProofOnly<List<Int>>,
}
  claim @size == @values.size and covers(@blocks, @values, @size)
  claim @blocks.sum(waiting => waiting.sum) == @values.sum()
  claim every detail in @kept.seen() { detail.describes(@values) }
  claim @kept.seen().size + @blocks.size <= @size
  // A detail's middle is strictly inside a block, so the next one's can't be taken already.
  claim every waiting in @blocks {
    every detail in @kept.seen() { detail.middle != waiting.start }
  }
  claim every waiting in @blocks { is_recorded(@values, @kept, waiting.start, waiting.level) }
  claim energy(@blocks, @kept.seen()) <= @size * most_per_value()
  // Two blocks are only the same size partway through an add, where no caller sees them.
  claim every pub method {
    if one_per_level((old self).blocks) { one_per_level(@blocks) }
  }

// The estimate of each value, in a Fraction's units. Every answer is stated in terms of these.
pub spec fn Synopsis.estimates(self) -> [Int] {
  claim result.size == @size
  claim result.sum() == @values.sum() * units_in_one
  claim if @kept.is_lossless() { result == @values.map(value => value * units_in_one) }

  proof whole_blocks_are_exact(@blocks, @kept, @values, @blocks.size)
  proof if @kept.is_lossless() {
    lossless_blocks_are_exact(@blocks, @kept, @values, @blocks.size)
  }

  rebuild(@blocks, @kept)
}

// Starts an empty series that keeps at most `budget` details. Memory is only used as they're found.
pub fn Synopsis.new(budget: Budget) -> Synopsis {
  claim result.values == [] and result.kept.budget == budget
  claim one_per_level(result.blocks)
  claim never panics
  claim terminates

  Synopsis { size: 0, blocks: [], kept: Shortlist.new(budget), values: proof_only([]) }
}

// Returns the most details that the synopsis will keep.
pub fn Synopsis.budget(self) -> Budget {
  claim result == @kept.budget
  claim never panics
  claim terminates

  @kept.budget
}

// Adds a value to the end of the series.
pub fn Synopsis.add(edit self, value: Int) {
  claim @values == old @values + [value] and @kept.budget == old @kept.budget
  claim never panics except [series_is_full]
  claim before series_is_full() { old @size == Int.max_value() }
  claim terminates

  if @size == Int.max_value() { series_is_full() }

  @values = proof_only(@values + [value])
  prove every waiting in @blocks { is_recorded(@values, @kept, waiting.start, waiting.level) } by {
    survives_a_new_value(old @values, value, @kept, waiting.start, waiting.level)
  }

  proof a_value_adds_little(value)
  @blocks.push(Block { start: @size, level: 0, sum: value })
  @size += 1
  while @has_pair() {
    invariant if one_per_level(old @blocks) { only_last_may_pair(@blocks) }
    decreases @blocks.size

    @join_pair()
  }
}

// At a billion values a second, it would take 292 years to get here.
fn series_is_full() -> never { panic("a series can't have more than 2^63 - 1 values") }

// Whether the last two blocks are the same size.
fn Synopsis.has_pair(self) -> Bool {
  @blocks.size >= 2 and @blocks[@blocks.size - 2].level == @blocks[@blocks.size - 1].level
}

// Replaces the last two blocks with their sum, and offers their difference to the shortlist.
fn Synopsis.join_pair(edit self) {
  proved require @blocks.size >= 2
    and @blocks[@blocks.size - 2].level == @blocks[@blocks.size - 1].level

  claim @blocks.size == old @blocks.size - 1
  claim if only_last_may_pair(old @blocks) { only_last_may_pair(@blocks) }
  claim @values == old @values and @kept.budget == old @kept.budget
  claim never panics

  (left, right) = (@blocks[@blocks.size - 2], @blocks[@blocks.size - 1])
  prove left.summarizes(@values) and right.summarizes(@values)
  proof sum_is_possible(@values, left.start, right.start)
  proof sum_is_possible(@values, right.start, @size)
  detail = contrast(left, right)
  prove detail.describes(@values)
  prove every waiting in @blocks {
    waiting == right or waiting.start + (1 << waiting.level) <= right.start
  }

  prove weight_within(@kept.seen(), right.start, right.start + 1) == 0

  spec rest = @blocks[..@blocks.size - 2]
  spec joined = join(left, right)
  proof pairing_adds_nothing(left.sum, right.sum, left.level)
  prove @blocks == rest + [left, right]
  proof joining_keeps_cover(rest, left, right, joined, @values)
  prove energy(rest + [joined], @kept.seen() + [detail]) == energy(@blocks, @kept.seen())
  prove (@kept.seen() + [detail]).sum(seen => seen.weight.units())
    <= energy(rest + [joined], @kept.seen() + [detail])
  @kept.offer(detail)
  proof offer_adds_its_weight(old @kept, @kept, detail, right.start)
  prove every seen in @kept.seen() { seen == detail or (old @kept).seen().has(seen) }
  prove every waiting in @blocks { is_recorded(@values, @kept, waiting.start, waiting.level) } by {
    survives_an_offer(@values, old @kept, @kept, detail, waiting.start, waiting.level)
  }

  @blocks.truncate(@blocks.size - 2)
  @blocks.push(join(left, right))
  prove energy(@blocks, @kept.seen()) <= energy(@blocks, (old @kept).seen() + [detail])
}

pub fn Synopsis.add_all(edit self, values: [Int]) {
  claim @values == old @values + values and @kept.budget == old @kept.budget
  claim never panics except [series_is_full]
  claim before series_is_full() { old @size + values.size > Int.max_value() }
  claim terminates

  for value in values { @add(value) }
}

// Returns the exact sum of the series.
pub fn Synopsis.total(self) -> i128 {
  claim never panics
  claim terminates
  claim result == @values.sum()

  prove every count in 0..=@blocks.size {
    is_possible_sum(@blocks[..count].sum(waiting => waiting.sum), reach(@blocks, count))
      and 0 <= reach(@blocks, count) <= @size
  } by {
    first_blocks_sum(@blocks, @values, count)
    sum_is_possible(@values, 0, reach(@blocks, count))
  }

  @blocks.sum(waiting => waiting.sum)
}

// Estimates the value at an index, counted from 0. Returns none if the series has no such index.
pub fn Synopsis.value_at(self, index: Int) -> Fraction? {
  claim never panics
  claim terminates
  claim (result is not none) == (0 <= index < @size)
  claim if result is some(value) { value.units() == @estimates()[index] }
  claim if result is some(value) and @kept.is_lossless() { value == Fraction.of(@values[index]) }

  if 0 <= index < @size { @range_sum(index, index + 1) } else { none }
}

// Estimates the sum of the values from `start` up to but not including `end`. Returns none unless
// 0 <= start <= end <= size.
pub fn Synopsis.range_sum(self, start: Int, end: Int) -> Fraction? {
  claim never panics
  claim terminates
  claim (result is not none) == (0 <= start <= end <= @size)
  claim if result is some(sum) { sum.units() == @estimates()[start..end].sum() }
  claim if result is some(sum) and (@kept.is_lossless() or end - start == @size) {
    sum.units() == @values[start..end].sum() * units_in_one
  }

  if not (0 <= start <= end <= @size) { return none }
  prove if @kept.is_lossless() {
    @estimates()[start..end].sum() == @values[start..end].sum() * units_in_one
  } by {
    sum_in_units(@values, start, end)
  }

  @sum_before(end).minus(@sum_before(start))
}

// Divides the series into `count` spans, whose widths differ by at most 1. A series that's too
// short for that gets one span for each value.
pub fn Synopsis.overview(self, count: SpanCount) -> List<Span> {
  claim never panics
  claim terminates
  claim result.size == min(count, @size)
  claim every i, span in result {
    span.start == boundary(@size, result.size, i)
      and span.end == boundary(@size, result.size, i + 1)
  }

  claim every span in result { span.sums_up(@estimates()) }

  // No value is left out or counted twice, and no span is much wider than another.
  claim if @size > 0 {
    result[0].start == 0 and result[result.size - 1].end == @size
  }

  claim every i in 1..result.size { result[i].start == result[i - 1].end }
  claim every span in result { 0 <= span.end - span.start - @size / result.size <= 1 }

  parts = min(count, @size)
  var spans = List<Span>(), start = 0, before_start = Fraction.of(0)
  for part in 0..parts {
    invariant spans.size == part and start == boundary(@size, parts, part)
    invariant every i, span in spans {
      span.start == boundary(@size, parts, i) and span.end == boundary(@size, parts, i + 1)
    }

    invariant 0 <= start <= @size and before_start.units() == @estimates()[..start].sum()
    invariant every span in spans { span.sums_up(@estimates()) }
    invariant every span in spans { 0 <= span.end - span.start - @size / parts <= 1 }

    proof boundaries_are_even(@size, parts, part)
    end = Int(i128(@size) * (part + 1) / parts)
    before_end = @sum_before(end)
    spans.push(Span { start, end, sum: before_end.minus(before_start) })
    (start, before_start) = (end, before_end)
  }

  spans
}

// Where one of an overview's spans starts, and the one before it ends.
spec fn boundary(size: Int, parts: Int, part: Int) -> Int {
  if parts > 0 { size * part / parts } else { 0 }
}

proof fn boundaries_are_even(size: Int, parts: Int, part: Int) {
  require 0 <= part < parts <= size

  spec (start, end) = (boundary(size, parts, part), boundary(size, parts, part + 1))
  claim 0 <= start < end <= size
  claim 0 <= end - start - size / parts <= 1
}

fn Synopsis.sum_before(self, position: Int) -> Fraction {
  require 0 <= position <= @size
  claim result.units() == @estimates()[..position].sum()
  claim estimate.is_within(result.units(), 1 << 200)
  claim never panics

  estimate.sum_before(@blocks, @kept, position, @values)
}

// Returns the details that are kept, from the heaviest to the lightest.
pub fn Synopsis.details(self) -> List<Detail> {
  claim never panics
  claim terminates
  claim is_permutation(result, @kept.items())
  claim result.size <= @kept.budget and (@kept.is_lossless() or result.size == @kept.budget)
  claim every detail in result { detail.describes(@values) }
  claim every lost in @kept.discarded {
    every detail in result { lost.weight <= detail.weight }
  }

  // Of two that weigh the same, the earlier one is kept.
  claim every lost in @kept.discarded {
    every detail in result {
      if lost.weight == detail.weight { detail.middle < lost.middle }
    }
  }

  claim every i in 1..result.size { result[i - 1].weight >= result[i].weight }

  @kept.heaviest_first()
}

// Returns the sum of (value - estimate)² over the whole series. It's exact, and not a bound.
pub fn Synopsis.squared_error(self) -> Fraction {
  claim never panics
  claim terminates
  claim result.units() * units_in_one == squared_misses(@values, @estimates())
  claim every i in 0..@size {
    square(@values[i] * units_in_one - @estimates()[i]) <= result.units() * units_in_one
  } by {
    no_miss_exceeds_the_sum(@values, @estimates(), i)
  }

  claim result.units() == @kept.discarded.sum(lost => lost.weight.units())
  claim (result == Fraction.of(0)) == @kept.is_lossless()
  claim if @kept.budget >= @size - 1 { result == Fraction.of(0) }

  proof error_is_discarded_weight(@blocks, @kept, @values)
  prove every lost in @kept.discarded { lost.weight.units() > 0 } by {
    prove lost.describes(@values) and lost.difference != 0
  }

  @kept.discarded_weight
}

// Returns the bytes to store, in the format that FORMAT.md describes. They depend only on the
// budget and the values.
pub fn Synopsis.save(self) -> List<u8> {
  envelope.seal(varints.encode(contents.write(@size, @blocks, @kept)))
}

// Returns a synopsis that answers, and carries on, just as the one that was saved would have.
pub fn Synopsis.restore(bytes: [u8]) -> Synopsis fails Refusal {
  numbers = varints.decode(envelope.open(bytes)) else fail :damaged
  saved = contents.read(numbers) else fail :damaged
  Synopsis { size: saved.size, blocks: saved.blocks, kept: saved.kept, values: proof_only([]) }
}
