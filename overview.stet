// Divides a series into spans of nearly equal width, and estimates their sums.

import ./contents { Contents }
import ./estimate { sum_before }
import ./fraction { Fraction }
import ./rebuilt { rebuild }
import ./sound { is_sound }

// One part of an overview, with the estimated sum of the values in start..end.
pub data Span { start: Int, end: Int, sum: Fraction } where 0 <= start < end

// Returns the float that's nearest to the mean of the span's estimates.
pub fn Span.mean(self) -> F64 { @sum.divide_to_float(@end - @start) }

internal spec fn Span.sums_up(self, estimates: [Int]) -> Bool {
  @end <= estimates.size and @sum.units() == estimates[@start..@end].sum()
}

// Returns `parts` spans, which cover all `size` values of the series.
internal fn divide(contents: Contents, size: Int, parts: Int) -> List<Span> {
  proved require is_sound(contents) and size == contents.size() and 0 <= parts <= size

  spec estimates = rebuild(contents.blocks, contents.kept)
  claim result.size == parts
  claim every i, span in result {
    span.start == boundary(size, parts, i) and span.end == boundary(size, parts, i + 1)
  }

  claim every span in result { span.sums_up(estimates) }
  claim every span in result { 0 <= span.end - span.start - size / parts <= 1 }
  claim never panics

  var spans = List<Span>(), start = 0, before_start = Fraction.of(0)
  for part in 0..parts {
    invariant spans.size == part and start == boundary(size, parts, part)
    invariant every i, span in spans {
      span.start == boundary(size, parts, i) and span.end == boundary(size, parts, i + 1)
    }

    invariant 0 <= start <= size and before_start.units() == estimates[..start].sum()
    invariant every span in spans { span.sums_up(estimates) }
    invariant every span in spans { 0 <= span.end - span.start - size / parts <= 1 }

    proof boundaries_are_even(size, parts, part)
    end = Int(i128(size) * (part + 1) / parts)
    before_end = sum_before(contents, end)
    spans.push(Span { start, end, sum: before_end.small_minus(before_start) })
    (start, before_start) = (end, before_end)
  }

  spans
}

// Where one of an overview's spans starts, and the one before it ends.
internal spec fn boundary(size: Int, parts: Int, part: Int) -> Int {
  if parts > 0 { size * part / parts } else { 0 }
}

proof fn boundaries_are_even(size: Int, parts: Int, part: Int) {
  require 0 <= part < parts <= size

  spec (start, end) = (boundary(size, parts, part), boundary(size, parts, part + 1))
  claim 0 <= start < end <= size
  claim 0 <= end - start - size / parts <= 1
}
