import ./block { contrast, join }

// No test could add 2^62 values, so this starts from the block and details that they'd leave. The
// first half of the series is as high as an Int goes, and the second is as low.
test "a kept detail counts at every scale, even after another was discarded" {
  level = each(1..=61)
  (high, low, half) = (i128(Int.max_value()), i128(Int.min_value()), 1 << level)
  left = Block { start: 0, level, sum: high * half }
  right = Block { start: half, level, sum: low * half }

  var kept = Shortlist.new(budget: 1)
  kept.offer(contrast(Block { start: 0, level: 0, sum: 1 }, Block { start: 1, level: 0, sum: 0 }))
  kept.offer(contrast(left, right))
  expect kept.discarded_weight > Fraction.of(0)

  contents = Contents { blocks: [join(left, right)], kept }
  sums = [1, half, half + 1].map(end => sum_before(contents, end))
  expect sums == [high, high * half, high * half + low].map(sum => Fraction.of(sum))
}
