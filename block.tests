// No test could add 2^62 values, so these start from the blocks that such a series would have.

fn flat_block(start: Int, level: Level, value: Int) -> Block {
  Block { start, level, sum: i128(value) * (1 << level) }
}

test "the widest and steepest detail doesn't overflow" {
  (first, second) = each((Int.min_value(), Int.max_value()), (Int.max_value(), Int.min_value()))
  detail = contrast(flat_block(0, 61, first), flat_block(1 << 61, 61, second))
  expect detail.difference == (i128(first) - second) * (1 << 61)

  // This is (2^64 - 1)² * 2^60.
  expect "{detail.weight}" == "392318858461667547697201543085361843074628310854637977600"
}

test "the mean of the widest block doesn't overflow" {
  value = each(Int.min_value(), Int.max_value())
  widest = join(flat_block(0, 61, value), flat_block(1 << 61, 61, value))
  expect product(per_value(widest.sum, widest.level), 1) == Fraction.of(value)
}
