fn synopsis_of(values: [Int]) -> Synopsis {
  var synopsis = Synopsis.new()
  synopsis.add_all(values)
  synopsis
}

test "the total is exact" (values: List<Int>) {
  synopsis = synopsis_of(values)
  expect synopsis.size == values.size
  expect synopsis.total() == values.sum(value => i128(value))
}

test "the total may be too large for an Int" {
  extreme = each(Int.min_value(), Int.max_value())
  expect synopsis_of(List.filled(1000, extreme)).total() == i128(extreme) * 1000
}

test "at most one block waits at each scale" {
  expect synopsis_of(List.filled(13, 1)).blocks.map(block => block.width()) == [8, 4, 1]
}
