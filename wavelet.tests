// These tests look inside a synopsis. Those that only make its calls are in test/.

import ./block { Block }
import ./test/helpers { synopsis_of }

test "at most one block waits at each scale" {
  expect synopsis_of(List.filled(13, 1)).contents.blocks.map(block => block.width()) == [8, 4, 1]
}

test "a block waits for each bit that's set in the size" {
  var synopsis = Synopsis.new(budget: 3)
  for size in 1..=2100 {
    synopsis.add(size)
    expect synopsis.contents.blocks.map(block => block.width()).reversed()
      == List.filled_by(12, level => size & (1 << level)).filter(bit => bit != 0)
  }
}

// No test could add this many values, so this builds what `size` zeros would leave. It doesn't fill
// in `values`, which only proofs read.
fn synopsis_of_zeros(size: Int, budget: Budget) -> Synopsis {
  var blocks = List<Block>(), start = 0
  for level in reverse 0..63 {
    if size & (1 << level) == 0 { continue }
    blocks.push(Block { start, level, sum: 0 })
    start += 1 << level
  }

  contents = Contents { blocks, kept: Shortlist.new(budget) }
  Synopsis { size, contents, values: proof_only([]) }
}

test "one value can complete a pair at every scale" {
  level = each(1..=62)
  var synopsis = synopsis_of_zeros((1 << level) - 1, budget: 62)
  synopsis.add(Int.min_value())
  expect synopsis.contents.blocks.map(block => block.level) == [level]
  expect synopsis.details().size == level
  expect synopsis.value_at(synopsis.size - 1) == Fraction.of(Int.min_value())
}

test "the longest series can be completed and asked about" {
  var synopsis = synopsis_of_zeros(Int.max_value() - 1, budget: 0)
  synopsis.add(7)
  expect synopsis.contents.blocks.size == 63 and synopsis.total() == 7
  expect synopsis.overview(2).map(span => (span.end, span.sum))
    == [((1 << 62) - 1, Fraction.of(0)), (Int.max_value(), Fraction.of(7))]
}
