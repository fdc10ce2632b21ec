// Works out sums from what a synopsis has kept.

import ./block { Block, per_value }
import ./fraction { Fraction, product }
import ./shortlist { Shortlist }

// Estimates the sum of the values before a position.
pub fn sum_before(blocks: [Block], kept: Shortlist, position: Int) -> Fraction {
  var sum = Fraction.of(0)
  for block in blocks {
    if position < block.end() { return sum.plus(sum_inside(block, kept, position)) }
    sum = sum.plus(Fraction.of(block.sum))
  }

  sum
}

// Estimates the sum from a block's start to a position inside it.
//
// Each value starts as the block's mean. A detail then raises its first half by as much as it
// lowers its second, so it only changes this sum if the position cuts through it. One detail at
// each level can be cut.
fn sum_inside(block: Block, kept: Shortlist, position: Int) -> Fraction {
  var sum = product(per_value(block.sum, block.level), position - block.start)
  var start = block.start, level = block.level
  while level > 0 {
    decreases level

    half = 1 << (level - 1)
    middle = start + half
    if kept.difference_at(middle) is some(difference) {
      unmatched = half - (position - middle).abs()
      sum = sum.plus(product(per_value(difference, level), unmatched))
    }

    if position >= middle { start = middle }
    level -= 1
  }

  sum
}
