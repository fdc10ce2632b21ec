// Works out sums from what a synopsis has kept.

import ./block { Block, covers, per_value, reach }
import ./fraction { Fraction, product, units_in_one }
import ./recorded { is_recorded }
import ./shortlist { Shortlist }

// Estimates the sum of the values before a position. Only the proof looks at `values`.
pub fn sum_before(
  blocks: [Block],
  kept: Shortlist,
  position: Int,
  values: ProofOnly<List<Int>>,
) -> Fraction {
  proved require covers(blocks, values, values.size) and 0 <= position <= values.size
  proved require every block in blocks { is_recorded(values, kept, block.start, block.level) }

  claim if kept.is_lossless() or position == 0 or position == values.size {
    result.units() == values[..position].sum() * units_in_one
  }

  var sum = Fraction.of(0)
  for index, block in blocks {
    invariant 0 <= reach(blocks, index) <= position
    invariant sum.units() == values[..reach(blocks, index)].sum() * units_in_one

    if position < block.end() { return sum.plus(sum_inside(block, kept, position, values)) }
    sum = sum.plus(Fraction.of(block.sum))
  }

  sum
}

// Estimates the sum from a block's start to a position inside it.
//
// Each value starts as the block's mean. A detail then raises its first half by as much as it
// lowers its second, so it only changes this sum if the position cuts through it. One detail at
// each level can be cut.
fn sum_inside(
  block: Block,
  kept: Shortlist,
  position: Int,
  values: ProofOnly<List<Int>>,
) -> Fraction {
  proved require block.summarizes(values)
    and block.start <= position < block.start + (1 << block.level)
  proved require is_recorded(values, kept, block.start, block.level)

  claim if kept.is_lossless() or position == block.start {
    result.units() == values[block.start..position].sum() * units_in_one
  }

  var sum = product(per_value(block.sum, block.level), position - block.start)
  var start = block.start, level = block.level
  while level > 0 {
    invariant 0 <= level <= 62
      and block.start <= start <= position < start + (1 << level) <= values.size
    invariant is_recorded(values, kept, start, level)
    invariant if position == block.start { sum.units() == 0 }
    invariant if kept.is_lossless() {
      is_interpolated(
        sum.units(),
        values[block.start..start].sum(),
        values[start..start + (1 << level)].sum(),
        position - start,
        1 << level,
      )
    }

    decreases level

    half = 1 << (level - 1)
    middle = start + half
    share = per_value(kept.difference_at(middle) else 0, level)
    spec (left, right) = (values[start..middle].sum(), values[middle..middle + half].sum())
    prove 1 << level == 2 * half
    prove values[start..start + (1 << level)].sum() == left + right
    prove values[block.start..middle].sum() == values[block.start..start].sum() + left
    prove if kept.is_lossless() { share * 2 * half == (left - right) * units_in_one }
    proof halving(
      sum.units(),
      values[block.start..start].sum(),
      left,
      right,
      position - start,
      half,
      share,
    )

    // Most details aren't kept, and skipping those makes a query about twice as fast.
    if share != 0 {
      sum = sum.plus(product(share, half - (position - middle).abs()))
    }

    if position >= middle { start = middle }
    level -= 1
  }

  sum
}

// Whether `units` is the sum `before`, plus the part `offset / width` of the sum `inside`.
spec fn is_interpolated(units: Int, before: Int, inside: Int, offset: Int, width: Int) -> Bool {
  units * width == (before * width + offset * inside) * units_in_one
}

// A block's true difference turns an interpolation across the block into one across either half.
proof fn halving(
  units: Int,
  before: Int,
  left: Int,
  right: Int,
  offset: Int,
  half: Int,
  share: Int,
) {
  claim if is_interpolated(units, before, left + right, offset, 2 * half)
      and share * 2 * half == (left - right) * units_in_one {
    is_interpolated(units + share * offset, before, left, offset, half)
      and is_interpolated(
        units + share * (2 * half - offset),
        before + left,
        right,
        offset - half,
        half,
      )
  }
}
