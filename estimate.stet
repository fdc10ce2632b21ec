// Works out sums from what a synopsis has kept.

import ./aligned { is_aligned, middle_tells_its_level }
import ./block { Block, first_blocks_are_possible, per_value, reach, share_of }
import ./contents { Contents }
import ./fraction { Fraction, product, units_in_one }
import ./limits {
  highest_int, most_inside_block, most_of_blocks, most_per_term, most_share, most_sum,
}
import ./rebuilt {
  excess, rebuild, rebuild_block, starts_with_first_blocks, sum_of_prefix, whole_blocks_are_exact,
}
import ./shortlist { Shortlist }
import ./sound { is_sound, kept_difference_fits }

// Estimates the sum of the values before a position.
internal fn sum_before(contents: Contents, position: Int) -> Fraction {
  proved require is_sound(contents) and 0 <= position <= contents.size()

  spec estimates = rebuild(contents.blocks, contents.kept)
  claim estimates.size == contents.size() and result.units() == estimates[..position].sum()
  claim is_within(result.units(), most_sum())
  claim never panics

  spec (blocks, kept, size) = (contents.blocks, contents.kept, contents.size())
  proof whole_blocks_are_exact(blocks, kept, size, blocks.size)
  var sum = Fraction.of(0)
  for index, block in contents.blocks {
    invariant 0 <= reach(blocks, index) <= position
    invariant sum.units() == blocks[..index].sum(done => done.sum) * units_in_one

    // Whole blocks sum to what that many Ints could, so adding one more can't overflow.
    prove is_within(sum.units(), most_of_blocks()) by {
      first_blocks_are_possible(blocks, size, index)
    }

    if position < block.end() {
      spec (before, inside) = (rebuild(blocks[..index], kept), rebuild_block(block, kept))
      proof whole_blocks_are_exact(blocks, kept, size, index)
      proof starts_with_first_blocks(blocks, kept, index + 1)

      // The estimates start with those of the earlier blocks, and then this one's.
      prove rebuild(blocks[..index + 1], kept) == before + inside
      prove estimates[..position] == before + inside[..position - block.start]
      return sum.small_plus(sum_inside(block, contents.kept, position))
    }

    sum = sum.small_plus(Fraction.of(block.sum))
  }

  // The position is at the series' end, so the sum is that of whole blocks.
  proof first_blocks_are_possible(blocks, size, blocks.size)
  sum
}

// Estimates the sum from a block's start to a position inside it.
//
// Each value starts as the block's mean. A detail then raises its first half by as much as it
// lowers its second, so it only changes this sum if the position cuts through it. One detail at
// each level can be cut.
fn sum_inside(block: Block, kept: Shortlist, position: Int) -> Fraction {
  proved require block.is_possible() and is_aligned(block.start, block.level)
  proved require 0 <= block.start <= position < block.start + (1 << block.level) <= highest_int
  proved require every detail in kept.seen() { detail.is_possible(highest_int) }

  spec wanted = rebuild_block(block, kept)[..position - block.start].sum()
  claim result.units() == wanted
  claim is_within(result.units(), most_inside_block())
  claim never panics

  proof sum_of_prefix(
    kept,
    block.start,
    block.level,
    share_of(block.sum, block.level),
    position - block.start,
  )
  var sum = product(per_value(block.sum, block.level), position - block.start)
  proof product_is_bounded(share_of(block.sum, block.level), position - block.start)
  var start = block.start, level = block.level
  while level > 0 {
    invariant sum.units() + excess(kept, start, level, position - start) == wanted
    invariant is_within(sum.units(), (63 - level) * most_per_term())

    decreases level

    half = 1 << (level - 1)
    middle = start + half
    proof middle_tells_its_level(start, level)
    proof kept_difference_fits(kept, highest_int, middle)
    share = per_value(kept.difference_at(middle) else 0, level)
    prove share == share_of(kept.difference_or_zero(middle), level)

    // Most details aren't kept, and skipping those makes a query about twice as fast.
    if share != 0 {
      proof product_is_bounded(share, half - (position - middle).abs())
      sum = sum.small_plus(product(share, half - (position - middle).abs()))
    }

    if position >= middle { start = middle }
    level -= 1
  }

  sum
}

pub spec fn is_within(n: Int, limit: Int) -> Bool { -limit <= n <= limit }

proof fn product_is_bounded(share: i128, count: Int) {
  require 0 <= count <= 1 << 62
  claim is_within(share * count, most_per_term())

  // Without this step, an importer's search gives up (see IMPORTERS.md).
  prove is_within(share * count, most_share() * count)
}
