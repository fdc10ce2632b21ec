// Says what holds of every synopsis, even one that was restored from false contents. It's all that
// adding and asking need in order not to panic. This file is only for proofs.

import ./aligned { is_aligned, level_at, middle_tells_its_level, next_run_is_aligned }
import ./block {
  Block, Detail, is_join, joining_keeps_line, lines_up, only_last_may_pair, weight_of,
}
import ./energy { energy, most_per_value, pairing_adds_nothing }
import ./limits { highest_int, lowest_int, widest_gap }
import ./shortlist { Shortlist }

pub spec fn is_sound(blocks: [Block], kept: Shortlist, size: Int) -> Bool {
  0 <= size <= highest_int
    and lines_up(blocks, size)
    and (every block in blocks { block.is_possible() and is_aligned(block.start, block.level) })
    and (every detail in kept.seen() { detail.is_possible(size) })
    // A detail's middle is strictly inside a block, so the next one's can't be taken already.
    and (every block in blocks {
      every detail in kept.seen() { detail.middle != block.start }
    })
    and energy(blocks, kept.seen()) + kept.inherited_weight.units() <= size * most_per_value()
}

pub proof fn new_value_is_sound(blocks: [Block], kept: Shortlist, single: Block) {
  require is_sound(blocks, kept, single.start), single.start < highest_int
  require single.level == 0, lowest_int <= single.sum <= highest_int

  claim is_sound(blocks + [single], kept, single.start + 1)
}

// The last two blocks can be joined, and their detail has a place and a weight that fit.
pub proof fn pair_can_be_joined(
  rest: [Block],
  left: Block,
  right: Block,
  kept: Shortlist,
  size: Int,
) {
  require is_sound(rest + [left, right], kept, size), left.level == right.level
  require only_last_may_pair(rest + [left, right])

  claim right.start == left.start + (1 << left.level) and size == right.start + (1 << left.level)
  claim left.level < 62 and left.is_possible() and right.is_possible()
  claim is_aligned(left.start, left.level + 1) and level_at(right.start) == left.level + 1
  claim every detail in kept.seen() { detail.middle != right.start }
  claim kept.seen().sum(detail => detail.weight.units())
      + kept.inherited_weight.units()
      + weight_of(left.sum - right.sum, left.level + 1)
    <= 1 << 253

  if rest.last() is some(previous) {
    next_run_is_aligned(previous.start, previous.level, left.level + 1)
  }

  middle_tells_its_level(left.start, left.level + 1)
  pairing_adds_nothing(left.sum, right.sum, left.level)
  prove weight_of(left.sum - right.sum, left.level + 1)
    <= (rest + [left, right]).sum(block => weight_of(block.sum, block.level))
}

pub proof fn joining_is_sound(
  rest: [Block],
  left: Block,
  right: Block,
  joined: Block,
  before: Shortlist,
  after: Shortlist,
  detail: Detail,
  size: Int,
) {
  require is_sound(rest + [left, right], before, size), is_join(joined, left, right)
  require only_last_may_pair(rest + [left, right])
  require detail.contrasts(left, right), after.follows(before, detail)

  claim is_sound(rest + [joined], after, size)

  prove after.seen().sum(seen => seen.weight.units())
    <= (before.seen() + [detail]).sum(seen => seen.weight.units())

  pair_can_be_joined(rest, left, right, before, size)
  joining_keeps_line(rest, left, right, joined, size)
  pairing_adds_nothing(left.sum, right.sum, left.level)
  prove joined.is_possible()
  prove detail.is_possible(size)
  prove every seen in after.seen() { seen == detail or before.seen().has(seen) }
  prove every block in rest + [joined] { block.start < right.start }
  prove energy(rest + [joined], before.seen() + [detail])
    == energy(rest + [left, right], before.seen())
  prove energy(rest + [joined], after.seen()) <= energy(rest + [joined], before.seen() + [detail])
}

pub proof fn total_weight_fits(blocks: [Block], kept: Shortlist, size: Int) {
  require is_sound(blocks, kept, size)
  claim kept.total_weight() <= 1 << 253

  prove blocks.sum(block => weight_of(block.sum, block.level)) >= 0
}

pub proof fn cutting_is_sound(blocks: [Block], before: Shortlist, after: Shortlist, size: Int) {
  require is_sound(blocks, before, size), after.is_cut_from(before)
  claim is_sound(blocks, after, size)
}

// What's kept at a run's middle is a difference that a run of that level could have.
pub proof fn kept_difference_fits(kept: Shortlist, size: Int, middle: Int) {
  require every detail in kept.seen() { detail.is_possible(size) }

  spec most = (1 << (level_at(middle) - 1)) * widest_gap
  claim -most <= kept.difference_or_zero(middle) <= most

  if kept.has(middle) {
    prove any detail in kept.items() { detail.middle == middle }
  }
}

// Every number that's saved fits in 126 bits.
pub proof fn parts_are_small(blocks: [Block], kept: Shortlist, size: Int) {
  require is_sound(blocks, kept, size)

  claim every block in blocks { -(1 << 125) <= block.sum < 1 << 125 }
  claim every detail in kept.items() { -(1 << 125) <= detail.difference < 1 << 125 }
  claim 0 <= kept.discarded_weight.units() < 1 << 253

  prove blocks.sum(block => weight_of(block.sum, block.level)) >= 0
  prove kept.items().sum(detail => detail.weight.units()) >= 0
  prove kept.discarded_weight.units() <= size * most_per_value()
}
