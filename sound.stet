// Says what holds of every synopsis, even one that was restored from false contents. It's all that
// adding and asking need in order not to panic. This file is only for proofs.

import ./aligned { is_aligned, level_at, middle_tells_its_level, next_run_is_aligned }
import ./block {
  Detail, joining_keeps_line, lines_up, one_per_level, only_last_may_pair, weight_of,
}
import ./contents { Contents }
import ./energy { energy, pairing_adds_nothing }
import ./limits { highest_int, lowest_int, most_per_value, most_weight, widest_gap }
import ./shortlist { Shortlist }
import ./varints

// What holds between a synopsis's calls.
internal spec fn is_valid(contents: Contents) -> Bool {
  is_sound(contents) and one_per_level(contents.blocks)
}

// What also holds partway through an add, when two blocks may be the same size.
internal spec fn is_sound(contents: Contents) -> Bool {
  (blocks, kept, size) = (contents.blocks, contents.kept, contents.size())
  0 <= size <= highest_int
    and lines_up(blocks, size)
    and (every block in blocks { block.is_possible() and is_aligned(block.start, block.level) })
    and (every detail in kept.seen() { detail.is_possible(size) })
    // A detail's middle is strictly inside a block, so the next one's can't be taken already.
    and (every block in blocks {
      every detail in kept.seen() { detail.middle != block.start }
    })
    and energy(blocks, kept.seen()) + kept.inherited_weight.units() <= size * most_per_value()
}

internal proof fn new_value_is_sound(before: Contents, after: Contents, value: Int) {
  require is_sound(before), before.size() < highest_int
  require after.appends(before, value), lowest_int <= value <= highest_int

  claim is_sound(after) and after.size() == before.size() + 1

  prove weight_of(value, 0) <= most_per_value()
  prove energy(after.blocks, after.kept.seen())
    == energy(before.blocks, before.kept.seen()) + weight_of(value, 0)
}

// The last two blocks can be joined, and their detail has a place and a weight that fit.
internal proof fn pair_can_be_joined(contents: Contents) {
  require is_sound(contents), contents.ends_in_pair(), only_last_may_pair(contents.blocks)

  spec (blocks, kept, size) = (contents.blocks, contents.kept, contents.size())
  spec (left, right) = (blocks[blocks.size - 2], blocks[blocks.size - 1])
  claim right.start == left.start + (1 << left.level) and size == right.start + (1 << left.level)
  claim left.level < 62 and left.is_possible() and right.is_possible()
  claim is_aligned(left.start, left.level + 1) and level_at(right.start) == left.level + 1
  claim every detail in kept.seen() { detail.middle != right.start }
  claim kept.total_weight() + weight_of(left.sum - right.sum, left.level + 1) <= most_weight()

  rest = blocks[..blocks.size - 2]
  prove blocks == rest + [left, right]
  if rest.last() is some(previous) {
    next_run_is_aligned(previous.start, previous.level, left.level + 1)
  }

  middle_tells_its_level(left.start, left.level + 1)
  pairing_adds_nothing(left.sum, right.sum, left.level)
  prove weight_of(left.sum - right.sum, left.level + 1)
    <= (rest + [left, right]).sum(block => weight_of(block.sum, block.level))
}

internal proof fn joining_is_sound(before: Contents, after: Contents, detail: Detail) {
  require is_sound(before), only_last_may_pair(before.blocks)
  require after.joins(before, detail), after.kept.follows(before.kept, detail)

  claim is_sound(after) and after.size() == before.size()

  last = after.blocks.size - 1
  (rest, joined) = (after.blocks[..last], after.blocks[last])
  (left, right) = (before.blocks[last], before.blocks[last + 1])
  prove before.blocks == rest + [left, right] and after.blocks == rest + [joined]

  offered = before.kept.seen() + [detail]
  prove after.kept.seen().sum(seen => seen.weight.units())
    <= offered.sum(seen => seen.weight.units())

  pair_can_be_joined(before)
  joining_keeps_line(rest, left, right, joined, before.size())
  pairing_adds_nothing(left.sum, right.sum, left.level)
  prove joined.is_possible()
  prove detail.is_possible(before.size())
  prove every seen in after.kept.seen() { seen == detail or before.kept.seen().has(seen) }
  prove every block in after.blocks { block.start < right.start }
  prove energy(after.blocks, offered) == energy(before.blocks, before.kept.seen())
  prove energy(after.blocks, after.kept.seen()) <= energy(after.blocks, offered)
}

internal proof fn total_weight_fits(contents: Contents) {
  require is_sound(contents)
  claim contents.kept.total_weight() <= most_weight()

  prove contents.blocks.sum(block => weight_of(block.sum, block.level)) >= 0
}

internal proof fn cutting_is_sound(before: Contents, after: Contents) {
  require is_sound(before), after.blocks == before.blocks, after.kept.is_cut_from(before.kept)
  claim is_sound(after)
}

// What's kept at a run's middle is a difference that a run of that level could have.
pub proof fn kept_difference_fits(kept: Shortlist, size: Int, middle: Int) {
  require every detail in kept.seen() { detail.is_possible(size) }

  spec most = (1 << (level_at(middle) - 1)) * widest_gap
  claim -most <= kept.difference_or_zero(middle) <= most

  if kept.has(middle) {
    prove any detail in kept.items() { detail.middle == middle }
  }
}

// Every number that's saved fits in a varint, including the error's high word.
internal proof fn parts_are_small(contents: Contents) {
  require is_sound(contents)

  spec (blocks, kept, size) = (contents.blocks, contents.kept, contents.size())
  claim every block in blocks { varints.fits(block.sum) }
  claim every detail in kept.items() { varints.fits(detail.difference) }
  claim 0 <= kept.discarded_weight.units() < most_weight()

  prove blocks.sum(block => weight_of(block.sum, block.level)) >= 0
  prove kept.items().sum(detail => detail.weight.units()) >= 0
  prove kept.discarded_weight.units() <= size * most_per_value()
}
