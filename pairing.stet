// Adds a value to a synopsis's contents, by pairing blocks until no two are the same size.

import ./block { Block, contrast, join, only_last_may_pair }
import ./contents { Contents }
import ./limits { highest_int }
import ./matching { Trail, is_add, is_step }
import ./recorded { is_faithful, joining_is_faithful, new_value_is_faithful }
import ./sound { is_sound, is_valid, joining_is_sound, new_value_is_sound, pair_can_be_joined }

// Adds the value at the series' next index. Only the proof looks at the `earlier` values.
internal fn add(edit contents: Contents, index: Int, value: Int, earlier: ProofOnly<List<Int>>) {
  proved require is_valid(contents) and index == contents.size() and index < highest_int

  claim is_valid(contents) and contents.kept.budget == old contents.kept.budget
  claim contents.size() == index + 1 and contents.total() == (old contents).total() + value
  claim is_add(old contents, value, contents)
  claim if is_faithful(old contents, earlier) { is_faithful(contents, earlier + [value]) }
  claim never panics
  claim terminates

  contents.blocks.push(Block { start: index, level: 0, sum: value })
  proof new_value_is_sound(old contents, contents, value)
  proof if is_faithful(old contents, earlier) {
    new_value_is_faithful(old contents, contents, earlier, value)
  }

  spec unpaired = contents
  spec var trail = Trail { stages: [unpaired] }
  while has_pair(contents.blocks) {
    // A join leaves at most one new pair, at the end.
    invariant is_sound(contents) and only_last_may_pair(contents.blocks)

    // It forgets nothing about the series without accounting for it.
    invariant if is_faithful(old contents, earlier) { is_faithful(contents, earlier + [value]) }

    // And the blocks still cover the same values.
    invariant contents.size() == index + 1 and contents.total() == (old contents).total() + value
    invariant trail.leads(unpaired, contents)
    decreases contents.blocks.size

    join_pair(edit contents, proof_only(earlier + [value]))
    spec trail.stages += [contents]
  }
}

// Whether the last two blocks are the same size.
fn has_pair(blocks: [Block]) -> Bool {
  blocks.size >= 2 and blocks[blocks.size - 2].level == blocks[blocks.size - 1].level
}

// Replaces the last two blocks with their sum, and offers their difference to the shortlist. Only
// the proof looks at `values`.
fn join_pair(edit contents: Contents, values: ProofOnly<List<Int>>) {
  // This mustn't call `has_pair`, which is code (see IMPORTERS.md).
  proved require contents.ends_in_pair()
  proved require only_last_may_pair(contents.blocks) and is_sound(contents)

  // This ends `add`'s loop, so it stands alone (see IMPORTERS.md).
  claim contents.blocks.size == old contents.blocks.size - 1
  claim contents.kept.budget == old contents.kept.budget
  claim only_last_may_pair(contents.blocks) and is_sound(contents)
  claim contents.size() == (old contents).size() and contents.total() == (old contents).total()
  claim is_step(old contents, contents)
  claim if is_faithful(old contents, values) { is_faithful(contents, values) }
  claim never panics

  proof pair_can_be_joined(contents)
  at = contents.blocks.size - 2
  (left, right) = (contents.blocks[at], contents.blocks[at + 1])
  (joined, detail) = (join(left, right), contrast(left, right))
  contents.kept.offer(detail)
  contents.blocks.truncate(at)
  contents.blocks.push(joined)

  prove contents.joins(old contents, detail)
  proof joining_is_sound(old contents, contents, detail)
  proof if is_faithful(old contents, values) {
    joining_is_faithful(old contents, contents, detail, values)
  }
}
