// What a synopsis holds. Every answer depends on this alone, now and after more adds.

import ./block { Block, Detail, is_join, reach }
import ./shortlist { Shortlist }

internal data Contents {
  // The blocks that are still waiting for a partner. They cover the series from the largest to the
  // smallest, one for each bit that's set in its size, so a series never needs padding.
  blocks: List<Block>,
  kept: Shortlist,
}

// How many values the blocks cover.
internal spec fn Contents.size(self) -> Int { reach(@blocks, @blocks.size) }

internal fn Contents.count_values(self) -> Int {
  claim result == @size()

  if @blocks.last() is some(last) { last.end() } else { 0 }
}

// The sum of the series.
internal spec fn Contents.total(self) -> Int { @blocks.sum(block => block.sum) }

internal spec fn Contents.matches(self, other: Contents) -> Bool {
  @blocks == other.blocks and @kept.matches(other.kept)
}

// Whether the last two blocks are the same size.
internal spec fn Contents.ends_in_pair(self) -> Bool {
  @blocks.size >= 2 and @blocks[@blocks.size - 2].level == @blocks[@blocks.size - 1].level
}

// Whether these are the earlier contents, with a new value as a block of its own.
internal spec fn Contents.appends(self, before: Contents, value: Int) -> Bool {
  single = @blocks.last() else return false
  @blocks == before.blocks + [single]
    and single.start == before.size()
    and single.level == 0
    and single.sum == value
    and identical(@kept, before.kept)
}

// Whether these blocks are the earlier ones with the last two joined, which left this detail over.
internal spec fn Contents.joins(self, before: Contents, detail: Detail) -> Bool {
  last = before.blocks.size - 2
  if last < 0 or @blocks.size != last + 1 { return false }
  (left, right) = (before.blocks[last], before.blocks[last + 1])
  @blocks[..last] == before.blocks[..last]
    and is_join(@blocks[last], left, right)
    and detail.contrasts(left, right)
}
