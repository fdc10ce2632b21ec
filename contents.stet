// What a synopsis holds.

import ./block { Block, one_per_level }
import ./shortlist { Shortlist }
import ./sound { is_sound }

internal data Contents { size: Int, blocks: List<Block>, kept: Shortlist }

internal spec fn Contents.is_valid(self) -> Bool {
  is_sound(@blocks, @kept, @size) and one_per_level(@blocks)
}

internal spec fn Contents.matches(self, other: Contents) -> Bool {
  @size == other.size and @blocks == other.blocks and @kept.matches(other.kept)
}
