// Limits the total weight of a series' details, to show that a Fraction has room for it. This file
// is only for proofs.
//
// A series' energy is the sum of its values' squares. The transform divides that between the blocks
// and the details without changing it, so the details can't weigh more than the values allow.

import ./block { Block, Detail, weight_of }

pub spec fn energy(blocks: [Block], details: [Detail]) -> Int {
  blocks.sum(block => weight_of(block.sum, block.level))
    + details.sum(detail => detail.weight.units())
}

pub proof fn pairing_adds_nothing(left: Int, right: Int, level: Int) {
  require 0 <= level < 62
  claim weight_of(left, level) + weight_of(right, level)
    == weight_of(left + right, level + 1) + weight_of(left - right, level + 1)
}
