// How large a synopsis's numbers can get. Each bound is worked out from those above it, so they
// change together. This file is only for proofs.

import ./fraction { most_small }

// Specs use these constants, since a `proved require` mustn't call code (see IMPORTERS.md).
internal const lowest_int = Int.min_value()
internal const highest_int = Int.max_value()

// The most that two Ints can differ by.
internal const widest_gap = u64.max_value()

// No value is further than 2^63 from 0, a series has fewer than 2^63 of them, and 1 is 2^64 of a
// Fraction's units.
const value_bits = 63
const size_bits = 63
const unit_bits = 64

// The rest are in those units, which makes them too large to be constants.

// The square of the value that's furthest from 0, which is 2^190.
internal spec fn most_per_value() -> Int { 1 << (2 * value_bits + unit_bits) }

// A series' details weigh at most the sum of its values' squares (see energy.stet), so 2^253.
internal spec fn most_weight() -> Int { (1 << size_bits) * most_per_value() }

// How far from 0 a value can be, and so its share of a sum or a difference, which is 2^127.
internal spec fn most_share() -> Int { 1 << (value_bits + unit_bits) }

// How far from 0 the sum of some whole blocks can be, which is 2^190.
internal spec fn most_of_blocks() -> Int { (1 << size_bits) * most_share() }

// A block's mean or a detail adds at most a share for each value of the widest block, so 2^189.
internal spec fn most_per_term() -> Int { (1 << (size_bits - 1)) * most_share() }

// A sum inside a block has a term for the block's mean, and one for each of up to 62 levels.
internal spec fn most_inside_block() -> Int { 63 * most_per_term() }

// The values before a position are some whole blocks, and a part of one more.
internal spec fn most_sum() -> Int { most_of_blocks() + most_inside_block() }

// This is why a synopsis's arithmetic can't overflow.
internal proof fn weights_and_sums_are_small() {
  claim most_weight() <= most_small() and most_sum() <= most_small()
}
