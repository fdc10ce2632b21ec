// An Int's limits, for specs to use. This file is only for proofs.
//
// A `proved require` that calls ordinary code, even `Int.max_value()`, is only proved given that
// the call returns. An importer's `must not panic` then refuses each guard that depends on it.

internal const lowest_int = Int.min_value()
internal const highest_int = Int.max_value()

// The most that two Ints can differ by.
internal const widest_gap = u64.max_value()
