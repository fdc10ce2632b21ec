// Holds the saves to FORMAT.md, and to their limits in size.

import codec
import wavelet { Budget, Synopsis }
import ./helpers { answers, from_hex, high, low, sample_hex, synopsis_of }

data Sample { budget: Budget, values: List<Int>, hex: Text }

// A separate program wrote these from FORMAT.md. Users have saves like them, so never change one.
const version_1_samples: List<Sample> = [
  Sample { budget: 2, values: [9, 7, 3, 6, 20], hex: sample_hex },
  Sample {
    budget: high,
    values: [],
    hex: "5753594e01000000000000000effffffffffffffffff00000000002604a67f",
  },
  Sample {
    budget: 1,
    values: [high, low, high, high, low, 5, low],
    hex: "5753594e01000000000000004001078280808080808080e0000c8080808080808080c001fdffffffffffffff"
      + "ff018580808080808080807f8080808080808080807f01ffffffffffffffffff016caeb9bc",
  },
]

test "a save has the bytes that the format gives" {
  sample = each(version_1_samples)
  expect codec.hex(synopsis_of(sample.values, sample.budget).save()) == sample.hex
}

test "a version 1 save still opens" {
  sample = each(version_1_samples)
  restored = Synopsis.restore(from_hex(sample.hex))
  expect answers(restored) == answers(synopsis_of(sample.values, sample.budget))
}

test "a save with a padded number is accepted, and is saved again without the padding" {
  padded = from_hex("5753594e01000000000000000c82000500020019140207037d6d74eea7")
  restored = Synopsis.restore(padded)
  expect restored.budget() == 2 and codec.hex(restored.save()) == sample_hex
}

test "a save takes at most 1,300 bytes, and 32 for each detail" (
  values: List<Int>,
  budget: Budget,
) {
  synopsis = synopsis_of(values, budget)
  expect synopsis.save().size <= 1300 + 32 * synopsis.details().size
}
