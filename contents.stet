// Turns what a synopsis holds into the numbers that are saved. FORMAT.md says what each one means.

import ./block { Block }
import ./shortlist { Shortlist }

internal fn write(size: Int, blocks: [Block], kept: Shortlist) -> List<i128> {
  (high, middle, low) = kept.discarded_weight.words()
  var numbers: List<i128> = [kept.budget, size, high, middle, low]
  for block in blocks { numbers.push(block.sum) }

  // The heap's own order depends on when the synopsis was last restored.
  for detail in kept.earliest_first() {
    numbers.push(detail.middle)
    numbers.push(detail.difference)
  }

  numbers
}
