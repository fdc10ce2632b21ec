// Summarizes a growing series of whole numbers in one pass, by its Haar wavelet transform.

pub module

import ./block { Block, join }

pub type Synopsis {
  // How many values have been added.
  pub readonly size: Int,
  // The blocks that are still waiting for a partner. They cover the series from the largest to the
  // smallest, one for each bit that's set in `size`, so a series never needs padding.
  blocks: List<Block>,
}

pub fn Synopsis.new() -> Synopsis { Synopsis { size: 0, blocks: [] } }

// Adds a value to the end of the series.
pub fn Synopsis.add(edit self, value: Int) {
  var right = Block { start: @size, level: 0, sum: value }
  while @blocks.last() is some(left) and left.level == right.level {
    decreases @blocks.size

    right = join(left, right)
    _ = @blocks.pop()
  }

  @blocks.push(right)
  @size += 1
}

pub fn Synopsis.add_all(edit self, values: [Int]) {
  for value in values { @add(value) }
}

// Returns the exact sum of the series.
pub fn Synopsis.total(self) -> i128 { @blocks.sum(block => block.sum) }
