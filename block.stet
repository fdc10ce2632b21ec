// The Haar transform's one step, which pairs two neighboring blocks of values.

// A series is counted in an Int, so its largest block has 2^62 values.
pub type Level = Int where 0 <= it <= 62

// A run of 2^level values, and their sum.
pub data Block { start: Int, level: Level, sum: i128 }

pub fn Block.width(self) -> Int { 1 << @level }

pub fn Block.end(self) -> Int { @start + @width() }

// Returns the block that covers two neighbors of one size.
pub fn join(left: Block, right: Block) -> Block {
  Block { start: left.start, level: left.level + 1, sum: left.sum + right.sum }
}
