import local/wavelet { Synopsis }
import ./common { from_hex, sample }

// Returns the size and the total.
fn carry_on(bytes: [u8]) -> (Int, i128) {
  claim never panics
  claim terminates

  var synopsis = Synopsis.restore(bytes)
  if synopsis.size < 9223372036854775807 { synopsis.add(20) }
  (synopsis.size, synopsis.total())
}

fn main() {
  Console.print("the sample: {carry_on(sample())}")

  // The size is the highest Int, and every other number is 0.
  full = from_hex("5753594e01000000000000004d00{"ff".repeat(9)}{"00".repeat(67)}3bf62952")
  Console.print("a full series in {full.size} bytes: {carry_on(full)}")
}
