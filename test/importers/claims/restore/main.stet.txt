import local/wavelet { Synopsis }
import ./common { sample }

fn opens(bytes: [u8]) -> Bool {
  claim never panics
  claim terminates

  _ = Synopsis.restore(bytes) catch _ { return false }
  true
}

fn main() {
  Console.print("the sample: {opens(sample())}")
  Console.print("an empty synopsis: {opens(Synopsis.new(2).save())}")
  Console.print("no bytes: {opens([])}")
  Console.print("cut short: {opens(sample().first_items(27))}")
}
