// Makes each of the package's calls, since README.md allows them all under this line.

must terminate

import local/wavelet { Fraction, Synopsis }
import ./common { shown }

fn main() {
  var original = Synopsis.new(2)
  original.add(9)
  original.add_all([7, 3, 6, 20])
  for budget in [-1, 1] {
    original.set_budget(budget) catch refusal { Console.print("{refusal}") }
  }

  _ = Synopsis.restore([]) catch refusal { Console.print("{refusal}") }
  synopsis = Synopsis.restore(original.save())
  Console.print("size {synopsis.size}, budget {synopsis.budget()}, total {synopsis.total()}")
  Console.print("weights {synopsis.details().map(detail => detail.weight)}")
  Console.print("value {shown(synopsis.value_at(1))}, sum {shown(synopsis.range_sum(1, 3))}")
  Console.print("means {synopsis.overview(3).map(span => span.mean())}")

  (error, one) = (synopsis.squared_error(), Fraction.of(1))
  Console.print("error {error}, {error.plus(one)}, {error.minus(one)}, {error.to_float()}")
  Console.print(
    "rounds to 6 {error.round().to_int() == 6}, against 1 {(error < one, error == one)}"
  )
}
