import ./common { shown }
import ./safe

fn main() {
  // The safe file's proofs rely on all that can change a synopsis, so this program does all of it.
  var original = safe.start(2)
  original.add(9)
  original.add_all([7, 3, 6, 20])

  var synopsis = safe.start(0)
  Console.print(safe.restore(edit synopsis, safe.save(original)))
  Console.print(safe.set_budget(edit synopsis, 1))

  (size, budget, total, error, details) = safe.describe(synopsis)
  Console.print("size {size}, budget {budget}, total {total}, details {details.size}")
  Console.print("error {error}, against 7 {safe.compare(error, 7)}, an Int {safe.is_int(error)}")
  (value, sum) = safe.estimate(synopsis, 1, 3)
  Console.print("value {shown(value)}, sum {shown(sum)}")
  Console.print("overview {safe.overview(synopsis, 2).map(span => span.sum)}")

  // A guard is proved for all of a program's calls at once. So these mustn't share one with the
  // safe file's.
  Console.print("{error.plus(error)}, {error.minus(error.round())}, {error.to_float()}")
  Console.print("means {synopsis.overview(3).map(span => span.mean())}")
}
