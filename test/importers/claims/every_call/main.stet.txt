// Claims of each call, for any synopsis and arguments, what README.md says is proved of it.

import local/wavelet { Budget, Detail, Fraction, Span, SpanCount, Synopsis }
import ./common { shown }

fn start(budget: Budget) -> Synopsis {
  claim never panics
  claim terminates

  Synopsis.new(budget)
}

fn add(edit synopsis: Synopsis, value: Int, values: [Int]) {
  claim terminates

  synopsis.add(value)
  synopsis.add_all(values)
}

fn add_if_room(edit synopsis: Synopsis, value: Int, values: [Int]) {
  claim never panics
  claim terminates

  if synopsis.size < Int.max_value() { synopsis.add(value) }
  if synopsis.size <= Int.max_value() - values.size { synopsis.add_all(values) }
}

fn set_budget(edit synopsis: Synopsis, budget: Int) {
  claim never panics
  claim terminates

  synopsis.set_budget(budget)
}

fn save(synopsis: Synopsis) -> List<u8> {
  claim never panics
  claim terminates

  synopsis.save()
}

fn restore(bytes: [u8]) -> Synopsis {
  claim never panics
  claim terminates

  Synopsis.restore(bytes)
}

fn describe(synopsis: Synopsis) -> (Int, i128, Fraction, List<Detail>) {
  claim never panics
  claim terminates

  (synopsis.budget(), synopsis.total(), synopsis.squared_error(), synopsis.details())
}

fn estimate(synopsis: Synopsis, from: Int, to: Int) -> (Fraction?, Fraction?) {
  claim never panics
  claim terminates

  (synopsis.value_at(from), synopsis.range_sum(from, to))
}

fn overview(synopsis: Synopsis, count: SpanCount) -> List<Span> {
  claim never panics
  claim terminates

  synopsis.overview(count)
}

fn narrow(whole: i128) -> Int? {
  claim never panics

  Fraction.of(whole).to_int()
}

fn write(number: Fraction) -> Text {
  claim never panics except ["deep recursion"]

  "{number}"
}

fn main() {
  var original = start(2)
  add(edit original, 9, [7])
  add_if_room(edit original, 3, [6, 20])
  set_budget(edit original, 1)
  synopsis = restore(save(original))

  (budget, total, error, details) = describe(synopsis)
  Console.print("budget {budget}, total {total}, error {write(error)}, details {details.size}")
  (value, sum) = estimate(synopsis, 1, 3)
  Console.print("value {shown(value)}, sum {shown(sum)}")
  Console.print("overview {overview(synopsis, 2).map(span => span.sum)}")
  Console.print("the total is an Int: {narrow(total) == 45}")
}
