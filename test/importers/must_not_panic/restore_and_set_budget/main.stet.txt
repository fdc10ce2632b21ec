import ./common { sample, shown }
import ./safe

fn main() {
  _ = safe.restore(sample().first_items(27)) catch refusal { Console.print("cut short: {refusal}") }

  var synopsis = safe.restore(sample())
  for budget in [-1, 3, 1] {
    safe.set_budget(edit synopsis, budget) catch refusal { Console.print("to {budget}: {refusal}") }
  }

  (error, value) = safe.error_and_value(synopsis, 2)
  Console.print("error {error}, value {shown(value)}")
}
