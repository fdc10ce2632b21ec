import local/wavelet { Synopsis }
import ./common { shown }
import ./safe

fn main() {
  var small = Synopsis.new(2)
  small.add_all([9, 7, 3, 6, 20])
  Console.print("at 0: {shown(safe.value_at(small, 0))}")
  Console.print("at 5: {shown(safe.value_at(small, 5))}")
  Console.print("1..4: {shown(safe.range_sum(small, 1, 4))}")
  Console.print("4..1: {shown(safe.range_sum(small, 4, 1))}")
  Console.print("two spans: {safe.span_sums(small, 2)}")

  var extreme = Synopsis.new(0)
  extreme.add_all([Int.max_value(), Int.min_value(), Int.max_value(), Int.min_value()])
  Console.print("at 3: {shown(safe.value_at(extreme, 3))}")
  Console.print("0..3: {shown(safe.range_sum(extreme, 0, 3))}")
  Console.print("three spans: {safe.span_sums(extreme, 3)}")
}
