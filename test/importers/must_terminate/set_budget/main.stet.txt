must terminate

import local/wavelet { Synopsis }
import ./common { shown }

fn main() {
  var synopsis = Synopsis.new(2)
  synopsis.add_all([9, 7, 3, 6, 20])
  synopsis.set_budget(1)

  restored = Synopsis.restore(synopsis.save())
  Console.print("total {restored.total()}, error {restored.squared_error()}")
  Console.print("1..3: {shown(restored.range_sum(1, 3))}")
}
