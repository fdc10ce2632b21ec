// Builds claims of its own on the package's, with the names that those are stated in.

import local/wavelet { Detail, Fraction, Span, SpanCount, Synopsis }
import ./common { shown }

fn total(values: [Int]) -> i128 {
  claim result == values.sum()

  var synopsis = Synopsis.new(0)
  synopsis.add_all(values)
  synopsis.total()
}

fn add(edit synopsis: Synopsis, value: Int) {
  claim synopsis.total() == (old synopsis).total() + value
  claim never panics except [wavelet.series_is_full]

  synopsis.add(value)
}

fn details(synopsis: Synopsis) -> List<Detail> {
  claim result.size <= synopsis.budget()
  claim every detail in result { detail.is_possible(synopsis.size) }
  claim if synopsis.has_whole_series() {
    every detail in result { detail.describes(synopsis.values) }
  }

  synopsis.details()
}

fn first(synopsis: Synopsis) -> Fraction? {
  claim if result is some(value) { value.units() == synopsis.estimates()[0] }

  synopsis.value_at(0)
}

fn overview(synopsis: Synopsis, count: SpanCount) -> List<Span> {
  claim every i, span in result { span.start == synopsis.size * i / result.size }

  synopsis.overview(count)
}

fn restored(synopsis: Synopsis) -> Synopsis {
  claim succeeds and result.size == synopsis.size and result.total() == synopsis.total()

  Synopsis.restore(synopsis.save())
}

fn main() {
  values = [9, 7, 3, 6, 20]
  var original = Synopsis.new(2)
  for value in values { add(edit original, value) }

  synopsis = restored(original)
  Console.print("total {total(values)}, first {shown(first(synopsis))}")
  Console.print("middles {details(synopsis).map(detail => detail.middle)}")
  Console.print("starts {overview(synopsis, 2).map(span => span.start)}")
}
