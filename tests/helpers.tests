// What the tests of saving and restoring share.

import wavelet { Budget, Detail, Fraction, Span, Synopsis }

pub const high = Int.max_value()
pub const low = Int.min_value()

pub fn synopsis_of(values: [Int], budget: Budget) -> Synopsis {
  var synopsis = Synopsis.new(budget)
  synopsis.add_all(values)
  synopsis
}

pub fn restored(synopsis: Synopsis) -> Synopsis { Synopsis.restore(synopsis.save()) }

pub data Answers {
  budget: Int,
  size: Int,
  total: i128,
  error: Fraction,
  details: List<Detail>,
  spans: List<Span>,
}

// All that a synopsis says. The spans give each estimate, if there are up to 100 values.
pub fn answers(synopsis: Synopsis) -> Answers {
  Answers {
    budget: synopsis.budget(),
    size: synopsis.size,
    total: synopsis.total(),
    error: synopsis.squared_error(),
    details: synopsis.details(),
    spans: synopsis.overview(100),
  }
}
