must not panic

import local/wavelet { Fraction, Synopsis }

pub fn restore(bytes: [u8]) -> Synopsis { Synopsis.restore(bytes) }

pub fn set_budget(edit synopsis: Synopsis, budget: Int) { synopsis.set_budget(budget) }

pub fn error_and_value(synopsis: Synopsis, index: Int) -> (Fraction, Fraction?) {
  (synopsis.squared_error(), synopsis.value_at(index))
}
