// Makes each call that README.md allows under this line, with any synopsis and arguments.

must not panic

import local/wavelet { Budget, Detail, Fraction, Span, SpanCount, Synopsis }

pub fn start(budget: Budget) -> Synopsis { Synopsis.new(budget) }

pub fn save(synopsis: Synopsis) -> List<u8> { synopsis.save() }

pub fn restore(edit synopsis: Synopsis, bytes: [u8]) -> Text {
  synopsis = Synopsis.restore(bytes) catch refusal { return "{refusal}" }
  "restored"
}

pub fn set_budget(edit synopsis: Synopsis, budget: Int) -> Text {
  synopsis.set_budget(budget) catch refusal { return "{refusal}" }
  "changed"
}

pub fn describe(synopsis: Synopsis) -> (Int, Int, i128, Fraction, List<Detail>) {
  (synopsis.size, synopsis.budget(), synopsis.total(), synopsis.squared_error(), synopsis.details())
}

pub fn estimate(synopsis: Synopsis, from: Int, to: Int) -> (Fraction?, Fraction?) {
  (synopsis.value_at(from), synopsis.range_sum(from, to))
}

pub fn overview(synopsis: Synopsis, count: SpanCount) -> List<Span> { synopsis.overview(count) }

pub fn compare(number: Fraction, whole: i128) -> (Bool, Bool) {
  (number < Fraction.of(whole), number == Fraction.of(whole))
}

pub fn is_int(number: Fraction) -> Bool { number.to_int() is not none }
