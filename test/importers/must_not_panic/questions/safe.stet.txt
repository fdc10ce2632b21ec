must not panic

import local/wavelet { Fraction, SpanCount, Synopsis }

pub fn value_at(synopsis: Synopsis, index: Int) -> Fraction? { synopsis.value_at(index) }

pub fn range_sum(synopsis: Synopsis, start: Int, end: Int) -> Fraction? {
  synopsis.range_sum(start, end)
}

pub fn span_sums(synopsis: Synopsis, count: SpanCount) -> List<Fraction> {
  synopsis.overview(count).map(span => span.sum)
}
