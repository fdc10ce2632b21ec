// Rules that compare several calls. Importers don't need this file.

import ./determined { series_decides_contents }
import ./envelope
import ./layout
import ./matching { adds_match, same_estimates }
import ./shortlist { same_lists }
import ./wavelet { SpanCount, Synopsis }

spec fn matches(a: Synopsis, b: Synopsis) -> Bool { a.contents.matches(b.contents) }

// Every synopsis's save is accepted, and gives back all that its answers depend on.
pub proof fn save_is_restored(synopsis: Synopsis) {
  claim matches(Synopsis.restore(synopsis.save()), synopsis)
}

// So a synopsis whose budget was changed matches one that had the new budget from the start.
pub proof fn same_values_and_budget_match(a: Synopsis, b: Synopsis) {
  require a.has_whole_series(), b.has_whole_series()
  require a.values == b.values, a.budget() == b.budget()

  claim matches(a, b)

  series_decides_contents(a.contents, b.contents, a.values)
}

pub proof fn matches_answer_alike(a: Synopsis, b: Synopsis) {
  require matches(a, b)

  claim a.budget() == b.budget() and a.size == b.size and a.total() == b.total()
  claim a.squared_error() == b.squared_error() and a.details() == b.details()
  claim every index: Int { a.value_at(index) == b.value_at(index) }
  claim every start: Int {
    every end: Int { a.range_sum(start, end) == b.range_sum(start, end) }
  }

  claim every count: SpanCount { a.overview(count) == b.overview(count) }
  claim a.save() == b.save()

  same_estimates(a.contents.blocks, a.contents.kept, b.contents.kept)
  same_lists(a.contents.kept, b.contents.kept)
  prove a.estimates() == b.estimates()
  prove layout.write(a.contents) == layout.write(b.contents)
}

// Two synopses that match still do once the same value is added to each.
pub fn add_to_both(edit a: Synopsis, edit b: Synopsis, value: Int) {
  claim if matches(old a, old b) { matches(a, b) }

  a.add(value)
  b.add(value)
  proof if matches(old a, old b) {
    adds_match(old a.contents, old b.contents, a.contents, b.contents, value)
  }
}

// Two synopses that match both take a change of budget, or both refuse it, and then still match.
pub fn set_both_budgets(edit a: Synopsis, edit b: Synopsis, budget: Int) -> Bool {
  claim if matches(old a, old b) { result and matches(a, b) }

  proof if matches(a, b) { matches_answer_alike(a, b) }
  agree = takes_budget(edit a, budget) == takes_budget(edit b, budget)
  prove if matches(old a, old b) { agree and a.budget() == b.budget() }
  prove if matches(old a, old b) {
    a.details() == b.details() and a.squared_error() == b.squared_error()
  }

  agree
}

fn takes_budget(edit synopsis: Synopsis, budget: Int) -> Bool {
  synopsis.set_budget(budget) catch _ { return false }
  true
}

// A save that's cut short, or has bytes after its end, is refused.
pub fn refuses_another_length(synopsis: Synopsis, bytes: [u8]) -> Bool {
  claim result

  saved = synopsis.save()
  if bytes.size == saved.size or not (saved.starts_with(bytes) or bytes.starts_with(saved)) {
    return true
  }

  is_refused(bytes)
}

// A save with any one byte changed is refused.
pub fn refuses_a_changed_byte(synopsis: Synopsis, at: Int, byte: u8) -> Bool {
  claim result

  var bytes = synopsis.save()
  if not (0 <= at < bytes.size) or bytes[at] == byte { return true }
  proof envelope.change_shows(bytes, at, byte)
  bytes[at] = byte
  is_refused(bytes)
}

fn is_refused(bytes: [u8]) -> Bool {
  _ = Synopsis.restore(bytes) catch _ { return true }
  false
}
