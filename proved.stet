// Rules that compare several calls. Importers don't need this file.

import ./envelope
import ./matching { adds_match }
import ./wavelet { Synopsis, matches_answer_alike }

// Two synopses that match still do once the same value is added to each.
pub fn add_to_both(edit a: Synopsis, edit b: Synopsis, value: Int) {
  claim if (old a).matches(old b) { a.matches(b) }

  a.add(value)
  b.add(value)
  proof if (old a).matches(old b) {
    adds_match(old a.contents, old b.contents, a.contents, b.contents, value)
  }
}

// Two synopses that match both take a change of budget, or both refuse it, and then still match.
pub fn set_both_budgets(edit a: Synopsis, edit b: Synopsis, budget: Int) -> Bool {
  claim if (old a).matches(old b) { result and a.matches(b) }

  proof if a.matches(b) { matches_answer_alike(a, b) }
  agree = takes_budget(edit a, budget) == takes_budget(edit b, budget)
  prove if (old a).matches(old b) { agree and a.budget() == b.budget() }
  prove if (old a).matches(old b) {
    a.details() == b.details() and a.squared_error() == b.squared_error()
  }

  agree
}

fn takes_budget(edit synopsis: Synopsis, budget: Int) -> Bool {
  synopsis.set_budget(budget) catch _ { return false }
  true
}

// A save that's cut short, or has bytes after its end, is refused.
pub fn refuses_another_length(synopsis: Synopsis, bytes: [u8]) -> Bool {
  claim result

  saved = synopsis.save()
  if bytes.size == saved.size or not (saved.starts_with(bytes) or bytes.starts_with(saved)) {
    return true
  }

  is_refused(bytes)
}

// A save with any one byte changed is refused.
pub fn refuses_a_changed_byte(synopsis: Synopsis, at: Int, byte: u8) -> Bool {
  claim result

  var bytes = synopsis.save()
  if not (0 <= at < bytes.size) or bytes[at] == byte { return true }
  proof envelope.change_shows(bytes, at, byte)
  bytes[at] = byte
  is_refused(bytes)
}

fn is_refused(bytes: [u8]) -> Bool {
  _ = Synopsis.restore(bytes) catch _ { return true }
  false
}
