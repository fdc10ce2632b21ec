// Keeps the heaviest details that fit in a budget, and accounts for the rest.

import ./block { Detail }
import ./fraction { Fraction }

pub type Budget = Int where it >= 0

pub type Shortlist {
  budget: Budget,
  // The first of these is the next to be discarded.
  details: Heap<Detail>,
  // The same details' differences, by their middles.
  differences: Map<Int, i128>,
  pub readonly discarded_weight: Fraction,
}

pub fn Shortlist.new(budget: Budget) -> Shortlist {
  Shortlist { budget, details: Heap(), differences: Map(), discarded_weight: Fraction.of(0) }
}

// Adds a detail, and discards the lightest if there are then too many.
pub fn Shortlist.offer(edit self, detail: Detail) {
  // A detail that's missing is read as 0, so keeping this one would waste the budget.
  if detail.difference == 0 { return }

  if @details.size < @budget {
    @details.push(detail, ranks_below)
    @differences[detail.middle] = detail.difference
  } else if @details.peek() is some(lightest) and ranks_below(lightest, detail) {
    evicted = @details.replace_first(detail, ranks_below)
    _ = @differences.swap_remove(evicted.middle)
    @differences[detail.middle] = detail.difference
    @discarded_weight = @discarded_weight.plus(evicted.weight)
  } else {
    @discarded_weight = @discarded_weight.plus(detail.weight)
  }
}

// Returns the difference of the detail that has this middle, if it's kept.
pub fn Shortlist.difference_at(self, middle: Int) -> i128? { @differences.get(middle) }

pub fn Shortlist.heaviest_first(self) -> List<Detail> {
  var details = copy @details.unordered()
  details.sort_with((a, b) => ranks_below(b, a))
  details
}

// A tie is settled by position, so that what's kept doesn't depend on the heap's layout.
fn ranks_below(a: Detail, b: Detail) -> Bool {
  a.weight < b.weight or (a.weight == b.weight and a.middle > b.middle)
}
