// Keeps the heaviest details that fit in a budget, and accounts for the rest.

import ./block { Detail }
import ./fraction { Fraction }

pub type Budget = Int where it >= 0

pub type Shortlist {
  pub readonly budget: Budget,
  // The first of these is the next to be discarded.
  details: Heap<Detail>,
  // The same details' differences, by their middles.
  differences: Map<Int, i128>,
  pub readonly discarded_weight: Fraction,
  pub readonly discarded: ProofOnly<List<Detail>>,
}
  claim is_heap(@details.items(), ranks_below)
  claim @details.size <= @budget and (@discarded.size == 0 or @details.size == @budget)
  claim every lost in @discarded {
    every detail in @details.items() { lost.weight <= detail.weight }
  }
  claim @discarded_weight.units() == @discarded.sum(lost => lost.weight.units())

pub spec fn Shortlist.items(self) -> [Detail] { @details.items() }

// Every detail that's been offered, apart from those whose difference was 0.
pub spec fn Shortlist.seen(self) -> [Detail] { @items() + @discarded }

pub fn Shortlist.new(budget: Budget) -> Shortlist {
  Shortlist {
    budget,
    details: Heap(),
    differences: Map(),
    discarded_weight: Fraction.of(0),
    discarded: proof_only([]),
  }
}

// Adds a detail, and discards the lightest if there are then too many.
pub fn Shortlist.offer(edit self, detail: Detail) {
  // No detail goes unaccounted for.
  claim if detail.difference == 0 {
    identical(self, old self)
  } else {
    is_permutation(@seen(), (old self).seen() + [detail])
  }

  claim @budget == old @budget

  // A detail that's missing is read as 0, so keeping this one would waste the budget.
  if detail.difference == 0 { return }

  if @details.size < @budget {
    @details.push(detail, ranks_below)
    @differences[detail.middle] = detail.difference
  } else if @details.peek() is some(lightest) and ranks_below(lightest, detail) {
    evicted = @details.replace_first(detail, ranks_below)
    _ = @differences.swap_remove(evicted.middle)
    @differences[detail.middle] = detail.difference
    @discarded_weight = @discarded_weight.plus(evicted.weight)
    @discarded = proof_only(@discarded + [evicted])
  } else {
    @discarded_weight = @discarded_weight.plus(detail.weight)
    @discarded = proof_only(@discarded + [detail])
  }
}

// Returns the difference of the detail that has this middle, if it's kept.
pub fn Shortlist.difference_at(self, middle: Int) -> i128? { @differences.get(middle) }

pub fn Shortlist.heaviest_first(self) -> List<Detail> {
  claim is_permutation(result, @items())
  claim every i in 1..result.size { result[i - 1].weight >= result[i].weight }

  var details = copy @details.unordered()
  details.sort_with((a, b) => ranks_below(b, a))
  details
}

// A tie is settled by position, so that what's kept doesn't depend on the heap's layout.
fn ranks_below(a: Detail, b: Detail) -> Bool {
  a.weight < b.weight or (a.weight == b.weight and a.middle > b.middle)
}
