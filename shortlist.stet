// Keeps the heaviest details that fit in a budget, and accounts for the rest.

import ./block { Detail, is_in_order }
import ./fraction { Fraction }
import ./limits { most_weight }

pub type Budget = Int where it >= 0

pub type Shortlist {
  pub readonly budget: Budget,
  // The first of these is the next to be discarded.
  details: Heap<Detail>,
  // The same details' differences, by their middles.
  differences: Map<Int, i128>,
  // The most details that a change of budget has found here, since spare memory was last freed.
  peak_size: Int = 0,
  pub readonly discarded_weight: Fraction,
  // A save doesn't say which details were discarded, so a restored shortlist inherits just their
  // weight, and lists those that it has discarded since.
  pub readonly inherited_weight: ProofOnly<Fraction>,
  pub readonly discarded: ProofOnly<List<Detail>>,
}
  claim is_heap(@details.items(), ranks_below)
  claim @details.size <= @budget and (@is_lossless() or @details.size == @budget)
  claim every lost in @discarded {
    every detail in @details.items() { lost.weight <= detail.weight }
  }
  claim every lost in @discarded {
    every detail in @details.items() { lost.weight < detail.weight or lost.middle > detail.middle }
  }
  claim @inherited_weight.units() >= 0
  claim @discarded_weight.units()
    == @inherited_weight.units() + @discarded.sum(lost => lost.weight.units())
  claim every detail in @seen() { detail.difference != 0 and detail.weight.units() >= 0 }
  claim every lost in @discarded { not @has(lost.middle) }
  claim @differences.size == @details.size
  claim every detail in @items() { @differences.get(detail.middle) == detail.difference }
  claim every middle: Int {
    @items().count(detail => detail.middle == middle) == if @has(middle) { 1 } else { 0 }
  }

pub spec fn Shortlist.items(self) -> [Detail] { @details.items() }

// Every detail that's been offered, apart from those whose difference was 0.
pub spec fn Shortlist.seen(self) -> [Detail] { @items() + @discarded }

pub spec fn Shortlist.is_lossless(self) -> Bool {
  @discarded.size == 0 and @inherited_weight.units() == 0
}

pub spec fn Shortlist.has(self, middle: Int) -> Bool { @differences.has(middle) }

// The difference that's kept at a middle. One that isn't kept counts as 0.
pub spec fn Shortlist.difference_or_zero(self, middle: Int) -> Int {
  @differences.get(middle) else 0
}

// Whether a difference is kept, or is known to have been discarded, or is 0 and needs no record.
pub spec fn Shortlist.accounts_for(self, middle: Int, difference: Int) -> Bool {
  if @differences.get(middle) is some(kept) { return kept == difference }
  difference == 0
    or any lost in @discarded { lost.middle == middle and lost.difference == difference }
}

// Whether this shortlist still accounts for all that an earlier one did, and has seen nothing new
// but the detail that was offered.
pub spec fn Shortlist.follows(self, before: Shortlist, offered: Detail) -> Bool {
  new = if offered.difference == 0 { [] } else { [offered] }
  is_permutation(@seen(), before.seen() + new)
    and @accounts_for(offered.middle, offered.difference)
    and @inherited_weight == before.inherited_weight
    and (every middle, _ in @differences { middle == offered.middle or before.has(middle) })
    and (every middle, difference in before.differences { @accounts_for(middle, difference) })
    and every lost in before.discarded { @discarded.has(lost) }
}

// Whether the two differ at most in their layout, and in what they know of the details discarded.
pub spec fn Shortlist.matches(self, other: Shortlist) -> Bool {
  @budget == other.budget
    and @discarded_weight == other.discarded_weight
    and is_permutation(@items(), other.items())
}

// Whether this is what an offer makes of an earlier shortlist. Unlike `follows`, it leaves no
// choice.
pub spec fn Shortlist.results_from(self, before: Shortlist, offered: Detail) -> Bool {
  if offered.difference == 0 { return @matches(before) }
  if @budget != before.budget { return false }

  candidates = before.items() + [offered]
  if candidates.size <= @budget {
    return is_permutation(@items(), candidates) and @discarded_weight == before.discarded_weight
  }

  lost = @discarded.last() else return false
  is_permutation(@items() + [lost], candidates)
    and @discarded_weight.units() == before.discarded_weight.units() + lost.weight.units()
}

// Whether this shortlist has seen just what an earlier one had, and differs only by discarding
// more.
pub spec fn Shortlist.is_cut_from(self, before: Shortlist) -> Bool {
  is_permutation(@seen(), before.seen())
    and before.discarded.is_prefix_of(@discarded)
    and @inherited_weight == before.inherited_weight
}

// The weight of every detail, kept or not, in a Fraction's units.
pub spec fn Shortlist.total_weight(self) -> Int {
  @seen().sum(detail => detail.weight.units()) + @inherited_weight.units()
}

pub fn Shortlist.new(budget: Budget) -> Shortlist {
  Shortlist {
    budget,
    details: Heap(),
    differences: Map(),
    discarded_weight: Fraction.of(0),
    inherited_weight: proof_only(Fraction.of(0)),
    discarded: proof_only([]),
  }
}

// Carries on from a shortlist that had kept these details, and discarded this much weight.
internal fn Shortlist.resume(
  budget: Budget,
  take details: List<Detail>,
  discarded_weight: Fraction,
) -> Shortlist {
  proved require is_in_order(details)
  proved require every detail in details { detail.difference != 0 and detail.weight.units() >= 0 }
  proved require details.size <= budget and discarded_weight.units() >= 0
  proved require details.size == budget or discarded_weight.units() == 0

  claim result.budget == budget and is_permutation(result.items(), details)
  claim result.inherited_weight == discarded_weight and result.discarded == []
  claim result.discarded_weight == discarded_weight
  claim never panics

  var differences = Map<Int, i128>()
  for index, detail in details {
    invariant differences.size == index
    invariant every done in details[..index] { differences.get(done.middle) == done.difference }
    invariant every middle: Int {
      details[..index].count(done => done.middle == middle)
        == if differences.has(middle) { 1 } else { 0 }
    }

    prove details[..index].count(done => done.middle == detail.middle) == 0
    differences[detail.middle] = detail.difference
  }

  Shortlist {
    budget,
    details: Heap.of(details, ranks_below),
    differences,
    discarded_weight,
    inherited_weight: proof_only(discarded_weight),
    discarded: proof_only([]),
  }
}

// Adds a detail, and discards the lightest if there are then too many.
internal fn Shortlist.offer(edit self, detail: Detail) {
  proved require every other in @seen() { other.middle != detail.middle }
  proved require detail.weight.units() >= 0
  proved require @total_weight() + detail.weight.units() <= most_weight()

  claim @follows(old self, detail)
  claim @results_from(old self, detail)

  // No detail goes unaccounted for.
  claim if detail.difference == 0 {
    identical(self, old self)
  } else {
    is_permutation(@seen(), (old self).seen() + [detail])
  }

  claim @budget == old @budget
  claim never panics

  // A detail that's missing is read as 0, so keeping this one would waste the budget.
  if detail.difference == 0 { return }

  proof total_bounds_discarded_weight(self)
  if @details.size < @budget {
    @details.push(detail, ranks_below)
    @differences[detail.middle] = detail.difference
  } else if @details.peek() is some(lightest) and ranks_below(lightest, detail) {
    evicted = @details.replace_first(detail, ranks_below)
    prove evicted == lightest
    proof can_be_discarded(old self, evicted, [detail], @items())

    // One key goes and a new one comes, so the map stays the same size.
    prove @has(evicted.middle) and not @has(detail.middle)
    _ = @differences.swap_remove(evicted.middle)
    @differences[detail.middle] = detail.difference
    record_discard(edit @discarded_weight, edit @discarded, evicted)
  } else {
    record_discard(edit @discarded_weight, edit @discarded, detail)
  }
}

// Discards the lightest details until the rest fit in a new budget.
internal fn Shortlist.set_budget(edit self, budget: Budget) {
  proved require budget <= @budget or @is_lossless()
  proved require @total_weight() <= most_weight()

  claim @budget == budget and @items().size == min(budget, (old self).items().size)
  claim @is_cut_from(old self)
  claim never panics
  claim terminates

  @peak_size = max(@peak_size, @details.size)
  while @details.size > budget {
    invariant @is_cut_from(old self) and @total_weight() <= most_weight()
    invariant @details.size >= min(budget, (old self).items().size)
    invariant @details.size >= budget or @is_lossless()
    decreases @details.size

    @discard_lightest()
  }

  @budget = budget

  // Shrinking copies every detail, which would make a run of small changes slow.
  if @details.size < @peak_size / 2 {
    @details.shrink_to_fit()
    @differences.shrink_to_fit()
    @peak_size = @details.size
  }
}

// The budget comes down to the details that are left, since a shortlist that has lost one is full.
fn Shortlist.discard_lightest(edit self) {
  // This mustn't say `@details.size`, which calls code (see IMPORTERS.md).
  proved require @items().size > 0 and @total_weight() <= most_weight()

  // This ends `set_budget`'s loop, so it stands alone, in that loop's words (see IMPORTERS.md).
  claim @details.size == old @details.size - 1
  claim @is_cut_from(old self)
  claim @total_weight() == (old self).total_weight()
  claim never panics

  proof total_bounds_discarded_weight(self)
  lightest = @details.pop(ranks_below) else panic("there's a detail to discard")
  proof can_be_discarded(old self, lightest, [], @items())
  _ = @differences.swap_remove(lightest.middle)
  record_discard(edit @discarded_weight, edit @discarded, lightest)
  @budget = @details.size
}

// This can't be a method, since a shortlist's claims don't hold partway through a discard.
fn record_discard(edit weight: Fraction, edit discarded: ProofOnly<List<Detail>>, lost: Detail) {
  proved require weight.is_small() and lost.weight.is_small()

  claim weight.units() == (old weight).units() + lost.weight.units()
  claim discarded == old discarded + [lost]

  weight = weight.small_plus(lost.weight)
  discarded = proof_only(discarded + [lost])
}

proof fn total_bounds_discarded_weight(kept: Shortlist) {
  claim 0 <= kept.discarded_weight.units() <= kept.total_weight()
}

// The lightest detail has left the heap, and any heavier ones have been `added`. None of the `rest`
// shares its key in the map, or ranks below what's discarded, and its weight is within the total.
proof fn can_be_discarded(before: Shortlist, lightest: Detail, added: [Detail], rest: [Detail]) {
  require before.items().first() == lightest
  require is_permutation(rest + [lightest], before.items() + added)
  require every other in added {
    other.middle != lightest.middle and ranks_below(lightest, other)
  }

  claim before.has(lightest.middle) and rest.count(other => other.middle == lightest.middle) == 0
  claim every other in rest { other.middle != lightest.middle }
  claim every other in rest {
    added.has(other) or before.differences.get(other.middle) == other.difference
  }

  claim every lost in before.discarded + [lightest] {
    every other in rest {
      lost.weight <= other.weight and (lost.weight < other.weight or lost.middle > other.middle)
    }
  }

  claim 0 <= lightest.weight.units() <= before.total_weight()
}

// Returns the difference of the detail that has this middle, if it's kept.
pub fn Shortlist.difference_at(self, middle: Int) -> i128? { @differences.get(middle) }

pub fn Shortlist.heaviest_first(self) -> List<Detail> {
  claim is_permutation(result, @items())
  claim every i in 1..result.size { ranks_below(result[i], result[i - 1]) }

  var details = copy @details.unordered()
  details.sort_with((a, b) => ranks_below(b, a))
  prove every middle: Int { details.count(detail => detail.middle == middle) <= 1 }
  details
}

pub fn Shortlist.earliest_first(self) -> List<Detail> {
  claim is_permutation(result, @items()) and is_in_order(result)
  claim never panics

  var details = copy @details.unordered()
  details.sort_by_int(detail => detail.middle)
  prove every middle: Int { details.count(detail => detail.middle == middle) <= 1 }
  details
}

// A tie is settled by position, so that what's kept doesn't depend on the heap's layout.
fn ranks_below(a: Detail, b: Detail) -> Bool {
  a.weight < b.weight or (a.weight == b.weight and a.middle > b.middle)
}

pub proof fn same_differences(a: Shortlist, b: Shortlist, middle: Int) {
  require a.matches(b)
  claim a.difference_or_zero(middle) == b.difference_or_zero(middle)

  prove a.items().count(detail => detail.middle == middle)
    == b.items().count(detail => detail.middle == middle)
}

pub proof fn same_lists(a: Shortlist, b: Shortlist) {
  require a.matches(b)

  claim a.heaviest_first() == b.heaviest_first() by {
    permutation_sorted(a.heaviest_first(), b.heaviest_first(), (x, y) => ranks_below(y, x))
  }

  claim a.earliest_first() == b.earliest_first() by {
    permutation_sorted(a.earliest_first(), b.earliest_first(), (x, y) => x.middle < y.middle)
  }
}

// Each discards the detail that ranks below all the rest, and there's only one of those.
pub proof fn offer_keeps_match(
  a: Shortlist,
  b: Shortlist,
  after_a: Shortlist,
  after_b: Shortlist,
  offered: Detail,
) {
  require a.matches(b), after_a.results_from(a, offered), after_b.results_from(b, offered)
  claim after_a.matches(after_b)

  prove is_permutation(a.items() + [offered], b.items() + [offered])

  if offered.difference != 0 and a.items().size >= a.budget {
    lost_a = after_a.discarded[after_a.discarded.size - 1]
    lost_b = after_b.discarded[after_b.discarded.size - 1]
    prove is_permutation(after_a.items() + [lost_a], after_b.items() + [lost_b])
    prove lost_a == lost_b
  }
}

pub proof fn cut_still_accounts(before: Shortlist, after: Shortlist, middle: Int, difference: Int) {
  require after.is_cut_from(before), before.accounts_for(middle, difference)
  claim after.accounts_for(middle, difference)

  if before.has(middle) {
    prove any detail in before.items() { detail.middle == middle }
  }

  if after.has(middle) {
    prove any detail in after.items() { detail.middle == middle }
  }
}

pub proof fn cut_keeps_the_heaviest(before: Shortlist, after: Shortlist) {
  require after.is_cut_from(before)

  spec (ranked, count) = (before.heaviest_first(), after.items().size)
  claim count <= ranked.size and after.heaviest_first() == ranked[..count]
  claim after.discarded_weight.units()
    == before.discarded_weight.units() + ranked[count..].sum(detail => detail.weight.units())

  lost = after.discarded[before.discarded.size..]
  prove after.discarded == before.discarded + lost
  prove is_permutation(after.items() + lost, before.items())
  leaders_come_first(after.heaviest_first(), lost, ranked)
  prove ranked == ranked[..count] + ranked[count..]
}

spec fn is_ranked(details: [Detail]) -> Bool {
  every i in 1..details.size { ranks_below(details[i], details[i - 1]) }
}

proof fn leaders_come_first(leaders: [Detail], rest: [Detail], all: [Detail]) {
  require is_permutation(leaders + rest, all), is_ranked(leaders), is_ranked(all)
  require every other in rest {
    every leader in leaders { ranks_below(other, leader) }
  }

  claim leaders.is_prefix_of(all)

  if leaders.size > 0 {
    prove every other in leaders[1..] + rest { ranks_below(other, leaders[0]) }
    leaders_come_first(leaders[1..], rest, all[1..])
  }
}

// Neither the order of the offers nor any earlier budget makes a difference.
pub proof fn seen_decides_shortlist(a: Shortlist, b: Shortlist) {
  require a.budget == b.budget, a.inherited_weight == b.inherited_weight
  require is_permutation(a.seen(), b.seen())

  claim a.matches(b)

  // Each keeps all that the other does.
  prove every detail in a.items() { b.items().has(detail) } by { kept_by_both(a, b, detail) }
  prove every detail in b.items() { a.items().has(detail) } by { kept_by_both(b, a, detail) }
  prove every detail in a.items() { a.items().count_of(detail) == 1 }
  prove every detail in b.items() { b.items().count_of(detail) == 1 }
  prove is_permutation(a.items(), b.items())
  prove a.total_weight() == b.total_weight()
}

// If `b` had discarded the detail, it would be full of heavier ones, and `a` would keep those too.
proof fn kept_by_both(a: Shortlist, b: Shortlist, detail: Detail) {
  require a.budget == b.budget, is_permutation(a.seen(), b.seen()), a.items().has(detail)
  claim b.items().has(detail)

  if b.discarded.has(detail) {
    prove b.items().all_distinct(other => other.middle)
    pigeonhole(b.items() + [detail], other => other, a.items())
  }
}
