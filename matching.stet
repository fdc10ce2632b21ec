// Shows that two synopses with matching contents, such as one that was saved and the one that's
// restored from it, have the same estimates and stay matched. This file is only for proofs.

import ./block { Block, Detail, one_per_level, share_of }
import ./contents { Contents }
import ./rebuilt { rebuild, rebuild_run }
import ./shortlist { Shortlist, offer_keeps_match, same_differences }

pub proof fn same_estimates(blocks: [Block], a: Shortlist, b: Shortlist) {
  require a.matches(b)
  claim rebuild(blocks, a) == rebuild(blocks, b)

  if blocks.last() is some(last) {
    same_estimates(blocks[..blocks.size - 1], a, b)
    same_run(a, b, last.start, last.level, share_of(last.sum, last.level))
  }
}

proof fn same_run(a: Shortlist, b: Shortlist, start: Int, level: Int, mean: Int) {
  require a.matches(b)
  claim rebuild_run(a, start, level, mean) == rebuild_run(b, start, level, mean)

  if level > 0 {
    middle = start + (1 << (level - 1))
    same_differences(a, b, middle)
    share = share_of(a.difference_or_zero(middle), level)
    same_run(a, b, start, level - 1, mean + share)
    same_run(a, b, middle, level - 1, mean - share)
  }
}

// Whether `after` comes from joining the last two blocks of `before`, and offering their detail.
internal spec fn is_step(before: Contents, after: Contents) -> Bool {
  any detail: Detail {
    after.joins(before, detail) and after.kept.results_from(before.kept, detail)
  }
}

// The contents before an add's first step, and after each one.
internal spec data Trail { stages: List<Contents> }

internal spec fn Trail.leads(self, start: Contents, end: Contents) -> Bool {
  @stages.size > 0
    and identical(@stages[0], start)
    and identical(@stages[@stages.size - 1], end)
    and every i in 1..@stages.size { is_step(@stages[i - 1], @stages[i]) }
}

// Whether `end` comes from taking such steps until no two blocks are the same size.
spec fn settles(start: Contents, end: Contents) -> Bool {
  one_per_level(end.blocks) and any trail: Trail { trail.leads(start, end) }
}

// Whether `after` is what adding a value makes of `before`.
internal spec fn is_add(before: Contents, value: Int, after: Contents) -> Bool {
  any unpaired: Contents { unpaired.appends(before, value) and settles(unpaired, after) }
}

proof fn steps_match(a: Contents, b: Contents, after_a: Contents, after_b: Contents) {
  require a.matches(b), is_step(a, after_a), is_step(b, after_b)
  claim after_a.matches(after_b)

  prove every detail: Detail {
    if after_a.kept.results_from(a.kept, detail) and after_b.kept.results_from(b.kept, detail) {
      after_a.kept.matches(after_b.kept)
    }
  } by {
    offer_keeps_match(a.kept, b.kept, after_a.kept, after_b.kept, detail)
  }
}

proof fn stages_match(a: [Contents], b: [Contents], count: Int) {
  require 0 <= count < min(a.size, b.size), a[0].matches(b[0])
  require every i in 1..a.size { is_step(a[i - 1], a[i]) }
  require every i in 1..b.size { is_step(b[i - 1], b[i]) }

  claim a[count].matches(b[count])

  if count > 0 {
    stages_match(a, b, count - 1)
    steps_match(a[count - 1], b[count - 1], a[count], b[count])
  }
}

proof fn settle_alike(a: Contents, b: Contents, end_a: Contents, end_b: Contents) {
  require a.matches(b), settles(a, end_a), settles(b, end_b)
  claim end_a.matches(end_b)

  prove every one: Trail {
    every other: Trail {
      if one.leads(a, end_a) and other.leads(b, end_b) { end_a.matches(end_b) }
    }
  } by {
    // Where the shorter trail ends, the other has no pair to join either.
    last = min(one.stages.size, other.stages.size) - 1
    stages_match(one.stages, other.stages, last)
    prove one.stages.size == other.stages.size
  }
}

internal proof fn adds_match(
  a: Contents,
  b: Contents,
  after_a: Contents,
  after_b: Contents,
  value: Int,
) {
  require a.matches(b), is_add(a, value, after_a), is_add(b, value, after_b)
  claim after_a.matches(after_b)

  prove every one: Contents {
    every other: Contents {
      if one.matches(other) and settles(one, after_a) and settles(other, after_b) {
        after_a.matches(after_b)
      }
    }
  } by {
    settle_alike(one, other, after_a, after_b)
  }
}
