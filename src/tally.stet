// Whether a list adds up to its stated total.
part tally_proofs

import ./fraction { Fraction, whole }
import ./grid { Grid }

// The exact sum of the values is sum_top / sum_bottom, by the school rule for adding fractions.
pub spec fn sum_bottom(values: [Fraction]) -> Int {
  claim result > 0

  last = values.last() else return 1
  sum_bottom(values[..values.size - 1]) * last.bottom()
}

pub spec fn sum_top(values: [Fraction]) -> Int {
  last = values.last() else return 0
  earlier = values[..values.size - 1]
  sum_top(earlier) * last.bottom() + last.top() * sum_bottom(earlier)
}

// One value for each of a list's entries, and one for its stated total.
pub data Tally { entries: List<Fraction>, total: Fraction }

pub spec fn Tally.adds_up(self) -> Bool { @total.is_ratio(sum_top(@entries), sum_bottom(@entries)) }

pub fn Tally.sum(self) -> Fraction {
  claim result.is_ratio(sum_top(@entries), sum_bottom(@entries))

  var sum = whole(0)
  for at, value in @entries {
    invariant sum.is_ratio(sum_top(@entries[..at]), sum_bottom(@entries[..at]))

    sum = sum.plus(value)
  }

  sum
}

pub fn Tally.is_exact(self) -> Bool {
  claim result == @adds_up()

  sum = @sum()
  not sum.is_below(@total) and not @total.is_below(sum)
}

pub type Choices = List<Fraction> where it.size > 0

pub spec fn are_drawn_from(values: [Fraction], entries: [Choices]) -> Bool {
  values.size == entries.size and every at in 0..entries.size { entries[at].has(values[at]) }
}

// How a sum was first reached: from the sum at position `origin`, by changing one entry from its
// first value to another.
type Change { origin: Size, entry: Size, pick: Size }

// Each value that the entries can add up to, and how it was first reached.
type Reachable = Map<Fraction, Change?>

// Adds the sums that one more value of an entry makes from the first `count`.
fn add_pick(edit reachable: Reachable, count: Size, entries: [Choices], entry: Size, pick: Size) {
  proved require entry < entries.size, pick < entries[entry].size, count <= reachable.size
  proved require is_traceable(reachable, entries, entry + 1)
  proved require every at in 0..count { entries_used(reachable.values()[at]) <= entry }
  spec gained = gain(entries, entry, entries[entry][pick])
  claim is_traceable(reachable, entries, entry + 1)
  claim (old reachable).keys().is_prefix_of(reachable.keys())
    and (old reachable).values().is_prefix_of(reachable.values())
  claim every at in 0..count {
    has_count(
      reachable.keys(),
      entries,
      grid_of(entries).count((old reachable).keys()[at]) + gained,
    )
  }

  difference = entries[entry][pick].minus(entries[entry][0])
  proof grid.has_difference(grid_of(entries), entries[entry][pick], entries[entry][0], difference)
  for origin in 0..count {
    invariant is_traceable(reachable, entries, entry + 1)
    invariant (old reachable).keys().is_prefix_of(reachable.keys())
      and (old reachable).values().is_prefix_of(reachable.values())

    sum = reachable.key_at(origin).plus(difference)
    proof grid.has_sum(grid_of(entries), reachable.keys()[origin], difference, sum)
    add_if_new(edit reachable, sum, Change { origin, entry, pick })
  }
}

fn add_if_new(edit reachable: Reachable, sum: Fraction, change: Change) {
  claim if (old reachable).keys().has(sum) {
    identical(reachable, old reachable)
  } else {
    reachable.keys() == (old reachable).keys() + [sum]
      and reachable.values() == (old reachable).values() + [some(change)]
  }

  _ = reachable.position_or_insert(sum, change)
}

// Every sum that the entries can make. Each is kept once, so the work grows with the number of
// different sums, and not with the number of combinations.
fn reachable_sums(entries: [Choices]) -> Reachable {
  claim is_traceable(result, entries, entries.size)
    and is_complete(result.keys(), entries, entries.size)

  var reachable = Reachable()
  reachable[first_sum(entries)] = none
  for entry, choices in entries {
    // The sums are just those that the earlier entries' choices can make.
    invariant is_complete(reachable.keys(), entries, entry)
    invariant is_traceable(reachable, entries, entry)

    spec earlier = reachable
    count = reachable.size
    for pick in 1..choices.size {
      invariant earlier.keys().is_prefix_of(reachable.keys())
        and earlier.values().is_prefix_of(reachable.values())
      invariant every value in choices[..pick] {
        every sum in earlier.keys() {
          has_count(
            reachable.keys(),
            entries,
            grid_of(entries).count(sum) + gain(entries, entry, value),
          )
        }
      }

      add_pick(edit reachable, count, entries, entry, pick)
    }
  }

  reachable
}

fn first_sum(entries: [Choices]) -> Fraction {
  spec common = grid_of(entries)
  claim common.has(result) and common.count(result) == count_with(entries, [])

  var sum = whole(0)
  for at, choices in entries {
    invariant common.has(sum)
      and common.count(sum) == entries[..at].sum(each => common.count(each[0]))

    spec before = sum
    sum = sum.plus(choices[0])
    proof grid.has_sum(common, before, choices[0], sum)
  }

  sum
}

// How near the sums come to one value of the total, and the position of the first that does.
type Approach { total: Fraction, position: Size, gap: Fraction }

spec fn has_sum_at(reachable: Reachable, total: Fraction) -> Bool {
  opaque

  any sum in reachable.keys() { sum.is_exactly(total.ratio()) }
}

// Whether the gap is zero just when some sum is the total, and then it's the one at this position.
spec fn Approach.is_among(self, reachable: Reachable) -> Bool {
  @position < reachable.size
    and @gap.top() >= 0
    and @gap.is_zero() == has_sum_at(reachable, @total)
    and @gap.is_zero() == reachable.keys()[@position].is_exactly(@total.ratio())
}

fn nearest_sum(reachable: Reachable, total: Fraction) -> Approach {
  require reachable.size > 0
  claim result.total == total and result.is_among(reachable)

  var position: Size = 0, least_gap = reachable.key_at(0).distance(total)
  for at in 1..reachable.size {
    invariant position < reachable.size and least_gap.top() >= 0
    invariant least_gap.is_zero() == reachable.keys()[position].is_exactly(total.ratio())
    invariant least_gap.is_zero()
      or every sum in reachable.keys()[..at] { not sum.is_exactly(total.ratio()) }

    if least_gap.is_zero() { break }
    gap = reachable.key_at(at).distance(total)
    proof zero_is_least(gap, least_gap)
    if gap.is_below(least_gap) { (position, least_gap) = (at, gap) }
  }

  Approach { total, position, gap: least_gap }
}

// Returns an approach for each of the totals that are nearest to a sum.
fn nearest_totals(reachable: Reachable, totals: Choices, needs_each: Bool) -> List<Approach> {
  require reachable.size > 0
  claim result.size > 0
  claim every each in result { each.is_among(reachable) and totals.has(each.total) }
  claim every total in totals {
    if has_sum_at(reachable, total) {
      result.all(each => each.gap.is_zero())
        and (not needs_each or result.any(each => each.total == total))
    }
  }

  var nearest: List<Approach> = [nearest_sum(reachable, totals[0])]
  for at, total in totals {
    invariant nearest.size > 0
    invariant every each in nearest { each.is_among(reachable) and totals.has(each.total) }
    invariant every each in nearest { each.gap.is_zero() == nearest[0].gap.is_zero() }
    invariant every earlier in totals[..at] {
      if has_sum_at(reachable, earlier) { nearest[0].gap.is_zero() }
    }

    invariant every earlier in totals[..at] {
      if has_sum_at(reachable, earlier) { nearest.any(each => each.total == earlier) }
    }

    if nearest[0].gap.is_zero() and not needs_each { break }
    if nearest.any(each => each.total == total) { continue }
    approach = nearest_sum(reachable, total)
    prove if approach.gap.is_zero() { not nearest[0].gap.is_below(approach.gap) }
    prove if nearest[0].gap.is_zero() { not approach.gap.is_below(nearest[0].gap) }
    if nearest[0].gap.is_below(approach.gap) { continue }
    if approach.gap.is_below(nearest[0].gap) { nearest.clear() }
    nearest.push(approach)
  }

  nearest
}

// Returns a value for each entry, such that they make the sum at this position.
fn trace_back(reachable: Reachable, position: Size, entries: [Choices]) -> List<Fraction> {
  proved require position < reachable.size, is_traceable(reachable, entries, entries.size)
  spec common = grid_of(entries)
  claim are_drawn_from(result, entries)
  claim common.count_all(result) == common.count(reachable.keys()[position])

  var values = entries.map(choices => choices[0]), at = position
  while reachable.value_at(at) is some(change) {
    invariant every entry in 0..entries.size {
      entry >= entries_used(reachable.values()[at]) or values[entry] == entries[entry][0]
    }

    invariant common.count_all(values) - count_with(entries, [])
      == common.count(reachable.keys()[position]) - common.count(reachable.keys()[at])

    values[change.entry] = entries[change.entry][change.pick]
    at = change.origin
  }

  values
}

fn tally_of(approach: Approach, reachable: Reachable, entries: [Choices]) -> Tally {
  proved require approach.is_among(reachable), is_traceable(reachable, entries, entries.size)
  claim are_drawn_from(result.entries, entries) and result.total == approach.total
  claim result.adds_up() == approach.gap.is_zero()

  found = Tally {
    entries: trace_back(reachable, approach.position, entries),
    total: approach.total,
  }

  proof adds_up_by_counts(grid_of(entries), found, reachable.keys()[approach.position])
  found
}

// Tallies that are equally good, each for a different value of the total.
pub type Tallies = List<Tally> where it.size > 0

// Chooses among the values of ambiguous phrases, to bring the sum as near to the total as it can
// be. If that leaves the total a choice of values, there's a tally for each. Without `needs_each`,
// the search stops at the first that's exact.
pub fn closest(entries: [Choices], totals: Choices, needs_each: Bool = true) -> Tallies {
  claim every found in result {
    are_drawn_from(found.entries, entries) and totals.has(found.total)
  }

  // If any choice adds up, these all do, and one has its total.
  claim every other: Tally {
    if are_drawn_from(other.entries, entries) and totals.has(other.total) and other.adds_up() {
      result.all(found => found.adds_up())
        and (not needs_each or result.any(found => found.total == other.total))
    }
  }

  reachable = reachable_sums(entries)
  nearest = nearest_totals(reachable, totals, needs_each)
  prove every other: Tally {
    if are_drawn_from(other.entries, entries) and other.adds_up() {
      has_sum_at(reachable, other.total)
    }
  } by {
    total_is_reached(reachable, entries, other)
  }

  nearest.map(each => tally_of(each, reachable, entries))
}
