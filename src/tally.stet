// Whether a list adds up to its stated total.
part tally_proofs

import ./fraction { Fraction, whole }
import ./grid { Grid }

// The exact sum of the values is sum_top / sum_bottom, by the school rule for adding fractions.
pub spec fn sum_bottom(values: [Fraction]) -> Int {
  claim result > 0

  last = values.last() else return 1
  sum_bottom(values[..values.size - 1]) * last.bottom()
}

pub spec fn sum_top(values: [Fraction]) -> Int {
  last = values.last() else return 0
  earlier = values[..values.size - 1]
  sum_top(earlier) * last.bottom() + last.top() * sum_bottom(earlier)
}

// One value for each of a list's entries, and one for its stated total.
pub data Tally { entries: List<Fraction>, total: Fraction }

pub spec fn Tally.adds_up(self) -> Bool { @total.is_ratio(sum_top(@entries), sum_bottom(@entries)) }

pub fn Tally.sum(self) -> Fraction {
  claim result.is_ratio(sum_top(@entries), sum_bottom(@entries))

  var sum = whole(0)
  for at, value in @entries {
    invariant sum.is_ratio(sum_top(@entries[..at]), sum_bottom(@entries[..at]))

    sum = sum.plus(value)
  }

  sum
}

pub fn Tally.is_exact(self) -> Bool {
  claim result == @adds_up()

  sum = @sum()
  not sum.is_below(@total) and not @total.is_below(sum)
}

pub type Choices = List<Fraction> where it.size > 0

pub spec fn are_drawn_from(values: [Fraction], entries: [Choices]) -> Bool {
  values.size == entries.size and every at in 0..entries.size { entries[at].has(values[at]) }
}

// How a sum was first reached: from the sum at position `origin`, by changing one entry from its
// first value to another.
type Change { origin: Size, entry: Size, pick: Size }

type Sums = Map<Fraction, Change?>

// Adds the sums that one more value of an entry makes from the first `count`.
fn add_pick(edit sums: Sums, count: Size, entries: [Choices], entry: Size, pick: Size) {
  proved require entry < entries.size, pick < entries[entry].size, count <= sums.size
  proved require is_traceable(sums, entries, entry + 1)
  proved require every at in 0..count { entries_used(sums.values()[at]) <= entry }
  spec gained = gain(entries, entry, entries[entry][pick])
  claim is_traceable(sums, entries, entry + 1)
  claim (old sums).keys().is_prefix_of(sums.keys())
    and (old sums).values().is_prefix_of(sums.values())
  claim every at in 0..count {
    has_count(sums.keys(), entries, grid_of(entries).count((old sums).keys()[at]) + gained)
  }

  difference = entries[entry][pick].minus(entries[entry][0])
  proof grid.has_difference(grid_of(entries), entries[entry][pick], entries[entry][0], difference)
  for origin in 0..count {
    invariant is_traceable(sums, entries, entry + 1)
    invariant (old sums).keys().is_prefix_of(sums.keys())
      and (old sums).values().is_prefix_of(sums.values())

    sum = sums.key_at(origin).plus(difference)
    proof grid.has_sum(grid_of(entries), sums.keys()[origin], difference, sum)
    add_if_new(edit sums, sum, Change { origin, entry, pick })
  }
}

fn add_if_new(edit sums: Sums, sum: Fraction, change: Change) {
  claim if (old sums).keys().has(sum) {
    identical(sums, old sums)
  } else {
    sums.keys() == (old sums).keys() + [sum]
      and sums.values() == (old sums).values() + [some(change)]
  }

  _ = sums.position_or_insert(sum, change)
}

// Every sum that the entries can make. Each is kept once, so the work grows with the number of
// different sums, and not with the number of combinations.
fn reachable_sums(entries: [Choices]) -> Sums {
  claim is_traceable(result, entries, entries.size)
    and is_complete(result.keys(), entries, entries.size)

  var sums = Sums()
  sums[first_sum(entries)] = none
  for entry, choices in entries {
    // The sums are just those that the earlier entries' choices can make.
    invariant is_complete(sums.keys(), entries, entry)
    invariant is_traceable(sums, entries, entry)

    spec earlier = sums
    count = sums.size
    for pick in 1..choices.size {
      invariant earlier.keys().is_prefix_of(sums.keys())
        and earlier.values().is_prefix_of(sums.values())
      invariant every value in choices[..pick] {
        every sum in earlier.keys() {
          has_count(sums.keys(), entries, grid_of(entries).count(sum) + gain(entries, entry, value))
        }
      }

      add_pick(edit sums, count, entries, entry, pick)
    }
  }

  sums
}

fn first_sum(entries: [Choices]) -> Fraction {
  spec common = grid_of(entries)
  claim common.has(result) and common.count(result) == count_with(entries, [])

  var sum = whole(0)
  for at, choices in entries {
    invariant common.has(sum)
      and common.count(sum) == entries[..at].sum(each => common.count(each[0]))

    spec before = sum
    sum = sum.plus(choices[0])
    proof grid.has_sum(common, before, choices[0], sum)
  }

  sum
}

// How near the sums come to one value of the total, and the position of the first that does.
type Approach { total: Fraction, position: Size, gap: Fraction }

spec fn has_sum_at(sums: Sums, total: Fraction) -> Bool {
  opaque

  any sum in sums.keys() { sum.is_exactly(total.ratio()) }
}

// Whether the gap is zero just when some sum is the total, and then it's the one at this position.
spec fn Approach.is_among(self, sums: Sums) -> Bool {
  @position < sums.size
    and @gap.top() >= 0
    and @gap.is_zero() == has_sum_at(sums, @total)
    and @gap.is_zero() == sums.keys()[@position].is_exactly(@total.ratio())
}

fn nearest_sum(sums: Sums, total: Fraction) -> Approach {
  require sums.size > 0
  claim result.total == total and result.is_among(sums)

  var position: Size = 0, least_gap = sums.key_at(0).distance(total)
  for at in 1..sums.size {
    invariant position < sums.size and least_gap.top() >= 0
    invariant least_gap.is_zero() == sums.keys()[position].is_exactly(total.ratio())
    invariant least_gap.is_zero()
      or every sum in sums.keys()[..at] { not sum.is_exactly(total.ratio()) }

    if least_gap.is_zero() { break }
    gap = sums.key_at(at).distance(total)
    proof zero_is_least(gap, least_gap)
    if gap.is_below(least_gap) { (position, least_gap) = (at, gap) }
  }

  Approach { total, position, gap: least_gap }
}

// Returns an approach for each of the totals that are nearest to a sum.
fn nearest_totals(sums: Sums, totals: Choices, needs_each: Bool) -> List<Approach> {
  require sums.size > 0
  claim result.size > 0
  claim every each in result { each.is_among(sums) and totals.has(each.total) }
  claim every total in totals {
    if has_sum_at(sums, total) {
      result.all(each => each.gap.is_zero())
        and (not needs_each or result.any(each => each.total == total))
    }
  }

  var nearest: List<Approach> = [nearest_sum(sums, totals[0])]
  for at, total in totals {
    invariant nearest.size > 0
    invariant every each in nearest { each.is_among(sums) and totals.has(each.total) }
    invariant every each in nearest { each.gap.is_zero() == nearest[0].gap.is_zero() }
    invariant every earlier in totals[..at] {
      if has_sum_at(sums, earlier) { nearest[0].gap.is_zero() }
    }

    invariant every earlier in totals[..at] {
      if has_sum_at(sums, earlier) { nearest.any(each => each.total == earlier) }
    }

    if nearest[0].gap.is_zero() and not needs_each { break }
    if nearest.any(each => each.total == total) { continue }
    approach = nearest_sum(sums, total)
    prove if approach.gap.is_zero() { not nearest[0].gap.is_below(approach.gap) }
    prove if nearest[0].gap.is_zero() { not approach.gap.is_below(nearest[0].gap) }
    if nearest[0].gap.is_below(approach.gap) { continue }
    if approach.gap.is_below(nearest[0].gap) { nearest.clear() }
    nearest.push(approach)
  }

  nearest
}

// Returns a value for each entry, such that they make the sum at this position.
fn trace_back(sums: Sums, position: Size, entries: [Choices]) -> List<Fraction> {
  proved require position < sums.size, is_traceable(sums, entries, entries.size)
  spec common = grid_of(entries)
  claim are_drawn_from(result, entries)
  claim common.count_all(result) == common.count(sums.keys()[position])

  var values = entries.map(choices => choices[0]), at = position
  while sums.value_at(at) is some(change) {
    invariant every entry in 0..entries.size {
      entry >= entries_used(sums.values()[at]) or values[entry] == entries[entry][0]
    }

    invariant common.count_all(values) - count_with(entries, [])
      == common.count(sums.keys()[position]) - common.count(sums.keys()[at])

    values[change.entry] = entries[change.entry][change.pick]
    at = change.origin
  }

  values
}

fn tally_of(approach: Approach, sums: Sums, entries: [Choices]) -> Tally {
  proved require approach.is_among(sums), is_traceable(sums, entries, entries.size)
  claim are_drawn_from(result.entries, entries) and result.total == approach.total
  claim result.adds_up() == approach.gap.is_zero()

  found = Tally { entries: trace_back(sums, approach.position, entries), total: approach.total }
  proof adds_up_by_counts(grid_of(entries), found, sums.keys()[approach.position])
  found
}

// Tallies that are equally good, each for a different value of the total.
pub type Tallies = List<Tally> where it.size > 0

// Chooses among the values of ambiguous phrases, to bring the sum as near to the total as it can
// be. If that leaves the total a choice of values, there's a tally for each. Without `needs_each`,
// the search stops at the first that's exact.
pub fn closest(entries: [Choices], totals: Choices, needs_each: Bool = true) -> Tallies {
  claim every found in result {
    are_drawn_from(found.entries, entries) and totals.has(found.total)
  }

  // If any choice adds up, these all do, and one has its total.
  claim every other: Tally {
    if are_drawn_from(other.entries, entries) and totals.has(other.total) and other.adds_up() {
      result.all(found => found.adds_up())
        and (not needs_each or result.any(found => found.total == other.total))
    }
  }

  sums = reachable_sums(entries)
  nearest = nearest_totals(sums, totals, needs_each)
  prove every other: Tally {
    if are_drawn_from(other.entries, entries) and other.adds_up() { has_sum_at(sums, other.total) }
  } by {
    total_is_reached(sums, entries, other)
  }

  nearest.map(each => tally_of(each, sums, entries))
}
