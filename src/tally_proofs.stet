// Why the search finds an exact tally if there is one. Every sum is counted in steps of one grid.
part of tally

spec fn grid_of(entries: [Choices]) -> Grid {
  opaque

  claim result.bottom > 0
  claim every choices in entries {
    every value in choices { result.has(value) }
  }

  all = entries.flat_map(choices => choices[..])
  common = Grid { bottom: sum_bottom(all) }
  prove every value in all { common.has(value) } by {
    bottom_divides(all, value)
    grid.has_divisor(common, value)
  }

  common
}

proof fn bottom_divides(values: [Fraction], value: Fraction) {
  require values.has(value)
  claim sum_bottom(values) % value.bottom() == 0

  earlier = values[..values.size - 1]
  if earlier.has(value) { bottom_divides(earlier, value) }
}

proof fn sum_of_counts(common: Grid, values: [Fraction]) {
  require common.bottom > 0, every value in values { common.has(value) }
  claim sum_top(values) * common.bottom == common.count_all(values) * sum_bottom(values)

  if values.size > 0 { sum_of_counts(common, values[..values.size - 1]) }
}

proof fn adds_up_by_counts(common: Grid, counted: Tally, sum: Fraction) {
  require common.has(sum), every value in counted.entries { common.has(value) }
  require common.count(sum) == common.count_all(counted.entries)
  claim counted.adds_up() == sum.is_exactly(counted.total.ratio())

  sum_of_counts(common, counted.entries)
}

// What the sum gains if an entry has this value in place of its first.
spec fn gain(entries: [Choices], entry: Int, value: Fraction) -> Int {
  choices = entries.get(entry) else return 0
  grid_of(entries).count(value) - grid_of(entries).count(choices[0])
}

// The sum if the earliest entries have these values, and the rest have their first.
spec fn count_with(entries: [Choices], values: [Fraction]) -> Int {
  last = values.last() else return entries.sum(choices => grid_of(entries).count(choices[0]))
  count_with(entries, values[..values.size - 1]) + gain(entries, values.size - 1, last)
}

proof fn count_with_is_sum(entries: [Choices], values: [Fraction]) {
  require values.size <= entries.size
  claim count_with(entries, values)
    == grid_of(entries).count_all(values)
      + entries[values.size..].sum(choices => grid_of(entries).count(choices[0]))

  if values.size > 0 { count_with_is_sum(entries, values[..values.size - 1]) }
}

spec fn has_count(sums: [Fraction], entries: [Choices], count: Int) -> Bool {
  any sum in sums { grid_of(entries).count(sum) == count }
}

// Whether there's a sum for every way to choose among the first `done` entries.
spec fn is_complete(sums: [Fraction], entries: [Choices], done: Int) -> Bool {
  every values: List<Fraction> {
    if are_drawn_from(values, entries) and 0 <= done <= values.size {
      has_count(sums, entries, count_with(entries, values[..done]))
    }
  }
}

// Whether the sum at this position is what its change makes of an earlier one.
spec fn is_explained(sums: [Fraction], changes: [Change?], entries: [Choices], at: Int) -> Bool {
  if not (0 <= at < sums.size and sums.size == changes.size) { return false }
  common = grid_of(entries)
  if not common.has(sums[at]) { return false }
  change = changes[at] else return common.count(sums[at]) == count_with(entries, [])
  change.origin < at
    and change.entry < entries.size
    and change.pick < entries[change.entry].size
    and entries_used(changes[change.origin]) <= change.entry
    and common.count(sums[at])
      == common.count(sums[change.origin])
        + gain(entries, change.entry, entries[change.entry][change.pick])
}

spec fn entries_used(last_change: Change?) -> Int {
  if last_change is some(change) { change.entry + 1 } else { 0 }
}

// Whether each sum can be traced back to the first, by changes to the first `done` entries.
spec fn is_traceable(reachable: Reachable, entries: [Choices], done: Int) -> Bool {
  every at in 0..reachable.size {
    is_explained(reachable.keys(), reachable.values(), entries, at)
      and entries_used(reachable.values()[at]) <= done
  }
}

proof fn total_is_reached(reachable: Reachable, entries: [Choices], counted: Tally) {
  require is_traceable(reachable, entries, entries.size),
    is_complete(reachable.keys(), entries, entries.size)
  require are_drawn_from(counted.entries, entries), counted.adds_up()
  claim any sum in reachable.keys() { sum.is_exactly(counted.total.ratio()) }

  count_with_is_sum(entries, counted.entries)
  count = count_with(entries, counted.entries)
  if reachable.keys().find_where(sum => grid_of(entries).count(sum) == count) is some(at) {
    adds_up_by_counts(grid_of(entries), counted, reachable.keys()[at])
  }
}

proof fn zero_is_least(gap: Fraction, other: Fraction) {
  require other.top() > 0
  claim if gap.is_zero() { gap.is_below(other) }
}
