// Whether a list adds up to its stated total.
import ./fraction { Fraction, whole }

// The exact sum of the values is sum_top / sum_bottom, by the school rule for adding fractions.
pub spec fn sum_bottom(values: [Fraction]) -> Int {
  claim result > 0

  last = values.last() else return 1
  sum_bottom(values[..values.size - 1]) * last.bottom()
}

pub spec fn sum_top(values: [Fraction]) -> Int {
  last = values.last() else return 0
  earlier = values[..values.size - 1]
  sum_top(earlier) * last.bottom() + last.top() * sum_bottom(earlier)
}

// One value for each of a list's entries, and one for its stated total.
pub data Tally { entries: List<Fraction>, total: Fraction }

pub spec fn Tally.adds_up(self) -> Bool { @total.is_ratio(sum_top(@entries), sum_bottom(@entries)) }

pub fn Tally.sum(self) -> Fraction {
  claim result.is_ratio(sum_top(@entries), sum_bottom(@entries))

  var sum = whole(0)
  for at, value in @entries {
    invariant sum.is_ratio(sum_top(@entries[..at]), sum_bottom(@entries[..at]))

    sum = sum.plus(value)
  }

  sum
}

pub fn Tally.is_exact(self) -> Bool {
  claim result == @adds_up()

  sum = @sum()
  not sum.is_below(@total) and not @total.is_below(sum)
}

pub type Choices = List<Fraction> where it.size > 0

// How a sum was first reached: by changing one entry from its first value to another.
type Change { entry: Size, pick: Size }

// Every sum that the entries can make. Each is kept once, so the work grows with the number of
// different sums, and not with the number of combinations.
fn reachable_sums(entries: [Choices]) -> Map<Fraction, Change?> {
  var first_sum = whole(0), sums = Map<Fraction, Change?>()
  for choices in entries { first_sum = first_sum.plus(choices[0]) }
  sums[first_sum] = none
  for entry, choices in entries {
    if choices.size == 1 { continue }
    earlier = sums.keys()
    for pick in 1..choices.size {
      difference = choices[pick].minus(choices[0])
      for sum in earlier {
        _ = sums.get_or_insert(sum.plus(difference), Change { entry, pick })
      }
    }
  }

  sums
}

// Returns which value to take for each entry, and which for the total.
fn closest_picks(entries: [Choices], totals: Choices) -> (List<Size>, Size) {
  sums = reachable_sums(entries)
  var best: (Fraction, Size)? = none
  for index, total in totals {
    for sum, _ in sums {
      if best is some((best_sum, best_index))
          and not sum.distance(total).is_below(best_sum.distance(totals[best_index])) {
        continue
      }

      best = (sum, index)
    }
  }

  (closest_sum, total_pick) = best else panic("there's a sum and a total")
  var picks = List.filled(entries.size, Size(0)), left = closest_sum
  while sums[left] is some(change) {
    picks[change.entry] = change.pick
    left = left.minus(entries[change.entry][change.pick]).plus(entries[change.entry][0])
  }

  (picks, total_pick)
}

// Chooses among the values of ambiguous phrases, to bring the sum as near to the total as it can
// be.
pub fn closest(entries: [Choices], totals: Choices) -> Tally {
  claim result.entries.size == entries.size and totals.has(result.total)
  claim every at in 0..entries.size { entries[at].has(result.entries[at]) }

  (picks, total_pick) = closest_picks(entries, totals)
  Tally {
    entries: List.filled_by(entries.size, at => entries[at][picks[at]]),
    total: totals[total_pick],
  }
}
