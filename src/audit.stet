// What one candidate makes of a text's subtotals and totals.
import ./accounts { Entry, Sum, Term }
import ./fraction { Fraction }
import ./tally { Choices, Tallies, Tally }
import ./usage { Usage }

// Whether the entry can mean this value, when words are used this way.
spec fn can_mean(entry: Entry, value: Fraction, candidate: Usage) -> Bool {
  if entry.possibilities.any(each => candidate.settles(each.usage)) {
    any each in entry.possibilities { each.amount == value and candidate.settles(each.usage) }
  } else {
    entry.plain_number == value
  }
}

// Whether there's a value for each of the text's phrases, all under the same candidate, with which
// every sum is exact.
pub spec fn is_solution(tallies: [Tally], sums: [Sum], candidate: Usage) -> Bool {
  tallies.size == sums.size and every at, sum in sums {
    tallies[at].adds_up()
      and can_mean(sum.stated, tallies[at].total, candidate)
      and tallies[at].entries.size == sum.terms.size
      and every index, term in sum.terms {
        value = term.signed(tallies[at].entries[index])
        match term.source {
          :own(entry) => can_mean(entry, value, candidate)
          :stated_by(earlier) => earlier < at and tallies[earlier].total == value
        }
      }
  }
}

pub spec fn comes_out(sums: [Sum], candidate: Usage) -> Bool {
  any tallies: List<Tally> { is_solution(tallies, sums, candidate) }
}

// What a candidate makes of one sum.
pub type Finding =
  | exact(Tally)
  | off(nearest: Tally)
  // The candidate breaks a condition that this phrase needs. Another sum may still count the stated
  // amount.
  | unreadable(Entry, counted_as: Fraction?)

// The entry's values under the candidate. Two readings may have the same one.
pub fn values_of(entry: Entry, candidate: Usage) -> List<Fraction> {
  claim every value in result { can_mean(entry, value, candidate) }
  claim every value: Fraction {
    if can_mean(entry, value, candidate) { result.has(value) }
  }

  settled = entry.possibilities.filter(each => candidate.settles(each.usage))
  if settled.is_empty() and entry.plain_number is some(number) { return [number] }
  settled.map(each => each.amount)
}

// The best that a candidate can make of one sum, before the sum that counts it has chosen.
type Outlook = nearest(Tallies) | unreadable(Entry)

// The values that a sum may take for this term. `outlooks` are those of the sums before it.
fn term_values(term: Term, sums: [Sum], outlooks: [Outlook], candidate: Usage) -> List<Fraction> {
  match term.source {
    :own(entry) => values_of(entry, candidate)
    :stated_by(earlier) => match outlooks[earlier] {
      :nearest(tallies) => tallies.map(each => each.total)
      :unreadable(_) => values_of(sums[earlier].stated, candidate)
    }
  }
}

fn examine(
  sum: Sum,
  is_counted: Bool,
  sums: [Sum],
  outlooks: [Outlook],
  candidate: Usage,
) -> Outlook {
  var entries = List<Choices>()
  for term in sum.terms {
    values = term_values(term, sums, outlooks, candidate)
    if values.is_empty() {
      return match term.source {
        :own(entry) => :unreadable(entry)
        :stated_by(earlier) => :unreadable(sums[earlier].stated)
      }
    }

    entries.push(if term.is_deducted { values.map(value => term.signed(value)) } else { values })
  }

  totals = values_of(sum.stated, candidate)
  if totals.is_empty() { return :unreadable(sum.stated) }
  :nearest(tally.closest(entries, totals, needs_each: is_counted))
}

// The positions of the sums that another counts.
fn counted_sums(sums: [Sum]) -> Set<Size> {
  var positions = Set<Size>()
  for sum in sums {
    for term in sum.terms {
      if term.source is :stated_by(earlier) { positions.add(earlier) }
    }
  }

  positions
}

// A sum passes on only the values that are left to its stated amount, so the work doesn't multiply
// along a chain.
fn examine_all(sums: [Sum], candidate: Usage) -> List<Outlook> {
  counted = counted_sums(sums)
  var outlooks = List<Outlook>()
  for at, sum in sums {
    outlooks.push(examine(sum, counted.has(at), sums, outlooks, candidate))
  }

  outlooks
}

fn pick(tallies: Tallies, counted_as: Fraction?) -> Size {
  value = counted_as else return 0
  tallies.find_where(each => each.total == value) else panic("only an offered value is counted")
}

// The value at which each sum's stated amount is counted, if it is. The last sum chooses first,
// since its choice binds the sums that it counts.
fn counted_values(sums: [Sum], outlooks: [Outlook]) -> List<Fraction?> {
  var counted_as: List<Fraction?> = List.filled(sums.size, none)
  for at, sum in reverse sums {
    :nearest(tallies) = outlooks[at] else continue
    counted = tallies[pick(tallies, counted_as[at])]
    for index, term in sum.terms {
      :stated_by(earlier) = term.source else continue
      if counted_as[earlier] is not none { panic("a stated amount is counted only once") }
      counted_as[earlier] = term.signed(counted.entries[index])
    }
  }

  counted_as
}

fn Outlook.finding(take self, counted_as: Fraction?) -> Finding {
  match take self {
    :unreadable(entry) => :unreadable(entry, counted_as)
    :nearest(tallies) => {
      var choices: List<Tally> = tallies
      counted = choices.swap_remove(pick(choices, counted_as))
      if counted.is_exact() { :exact(counted) } else { :off(counted) }
    }
  }
}

// Returns a finding for each sum, all from one choice of readings.
pub fn findings(sums: [Sum], candidate: Usage) -> List<Finding> {
  outlooks = examine_all(sums, candidate)
  counted_as = counted_values(sums, outlooks)
  var found = List<Finding>()
  for at, outlook in take outlooks { found.push(outlook.finding(counted_as[at])) }
  found
}
