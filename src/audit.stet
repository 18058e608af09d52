// What one candidate makes of a text's subtotals and totals.
part audit_proofs

import ./fraction { Fraction }
import ./ledger { Entry, Sum, Term }
import ./tally { Choices, Tallies, Tally }
import ./usage { Usage }

// Whether the entry can mean this value, when words are used this way.
spec fn can_mean(entry: Entry, value: Fraction, candidate: Usage) -> Bool {
  if entry.possibilities.any(each => candidate.settles(each.usage)) {
    any each in entry.possibilities { each.amount == value and candidate.settles(each.usage) }
  } else {
    entry.plain_number == value
  }
}

// What a candidate makes of one sum.
pub type Finding =
  | exact(Tally)
  | off(nearest: Tally)
  // The candidate breaks a condition that this phrase needs. Another sum may still count the stated
  // amount.
  | unreadable(Entry, counted_as: Fraction?)

// The value that the finding gives to its sum's stated amount.
spec fn Finding.stated(self) -> Fraction? {
  match self {
    :exact(counted) | :off(counted) => counted.total
    :unreadable(_, counted_as) => counted_as
  }
}

// Whether the tally has a reading of each of the sum's phrases, and counts each stated amount at
// the value that it has in the earlier findings.
spec fn is_tally_of(counted: Tally, sum: Sum, earlier: [Finding], candidate: Usage) -> Bool {
  counted.entries.size == sum.terms.size
    and can_mean(sum.stated, counted.total, candidate)
    and every index, term in sum.terms {
      value = term.signed(counted.entries[index])
      match term.origin {
        :own(entry) => can_mean(entry, value, candidate)
        :stated_by(at) => at < earlier.size and earlier[at].stated() == value
      }
    }
}

// Whether the findings take one reading of each phrase, all under the same candidate.
pub spec fn are_one_choice(found: [Finding], sums: [Sum], candidate: Usage) -> Bool {
  found.size == sums.size and every at in 0..sums.size {
    if found[at] is :exact(counted) | :off(counted) {
      is_tally_of(counted, sums[at], found[..at], candidate)
    }
  }
}

pub spec fn is_solution(found: [Finding], sums: [Sum], candidate: Usage) -> Bool {
  are_one_choice(found, sums, candidate)
    and every finding in found { finding is :exact(counted) and counted.adds_up() }
}

pub spec fn comes_out(sums: [Sum], candidate: Usage) -> Bool {
  any found: List<Finding> { is_solution(found, sums, candidate) }
}

// How a candidate takes an entry.
pub type Interpretation =
  | phrase(values: List<Fraction>)  // There may be none, and two readings may have the same one.
  | plain_number(Fraction)

pub fn interpret(entry: Entry, candidate: Usage) -> Interpretation {
  settled = entry.possibilities.filter(each => candidate.settles(each.usage))
  if settled.is_empty() and entry.plain_number is some(number) { return :plain_number(number) }
  :phrase(settled.map(each => each.amount))
}

fn values_of(entry: Entry, candidate: Usage) -> List<Fraction> {
  claim every value in result { can_mean(entry, value, candidate) }
  claim every value: Fraction {
    if can_mean(entry, value, candidate) { result.has(value) }
  }

  match interpret(entry, candidate) {
    :phrase(values) => values
    :plain_number(number) => [number]
  }
}

// The best that a candidate can make of one sum, before the sum that counts it has chosen.
type Outlook = nearest(Tallies) | unreadable(Entry)

// The values that a sum may take for this term. `outlooks` are those of the sums before it.
fn term_values(term: Term, sums: [Sum], outlooks: [Outlook], candidate: Usage) -> List<Fraction> {
  claim every value in result { can_take(term, value, sums, outlooks, candidate) }
  claim every value: Fraction {
    if can_take(term, value, sums, outlooks, candidate) { result.has(value) }
  }

  match term.origin {
    :own(entry) => values_of(entry, candidate)
    :stated_by(earlier) => match outlooks[earlier] {
      :nearest(tallies) => tallies.map(each => each.total)
      :unreadable(_) => values_of(sums[earlier].stated, candidate)
    }
  }
}

fn signed_values(term: Term, take values: Choices) -> Choices {
  claim every each in result { (old values).has(term.signed(each)) }
  claim every each: Fraction {
    if (old values).has(term.signed(each)) { result.has(each) }
  }

  prove every value: Fraction { value.negated().negated() == value }

  if term.is_deducted { values.map(value => term.signed(value)) } else { values }
}

fn examine(
  sum: Sum,
  is_counted: Bool,
  sums: [Sum],
  outlooks: [Outlook],
  candidate: Usage,
) -> Outlook {
  claim result.is_sound(sum, sums, outlooks, candidate)
  claim result.is_complete(sum, is_counted, sums, outlooks, candidate)

  var entries = List<Choices>()
  for at, term in sum.terms {
    invariant entries.size == at
    invariant every done in 0..at {
      are_choices_for(entries[done], sum.terms[done], sums, outlooks, candidate)
    }

    values = term_values(term, sums, outlooks, candidate)
    if values.is_empty() {
      return match term.origin {
        :own(entry) => :unreadable(entry)
        :stated_by(earlier) => :unreadable(sums[earlier].stated)
      }
    }

    entries.push(signed_values(term, values))
  }

  totals = values_of(sum.stated, candidate)
  if totals.is_empty() { return :unreadable(sum.stated) }
  :nearest(tally.closest(entries, totals, needs_each: is_counted))
}

// The positions of the sums that another counts.
fn counted_sums(sums: [Sum]) -> Set<Size> {
  claim every sum in sums {
    every term in sum.terms {
      if term.origin is :stated_by(earlier) { result.has(earlier) }
    }
  }

  var positions = Set<Size>()
  for sum in sums {
    for term in sum.terms {
      if term.origin is :stated_by(earlier) { positions.add(earlier) }
    }
  }

  positions
}

// A sum passes on only the values that are left to its stated amount, so the work doesn't multiply
// along a chain.
fn examine_all(sums: [Sum], candidate: Usage) -> List<Outlook> {
  claim are_sound(result, sums, candidate)
  claim if comes_out(sums, candidate) { result.all(outlook => outlook.is_exact()) }

  counted = counted_sums(sums)
  var outlooks = List<Outlook>()
  for at, sum in sums {
    invariant outlooks.size == at
    invariant every done in 0..at {
      outlooks[done].is_sound(sums[done], sums, outlooks[..done], candidate)
    }

    invariant every done in 0..at {
      outlooks[done].is_complete(sums[done], counted.has(done), sums, outlooks[..done], candidate)
    }

    outlooks.push(examine(sum, counted.has(at), sums, outlooks, candidate))
  }

  prove every meant: List<Finding> {
    if is_solution(meant, sums, candidate) { outlooks.all(outlook => outlook.is_exact()) }
  } by {
    solution_is_kept(meant, outlooks, counted, sums, candidate, sums.size)
  }

  outlooks
}

fn pick(tallies: [Tally], counted_as: Fraction?) -> Size {
  proved require if counted_as is some(value) { tallies.any(each => each.total == value) }
  claim result == picked(tallies, counted_as)
  claim if counted_as is some(value) { result < tallies.size and tallies[result].total == value }

  value = counted_as else return 0
  tallies.find_where(each => each.total == value) else panic("only an offered value is counted")
}

// The value at which each sum's stated amount is counted, if it is. The last sum chooses first,
// since its choice binds the sums that it counts.
fn counted_values(sums: [Sum], outlooks: [Outlook]) -> List<Fraction?> {
  proved require take_offers(outlooks, sums)
  claim are_offered(result, outlooks)
  claim every at in 0..sums.size { is_passed_on(result, sums, outlooks, at) }

  var counted_as: List<Fraction?> = List.filled(sums.size, none)
  for at, sum in reverse sums {
    // Only a later sum can count this one, so its value is settled by now.
    invariant are_offered(counted_as, outlooks)
    invariant every done in at..sums.size { is_passed_on(counted_as, sums, outlooks, done) }

    :nearest(tallies) = outlooks[at] else continue
    pass_on(edit counted_as, sum, tallies[pick(tallies, counted_as[at])])
  }

  counted_as
}

fn pass_on(edit counted_as: List<Fraction?>, sum: Sum, counted: Tally) {
  claim counted_as.size == (old counted_as).size and has_values_of(counted_as, sum, counted)
  claim every at, before in old counted_as {
    counted_as[at] == before
      or (before is none and any index, term in sum.terms {
        term.origin == :stated_by(at) and counted_as[at] == term.signed(counted.entries[index])
      })
  }

  for index, term in sum.terms {
    :stated_by(earlier) = term.origin else continue
    if counted_as[earlier] is not none { panic("a stated amount is counted only once") }
    counted_as[earlier] = term.signed(counted.entries[index])
  }
}

fn Outlook.finding(take self, counted_as: Fraction?) -> Finding {
  proved require @allows(counted_as)
  claim result.is_from(old self, counted_as)

  match take self {
    :unreadable(entry) => :unreadable(entry, counted_as)
    :nearest(tallies) => {
      var choices: List<Tally> = tallies
      counted = choices.swap_remove(pick(choices, counted_as))
      if counted.is_exact() { :exact(counted) } else { :off(counted) }
    }
  }
}

// Returns a finding for each sum, all from one choice of readings.
pub fn findings(sums: [Sum], candidate: Usage) -> List<Finding> {
  claim are_one_choice(result, sums, candidate)
  claim every finding in result {
    if finding is :exact(counted) { counted.adds_up() }
  }

  claim if comes_out(sums, candidate) { result.all(finding => finding is :exact(_)) }

  outlooks = examine_all(sums, candidate)
  spec examined = outlooks
  counted_as = counted_values(sums, outlooks)
  var found = List<Finding>()
  for at, outlook in take outlooks {
    invariant found.size == at

    found.push(outlook.finding(counted_as[at]))
  }

  proof choice_is_shared(found, examined, counted_as, sums, candidate)
  found
}
