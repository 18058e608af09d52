// Why the two passes over the sums agree, and why they find a solution if there is one.
part of audit

// Whether a sum that comes after these outlooks may take this value for the term.
spec fn can_take(
  term: Term,
  value: Fraction,
  sums: [Sum],
  earlier: [Outlook],
  candidate: Usage,
) -> Bool {
  match term.origin {
    :own(entry) => can_mean(entry, value, candidate)
    :stated_by(at) => at < earlier.size and match earlier[at] {
      :nearest(tallies) => tallies.any(each => each.total == value)
      :unreadable(_) => at < sums.size and can_mean(sums[at].stated, value, candidate)
    }
  }
}

spec fn are_choices_for(
  choices: [Fraction],
  term: Term,
  sums: [Sum],
  earlier: [Outlook],
  candidate: Usage,
) -> Bool {
  every each: Fraction {
    choices.has(each) == can_take(term, term.signed(each), sums, earlier, candidate)
  }
}

spec fn is_possible(
  counted: Tally,
  sum: Sum,
  sums: [Sum],
  earlier: [Outlook],
  candidate: Usage,
) -> Bool {
  counted.entries.size == sum.terms.size
    and can_mean(sum.stated, counted.total, candidate)
    and every index, term in sum.terms {
      can_take(term, term.signed(counted.entries[index]), sums, earlier, candidate)
    }
}

spec fn Outlook.is_exact(self) -> Bool {
  self is :nearest(tallies) and every each in tallies { each.adds_up() }
}

spec fn Outlook.offers(self, value: Fraction) -> Bool {
  self is :nearest(tallies) and tallies.any(each => each.total == value)
}

spec fn Outlook.is_sound(
  self,
  sum: Sum,
  sums: [Sum],
  earlier: [Outlook],
  candidate: Usage,
) -> Bool {
  if self is :nearest(tallies) {
    every each in tallies { is_possible(each, sum, sums, earlier, candidate) }
  }
}

spec fn are_sound(outlooks: [Outlook], sums: [Sum], candidate: Usage) -> Bool {
  outlooks.size == sums.size and every at in 0..sums.size {
    outlooks[at].is_sound(sums[at], sums, outlooks[..at], candidate)
  }
}

// Whether it keeps every value of the stated amount that the sum can come to.
spec fn Outlook.is_complete(
  self,
  sum: Sum,
  is_counted: Bool,
  sums: [Sum],
  earlier: [Outlook],
  candidate: Usage,
) -> Bool {
  every meant: Tally {
    if is_possible(meant, sum, sums, earlier, candidate) and meant.adds_up() {
      @is_exact() and (not is_counted or @offers(meant.total))
    }
  }
}

proof fn solution_is_kept(
  meant: [Finding],
  outlooks: [Outlook],
  counted: Set<Size>,
  sums: [Sum],
  candidate: Usage,
  done: Size,
) {
  require is_solution(meant, sums, candidate), outlooks.size == sums.size, done <= sums.size
  require every sum in sums {
    every term in sum.terms {
      if term.origin is :stated_by(earlier) { counted.has(earlier) }
    }
  }

  require every at in 0..sums.size {
    outlooks[at].is_complete(sums[at], counted.has(at), sums, outlooks[..at], candidate)
  }

  claim every at in 0..done {
    outlooks[at].is_exact()
      and meant[at] is :exact(own)
      and (not counted.has(at) or outlooks[at].offers(own.total))
  }

  if done > 0 {
    last = done - 1
    solution_is_kept(meant, outlooks, counted, sums, candidate, last)
    if meant[last] is :exact(own) { prove is_tally_of(own, sums[last], meant[..last], candidate) }
  }
}

spec fn picked(tallies: [Tally], counted_as: Fraction?) -> Int {
  claim result == 0 or 0 <= result < tallies.size

  value = counted_as else return 0
  tallies.find_where(each => each.total == value) else 0
}

spec fn Outlook.allows(self, counted_as: Fraction?) -> Bool {
  if self is :nearest(_) and counted_as is some(value) { @offers(value) }
}

spec fn are_offered(counted_as: [Fraction?], outlooks: [Outlook]) -> Bool {
  counted_as.size == outlooks.size
    and every at in 0..outlooks.size { outlooks[at].allows(counted_as[at]) }
}

// Whether each tally counts only earlier sums, and only at values that they allow.
spec fn take_offers(outlooks: [Outlook], sums: [Sum]) -> Bool {
  outlooks.size == sums.size and every at in 0..sums.size {
    if outlooks[at] is :nearest(tallies) {
      every each in tallies {
        each.entries.size == sums[at].terms.size and every index, term in sums[at].terms {
          if term.origin is :stated_by(earlier) {
            earlier < at and outlooks[earlier].allows(term.signed(each.entries[index]))
          }
        }
      }
    }
  }
}

spec fn has_values_of(counted_as: [Fraction?], sum: Sum, counted: Tally) -> Bool {
  every index, term in sum.terms {
    if term.origin is :stated_by(earlier) {
      earlier < counted_as.size
        and index < counted.entries.size
        and counted_as[earlier] == term.signed(counted.entries[index])
    }
  }
}

// Whether the sum at this position has bound those that it counts to the values that it took.
spec fn is_passed_on(counted_as: [Fraction?], sums: [Sum], outlooks: [Outlook], at: Int) -> Bool {
  if not (0 <= at < sums.size and sums.size == outlooks.size and sums.size == counted_as.size) {
    return false
  }

  if outlooks[at] is :nearest(tallies) {
    has_values_of(counted_as, sums[at], tallies[picked(tallies, counted_as[at])])
  }
}

spec fn Finding.is_from(self, outlook: Outlook, counted_as: Fraction?) -> Bool {
  (counted_as is none or @stated() == counted_as) and match outlook {
    :unreadable(_) => self is :unreadable(_, _)
    :nearest(tallies) => {
      chosen = tallies[picked(tallies, counted_as)]
      match self {
        :exact(counted) => counted == chosen and counted.adds_up()
        :off(counted) => counted == chosen and not counted.adds_up()
        :unreadable(_, _) => false
      }
    }
  }
}

proof fn choice_is_shared(
  found: [Finding],
  outlooks: [Outlook],
  counted_as: [Fraction?],
  sums: [Sum],
  candidate: Usage,
) {
  require are_sound(outlooks, sums, candidate),
    found.size == sums.size,
    counted_as.size == sums.size
  require every at in 0..sums.size { is_passed_on(counted_as, sums, outlooks, at) }
  require every at in 0..sums.size { found[at].is_from(outlooks[at], counted_as[at]) }
  claim are_one_choice(found, sums, candidate)
}
