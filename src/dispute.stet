// Tries each candidate meaning of the disputed words against a text's totals.
import ./accounts { Account, Entry }
import ./fraction { Fraction }
import ./grammar { Grammar, Word }
import ./source { Mistake }
import ./tally { Choices, Tally }
import ./usage { Usage }

// Whether the entry can mean this value, when words are used this way.
spec fn can_mean(entry: Entry, value: Fraction, candidate: Usage) -> Bool {
  if entry.possibilities.any(each => candidate.settles(each.usage)) {
    any each in entry.possibilities { each.amount == value and candidate.settles(each.usage) }
  } else {
    entry.plain_number == value
  }
}

// Whether the tally has a value for every line of the list, all under the same candidate.
spec fn is_tally_of(counted: Tally, account: Account, candidate: Usage) -> Bool {
  counted.entries.size == account.terms.size
    and can_mean(account.total, counted.total, candidate)
    and every at, term in account.terms {
      can_mean(term.entry, term.signed(counted.entries[at]), candidate)
    }
}

spec fn comes_out(account: Account, candidate: Usage) -> Bool {
  any counted: Tally {
    is_tally_of(counted, account, candidate) and counted.adds_up()
  }
}

// What a candidate makes of one list.
pub type Finding =
  | exact(Tally)
  | off(nearest: Tally)
  | unreadable(Entry)  // The candidate breaks a condition that this phrase needs.

spec fn shows_exact(finding: Finding, account: Account, candidate: Usage) -> Bool {
  finding is :exact(counted) and is_tally_of(counted, account, candidate) and counted.adds_up()
}

// The entry's values under the candidate. Two readings may have the same one.
pub fn values_of(entry: Entry, candidate: Usage) -> List<Fraction> {
  claim every value in result { can_mean(entry, value, candidate) }
  claim every value: Fraction {
    if can_mean(entry, value, candidate) { result.has(value) }
  }

  settled = entry.possibilities.filter(each => candidate.settles(each.usage))
  if settled.is_empty() and entry.plain_number is some(number) { return [number] }
  settled.map(each => each.amount)
}

fn examine(account: Account, candidate: Usage) -> Finding {
  claim if result is :exact(_) { shows_exact(result, account, candidate) }
  claim if comes_out(account, candidate) { result is :exact(_) }

  var entries = List<Choices>()
  for at, term in account.terms {
    invariant entries.size == at
    invariant every done in 0..at {
      every value: Fraction {
        if can_mean(account.terms[done].entry, value, candidate) {
          entries[done].has(account.terms[done].signed(value))
        }
      }
    }

    values = values_of(term.entry, candidate)
    if values.is_empty() { return :unreadable(term.entry) }
    entries.push(values.map(value => term.signed(value)))
  }

  totals = values_of(account.total, candidate)
  if totals.is_empty() { return :unreadable(account.total) }
  counted = tally.closest(entries, totals)[0]
  if counted.is_exact() { :exact(counted) } else { :off(counted) }
}

pub type Trial {
  pub readonly candidate: Usage,
  pub readonly findings: List<Finding>,  // One for each list.
  pub readonly is_accepted: Bool,
}

pub spec fn Trial.shows_every_total(self, lists: [Account]) -> Bool {
  @findings.size == lists.size
    and every at in 0..lists.size { shows_exact(@findings[at], lists[at], @candidate) }
}

fn try_candidate(lists: [Account], candidate: Usage) -> Trial {
  claim result.candidate == candidate
  claim result.is_accepted == result.shows_every_total(lists)
  claim if lists.all(account => comes_out(account, candidate)) { result.is_accepted }

  findings = lists.map(account => examine(account, candidate))
  Trial { candidate, findings, is_accepted: findings.all(finding => finding is :exact(_)) }
}

// Whether some reading in the list assumes a meaning for the word that's defined on this line.
spec fn depends_on(account: Account, line: Int) -> Bool {
  any entry in account.phrases() {
    any each in entry.possibilities { each.usage.meanings.any(meaning => meaning.line == line) }
  }
}

// The defining lines of the words whose meaning matters to some phrase.
fn words_in_question(lists: [Account]) -> Set<Int> {
  claim every account in lists {
    every line: Int {
      if depends_on(account, line) { result.has(line) }
    }
  }

  var lines = Set<Int>()
  for account in lists {
    for entry in account.phrases() {
      for each in entry.possibilities {
        lines.extend(each.usage.meanings.map(meaning => meaning.line))
      }
    }
  }

  lines
}

// Whether each candidate settles every word that the text depends on, and each way to understand
// all of the words includes a candidate.
spec fn are_all_candidates(found: [Usage], words: [Word], lists: [Account]) -> Bool {
  (every candidate in found {
    every word in words {
      if lists.any(account => depends_on(account, word.line)) { word.is_settled_by(candidate) }
    }
  })
    and every meant: Usage {
      if words.all(word => word.is_settled_by(meant)) {
        found.any(candidate => meant.settles(candidate))
      }
    }
}

fn candidates(system: Grammar, lists: [Account]) -> List<Usage> {
  claim if succeeds { are_all_candidates(result, system.words(), lists) }

  in_question = words_in_question(lists)

  // Every value of an unused word would be accepted, on no evidence.
  for word in system.words() {
    if word.redefined_at is some(place) and not in_question.has(word.line) {
      fail Mistake {
        place,
        message: "no phrase in the text depends on \"{word.spellings[0].text}\"",
      }
    }
  }

  grammar.usages(system.words().filter(word => in_question.has(word.line)))
}

// Returns a trial for each combination of meanings of the words that the text depends on.
pub fn trials(system: Grammar, lists: [Account]) -> List<Trial> {
  // A disputed value is accepted only if every supplied total comes out exactly.
  claim if succeeds {
    every trial in result {
      if trial.is_accepted { trial.shows_every_total(lists) }
    }
  }

  // A value that makes every total come out is never rejected, and none is left untried.
  claim if succeeds {
    every trial in result {
      if lists.all(account => comes_out(account, trial.candidate)) { trial.is_accepted }
    }
  }

  claim if succeeds {
    are_all_candidates(result.map(trial => trial.candidate), system.words(), lists)
  }

  candidates(system, lists).map(candidate => try_candidate(lists, candidate))
}
