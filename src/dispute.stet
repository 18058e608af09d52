// Tries each candidate meaning of the disputed words against a text's totals.
import ./audit { Finding }
import ./grammar { Grammar, Word }
import ./ledger { Sum }
import ./source { Mistake }
import ./usage { Usage }

pub type Trial {
  pub readonly candidate: Usage,
  pub readonly findings: List<Finding>,  // One for each sum.
  pub readonly is_accepted: Bool,
}

pub spec fn Trial.shows_every_total(self, sums: [Sum]) -> Bool {
  audit.is_solution(@findings, sums, @candidate)
}

fn try_candidate(sums: [Sum], candidate: Usage) -> Trial {
  claim result.candidate == candidate and audit.are_one_choice(result.findings, sums, candidate)
  claim result.is_accepted == result.shows_every_total(sums)
  claim if audit.comes_out(sums, candidate) { result.is_accepted }

  findings = audit.findings(sums, candidate)
  Trial { candidate, findings, is_accepted: findings.all(finding => finding is :exact(_)) }
}

// Whether some reading in the sum assumes a meaning for the word that's defined on this line.
spec fn depends_on(sum: Sum, line: Int) -> Bool {
  any entry in sum.phrases() {
    any each in entry.possibilities { each.usage.meanings.any(meaning => meaning.line == line) }
  }
}

// The defining lines of the words whose meaning matters to some phrase.
fn words_in_question(sums: [Sum]) -> Set<Int> {
  claim every sum in sums {
    every line: Int {
      if depends_on(sum, line) { result.has(line) }
    }
  }

  var lines = Set<Int>()
  for sum in sums {
    for entry in sum.phrases() {
      for each in entry.possibilities {
        lines.extend(each.usage.meanings.map(meaning => meaning.line))
      }
    }
  }

  lines
}

// Whether each candidate settles every word that the text depends on, and each way to understand
// all of the words includes a candidate.
spec fn are_all_candidates(found: [Usage], words: [Word], sums: [Sum]) -> Bool {
  (every candidate in found {
    every word in words {
      if sums.any(sum => depends_on(sum, word.line)) { word.is_settled_by(candidate) }
    }
  })
    and every meant: Usage {
      if words.all(word => word.is_settled_by(meant)) {
        found.any(candidate => meant.settles(candidate))
      }
    }
}

fn candidates(system: Grammar, sums: [Sum]) -> List<Usage> {
  claim if succeeds { are_all_candidates(result, system.words(), sums) }

  in_question = words_in_question(sums)

  // Every value of an unused word would be accepted, on no evidence.
  for word in system.words() {
    if word.redefined_at is some(place) and not in_question.has(word.line) {
      fail Mistake {
        place,
        message: "no phrase in the text depends on \"{word.spellings[0].text}\"",
      }
    }
  }

  grammar.usages(system.words().filter(word => in_question.has(word.line)))
}

// Returns a trial for each combination of meanings of the words that the text depends on.
pub fn trials(system: Grammar, sums: [Sum]) -> List<Trial> {
  // A stated amount has the same value where it's checked and where it's counted, even in a trial
  // that fails.
  claim if succeeds {
    every trial in result { audit.are_one_choice(trial.findings, sums, trial.candidate) }
  }

  // A disputed value is accepted only if every supplied total comes out exactly.
  claim if succeeds {
    every trial in result {
      if trial.is_accepted { trial.shows_every_total(sums) }
    }
  }

  // A value that makes every total come out is never rejected, and none is left untried.
  claim if succeeds {
    every trial in result {
      if audit.comes_out(sums, trial.candidate) { trial.is_accepted }
    }
  }

  claim if succeeds {
    are_all_candidates(result.map(trial => trial.candidate), system.words(), sums)
  }

  candidates(system, sums).map(candidate => try_candidate(sums, candidate))
}
