// Reports how each candidate fared against a text.
import ./audit { Finding }
import ./dispute { Trial }
import ./fraction { Fraction }
import ./glossary { Glossary }
import ./ledger { Entry, Sum }
import ./tally { Tally }
import ./usage { Usage }

fn taking(entry: Entry, meaning: Str) -> List<Text> {
  ["    taking \"{entry.phrase}\" on line {entry.line} as {meaning}"]
}

fn choice_made(entry: Entry, value: Fraction, candidate: Usage) -> List<Text> {
  if entry.possibilities.any(each => candidate.settles(each.usage)) {
    is_ambiguous = audit.values_of(entry, candidate).any(other => other != value)
    return if is_ambiguous { taking(entry, value.text()) } else { [] }
  }

  // It's a plain number here, so any possibilities are another candidate's.
  may_mislead = entry.phrase != value.text() or not entry.possibilities.is_empty()
  if may_mislead { taking(entry, "the plain number {value}") } else { [] }
}

// Says what was taken for each phrase that's ambiguous, or is a plain number that could mislead. A
// stated amount is left to the sum that states it.
fn choices_made(sum: Sum, counted: Tally, candidate: Usage) -> List<Text> {
  var lines = List<Text>()
  for at, term in sum.terms {
    :own(entry) = term.origin else continue
    lines.append(choice_made(entry, term.signed(counted.entries[at]), candidate))
  }

  lines + choice_made(sum.stated, counted.total, candidate)
}

// Writes the amount's figures, and then its phrase if there's a glossary and it has one.
fn show(amount: Fraction, candidate: Usage, edit words: Glossary?) -> Text {
  claim result == amount.text() or (old words is not none and result.starts_with("{amount} ("))

  if edit words is some(known) and known.phrase(amount, candidate) is some(phrase) {
    return "{amount} ({phrase})"
  }

  amount.text()
}

fn describe(sum: Sum, finding: Finding, candidate: Usage, edit words: Glossary?) -> List<Text> {
  (outcome, choices) = match finding {
    :exact(counted) => (
      "adds up to {show(counted.total, candidate, edit words)}, as stated",
      choices_made(sum, counted, candidate),
    )
    :off(counted) =>
      (discrepancy(counted, candidate, edit words), choices_made(sum, counted, candidate))
    :unreadable(entry, counted_as) => (
      "\"{entry.phrase}\" on line {entry.line} has no reading",
      if counted_as is some(value) {
        choice_made(sum.stated, value, candidate)
      } else {
        List<Text>()
      },
    )
  }

  place = if sum.is_subtotal { ", subtotal on line {sum.stated.line}" } else { "" }
  ["  {sum.title}{place}: {outcome}"] + choices
}

fn discrepancy(counted: Tally, candidate: Usage, edit words: Glossary?) -> Text {
  sum = counted.sum()
  direction = if sum.is_below(counted.total) { "short of" } else { "over" }
  added = show(sum, candidate, edit words)
  difference = show(sum.distance(counted.total), candidate, edit words)
  stated = show(counted.total, candidate, edit words)
  "adds up to {added}, which is {difference} {direction} the stated {stated}"
}

fn name_of(trial: Trial) -> Text {
  if trial.candidate.meanings.is_empty() { "the text as written" } else { trial.candidate.text() }
}

fn acceptance(trial: Trial) -> Text { "Accepted: {name_of(trial)}" }

pub fn report(sums: [Sum], trials: [Trial], take words: Glossary? = none) -> List<Text> {
  // Its last paragraph names every accepted candidate, and no other.
  spec fitting = trials.filter(trial => trial.is_accepted)
  claim if fitting.size > 0 {
    result.last_items(fitting.size + 1) == [""] + fitting.map(trial => acceptance(trial))
  } else if trials.size > 0 {
    result.last_items(2) == ["", "Nothing fits every total."]
  }

  var lines = List<Text>()
  for done, trial in trials {
    invariant done == 0 or lines.last() == ""

    lines.push("{name_of(trial)}: {if trial.is_accepted { "fits" } else { "doesn't fit" }}")
    for at, sum in sums {
      lines.append(describe(sum, trial.findings[at], trial.candidate, edit words))
    }

    lines.push("")
  }

  accepted = trials.filter(trial => trial.is_accepted).map(trial => acceptance(trial))
  if accepted.is_empty() { lines.push("Nothing fits every total.") }
  lines + accepted
}
