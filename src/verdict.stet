// Reports how each candidate fared against a text.
import ./audit { Finding }
import ./dispute { Trial }
import ./fraction { Fraction }
import ./glossary { Glossary }
import ./ledger { Entry, Sum }
import ./usage { Usage }

// Writes the part of the report that's about one candidate.
type Paragraph {
  candidate: Usage = Usage(),
  glossary: Glossary?,  // This goes on to the next candidate, with the phrases that it has found.
}

// The amount's figures, and then its phrase if there's a glossary and it has one.
fn Paragraph.show(edit self, amount: Fraction) -> Text {
  claim result == amount.text() or (old @glossary is not none and result.starts_with("{amount} ("))

  if edit @glossary is some(known) and known.phrase(amount, @candidate) is some(phrase) {
    return "{amount} ({phrase})"
  }

  amount.text()
}

fn Paragraph.outcome(edit self, finding: Finding) -> Text {
  match finding {
    :exact(counted) => "adds up to {@show(counted.total)}, as stated"
    :off(counted) => {
      added = counted.sum()
      gap = added.distance(counted.total)
      direction = if added.is_below(counted.total) { "short of" } else { "over" }
      "adds up to {@show(added)}, which is {@show(gap)} {direction} "
        + "the stated {@show(counted.total)}"
    }
    :unreadable(entry, _) => "\"{entry.phrase}\" on line {entry.line} has no reading"
  }
}

// Says what was taken for a phrase that's ambiguous, or for a plain number that could mislead.
fn Paragraph.taking_line(self, entry: Entry, value: Fraction) -> Text? {
  meaning = match audit.interpret(entry, @candidate) {
    :phrase(values) if values.any(other => other != value) => value.text()
    // Any possibilities that a plain number has are another candidate's.
    :plain_number(_) if entry.phrase != value.text() or not entry.possibilities.is_empty() =>
      "the plain number {value}"
    else => return none
  }

  "    taking \"{entry.phrase}\" on line {entry.line} as {meaning}"
}

fn Paragraph.describe(edit self, sum: Sum, finding: Finding) -> List<Text> {
  place = if sum.is_subtotal { ", subtotal on line {sum.stated.line}" } else { "" }
  first = "  {sum.title}{place}: {@outcome(finding)}"
  [first] + values_taken(sum, finding).filter_map(each => @taking_line(each.entry, each.value))
}

type Taken { entry: read Entry, value: Fraction }

// The sum's own phrases that the finding gives a value to. An amount that it counts from another
// sum is left to that one.
fn values_taken(sum: Sum, finding: Finding) -> List<Taken> {
  from sum

  var taken = List<Taken>()
  match finding {
    :exact(counted) | :off(counted) => {
      for at, term in sum.terms {
        :own(entry) = term.origin else continue
        taken.push(Taken { entry, value: term.signed(counted.entries[at]) })
      }

      taken.push(Taken { entry: sum.stated, value: counted.total })
    }
    :unreadable(_, some(value)) => taken.push(Taken { entry: sum.stated, value })
    :unreadable(_, none) => {}
  }

  taken
}

fn name_of(trial: Trial) -> Text {
  if trial.candidate.meanings.is_empty() { "the text as written" } else { trial.candidate.text() }
}

fn acceptance(trial: Trial) -> Text { "Accepted: {name_of(trial)}" }

pub fn report(sums: [Sum], trials: [Trial], take glossary: Glossary? = none) -> List<Text> {
  // Its last paragraph names every accepted candidate, and no other.
  spec fitting = trials.filter(trial => trial.is_accepted)
  claim if fitting.size > 0 {
    result.last_items(fitting.size + 1) == [""] + fitting.map(trial => acceptance(trial))
  } else if trials.size > 0 {
    result.last_items(2) == ["", "Nothing fits every total."]
  }

  var lines = List<Text>(), paragraph = Paragraph { glossary }
  for done, trial in trials {
    invariant done == 0 or lines.last() == ""

    lines.push("{name_of(trial)}: {if trial.is_accepted { "fits" } else { "doesn't fit" }}")
    paragraph.candidate = trial.candidate
    for at, sum in sums { lines.append(paragraph.describe(sum, trial.findings[at])) }
    lines.push("")
  }

  accepted = trials.filter(trial => trial.is_accepted).map(trial => acceptance(trial))
  if accepted.is_empty() { lines.push("Nothing fits every total.") }
  lines + accepted
}
