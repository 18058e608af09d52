// Finds every reading of a phrase. It works on letters and not on words, since many systems join
// their parts, as in "halvtredsindstyve".
import unicode
import ./formula { Formula }
import ./fraction
import ./grammar { Figures, Grammar, Piece, Rule, Word }
import ./letters
import ./reading { Identity, Reading, Selection }
import ./usage { Usage }

// A reading of the stretch of the phrase that stops at `end`.
type Match { end: Size, reading: Frozen<Reading> }

// How far a rule's pattern has got, and what has filled its slots.
type Progress { end: Size, text: Text = "", parts: Selection = Selection() }

type Reader {
  phrase: Text,
  known: Map<(Size, Size), List<Match>> = Map(),  // By class and starting position.
  furthest: Size = 0,
}

// A gap may be typed where the system joins two parts, as in "halv-tred-sinds-tyve".
fn Reader.after_gap(self, at: Size) -> Size {
  if at > 0 and @phrase.get(at) == ' ' { at + 1 } else { at }
}

// Returns where the key ends, if the phrase has it here.
fn Reader.match_key(edit self, key: Str, at: Size) -> Size? {
  start = if key.starts_with(" ") { at } else { @after_gap(at) }
  if not @phrase[start..].starts_with(key) { return none }
  @furthest = max(@furthest, start + key.size)
  start + key.size
}

fn Reader.match_word(edit self, word: Word, at: Size) -> List<Match> {
  var matches = List<Match>()
  for spelling in word.spellings {
    end = @match_key(spelling.key, at) else continue
    for sense in word.senses {
      matches.push(Match { end, reading: Frozen.of(sense.with_text(spelling.text)) })
    }
  }

  matches
}

fn Reader.match_figures(edit self, range: Figures, at: Size) -> List<Match> {
  var matches = List<Match>(), digits = "", end = @after_gap(at)
  while digits != "0" and @phrase.get(end) is some(digit) and digit.is_digit() {
    digits.push(digit)
    end += 1
    amount = fraction.parse_digits(digits) else panic("only digits were taken")
    if range.high.is_below(amount) { break }
    if not range.has(amount) { continue }
    @furthest = max(@furthest, end)
    figure = Reading(digits, amount, Frozen.of(Formula.number(amount)))
    matches.push(Match { end, reading: Frozen.of(figure) })
  }

  matches
}

// Keeps a gap that was typed where the pattern has none, so that "13 shillings" isn't run together.
fn Reader.joined(self, from: Progress, next: Str) -> Text {
  was_typed = not from.text.is_empty() and @after_gap(from.end) > from.end
  gap = if was_typed and not letters.key(next).starts_with(" ") { " " } else { "" }
  "{from.text}{gap}{next}"
}

fn Reader.advance(edit self, system: Grammar, from: Progress, piece: Piece) -> List<Progress> {
  match piece {
    :literal(spelling) => {
      end = @match_key(spelling.key, from.end) else return []
      [Progress { end, text: @joined(from, spelling.text), parts: from.parts }]
    }
    :slot(class) => @match_class(system, class, from.end).filter_map(found => {
      parts = try from.parts.adding(found.reading)
      Progress { end: found.end, text: @joined(from, found.reading.text), parts }
    })
  }
}

fn combine(rule: Rule, matched: Progress, units: Selection) -> Reading? {
  claim if result is some(found) and not rule.is_inclusion() { found.follows_its_parts() }
  claim if result is some(found) {
    found.usage.settles(matched.parts.usage) and found.usage.settles(units.usage)
  }

  usage = try matched.parts.usage.merge(units.usage)
  amount = try rule.apply(matched.parts.values() + units.values())
  parts = matched.parts.readings
  if rule.is_inclusion() { return parts[0].with_usage(usage) }
  Reading(matched.text, amount, rule.formula, parts, units.readings, usage)
}

fn Reader.match_rule(edit self, system: Grammar, rule: Rule, at: Size) -> List<Match> {
  var attempts: List<Progress> = [Progress { end: at }]
  for piece in rule.pattern {
    var advanced = List<Progress>()
    for attempt in attempts { advanced.append(@advance(system, attempt, piece)) }
    attempts = advanced
  }

  var matches = List<Match>()
  for matched in attempts {
    for units in rule.unit_choices {
      combined = combine(rule, matched, units) else continue
      matches.push(Match { end: matched.end, reading: Frozen.of(combined) })
    }
  }

  matches
}

fn Reader.match_class(edit self, system: Grammar, class: Size, at: Size) -> List<Match> {
  if @known.get((class, at)) is some(earlier) { return earlier }

  var matches = List<Match>()
  for form in system.classes[class].forms {
    matches.append(match form {
      :word(word) => @match_word(word, at)
      :figures(range) => @match_figures(range, at)
      :rule(rule) => @match_rule(system, rule, at)
    })
  }

  // Two inclusions, or two ways to type a line, can lead to the same reading. It's kept once for
  // each usage, since the rest of the phrase may agree with only one of them.
  var seen = Set<(Size, Frozen<Identity>, Usage)>()
  matches.retain(found => seen.add((found.end, found.reading.identity, copy found.reading.usage)))
  @known[(class, at)] = matches
  matches
}

spec fn has_each_once(kept: [Frozen<Reading>], all: [Frozen<Reading>]) -> Bool {
  (every each in kept { all.has(each) })
    and (every each in all { kept.any(other => other.identity == each.identity) })
    and every at, each in kept {
      every earlier in kept[..at] { earlier.identity != each.identity }
    }
}

fn first_of_each(all: [Frozen<Reading>]) -> List<Frozen<Reading>> {
  claim has_each_once(result, all)

  var kept = List<Frozen<Reading>>(), seen = Set<Frozen<Identity>>()
  for each in all {
    invariant seen.keys() == kept.map(other => other.identity)

    if seen.add(each.identity) { kept.push(each) }
  }

  kept
}

// Two disputed words may differ only in a gap, as "big heap" and "bigheap" do. A phrase that gets
// one value through either has one reading, but two derivations, each with its own word's usage.
pub data Analysis {
  // Use these to show a phrase, or to ask whether it can be read. The smallest comes first.
  readings: List<Frozen<Reading>>,
  // Use these to ask what it means under a candidate, which may allow only one of the two.
  derivations: List<Frozen<Reading>>,
  unread: Text,  // The end of the phrase that no attempt got into, which often begins with a typo.
}

pub fn analyze(system: Grammar, phrase: Str) -> Analysis {
  claim has_each_once(result.readings, result.derivations)

  var reader = Reader { phrase: letters.key(unicode.trim(phrase)) }
  matches = reader.match_class(system, system.start, 0)
  var derivations =
    matches.filter(found => found.end == reader.phrase.size).map(found => found.reading)
  derivations.sort_with((a, b) => a.amount.is_below(b.amount))
  Analysis {
    readings: first_of_each(derivations),
    derivations,
    unread: unicode.nfc(reader.unread_words()),
  }
}

// Explains why a phrase has no readings.
pub fn Analysis.complaint(self, phrase: Str) -> Text {
  reason = if @unread.is_empty() {
    "it's incomplete, or the system doesn't combine those values"
  } else {
    "nothing fits at \"{@unread}\""
  }

  "can't read \"{phrase}\": {reason}"
}

fn Reader.unread_words(self) -> Str {
  stop = @after_gap(@furthest)
  if stop == @phrase.size { return "" }
  if @phrase[..stop].find_last(' ') is some(gap) { @phrase[gap + 1..] } else { @phrase }
}
