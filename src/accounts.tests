import ./fraction
import ./grammar_file
import ./ledger { Entry }
import ./samples
import ./writer

fn describe(entry: Entry) -> Text {
  if entry.plain_number is some(number) { return number.text() }
  entry.possibilities.map(each => each.amount.text()).join(" or ")
}

fn describe_term(term: Term) -> Text {
  value = match term.origin {
    :own(entry) => describe(entry)
    :stated_by(sum) => "#{sum}"
  }

  if term.is_deducted { "-{value}" } else { value }
}

fn summary(contents: Str) -> Text { summary_in(samples.system("scores"), contents) }

fn summary_in(system: Grammar, contents: Str) -> Text {
  found = parse("f", contents).read(system) catch mistake {
    return "{mistake.place}: {mistake.message}"
  }

  found
    .map(
      each => "{each.title}: {each.terms.map(describe_term).join(" + ")} = {describe(each.stated)}"
    )
    .join("; ")
}

expect summary("[A]\nfolio 2: cod: a hundred\n2 1/2\nTotal : ten\n[B]\ntotal: 1\none")
  == "A: 100 or 120 + 2 1/2 = 10; B: 1 = 1"

expect summary("[A]\none\n{each("folio 2: total", "total: cod")}: two") == "A: 1 = 2"

expect summary("[A]\n{each("total cod", "subtotals", "page total: subtotal")}: one\ntotal: two")
  == `f:2: if this is a total, label it "total" in a list of its own, or else reword its label`

// Lists or lines that repeat all count.
expect summary("[A]\none\none\ntotal: two\n".repeat(3))
  == "A: 1 + 1 = 2; A: 1 + 1 = 2; A: 1 + 1 = 2"

expect parse("f", "let hundred = 112\n[A]").lets.map(line => line.text) == ["hundred = 112"]

expect summary("# nothing") == "f: there's no list to test"
expect summary("one\n[A]") == `f:1: expected "let WORD = VALUES" or a heading such as [Rents]`
expect summary("[A]\ntotal: none") == "f:1: [A] has nothing to add up"

expect summary(each("[A]\none", "[A]\none\ntotal: one\ntotal: two"))
  == `f:1: [A] needs exactly one line "total: PHRASE"`

expect summary("[A]\ntwo scone\ntotal: 40")
  == `f:2: can't read "two scone": nothing fits at "scone"`

test "no line that calls itself a total is added up" {
  before = each("", "sub", "Sub-", "grand ", "folio 2: ", "summa ", "\u{200f}")
  after = each("", "s", "is", " of cod", ": cod", ".")
  label = "{before}{each("total", "TOTAL")}{after}"
  text = "[A]\none\n{label}: one\ntotal: two"
  if before is "sub" | "Sub-" and after is "" | ": cod" {
    expect summary(text) == "A: 1 = 1; A: #0 = 2"
  } else {
    expect parse("f", text).read(samples.system("scores")) fails Mistake { .. }
  }
}

test "a colon inside a phrase doesn't end a label" {
  system = grammar_file.parse("sixties", "[f]\n0..59\n[number]\n<a:f>:<b:f> = a * 60 + b")
  expect summary_in(system, "[A]\n1:20\ntotal: 80") == "A: 80 = 80"
}

expect summary("[A]\nthe mill: 2:13:4\ntotal: 4")
  == `f:2: can't read "2:13:4": nothing fits at "2:13:4"`

test "a generated phrase means the same in a text, whatever its label and its punctuation" {
  words = each("1..2", "i = 1\nii = 2", "a:n = 1\ntwa: = 2")
  link = each(":", ": ", " : ", " ", ";")
  label = each("", "cod: ", "folio 2:3: cod : ")
  system = grammar_file.parse("s", "[w]\n{words}\n[number]\n<w>\n<a:w>{link}<b:w> = 2 * a + b")
  for number in 1..=6 {
    phrase = writer.phrases(system, fraction.whole(number), 1)[0].text
    found = summary_in(system, "[A]\n{label}{phrase}\ntotal: {phrase}")
    if phrase.contains(": ") {
      // Its first word could as well be a label.
      expect found.starts_with("f:2: can't tell where the label ends")
    } else {
      expect found == "A: {number} = {number}"
    }
  }
}

expect summary("[A]\ncod:two\nfolio 2:two\ntotal:4") == "A: 2 + 2 = 4"

test "a hyphen settles where a label ends" {
  system = grammar_file.parse("s", "[w]\ntwa: = 2\nhund = 100\n[number]\n<w>\n<w> hund = w * hund")
  expect summary_in(system, "[A]\ntwa: hund\ntotal: 200")
    == `f:2: can't tell where the label ends: is the phrase "twa: hund" or "hund"?`
  expect summary_in(system, "[A]\ntwa:-hund\ntotal: 200") == "A: 200 = 200"
}

expect summary("[A]\ncod: 20\u{2028}ling: 100\ntotal: 120") == "A: 20 + 100 = 120"

test "an entry is deducted if any of its labels begins with the word less" {
  label = each("less", "LESS tithe", "less-tithe", "Less, tithe", "- less tithe", "less: less")
  expect summary("[A]\n{each("", "folio 2: ")}{label}:{each("", " ", " cod: ")}two\ntotal: 1")
    == "A: -2 = 1"
}

expect summary("[A]\n{each("Lessingham", "lesser", "tithe less", "more or less")}: two\ntotal: 1")
  == "A: 2 = 1"

test "less in a phrase isn't a label, even before a colon" {
  link = each(" ", ":", ": ")
  system = grammar_file.parse("s", "[f]\n0..59\n[number]\nless <a:f>{link}<b:f> x = b - a")
  phrase = "less 1{link}20 x"
  expect summary_in(system, "[A]\n{phrase}\ncod: {phrase}\nless: {phrase}\ntotal: {phrase}")
    == "A: 19 + 19 + -19 = 19"
}

test "a line can't have two roles" {
  label = each("less: total", "total: less tithe", "subtotal: less", "sub-total: total")
  expect summary("[A]\none\n{label}: 1{each("", "\ntotal: 1")}")
    == "f:3: a line can have only one of the roles total, subtotal and less"
}

test "of a list's mistakes, those in its roles come first, and then each sum's in turn" {
  (lines, expected) = each(
    ("x\nless: total: 1", "f:3: a line can have only one"),
    ("x\ntotal: subtotal: y", "f:3: a line can have only one"),
    ("x\ntotal: two: [B]", "f:3: a total or a subtotal needs a phrase"),
    // Until the line is read, its "less" may be a label or part of its phrase.
    ("x\nless: total: y", `f:3: can't read "y"`),
    ("x\ntotal: [a: less: b]", "f:3: a total or a subtotal needs a phrase"),
    ("page total: 1\nless: subtotal: 1", "f:3: a line can have only one"),
    ("x\npage total: 1", "f:3: if this is a total"),
    ("x\nsubtotal: y", "f:1: [A] needs exactly one line"),
    ("total: y\nx", `f:3: can't read "x"`),
    ("total: z\n1\nsubtotal: y\nx", `f:4: can't read "y"`),
    ("subtotal: y\ntotal: 1", "f:2: this subtotal has no entries"),
    ("two: [B]\ntotal: 1", `f:2: the label "two" is a phrase`),
  )
  expect summary("[A]\n{lines}").starts_with(expected)
}

test "a role needs no space after its colon, even if phrases have colons" {
  system = grammar_file.parse("sixties", "[f]\n0..59\n[number]\n<a:f>:<b:f> = a * 60 + b")
  expect summary_in(system, "[A]\nfolio:less: 1:20\nfolio:total: 1") == "A: -80 = 1"
  expect summary_in(system, "[A]\n1\ntotal:1:20").starts_with(`f:3: can't read "total:1:20"`)
  expect summary_in(system, "[A]\n1\ntotal: 1\n[B]\n1:20:[A]\ntotal: 1")
    .starts_with(`f:5: the label "1:20" is a phrase`)
}

test "a subtotal counts the entries above it, wherever the total is" {
  label = each("subtotal", "Sub-total", "SUB TOTAL", "folio 1: subtotal", "subtotal: folio 1")
  var lines: List<Text> = ["1", "2", "{label}: 3", "less: 4", "{label}: 5", "6"]
  lines.insert(each(0..=6), "total: 7")
  expect summary("[A]\n8\ntotal: 9\n[B]\n{lines.join("\n")}")
    == "A: 8 = 9; B: 1 + 2 = 3; B: -4 = 5; B: #1 + #2 + 6 = 7"
}

expect summary(
  each("[A]\n1\nsubtotal: 1\nsubtotal: 1\ntotal: 1", "[A]\n\ntotal: 1\nsubtotal: 1\n1")
) == "f:4: this subtotal has no entries to add up"

expect summary("[A]\n1\nsubtotal: 1") == `f:1: [A] needs exactly one line "total: PHRASE"`
expect summary("[A]\n1\ngrand total: total: 1") == "A: 1 = 1"

test "a name stands for a list's total, whatever is in its brackets" {
  (heading, name) = each(
    ("Long Acre", " long-ACRE "),
    ("Én", "e\u{301}n"),
    ("Folio 1: total: cod", "folio-1: Total: cod"),
    ("less: subtotal: two", "less: subtotal: two"),
    ("Rents: [sic]", "Rents: [sic]"),
  )
  (label, sign) = each(("cod: ", ""), ("cod:", ""), ("f: [torn]: less: ", "-"))
  text = "[{heading}]\n1\nsubtotal: 2\ntotal: 3\n[B]\n{label}[{name}]\ntotal: 4"
  expect summary(text) == "{heading}: 1 = 2; {heading}: #0 = 3; B: {sign}#1 = 4"
}

expect summary("[a]b]\n1\ntotal: 1\n[B]\nx: [a]b]\ntotal: 1") == "a]b: 1 = 1; B: #0 = 1"

// A list isn't above itself, so it may share its heading with the one that it carries.
expect summary("[A]\n1\ntotal: 1\n[A]\nx: [A]\nsubtotal: 2\ntotal: 3\n[B]\n4\ntotal: 4")
  == "A: 1 = 1; A: #0 = 2; A: #1 = 3; B: 4 = 4"

test "mistakes in carrying" {
  (lines, expected) = each(
    ("x: [Ling]", "f:11: there's no list [Ling] above this one"),
    ("x: [Own]", "f:11: there's no list [Own] above this one"),
    ("x: [Below]", "f:11: there's no list [Below] above this one"),
    ("x: [LongAcre]", "f:11: there's no list [LongAcre] above this one"),
    ("x: [Cod]", "f:11: there's more than one list [Cod] above this one"),
    ("x: [Long Acre]\nless: [long-acre]", "f:12: [long-acre] is already carried on line 11"),
    ("total: [Cod]", "f:11: a total or a subtotal needs a phrase, so carry [Cod] as an entry"),
    (
      "1\nsubtotal: [Cod]",
      "f:12: a total or a subtotal needs a phrase, so carry [Cod] as an entry",
    ),
    ("x: [Long Acre] 2", `f:11: can't read "[Long Acre] 2": nothing fits at "[long acre] 2"`),
    (
      "total brought forward: [Long Acre]",
      `f:11: if this is a total, label it "total" in a list of its own, or else reword its label`,
    ),
  )
  above = ["Cod", "cod", "Long Acre"].map(name => "[{name}]\n1\ntotal: 1\n").join("")
  expect summary("{above}[Own]\n{lines}\ntotal: 1\n[Below]\n1\ntotal: 1") == expected
}

test "brackets that the system reads are a phrase" {
  system = grammar_file.parse("s", "[number]\n[ii] = 2")
  expect summary_in(system, "[A]\ncod: [ii]\ntotal: [ii]") == "A: 2 = 2"
}

// "2 short" has a reading under only one meaning of the heap.
const heaps = """
  [word]
  1..9999
  heap = 2 or 3
  [ii] = 2
  [number]
  <word>
  <word> short = word - heap
  """

// Only a system that's given a rule for sixties can read "1:20 m".
table Label   | typed: Str | is_phrase: Bool {
  name        | "the mill" | false
  year        | "1340"     | false
  half        | "1 1/2"    | false
  description | "heap 2"   | false
  unreadable  | "1 short"  | false
  word        | "HEAP"     | true
  conditional | "2 short"  | true
  bracketed   | "[ii]"     | true
  sixties     | "1:20 m"   | false
}

type Labels = List<Label> where it.size <= 3

// A line of each kind, with … in place of its other labels.
table Role | typed: Str     | list: Str {
  entry    | "…7"           | "B: 1 + 7 = 9"
  deducted | "less: …7"     | "B: 1 + -7 = 9"
  carried  | "…cod: [A]"    | "B: 1 + #0 = 9"
  subtotal | "…subtotal: 7" | "B: 1 = 7; B: #1 = 9"
  total    | "total: …9"    | "B: 1 = 9"
}

fn check_labels(chosen: [Label], role: Role, colon: Str, has_sixties: Bool) {
  rule = if has_sixties { "\n<a:word>:<b:word> m = 60 * a + b" } else { "" }
  line = role.typed.replace("…", chosen.map(label => "{label.typed}{colon}").join(""))
  total = if role is :total { "" } else { "total: 9" }
  text = "[A]\n1\ntotal: 1\n[B]\n1\nf: {line}\n{total}"
  found = summary_in(grammar_file.parse("s", heaps + rule), text)
  if chosen.first_where(each => each.is_phrase or (each is :sixties and has_sixties))
      is some(lost) {
    expect found.starts_with("f:6: the label \"{lost.typed}\" is a phrase")
  } else {
    expect found == "A: 1 = 1; {role.list}"
  }
}

test "a line is refused just when one of its labels is a phrase" (
  chosen: Labels,
  role: Role,
  has_sixties: Bool,
) {
  check_labels(chosen, role, each(": ", " :\u{a0}"), has_sixties)
}

test "every kind of label is checked on every kind of line" {
  check_labels([each(Label.all)], each(Role.all), ": ", each(false, true))
}

// The pieces of a label that aren't letters. The tick's second character is a combining mark.
table Filler | typed: Str {
  space      | " "
  hyphen     | "-"
  dash       | "–"
  number     | "1."
  verse      | "2:3"
  bullet     | "•"
  tick       | "✔\u{fe0f}"
  direction  | "\u{200f}"
  opening    | "["
  closing    | "]"
  aside      | "("
}

table LabelWord | typed: Str    | deducts: Bool {
  less          | "less"        | true
  capitals      | "LESS"        | true
  place         | "Lessingham"  | false
  unless        | "unless"      | false
  more          | "more"        | false
  accented      | "lesś"        | false
  combining     | "less\u{301}" | false
  greek         | "λ"           | false
  greek_ending  | "lessλ"       | false
}

type Fillers = List<Filler> where it.size <= 2
type LaterWords = List<(Filler, LabelWord)> where it.size <= 2

fn check_first_word(before: [Filler], first: LabelWord, later: [(Filler, LabelWord)], end: Filler) {
  label = before.map(each => "{each.typed}").join("")
    + first.typed
    + later.map(((gap, word)) => "{gap.typed}{word.typed}").join("")
    + end.typed
  expect summary("[A]\n{label}: two\ntotal: 1") == "A: {if first.deducts { -2 } else { 2 }} = 1"
}

test "only a label's first run of letters says whether it deducts" (
  before: Fillers,
  first: LabelWord,
  later: LaterWords,
  end: Filler,
) {
  check_first_word(before, first, later, end)
}

test "anything but a letter may stand on either side of a label's first word" {
  filler = each(Filler.all)
  check_first_word([filler], each(LabelWord.all), [(filler, :less)], filler)
}

// What may be inside a pair of brackets.
table Inside | typed: Str {
  word       | "torn"
  colon      | "folio 1: cod"
  tight      | "folio:cod"
  nested     | "rents [sic]"
  both       | "rents: [sic]"
  deep       | "[a: [b]]: c"
}

type Insides = List<Inside> where it.size <= 2

test "a line in brackets is a heading just when no colon is outside them" (
  others: Insides,
  name: Inside,
) {
  colon = each(": ", ":", " : ")
  line = (others + [name]).map(each => "[{each.typed}]").join(colon)
  found = summary(
    "[{name.typed}]\n1\ntotal: 1\n{if others.is_empty() { "" } else { "[B]" }}\n"
      + "{line}\n2\ntotal: 3"
  )
  list = if others.is_empty() { "{name.typed}: 2 = 3" } else { "B: #0 + 2 = 3" }
  expect found == "{name.typed}: 1 = 1; {list}"
}

// A stray closing bracket doesn't move a later colon into the brackets, or out of them.
expect summary("[A]\n1\ntotal: 1\n[B]\n[a]]: [A]\ntotal: 1") == "A: 1 = 1; B: #0 = 1"
expect summary("[a]] [b: c]\n1\ntotal: 1") == "a]] [b: c: 1 = 1"
