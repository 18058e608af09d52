import ./reader

// Lists the senses of the last word in a [number] class that has these lines.
fn last_senses(lines: Str) -> List<Text> {
  parsed = parse("f", "[number]\n{lines}")
  some(:word(word)) = parsed.classes[0].forms.last() else panic("the last line is a word")
  word.senses.map(sense => "{sense.amount} ({sense.usage})")
}

fn complaint(contents: Str, text_lets: [Line] = []) -> Text {
  _ = parse("f", contents, text_lets) catch mistake { return "{mistake.place}: {mistake.message}" }
  "accepted"
}

expect last_senses("dozen | dozens = 12\ngross = 12 dozens\ngreat gross = 12 gross") == ["1728 ()"]
expect last_senses("score = 20\nhundred = 100 or 5 score") == ["100 (hundred = 100)"]

expect last_senses("sept = 7\ndix = 10\ndix-sept = 17\ntas = 2 dix-sept") == ["34 ()"]

expect complaint("[number]\nsix = 6\nninety = 90\nhundred = ninety-six")
  == `f:4: "ninety-six" isn't a word that's defined earlier. To subtract, put spaces around "-"`

test "a unit follows the meaning of the word that it's built on" {
  units = "hundred = 100 or 120\nthousand = 10 hundred"
  expect last_senses(units) == ["1000 (hundred = 100)", "1200 (hundred = 120)"]
  expect last_senses("{units}\nload = thousand + hundred")
    == ["1100 (hundred = 100)", "1320 (hundred = 120)"]
}

test "a value that repeats is kept under each meaning of the words that it's built on" {
  expect last_senses("hundred = 100 or 120\nthousand = 1000 or 10 hundred") == [
    "1000 (hundred = 100, thousand = 1000)",
    "1000 (hundred = 120, thousand = 1000)",
    "1200 (hundred = 120, thousand = 1200)",
  ]
  expect last_senses("a = 1 or 2\nb = 1 or 2\nc = a + b")
    == ["2 (a = 1, b = 1)", "3 (a = 1, b = 2)", "3 (a = 2, b = 1)", "4 (a = 2, b = 2)"]
}

test "a name means the same in a formula as in a phrase, however its gaps are written" {
  spelling = "quatre{each(" ", "-")}vingt{each(" ", "-")}dix"
  name = "Quatre{each(" ", "-", "‐")}vingt{each(" ", "-", "‐")}dix"
  (line, expected) = each(
    ("tas <x:w> = x + {name}", 190),
    ("tas <x:w> = x-{name}", 10),
    ("tas <x:w> = 2 {name}-x", 80),
    ("tas <x:w> = x + {name}-1", 189),
    ("tas <x:w> = x if {name} = 90", 100),
    ("tas <dix:w> = dix + {name}", 190),
    ("tas <{spelling}:w> = {name}", 100),
  )
  words = "quatre = 4\ndix = 10\nvingt = 20\nquatre-vingt = 80\n{spelling} = 90\ncent = 100"
  system = parse("f", "[w]\n{words}\n[number]\n{line}")
  expect reader.analyze(system, "tas cent").readings.map(found => found.amount)
    == [fraction.whole(expected)]
}

test "mistakes in headings" {
  expect complaint("") == "f: there's no [number] class for whole phrases"
  expect complaint("one = 1") == "f:1: expected a heading such as [digit]"
  expect complaint("[number]") == "f:1: [number] is empty"
  expect complaint("[a]\none = 1\n[A]\ntwo = 2") == "f:3: [a] is defined twice"
}

test "mistakes in words" {
  (lines, expected) = each(
    ("one", "f:2: expected WORD = VALUE"),
    ("9..1", "f:2: the range is empty"),
    ("one | = 1", "f:2: a spelling is missing"),
    ("-teen = 10", `f:2: "-teen" can't begin or end with a hyphen or a comma`),
    ("\u{301}a = 1", "f:2: a spelling can't begin with a combining mark"),
    ("one\u{200f} = 1", "f:2: a spelling can't have the invisible character U+200F"),
    ("one = 1 +", "f:2: expected a number or a name at the end"),
    ("one = 1 if 1 < 2", `f:2: only a line with slots takes "if"`),
    ("debt = 1 - 2", `f:2: "debt" would be -1, which is below zero`),
    ("gross = 12 gross", `f:2: "gross" isn't a slot or a word that's defined earlier`),
    ("a = 1\na = 2\nb = a", `f:4: "a" is defined more than once, so a formula can't name it`),
  )
  expect complaint("[number]\n{lines}") == expected
}

test "a spelling can't be defined twice if either line has \"or\"" {
  (first, second) = each(("100 or 120", "100 or 120"), ("100", "1 or 1"), ("100 or 120", "120"))
  again = each("lång hundred", "Lång-Hundred", "la\u{30a}ng, hundred")
  between = each("one = 1", "[other]")
  words =
    "{each("", "c | ")}lång hundred = {first}\n{between}\n{each("", "d | ")}{again} = {second}"
  expect complaint("[number]\n{words}")
    == "f:4: \"{again}\" is also defined on line 2, but a word with \"or\" can have only one line. "
      + `Put any second spellings on that line, after "|"`
}

expect complaint("[number]\na = 1\na = 2\na = 3 or 4").starts_with("f:4: ")

test "a shared spelling is reported before a mistake in its formula, and before a let's" {
  (lines, let_line, expected) = each(
    ("a = 1\na = 2 or", "b = 1", `f:3: "a" is also defined on line 2`),
    ("a = 1 or\na = 2", "a = 3", `f:3: "a" is also defined on line 2`),
    ("a = 1\na = 2\nb =", "a = 3", "f:4: expected a number"),
    ("a | b = 1\na = 2\nb = 3", "b = 4", `let: the system defines "b" more than once`),
    (
      "c | b | a = 1\na = 2\nb = 3",
      "c = 4",
      `let: "c" can't be disputed, since the system defines "b"`,
    ),
  )
  expect complaint("[number]\n{lines}", [Line { place: "let", number: 1, text: let_line }])
    .starts_with(expected)
}

test "a spelling may come twice on one line, or on two that have no \"or\"" {
  lines = each(
    "long hundred | long-hundred = 100 or 120",
    "third = 3\nthird = 1/3",
    "score = 20\none or two = 2 score\none or two = 3 score",
    "heap = 2 or 3\nload = 2 heap\nLoad = 3 heap",
    "longhundred = 100 or 120\nlong hundred = 100 or 120",
  )
  expect complaint("[number]\n{lines}") == "accepted"
}

test "mistakes in rules" {
  (line, expected) = each(
    ("<number> more = number + 1", "there's no class [number] above this one"),
    ("<d score = d", `a slot has no closing ">"`),
    ("<d> <d> = d", `two slots are called "d", so name one as in <other:class>`),
    ("<d> score", "expected PATTERN = FORMULA"),
    ("<d> a | <d> b = d", `give each pattern its own line, without "|"`),
    ("<d> score = d or 2", `only a word takes "or"`),
    ("<d> score = 20", `the formula leaves out the slot "d"`),
    ("<d> score = d * score", `"score" isn't a slot or a word that's defined earlier`),
    ("<d>- = d", `"<d>-" can't begin or end with a hyphen or a comma`),
  )
  expect complaint("[d]\none = 1\n[number]\n{line}") == "f:4: {expected}"
}

table Name     | typed: Str     | letters: Str {
  heap         | "heap"         | "heap"
  load         | "load"         | "load"
  long_hundred | "long hundred" | "long hundred"
  retyped      | "Long-Hundred" | "long hundred"
  joined       | "longhundred"  | "longhundred"
}

type Names = List<Name> where 1 <= it.size <= 2
type WordLine { names: Names, has_or: Bool }
type WordLines = List<WordLine> where 1 <= it.size <= 3

fn WordLine.has(self, name: Name) -> Bool { @names.any(own => own.letters == name.letters) }

test "each spelling of a disputed word has one value under each candidate" (
  lines: WordLines,
  is_override: Bool,
) {
  var text = "[number]\n"
  for at, line in lines {
    values = if line.has_or { "{at} or {10 + at}" } else { "{at}" }
    text.add("{line.names.map(name => name.typed).join(" | ")} = {values}\n")
  }

  named = each(Name.all)
  if not lines.any(line => line.has(named)) { return }
  lets: List<Line> = [Line { place: "let", number: 1, text: "{named.typed} = 20 or 21" }]
  (in_text, overrides) = if is_override { (lets[..0], lets[..]) } else { (lets[..], lets[..0]) }
  disputed = lines.filter(line => line.has_or or line.has(named)).flat_map(line => line.names)
  system = parse("f", text, in_text, overrides) catch _ {
    expect disputed.any(name => lines.count(line => line.has(name)) > 1)
    return
  }

  for name in disputed {
    readings = reader.analyze(system, name.typed).derivations
    for candidate in grammar.usages(system.words()) {
      expect readings.count(found => candidate.settles(found.usage)) == 1
    }
  }
}

// Only a text has labels, so a colon doesn't keep a system's line from being a heading.
expect complaint("[a]: [b]\none = 1\n[number]\ntwo = 2") == "accepted"
