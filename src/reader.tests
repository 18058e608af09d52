import ./drawing
import ./grammar_file
import ./samples

fn values(system: Grammar, phrase: Str) -> Text {
  analyze(system, phrase).readings.map(found => found.amount.text()).sorted().join(", ")
}

test "scores, dozens, halves and subtraction" {
  (phrase, expected) = each(
    ("Four-score, and  seven ", "87"),
    ("three dozen", "36"),
    ("half third score", "50"),
    ("a great gross and two dozen and a half", "1752 1/2"),
    ("two less than four twenties", "40, 78"),
    ("two less than a score", "18"),
  )
  expect values(samples.system("scores"), phrase) == expected
}

test "a word keeps its meaning throughout a phrase, even inside a larger unit" {
  expect values(samples.system("scores"), "a thousand and two hundred") == "1200, 1440"
}

test "a condition can rule out a meaning" {
  expect values(samples.system("scores"), "a hundred and five score and ten") == "230"
}

test "a phrase with no reading shows where reading stopped" {
  (phrase, unread) = each(
    ("four scone and ten", "scone and ten"),
    ("fourty", "fourty"),
    ("four score and", "and"),
    ("a dozen and thirteen", ""),
    ("-four", " four"),
    ("", ""),
  )
  expect analyze(samples.system("scores"), phrase)
    == Analysis { readings: [], derivations: [], unread }
}

const toy = """
  [d]
  én = 1
  to = 2
  [again]
  <d>
  [pair]
  <d>
  <again>
  <a:d>og<b:d> = a + b
  <a:d> fra <b:d> = b - a
  [number]
  <pair>
  <a:pair>og<b:pair> = a + b
  """

test "joined parts may be typed apart, but separate words may not be joined" {
  system = grammar_file.parse("toy", toy)
  expect values(system, each("énogto", "E\u{301}N og-to")) == "3"
  expect values(system, each("énfrato", "t o")) == ""
}

test "readings differ by their structure, and not by the classes that lead to them" {
  system = grammar_file.parse("toy", toy)
  expect values(system, "to") == "2"
  expect values(system, "toogtoogto") == "6, 6"
}

test "no part of a phrase is below zero" {
  system = grammar_file.parse("toy", toy)
  expect values(system, "to fra to") == "0"
  expect values(system, each("to fra én", "to fra énogto")) == ""
}

test "figures count units" {
  system = samples.system("sterling")
  expect values(system, each("1 mark", "13s 4d", "13 shillings, 4 pence", "160 d")) == "160"
  expect values(system, "2 li 1d ob") == "481 1/2"
  expect values(system, each("0d", "04d", "1000000d", "-4d", "1,200d")) == ""
}

test "a rule with one slot is a reading of its own if it adds a word or changes the value" {
  system =
    grammar_file.parse("f", "[d]\ntwo = 2\n[number]\n<d>\n<d> = 20 * d\na <d> = d\na<d> = d * 1")
  expect values(system, "two") == "2, 40"
  expect analyze(system, "a two").readings.map(found => found.text) == ["a two", "a two"]
}

test "a rule applies only if all of its conditions hold" {
  system = grammar_file.parse("f", "[d]\n1..5\n[number]\n<d> = d if d > 1 and d != 3 and d < 5")
  expect ["1", "2", "3", "4", "5"].map(phrase => values(system, phrase)) == ["", "2", "", "4", ""]
}

test "meanings are listed in the system's order, whatever their order in the phrase" {
  system = grammar_file.parse("f", "[w]\na = 1 or 2\nb = 10 or 20\n[number]\n<x:w> <y:w> = x + y")
  expect analyze(system, each("a b", "b a")).readings[0].usage.text() == "a = 1, b = 10"
}

fn summaries(system: Str, phrase: Str) -> List<Text> {
  analyze(grammar_file.parse("f", system), phrase).readings.map(found => drawing.summary(found))
}

test "a disputed word that's typed in two ways has each meaning once" {
  again = each("lång hundred", "Lång-Hundred", "la\u{30a}ng, hundred")
  words = "[w]\nlång hundred | {again} = {each("100 or 120", "120 or 100")}\n"
  expect summaries(words + "[number]\nhalf <w> = w / 2", "half lång hundred")
    == ["50 = 100 × 1/2, where lång hundred = 100", "60 = 120 × 1/2, where lång hundred = 120"]
}

test "units that differ only in a gap give one reading" {
  units = "[u]\nfourscore = 80\nfour score = 80\n"
  expect summaries(units + "[number]\nheap = 2 fourscore\nheap = 2 four score", "heap") == ["160"]
}

test "readings of one value stay apart if a word, a grouping, a formula or a meaning differs" {
  words = "[u]\nscore = 20\ntwenty = 20\nscóre = 20\nheap = 3 or 1\n"
    + "whim = 1 or 2\nfancy = 1 or 2\n[d]\ntwo = 2\n"
  lines = each(
    "<d> fold = d * score\n<d>-fold = d * twenty",
    "<d> fold = d * score\n<d>-fold = d * scóre",
    "<d> fold = d * 20\ntwo-fold = 2 * 20",
    "<d> fold = d * 20\ntwo-fold = two * 20",
    "<d> fold = d * 20\n<d>-fold = 20 * d",
    "two fold = 40\nTwo-fold = 2 * 20",
    "two fold = 40\nTwo-fold = 40 * whim",
    "<d> fold = d * 20\n<d>-fold = d * 20 if d < heap",
    "two fold = 40 * whim\ntwo-fold = 40 * fancy",
  )
  found = summaries("{words}[number]\n{lines}", "two fold")
  expect found.count(line => line.starts_with("40")) == 2
}
