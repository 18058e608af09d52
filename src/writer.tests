import printf
import ./grammar_file
import ./samples

fn texts(system: Grammar, number: Str, count: Count = 1) -> List<Text> {
  value = fraction.parse(number) else panic("the test gives a number")
  phrases(system, value, count).map(phrase => phrase.text)
}

test "scores, dozens, halves and subtraction" {
  system = samples.system("scores")
  expect texts(system, "87") == ["four score and seven"]
  expect texts(system, "36") == ["three dozen"]
  expect texts(system, "50") == ["half third score"]
  expect texts(system, "7 1/2") == ["seven and a half"]
  expect texts(system, "78", count: 500).has("two less than four score")
  expect texts(system, each("1/3", "1000000")) == []
}

const toy = """
  [d]
  one = 1
  two = 2
  six = 6
  [unit]
  hundred = 100 or 120
  score = 20
  [number]
  <unit>
  <d> times <unit> = d * unit
  <d> <unit> = d * unit
  """

test "earlier lines are preferred, unless their phrase could be misread" {
  expect texts(grammar_file.parse("toy", toy), "120", count: 9)
    == ["six times score", "six score", "hundred", "one times hundred", "one hundred"]
}

test "an ambiguous phrase is given if there's no other" {
  [phrase] = phrases(grammar_file.parse("toy", toy), fraction.whole(240), 1) else panic("no phrase")
  expect phrase.text == "two times hundred"
  expect phrase.misreadings().map(found => found.amount.text()) == ["200"]
}

test "each sample has a clear phrase for every number up to 250" {
  set_time_limit(120s)
  system = samples.system(each("scores", "english", "danish", "latin", "sterling"))
  for number in 1..=250 {
    [text] = texts(system, "{number}") else panic("a number has no phrase")
    readings = reader.analyze(system, text).readings
    expect readings.size > 0 and readings.all(found => found.amount == fraction.whole(number))
  }
}

expect texts(samples.system("sterling"), "1000.75") == ["4 li 3s 4d ob qa"]

test "a rule is used under every combination of its units' meanings" {
  system = grammar_file.parse(
    "f",
    """
      [unit]
      a = 0 or 1 or 2 or 3
      b = 0 or 4 or 8 or 12
      c = 0 or 16 or 32 or 48
      [d]
      one = 1
      [lots]
      <d> lot = d * (a + b + c)
      [number]
      <lots>
      """,
  )
  numbers = List.filled_by(64, number => fraction.whole(number))
  for number in numbers {
    [phrase] = phrases(system, number, 1) else panic("a number has no phrase")
    expect phrase.readings.map(found => found.amount) == numbers
  }

  expect texts(system, "64") == []
}

// Ones and twos that may be bracketed in any way, so that many structures share each phrase.
fn bracketed(depth: Int) -> Grammar {
  var text = "[c0]\none = 1\ntwo = 2\n"
  for level in 0..depth {
    text.add("[c{level + 1}]\n<c{level}>\n<a:c{level}> <b:c{level}> = a + b\n")
  }

  grammar_file.parse("bracketed", "{text}[number]\n<c{depth}>")
}

expect texts(bracketed(4), "6", count: 10).size == 10

test "as many phrases are given as were asked for, if there are that many" {
  system = bracketed(each(3, 4))
  number = "{each(5..9)}"
  all = texts(system, number, count: 100_000)
  for count in [1, 10, 19, 20, 21, 30, 40] {
    expect Set.of(texts(system, number, count)).size == min(count, all.size)
  }
}

// Terms of a digit and a power of the base, from the largest down, as in Chinese.
fn descending(base: Int, places: Int) -> Grammar {
  var text = "[digit]\n1..{base - 1}\n[unit]\n"
  for power in 1..=7 { text.add("u{power} = {base.pow(power)}\n") }
  text.add("[c1]\n<digit>\n<digit> <unit> = digit * unit\n")
  for level in 1..places {
    text.add("[c{level + 1}]\n<c{level}>\n<a:c1> <b:c{level}> = a + b if b < a\n")
  }

  grammar_file.parse("descending", "{text}[number]\n<c{places}>")
}

test "a system of digits and units doesn't hang on a five-figure number" {
  expect texts(descending(10, 5), "51984") == ["5 u4 1 u3 9 u2 8 u1 4"]
}

type Base = Int where 2 <= it <= 20

test "a system of digits and units has a phrase for each number, in any base" (
  base: Base,
  pick: u32,
) {
  number = base.pow(5) - 1 - Int(pick) % (base.pow(5) - 1)
  expect texts(descending(base, 5), "{number}").size == 1
}

// Weights that each have three meanings, and that may be followed by odd pounds.
fn weights(count: Int) -> Grammar {
  var text = "[count]\n1..99\n[unit]\n"
  for n in 1..=count { text.add("u{n} = {100 * n} or {112 * n} or {120 * n}\n") }
  text.add("[number]\n<count>\n<count> <unit> and <odd:count> = count * unit + odd")
  grammar_file.parse("weights", text)
}

test "a dozen disputed units don't make say hang" {
  expect texts(weights(12), "113", count: 3).sorted() == ["1 u1 and 1", "1 u1 and 13"]
}

test "among forty disputed units, each phrase for a number is found" (number: u16) {
  var expected = Set<Text>()
  if 1 <= number <= 99 { expected.add("{number}") }
  for n in 1..=40 {
    for unit in [100 * n, 112 * n, 120 * n] {
      (count, odd) = (Int(number) / unit, Int(number) % unit)
      if 1 <= count <= 99 and 1 <= odd <= 99 { expected.add("{count} u{n} and {odd}") }
    }
  }

  expect Set.of(texts(weights(40), "{number}", count: 1000)) == expected
}

test "a word that's used twice in a phrase has the same meaning both times" {
  system = grammar_file.parse("f", "[u]\nhundred = 100 or 120\n[number]\n<a:u> <b:u> = a + b")
  expect texts(system, each("200", "240")) == ["hundred hundred"]
  expect texts(system, "220") == []
}

test "figures are written only for the whole numbers in their range" {
  system = grammar_file.parse("f", "[number]\n2..4")
  expect ["1", "2", "2 1/2", "4", "5"].flat_map(number => texts(system, number)) == ["2", "4"]
}

test "figures that run together still read back" {
  system = grammar_file.parse("joined", "[f]\n0..99\n[number]\n<a:f><b:f> = a * 60 + b if b < 60")
  expect texts(system, "71") == ["111"]
  expect texts(system, "0") == ["00"]
}

// Pieces of spelling that case, accents or gaps could make awkward to join.
table Fragment | text: Str {
  plain        | "e"
  accented     | "É"
  mark         | "\u{323}"
  sharp_s      | "ß"
  sigma        | "ς"
  hangul       | "한"
  space        | " "
  hyphen       | "-"
  figure       | "0"
  tab          | "\t"
  direction    | "\u{200f}"
}

type Fragments = List<Fragment> where it.size <= 3

fn spelled(fragments: Fragments) -> Text { fragments.map(fragment => fragment.text).join("") }

test "a phrase reads back however its parts are spelled" (word: Fragments, link: Fragments) {
  contents = "[w]\n{spelled(word)} = 1\n[number]\n<a:w>{spelled(link)}<b:w> = a + b"
  system = grammar_file.parse("odd", contents) catch _ { return }
  [text] = texts(system, "2") else panic("2 has one phrase")
  printed = printf.replace_control_chars(text)
  expect reader.analyze(system, printed).readings.any(found => found.amount == fraction.whole(2))
}

test "a damaged system is refused, or else still works" (position: u16, new_byte: u8?) {
  var bytes = samples.system_text("sterling").into_bytes()
  index = Int(position) % bytes.size
  if new_byte is some(byte) { bytes[index] = byte } else { _ = bytes.remove(index) }
  system = grammar_file.parse("damaged", bytes.utf8_lossy()) catch _ { return }
  for text in texts(system, "253") {
    expect reader.analyze(system, text).readings.any(found => found.amount == fraction.whole(253))
  }
}
