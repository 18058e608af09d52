// Compares the program with a model that lists every phrase of a small generated system. The model
// has its own arithmetic, and shares only the system's text with the program.
import ./accounts
import ./dispute
import ./drawing
import ./fraction { Fraction }
import ./glossary { Glossary }
import ./grammar { Grammar }
import ./grammar_file
import ./reader
import ./verdict
import ./writer

table Word | line: Str {
  one      | "one = 1"
  two      | "two = 2"
  heap     | "heap = 2 or 3"
  pair     | "pair | brace | two one = 2"
  twin     | "one = 1/2\none = 5"
  retyped  | "Two-One = 2\ntwo, one = 2\nONE = 1"
  accented | "én = 1\ne\u{301}n = 1"
  load     | "load | loads = 2 heap"
  stack    | "stack = 4 or 2 heap"
  figures  | "1..2"
  teens    | "11..12"
}

table Shape   | line: Str {
  include     | "<x:X>"
  small       | "<x:X> = x if x < heap"
  add         | "<x:X> <y:Y> = x + y"
  add_smaller | "<x:X> and <y:Y> = x + y if y < x"
  add_joined  | "<x:X>og<y:Y> = x + y"
  run_on      | "<x:X><y:Y> = 10 * x + y"
  multiply    | "<x:X> <y:Y> = x * y"
  subtract    | "<x:X> from <y:Y> = y - x"
  half_of     | "half <x:X> = x / 2"
  half_to     | "half <x:X> = x - 1/2"
  bundle      | "<x:X> heap <y:Y> = x * heap + y if y < heap"
}

// How a pattern is typed. `gap` takes the place of each space, with a + for no gap at all.
table Style | gap: Str {
  spaces    | " "
  hyphens   | "-"
  commas    | ", "
  joined    | "+"
  capitals  | " "
}

fn Style.cased(self, text: Str) -> Text {
  if self is :capitals { text.upper_ascii() } else { text }
}

// A rule, whose slots take either a word or the class just above.
type Line { shape: Shape, x_is_word: Bool = false, y_is_word: Bool = false, style: Style = :spaces }
type Lines = List<Line> where 1 <= it.size <= 2
type Words = List<Word> where 1 <= it.size <= 3
type System { words: Words = [:one, :two, :heap], middle: Lines, top: Lines }

fn class_text(name: Str, above: Str, lines: [Line]) -> Text {
  var text = "[{name}]\n"
  for line in lines {
    x = if line.x_is_word { "word" } else { above }
    y = if line.y_is_word { "word" } else { above }
    (spaced, formula) = line.shape.line.cut_text(" = ")
    pattern = line.style.cased(spaced.replace("X", x).replace("Y", y))
    text.add(pattern.replace(" ", line.style.gap).replace("+", ""))
    text.add(if formula is some(right) { " = {right}\n" } else { "\n" })
  }

  text
}

// The extra lines go at the end of their classes.
fn System.load(self, extra_middle: [Line] = [], extra_top: [Line] = []) -> Grammar {
  // Formulas name the heap even if it isn't a phrase.
  var text: Text = if @words.has(:heap) { "[word]\n" } else { "[unit]\n{Word.heap.line}\n[word]\n" }
  for word in Word.all.filter(each => @words.has(each)) { text.add("{word.line}\n") }
  text.add(class_text("middle", "word", @middle + extra_middle))
  text.add(class_text("number", "middle", @top + extra_top))
  grammar_file.parse("generated", text)
}

// One way to settle both of the words that have several meanings.
type Dialect { heap: F64, stack: F64 }

const dialects = [
  Dialect { heap: 2.0, stack: 4.0 },
  Dialect { heap: 3.0, stack: 4.0 },
  Dialect { heap: 3.0, stack: 6.0 },
]

// The words that a phrase depends on. Each case includes the ones before it.
type Dependence = nothing | heap | stack

fn Dialect.assumptions(self, dependence: Dependence) -> Text {
  match dependence {
    :nothing => ""
    :heap => "heap = {@heap}"
    :stack => "heap = {@heap}, stack = {@stack}"
  }
}

fn Dialect.is_named(self, candidate: Str) -> Bool {
  Dependence.all.any(dependence => @assumptions(dependence) == candidate)
}

type Utterance {
  marked: Text,  // Its text, with a + where parts are joined.
  value: F64,    // Floats are exact here, since every value is small and only ever halved.
  structure: Text,
  dependence: Dependence = :nothing,
  has_first_spellings: Bool = true,
}

fn Utterance.text(self) -> Text { @marked.replace("+", "") }

// The text in lower case, with one kind of gap and one way to type an accent.
fn plain(text: Str) -> Text {
  text.lower_ascii().replace(", ", ",").replace(",", " ").replace("-", " ").replace("e\u{301}", "é")
}

// Each joint may be typed with a gap or without one.
fn Utterance.typings(self) -> List<Text> {
  marked = plain(@marked)
  parts = marked.split('+').list()
  var typed: List<Text> = [parts[0]]
  for part in parts[1..] {
    typed = typed.flat_map(start => ["{start}{part}", "{start} {part}"])
  }

  typed
}

fn spelled(spellings: [Str], value: F64, dependence: Dependence = :nothing) -> List<Utterance> {
  spellings.map(text => Utterance {
    marked: text,
    value,
    structure: "{plain(text)}={value}",
    dependence,
    has_first_spellings: text == spellings[0],
  })
}

fn Word.utterances(self, dialect: Dialect) -> List<Utterance> {
  match self {
    :one => spelled(["one"], 1.0)
    :two => spelled(["two"], 2.0)
    :heap => spelled(["heap"], dialect.heap, :heap)
    :pair => spelled(["pair", "brace", "two one"], 2.0)
    :twin => spelled(["one"], 0.5) + spelled(["one"], 5.0)
    :retyped => spelled(["Two-One"], 2.0) + spelled(["two, one"], 2.0) + spelled(["ONE"], 1.0)
    :accented => spelled(["én"], 1.0) + spelled(["e\u{301}n"], 1.0)
    :load => spelled(["load", "loads"], 2.0 * dialect.heap, :heap)
    :stack => spelled(["stack"], dialect.stack, :stack)
    :figures => spelled(["1"], 1.0) + spelled(["2"], 2.0)
    :teens => spelled(["11"], 11.0) + spelled(["12"], 12.0)
  }
}

// A shape with one slot gets the same utterance as x and y.
fn combined(line: Line, x: Utterance, y: Utterance, heap: F64) -> Utterance? {
  Line { shape, style, .. } = line
  (marked, value, is_allowed) = match shape {
    :include => return x
    :small => ("{x.marked}", x.value, x.value < heap)
    :add => ([x.marked, y.marked].join(style.gap), x.value + y.value, true)
    :add_smaller => (
      [x.marked, style.cased("and"), y.marked].join(style.gap),
      x.value + y.value,
      y.value < x.value,
    )
    :add_joined => ("{x.marked}+{style.cased("og")}+{y.marked}", x.value + y.value, true)
    :run_on => ("{x.marked}+{y.marked}", 10.0 * x.value + y.value, true)
    :multiply => ([x.marked, y.marked].join(style.gap), x.value * y.value, true)
    :subtract =>
      ([x.marked, style.cased("from"), y.marked].join(style.gap), y.value - x.value, true)
    :half_of => ([style.cased("half"), x.marked].join(style.gap), x.value / 2.0, true)
    :half_to => ([style.cased("half"), x.marked].join(style.gap), x.value - 0.5, true)
    :bundle => (
      [x.marked, style.cased("heap"), y.marked].join(style.gap),
      x.value * heap + y.value,
      y.value < heap,
    )
  }

  if not is_allowed or value < 0.0 { return none }
  own: Dependence = if shape is :small | :bundle { :heap } else { :nothing }
  dependence = Dependence.all[max(Int(own), max(Int(x.dependence), Int(y.dependence)))]
  structure = if shape is :small {
    copy x.structure
  } else {
    "{shape.name}({x.identity()}, {y.identity()})"
  }

  has_first_spellings = x.has_first_spellings and y.has_first_spellings
  Utterance { marked, value, structure, dependence, has_first_spellings }
}

// Within a dialect, two utterances are one reading if this is the same.
fn Utterance.identity(self) -> Text { "{@structure}/{@dependence.name}" }

fn System.utterances(self, dialect: Dialect) -> List<Utterance> {
  words = Set.of(@words).keys().flat_map(word => word.utterances(dialect))
  var above = words
  for lines in [@middle, @top] {
    var made = List<Utterance>()
    for line in lines {
      xs = if line.x_is_word { words } else { above }
      ys = if line.y_is_word { words } else { above }
      for at, x in xs {
        seconds = if line.shape.line.contains("<y:") { ys[..] } else { xs[at..at + 1] }
        made.append(seconds.filter_map(y => combined(line, x, y, dialect.heap)))
      }
    }

    above = made
  }

  above
}

type ModelReading { utterance: Utterance, assumptions: Text }

// Every spelling of every phrase of the system, once for each of its readings.
fn System.readings(self) -> List<ModelReading> {
  var distinct = Map<(Text, Text, Text), ModelReading>()
  for dialect in dialects {
    for utterance in @utterances(dialect) {
      assumptions = dialect.assumptions(utterance.dependence)
      distinct[(utterance.marked, utterance.identity(), assumptions)] = ModelReading {
        utterance,
        assumptions,
      }
    }
  }

  distinct.values()
}

fn exact(value: F64) -> Fraction {
  fraction.parse(value.to_fixed(8)) else panic("it's a decimal")
}

// Returns all of the items, or `limit` of them that are evenly spread.
fn spread<T: Copy>(items: [T], limit: Size?) -> List<T> {
  count = min(limit else items.size, items.size)
  List.filled_by(count, at => items[at * items.size / count])
}

fn check_reader(generated: System, limit: Size? = none) {
  system = generated.load()
  model = generated.readings()
  by_letters = model.group_by(each => plain(each.utterance.text()).replace(" ", ""))
  var texts = Set.of(
    ["one", "one two", "two from one", "half heap", "one heap two", "one and two"].map(
      text => "{text}"
    )
  )
  for each in spread(model, limit) {
    joined = each.utterance.text()
    texts.extend([joined, each.utterance.marked.replace("+", " "), joined.replace(" ", "")])
  }

  for text in texts {
    typed = plain(text)
    alike = by_letters.get(typed.replace(" ", "")) else []
    var seen = Set<(Text, Text)>()
    expected = alike
      .filter(each => each.utterance.typings().has(typed))
      .filter(each => seen.add((each.utterance.identity(), each.assumptions)))
      .sorted_by(each => each.utterance.value)
    found = reader.analyze(system, text).readings
    expect found.map(each => each.amount) == expected.map(each => exact(each.utterance.value))
    expect found.map(each => "{each.amount}: {each.usage}").sorted()
      == expected.map(each => "{exact(each.utterance.value)}: {each.assumptions}").sorted()
  }
}

fn check_writer(generated: System, limit: Size? = none) {
  system = generated.load()
  model = generated.readings().map(each => each.utterance).filter(each => each.has_first_spellings)
  var values = model.map(each => each.value) + List.filled_by(20, quarters => F64(quarters) / 4.0)
  values.sort_by(value => value)
  values.dedup()
  for value in spread(values, limit) {
    expected = Set.of(model.filter(each => each.value == value).map(each => each.text()))
    all = writer.phrases(system, exact(value), 100_000).map(phrase => phrase.text)
    expect all.sorted() == expected.keys().sorted()

    // The shortlist doesn't lose a phrase that was asked for.
    for count in [1, 20] {
      expect writer.phrases(system, exact(value), count).size == min(expected.size, count)
    }
  }
}

test "the reader finds exactly the model's readings" (middle: Lines, top: Lines) {
  check_reader(System { middle, top })
}

test "the writer finds exactly the model's phrases" (middle: Lines, top: Lines) {
  check_writer(System { middle, top })
}

test "the reader agrees with the model on every kind of word" (generated: System) {
  check_reader(generated, limit: 50)
}

test "the writer agrees with the model on every kind of word" (generated: System) {
  check_writer(generated, limit: 30)
}

test "every kind of word works in every kind of rule" {
  generated = System {
    words: [:one, each(Word.all)],
    middle: [Line { shape: :include }],
    top: [Line { shape: :include }, Line { shape: each(Shape.all) }],
  }

  check_reader(generated)
  check_writer(generated)
}

test "a rule that's typed in two ways has the readings of one, and the phrases of both" {
  shape = each(Shape.all)
  lines: Lines = [Line { shape, style: each(Style.all) }, Line { shape, style: each(Style.all) }]
  generated = System { middle: lines, top: [Line { shape: :include }, Line { shape: :half_of }] }
  check_reader(generated)
  check_writer(generated)
}

test "figures that run together are cut in every way" {
  lines: Lines = [Line { shape: :include }, Line { shape: :run_on }]
  generated = System { words: [:figures, :teens], middle: lines, top: lines }
  check_reader(generated)
  check_writer(generated)
}

// A list, as positions among a system's readings.
type Picks = List<u16> where 1 <= it.size <= 3
type Plan { entries: Picks, total: u16 }
type Plans = List<Plan> where 1 <= it.size <= 4
type ModelList { entries: List<Text>, total: Text }

fn ModelList.text(self) -> Text { "[list]\n{@entries.join("\n")}\ntotal: {@total}" }

// Adds a plain number that balances the picked readings, or hardly any candidate would fit.
fn Plan.list(self, model: [ModelReading]) -> ModelList {
  picked = @entries.map(pick => model[Int(pick) % model.size].utterance)
  total = model[Int(@total) % model.size].utterance
  var sum = 0.0
  for each in picked { sum += each.value }
  entries = picked.map(each => each.text())
  if total.value < sum { return ModelList { entries, total: sum.to_fixed(8) } }
  ModelList { entries: entries + [(total.value - sum).to_fixed(8)], total: total.text() }
}

fn model_values(phrase: Str, spoken: [Utterance]) -> List<F64> {
  typed = plain(phrase)
  values = spoken.filter(each => each.typings().has(typed)).map(each => each.value)
  if values.is_empty() and phrase.to_float() is some(number) { [number] } else { values }
}

fn ModelList.comes_out(self, spoken: [Utterance]) -> Bool {
  var sums: List<F64> = [0.0]
  for entry in @entries {
    values = model_values(entry, spoken)
    sums = sums.flat_map(sum => values.map(value => sum + value))
  }

  model_values(@total, spoken).any(total => sums.any(sum => sum == total))
}

fn check_dispute(generated: System, plans: Plans) {
  model = generated.readings()
  if model.is_empty() { return }
  lists = plans.map(plan => plan.list(model))
  text = lists.map(list => list.text()).join("\n")
  system = generated.load()
  trials = dispute.trials(system, accounts.parse("text", text).read(system))
  var matched = Set<Text>()
  for dialect in dialects {
    own = trials.filter(trial => dialect.is_named(trial.candidate.text()))
    spoken = generated.utterances(dialect)
    expect own.map(trial => trial.is_accepted) == [lists.all(list => list.comes_out(spoken))]
    matched.add(own[0].candidate.text())
  }

  expect matched.size == trials.size
}

test "exactly the meanings that fit in the model are accepted" (generated: System, plans: Plans) {
  check_dispute(generated, plans)
}

test "each kind of rule and of disputed word is judged as in the model" {
  generated = System {
    words: [:figures, each(:heap, :load, :stack)],
    middle: [Line { shape: :include }],
    top: [Line { shape: each(Shape.all) }, Line { shape: :add }],
  }

  for pick in 0..12 {
    check_dispute(generated, [
      Plan { entries: [u16(pick), u16(3 * pick)], total: u16(7 * pick + 1) },
    ])
  }
}

// What test prints for the list, and what read and draw print for each of its phrases.
fn printed(system: Grammar, list: ModelList) -> List<Text> {
  sums = accounts.parse("text", list.text()).read(system)
  var lines = verdict.report(sums, dispute.trials(system, sums))
  for phrase in list.entries + [list.total] {
    readings = reader.analyze(system, phrase).readings
    lines.append(readings.map(each => drawing.summary(each)) + drawing.trees(readings))
  }

  lines
}

fn hyphenated(lines: Lines) -> List<Line> {
  lines.filter(line => line.style != :joined).map(line => Line { ..line, style: :hyphens })
}

test "hyphenated copies of rules change nothing that's printed" (generated: System, plan: Plan) {
  model = generated.readings()
  if model.is_empty() { return }
  list = plan.list(model)

  // The copies are reversed, so that a reading would move if it took its copy's place.
  copied =
    generated.load(hyphenated(generated.middle).reversed(), hyphenated(generated.top).reversed())
  expect printed(copied, list) == printed(generated.load(), list)
}

// Unlike a text's entry, a phrase is never taken as a plain number.
fn can_mean(phrase: Str, value: F64, spoken: [Utterance]) -> Bool {
  spoken.any(each => each.value == value and each.typings().has(plain(phrase)))
}

fn check_glossary(generated: System) {
  system = generated.load()
  var glossary = Glossary(system)
  var values = generated.readings().map(each => each.utterance.value)
  values.sort_by(value => value)
  values.dedup()

  // A text may depend on neither word, on the heap, or on both.
  open = system.words().filter(word => word.spellings[0].key[..] is "heap" | "stack")
  for candidate in List.filled_by(open.size + 1, n => grammar.usages(open[..n])).join([]) {
    // The dialects are in the order of the words' meanings, so this has the first of any others.
    dialect = dialects.first_where(each => each.is_named(candidate.text()))
      else panic("a candidate has a dialect")
    spoken = generated.utterances(dialect)
    for value in spread(values, 10) {
      phrase = glossary.phrase(exact(value), candidate)
      if phrase is some(text) {
        expect can_mean(text, value, spoken)
      } else {
        expect not spoken.any(each => each.has_first_spellings and each.value == value)
      }

      [said] = writer.phrases(system, exact(value), 1) else continue
      expect phrase == said.text or not can_mean(said.text, value, spoken)
    }
  }
}

test "--words finds a phrase that's right in each dialect, and say's if that is" (
  generated: System,
) {
  check_glossary(generated)
}

test "--words works with each kind of rule and of disputed word" {
  check_glossary(System {
    words: [:figures, each(:heap, :load, :stack)],
    middle: [Line { shape: :include }],
    top: [Line { shape: each(Shape.all) }, Line { shape: :add }],
  })
}

test "--words doesn't give figures as a phrase where the candidate breaks their condition" {
  lines: Lines = [Line { shape: :small }]
  check_glossary(System { words: [:figures], middle: lines, top: lines })
}
