// Compares the program with a model that lists every phrase of a small generated system. The model
// has its own arithmetic, and shares only the system's text with the program.
import ./accounts
import ./dispute
import ./fraction { Fraction }
import ./grammar { Grammar }
import ./grammar_file
import ./reader
import ./writer

table Word | line: Str {
  one      | "one = 1"
  two      | "two = 2"
  heap     | "heap = 2 or 3"
  pair     | "pair | brace | two one = 2"
  twin     | "one = 1/2\none = 5"
  load     | "load | loads = 2 heap"
  stack    | "stack = 4 or 2 heap"
  figures  | "1..2"
  teens    | "11..12"
}

table Shape   | line: Str {
  include     | "<x:X>"
  small       | "<x:X> = x if x < heap"
  add         | "<x:X> <y:Y> = x + y"
  add_smaller | "<x:X> and <y:Y> = x + y if y < x"
  add_joined  | "<x:X>og<y:Y> = x + y"
  run_on      | "<x:X><y:Y> = 10 * x + y"
  multiply    | "<x:X> <y:Y> = x * y"
  subtract    | "<x:X> from <y:Y> = y - x"
  half_of     | "half <x:X> = x / 2"
  half_to     | "half <x:X> = x - 1/2"
  bundle      | "<x:X> heap <y:Y> = x * heap + y if y < heap"
}

// A rule, whose slots take either a word or the class just above.
type Line { shape: Shape, x_is_word: Bool = false, y_is_word: Bool = false }
type Lines = List<Line> where 1 <= it.size <= 2
type Words = List<Word> where 1 <= it.size <= 3
type System { words: Words = [:one, :two, :heap], middle: Lines, top: Lines }

fn class_text(name: Str, above: Str, lines: Lines) -> Text {
  var text = "[{name}]\n"
  for line in lines {
    x = if line.x_is_word { "word" } else { above }
    y = if line.y_is_word { "word" } else { above }
    text.add("{line.shape.line.replace("X", x).replace("Y", y)}\n")
  }

  text
}

fn System.load(self) -> Grammar {
  // Formulas name the heap even if it isn't a phrase.
  var text: Text = if @words.has(:heap) { "[word]\n" } else { "[unit]\n{Word.heap.line}\n[word]\n" }
  for word in Word.all.filter(each => @words.has(each)) { text.add("{word.line}\n") }
  text.add(class_text("middle", "word", @middle) + class_text("number", "middle", @top))
  grammar_file.parse("generated", text)
}

// One way to settle both of the words that have several meanings.
type Dialect { heap: F64, stack: F64 }

const dialects = [
  Dialect { heap: 2.0, stack: 4.0 },
  Dialect { heap: 3.0, stack: 4.0 },
  Dialect { heap: 3.0, stack: 6.0 },
]

// The words that a phrase depends on. Each case includes the ones before it.
type Dependence = nothing | heap | stack

fn Dialect.assumptions(self, dependence: Dependence) -> Text {
  match dependence {
    :nothing => ""
    :heap => "heap = {@heap}"
    :stack => "heap = {@heap}, stack = {@stack}"
  }
}

type Utterance {
  marked: Text,  // Its text, with a + where parts are joined.
  value: F64,    // Floats are exact here, since every value is small and only ever halved.
  structure: Text,
  dependence: Dependence = :nothing,
  has_first_spellings: Bool = true,
}

fn Utterance.text(self) -> Text { @marked.replace("+", "") }

// Each joint may be typed with a gap or without one.
fn Utterance.typings(self) -> List<Text> {
  parts = @marked.split('+').list()
  var typed: List<Text> = [parts[0]]
  for part in parts[1..] {
    typed = typed.flat_map(start => ["{start}{part}", "{start} {part}"])
  }

  typed
}

fn spelled(spellings: [Str], value: F64, dependence: Dependence = :nothing) -> List<Utterance> {
  spellings.map(text => Utterance {
    marked: text,
    value,
    structure: "{text}={value}",
    dependence,
    has_first_spellings: text == spellings[0],
  })
}

fn Word.utterances(self, dialect: Dialect) -> List<Utterance> {
  match self {
    :one => spelled(["one"], 1.0)
    :two => spelled(["two"], 2.0)
    :heap => spelled(["heap"], dialect.heap, :heap)
    :pair => spelled(["pair", "brace", "two one"], 2.0)
    :twin => spelled(["one"], 0.5) + spelled(["one"], 5.0)
    :load => spelled(["load", "loads"], 2.0 * dialect.heap, :heap)
    :stack => spelled(["stack"], dialect.stack, :stack)
    :figures => spelled(["1"], 1.0) + spelled(["2"], 2.0)
    :teens => spelled(["11"], 11.0) + spelled(["12"], 12.0)
  }
}

// A shape with one slot gets the same utterance as x and y.
fn combined(shape: Shape, x: Utterance, y: Utterance, heap: F64) -> Utterance? {
  (marked, value, is_allowed) = match shape {
    :include => return x
    :small => ("{x.marked}", x.value, x.value < heap)
    :add => ("{x.marked} {y.marked}", x.value + y.value, true)
    :add_smaller => ("{x.marked} and {y.marked}", x.value + y.value, y.value < x.value)
    :add_joined => ("{x.marked}+og+{y.marked}", x.value + y.value, true)
    :run_on => ("{x.marked}+{y.marked}", 10.0 * x.value + y.value, true)
    :multiply => ("{x.marked} {y.marked}", x.value * y.value, true)
    :subtract => ("{x.marked} from {y.marked}", y.value - x.value, true)
    :half_of => ("half {x.marked}", x.value / 2.0, true)
    :half_to => ("half {x.marked}", x.value - 0.5, true)
    :bundle => ("{x.marked} heap {y.marked}", x.value * heap + y.value, y.value < heap)
  }

  if not is_allowed or value < 0.0 { return none }
  own: Dependence = if shape is :small | :bundle { :heap } else { :nothing }
  dependence = Dependence.all[max(Int(own), max(Int(x.dependence), Int(y.dependence)))]
  structure = if shape is :small {
    copy x.structure
  } else {
    "{shape.name}({x.identity()}, {y.identity()})"
  }

  has_first_spellings = x.has_first_spellings and y.has_first_spellings
  Utterance { marked, value, structure, dependence, has_first_spellings }
}

// Within a dialect, two utterances are one reading if this is the same.
fn Utterance.identity(self) -> Text { "{@structure}/{@dependence.name}" }

fn System.utterances(self, dialect: Dialect) -> List<Utterance> {
  words = Set.of(@words).keys().flat_map(word => word.utterances(dialect))
  var above = words
  for lines in [@middle, @top] {
    var made = List<Utterance>()
    for line in lines {
      xs = if line.x_is_word { words } else { above }
      ys = if line.y_is_word { words } else { above }
      for at, x in xs {
        seconds = if line.shape.line.contains("<y:") { ys[..] } else { xs[at..at + 1] }
        made.append(seconds.filter_map(y => combined(line.shape, x, y, dialect.heap)))
      }
    }

    above = made
  }

  above
}

type ModelReading { utterance: Utterance, assumptions: Text }

// Every phrase of the system, once for each of its readings.
fn System.readings(self) -> List<ModelReading> {
  var distinct = Map<(Text, Text), ModelReading>()
  for dialect in dialects {
    for utterance in @utterances(dialect) {
      assumptions = dialect.assumptions(utterance.dependence)
      distinct[(utterance.identity(), assumptions)] = ModelReading { utterance, assumptions }
    }
  }

  distinct.values()
}

fn exact(value: F64) -> Fraction {
  fraction.parse(value.to_fixed(8)) else panic("it's a decimal")
}

// Returns all of the items, or `limit` of them that are evenly spread.
fn spread<T: Copy>(items: [T], limit: Size?) -> List<T> {
  count = min(limit else items.size, items.size)
  List.filled_by(count, at => items[at * items.size / count])
}

fn check_reader(generated: System, limit: Size? = none) {
  system = generated.load()
  model = generated.readings()
  by_letters = model.group_by(each => each.utterance.text().replace(" ", ""))
  var texts = Set.of(
    ["one", "one two", "two from one", "half heap", "one heap two", "one and two"].map(
      text => "{text}"
    )
  )
  for each in spread(model, limit) {
    joined = each.utterance.text()
    texts.extend([joined, each.utterance.marked.replace("+", " "), joined.replace(" ", "")])
  }

  for text in texts {
    alike = by_letters.get(text.replace(" ", "")) else []
    expected = alike
      .filter(each => each.utterance.typings().has(text))
      .sorted_by(each => each.utterance.value)
    found = reader.analyze(system, text).readings
    expect found.map(each => each.amount) == expected.map(each => exact(each.utterance.value))
    expect found.map(each => "{each.amount}: {each.usage}").sorted()
      == expected.map(each => "{exact(each.utterance.value)}: {each.assumptions}").sorted()
  }
}

fn check_writer(generated: System, limit: Size? = none) {
  system = generated.load()
  model = generated.readings().map(each => each.utterance).filter(each => each.has_first_spellings)
  var values = model.map(each => each.value) + List.filled_by(20, quarters => F64(quarters) / 4.0)
  values.sort_by(value => value)
  values.dedup()
  for value in spread(values, limit) {
    expected = Set.of(model.filter(each => each.value == value).map(each => each.text()))
    all = writer.phrases(system, exact(value), 100_000).map(phrase => phrase.text)
    expect all.sorted() == expected.keys().sorted()

    // The shortlist doesn't lose a phrase that was asked for.
    for count in [1, 20] {
      expect writer.phrases(system, exact(value), count).size == min(expected.size, count)
    }
  }
}

test "the reader finds exactly the model's readings" (middle: Lines, top: Lines) {
  check_reader(System { middle, top })
}

test "the writer finds exactly the model's phrases" (middle: Lines, top: Lines) {
  check_writer(System { middle, top })
}

test "the reader agrees with the model on every kind of word" (generated: System) {
  check_reader(generated, limit: 50)
}

test "the writer agrees with the model on every kind of word" (generated: System) {
  check_writer(generated, limit: 30)
}

test "every kind of word works in every kind of rule" {
  generated = System {
    words: [:one, each(Word.all)],
    middle: [Line { shape: :include }],
    top: [Line { shape: :include }, Line { shape: each(Shape.all) }],
  }

  check_reader(generated)
  check_writer(generated)
}

test "figures that run together are cut in every way" {
  lines: Lines = [Line { shape: :include }, Line { shape: :run_on }]
  generated = System { words: [:figures, :teens], middle: lines, top: lines }
  check_reader(generated)
  check_writer(generated)
}

// A list, as positions among a system's readings.
type Picks = List<u16> where 1 <= it.size <= 3
type Plan { entries: Picks, total: u16 }
type Plans = List<Plan> where 1 <= it.size <= 4
type ModelList { entries: List<Text>, total: Text }

// Adds a plain number that balances the picked readings, or hardly any candidate would fit.
fn Plan.list(self, model: [ModelReading]) -> ModelList {
  picked = @entries.map(pick => model[Int(pick) % model.size].utterance)
  total = model[Int(@total) % model.size].utterance
  var sum = 0.0
  for each in picked { sum += each.value }
  entries = picked.map(each => each.text())
  if total.value < sum { return ModelList { entries, total: sum.to_fixed(8) } }
  ModelList { entries: entries + [(total.value - sum).to_fixed(8)], total: total.text() }
}

fn model_values(phrase: Str, spoken: [Utterance]) -> List<F64> {
  values = spoken.filter(each => each.typings().has(phrase)).map(each => each.value)
  if values.is_empty() and phrase.to_float() is some(number) { [number] } else { values }
}

fn ModelList.comes_out(self, spoken: [Utterance]) -> Bool {
  var sums: List<F64> = [0.0]
  for entry in @entries {
    values = model_values(entry, spoken)
    sums = sums.flat_map(sum => values.map(value => sum + value))
  }

  model_values(@total, spoken).any(total => sums.any(sum => sum == total))
}

fn check_dispute(generated: System, plans: Plans) {
  model = generated.readings()
  if model.is_empty() { return }
  lists = plans.map(plan => plan.list(model))
  text = lists.map(list => "[list]\n{list.entries.join("\n")}\ntotal: {list.total}").join("\n")
  system = generated.load()
  trials = dispute.trials(system, accounts.parse("text", text).read(system))
  var matched = Set<Text>()
  for dialect in dialects {
    names = Dependence.all.map(dependence => dialect.assumptions(dependence))
    own = trials.filter(trial => names.has(trial.candidate.text()))
    spoken = generated.utterances(dialect)
    expect own.map(trial => trial.is_accepted) == [lists.all(list => list.comes_out(spoken))]
    matched.add(own[0].candidate.text())
  }

  expect matched.size == trials.size
}

test "exactly the meanings that fit in the model are accepted" (generated: System, plans: Plans) {
  check_dispute(generated, plans)
}

test "each kind of rule and of disputed word is judged as in the model" {
  generated = System {
    words: [:figures, each(:heap, :load, :stack)],
    middle: [Line { shape: :include }],
    top: [Line { shape: each(Shape.all) }, Line { shape: :add }],
  }

  for pick in 0..12 {
    check_dispute(generated, [
      Plan { entries: [u16(pick), u16(3 * pick)], total: u16(7 * pick + 1) },
    ])
  }
}
