// Compares the reader and the writer with a model that lists every phrase of a small generated
// system. The model has its own arithmetic, and shares only the system's text with the program.
import ./fraction { Fraction }
import ./grammar_file
import ./reader
import ./writer

table Shape   | line: Str {
  include     | "<x:X>"
  add         | "<x:X> <y:Y> = x + y"
  add_smaller | "<x:X> and <y:Y> = x + y if y < x"
  multiply    | "<x:X> <y:Y> = x * y"
  subtract    | "<x:X> from <y:Y> = y - x"
  half_of     | "half <x:X> = x / 2"
  half_to     | "half <x:X> = x - 1/2"
  bundle      | "<x:X> heap <y:Y> = x * heap + y if y < heap"
}

// A rule, whose slots take either a word or the class just above.
type Line { shape: Shape, x_is_word: Bool, y_is_word: Bool }
type Lines = List<Line> where 1 <= it.size <= 2

// Floats are exact here, since every value is small and only ever halved.
type Utterance { text: Text, value: F64, structure: Text }

fn combined(shape: Shape, x: Utterance, y: Utterance, heap: F64) -> Utterance? {
  (text, value, is_allowed) = match shape {
    :include => return x
    :add => ("{x.text} {y.text}", x.value + y.value, true)
    :add_smaller => ("{x.text} and {y.text}", x.value + y.value, y.value < x.value)
    :multiply => ("{x.text} {y.text}", x.value * y.value, true)
    :subtract => ("{x.text} from {y.text}", y.value - x.value, true)
    :half_of => ("half {x.text}", x.value / 2.0, true)
    :half_to => ("half {x.text}", x.value - 0.5, true)
    :bundle => ("{x.text} heap {y.text}", x.value * heap + y.value, y.value < heap)
  }

  if not is_allowed or value < 0.0 { return none }
  unit = if shape is :bundle { "{heap}" } else { "" }
  Utterance { text, value, structure: "{shape.name}{unit}({x.structure}, {y.structure})" }
}

// Every phrase of the system, once for each of its readings.
fn every_utterance(classes: [Lines]) -> List<Utterance> {
  var by_structure = Map<Text, Utterance>()
  for heap in [2.0, 3.0] {
    words = [("one", 1.0), ("two", 2.0), ("heap", heap)].map(((text, value)) => Utterance {
      text,
      value,
      structure: "{text}{value}",
    })

    var above = words
    for lines in classes {
      var made = List<Utterance>()
      for line in lines {
        xs = if line.x_is_word { words } else { above }
        ys = if line.y_is_word { words } else { above }
        seconds = if line.shape.line.contains("<y:") { ys[..] } else { words[..1] }
        for x in xs {
          made.append(seconds.filter_map(y => combined(line.shape, x, y, heap)))
        }
      }

      above = made
    }

    for utterance in above { by_structure[utterance.structure] = utterance }
  }

  by_structure.values()
}

fn class_text(name: Str, above: Str, lines: Lines) -> Text {
  var text = "[{name}]\n"
  for line in lines {
    x = if line.x_is_word { "word" } else { above }
    y = if line.y_is_word { "word" } else { above }
    text.add("{line.shape.line.replace("X", x).replace("Y", y)}\n")
  }

  text
}

fn system_text(middle: Lines, top: Lines) -> Text {
  words = "[word]\none = 1\ntwo = 2\nheap = 2 or 3\n"
  words + class_text("middle", "word", middle) + class_text("number", "middle", top)
}

fn exact(value: F64) -> Fraction {
  fraction.parse(value.to_fixed(8)) else panic("it's a decimal")
}

test "the reader finds exactly the model's readings" (middle: Lines, top: Lines) {
  system = grammar_file.parse("generated", system_text(middle, top))
  model = every_utterance([middle, top])
  others: List<Text> = [
    "one", "one two", "two from one", "half heap", "one heap two", "one and two",
  ]
  for text in Set.of(model.map(each => each.text) + others) {
    expected = model.filter(each => each.text == text).sorted_by(each => each.value)
    expect reader.analyze(system, text).readings.map(found => found.amount)
      == expected.map(each => exact(each.value))
  }
}

test "the writer finds exactly the model's phrases" (middle: Lines, top: Lines) {
  system = grammar_file.parse("generated", system_text(middle, top))
  model = every_utterance([middle, top])
  var values = model.map(each => each.value) + List.filled_by(20, quarters => F64(quarters) / 4.0)
  values.sort_by(value => value)
  values.dedup()
  for value in values {
    expected = Set.of(model.filter(each => each.value == value).map(each => each.text))
    all = writer.phrases(system, exact(value), 100_000).map(phrase => phrase.text)
    expect all.sorted() == expected.keys().sorted()

    // The shortlist doesn't lose a number's last phrase.
    expect writer.phrases(system, exact(value), 1).size == min(expected.size, 1)
  }
}
