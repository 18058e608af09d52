// Shows readings, as a line of arithmetic or as a tree.
import ./formula { Formula }
import ./reading { Reading }
import ./writer { Phrase }

// The whole phrase as one formula over the values of its words.
fn arithmetic(node: Reading) -> Formula {
  if node.parts.is_empty() { return :number(node.amount) }
  units = node.units.map(unit => Formula.number(unit.amount))
  node.formula.substitute(node.parts.map(part => arithmetic(part)) + units)
}

// Returns a line such as "240 = 2 × 120, where hundred = 120".
pub fn summary(root: Reading) -> Text {
  formula = arithmetic(root)
  working = if formula is :number(_) { "" } else { " = {formula.show([])}" }
  "{root.amount}{working}{root.usage.clause()}"
}

fn label(node: Reading) -> Text {
  labels = node.parts.map(part => part.amount.text()) + node.units.map(unit => unit.text)
  var terms: List<Text> = [node.text, node.formula.show(labels), node.amount.text()]
  terms.dedup()
  terms.join(" = ")
}

fn add_branches(edit lines: List<Text>, node: Reading, indent: Str) {
  claim (old lines).is_prefix_of(lines)

  children = node.parts + node.units
  for index, child in children {
    (branch, trunk) = if index == children.size - 1 { ("└─ ", "   ") } else { ("├─ ", "│  ") }
    lines.push("{indent}{branch}{label(child)}")
    add_branches(edit lines, child, indent + trunk)
  }
}

fn caption(readings: [Frozen<Reading>], index: Size) -> Text {
  "Reading {index + 1} of {readings.size}{readings[index].usage.clause()}"
}

// Draws each reading, down to its words and the units that they're built on.
pub fn trees(readings: [Frozen<Reading>]) -> List<Text> {
  claim every index, root in readings {
    result.has(caption(readings, index)) and result.has(label(root))
  }

  var lines = List<Text>()
  for index, root in readings {
    invariant every done in 0..index {
      lines.has(caption(readings, done)) and lines.has(label(readings[done]))
    }

    if index > 0 { lines.push("") }
    lines.push(caption(readings, index))
    lines.push(label(root))
    add_branches(edit lines, root, "")
  }

  lines
}

fn reads_as(root: Reading) -> Text { "  reads as {summary(root)}" }

// An ambiguous phrase is followed by all of its readings.
fn with_readings(phrase: Phrase) -> List<Text> {
  claim result.first() == phrase.text
  claim if phrase.readings.size > 1 { result[1..] == phrase.readings.map(root => reads_as(root)) }

  if phrase.readings.size == 1 { return [phrase.text] }
  [phrase.text] + phrase.readings.map(root => reads_as(root))
}

// Lists generated phrases.
pub fn phrases(found: [Phrase]) -> List<Text> {
  claim every phrase in found {
    every line in with_readings(phrase) { result.has(line) }
  }

  found.flat_map(phrase => with_readings(phrase))
}

// Shows a reading, and below it the phrases that another system has for its value.
pub fn conversion(root: Reading, found: [Phrase]) -> List<Text> {
  claim result.first() == summary(root) and result.size == 1 + phrases(found).size
  claim every at, line in phrases(found) { result[at + 1].ends_with(line) }

  [summary(root)] + phrases(found).map(line => "  {line}")
}
