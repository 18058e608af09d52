// Shows readings, as a line of arithmetic or as a tree.
import ./formula { Formula }
import ./reading { Reading }
import ./writer { Phrase }

// The whole phrase as one formula over the values of its words.
fn arithmetic(node: Reading) -> Formula {
  if node.parts.is_empty() { return :number(node.amount) }
  units = node.units.map(unit => Formula.number(unit.amount))
  node.formula.substitute(node.parts.map(part => arithmetic(part)) + units)
}

// Returns a line such as "240 = 2 × 120, where hundred = 120".
pub fn summary(root: Reading) -> Text {
  formula = arithmetic(root)
  working = if formula is :number(_) { "" } else { " = {formula.show([])}" }
  "{root.amount}{working}{root.usage.clause()}"
}

fn label(node: Reading) -> Text {
  labels = node.parts.map(part => part.amount.text()) + node.units.map(unit => unit.text)
  var terms: List<Text> = [node.text, node.formula.show(labels), node.amount.text()]
  terms.dedup()
  terms.join(" = ")
}

fn add_branches(edit lines: List<Text>, node: Reading, indent: Str) {
  children = node.parts + node.units
  for index, child in children {
    (branch, trunk) = if index == children.size - 1 { ("└─ ", "   ") } else { ("├─ ", "│  ") }
    lines.push("{indent}{branch}{label(child)}")
    add_branches(edit lines, child, indent + trunk)
  }
}

// Draws each reading, down to its words and the units that they're built on.
pub fn trees(readings: [Frozen<Reading>]) -> List<Text> {
  var lines = List<Text>()
  for index, root in readings {
    if index > 0 { lines.push("") }
    lines.push("Reading {index + 1} of {readings.size}{root.usage.clause()}")
    lines.push(label(root))
    add_branches(edit lines, root, "")
  }

  lines
}

// Lists generated phrases. An ambiguous one is followed by all of its readings.
pub fn phrases(found: [Phrase]) -> List<Text> {
  var lines = List<Text>()
  for phrase in found {
    lines.push(phrase.text)
    if phrase.readings.size == 1 { continue }
    for root in phrase.readings { lines.push("  reads as {summary(root)}") }
  }

  lines
}
