// What the two kinds of input file share: lines, comments, headings and errors.
import unicode

// Something wrong in what the user supplied.
pub data Mistake { place: Text, message: Text }

pub data Line { place: Text, number: Int, text: Text }

// Besides LF and CR LF, a file may have old Mac line ends, or those that a word processor pastes.
fn split_lines(contents: Str) -> List<Str> {
  contents.lines().flat_map(
    line => unicode.split_where(
      line,
      letter => letter is '\r' | '\u{b}' | '\u{c}' | '\u{85}' | '\u{2028}' | '\u{2029}',
    )
  )
}

fn without_comment(line: Str) -> Str { unicode.trim(line.cut('#').0) }

// Returns the lines that say something, without their comments.
pub fn lines(file_name: Str, contents: Str) -> List<Line> {
  claim result.map(line => line.text[..])
    == split_lines(contents).map(line => without_comment(line)).filter(text => not text.is_empty())

  var kept = List<Line>()
  for index, line in split_lines(contents) {
    text = without_comment(line)
    number = index + 1
    if not text.is_empty() {
      kept.push(Line { place: "{file_name}:{number}", number, text })
    }
  }

  kept
}

pub fn Line.mistake(self, message: Str) -> Mistake { Mistake { place: @place, message } }

pub type FileKind = system | text

fn has_colon_outside_brackets(text: Str) -> Bool {
  var depth = 0
  for byte in text.bytes {
    if byte == ':' and depth == 0 { return true }
    if byte == '[' { depth += 1 }
    if byte == ']' and depth > 0 { depth -= 1 }
  }

  false
}

// The name in a line such as `[digit]`. In a text, "[less]: [Costs]" is an entry with a label.
fn Line.heading(self, kind: FileKind) -> Str? {
  name = try (try @text.strip_prefix("[")).strip_suffix("]")
  if kind is :text and has_colon_outside_brackets(@text) { none } else { unicode.trim(name) }
}

pub data Section { name: Text, heading: Line, lines: List<Line> = [] }
pub data Outline { preamble: List<Line> = [], sections: List<Section> = [] }

pub spec fn has_no_heading(run: [Line], kind: FileKind) -> Bool {
  every line in run { line.heading(kind) is none }
}

spec fn joined(sections: [Section]) -> [Line] {
  sections.flat_map(section => [section.heading] + section.lines)
}

proof fn joined_ends_with_last(sections: [Section]) {
  require sections.size > 0

  spec last = sections.size - 1
  claim joined(sections)
    == joined(sections[..last]) + [sections[last].heading] + sections[last].lines
}

// Whether the sections are these lines in order, cut before each heading and nowhere else.
pub spec fn are_cut_from(sections: [Section], all: [Line], kind: FileKind) -> Bool {
  joined(sections) == all and every section in sections {
    section.heading.heading(kind) is not none and has_no_heading(section.lines, kind)
  }
}

// Groups a file's lines under their headings.
pub fn outline(file_name: Str, contents: Str, kind: FileKind) -> Outline {
  spec supplied = lines(file_name, contents)
  claim result.preamble.is_prefix_of(supplied)
  claim has_no_heading(result.preamble, kind)
  claim are_cut_from(result.sections, supplied[result.preamble.size..], kind)

  var found = Outline {}
  all = lines(file_name, contents)
  for at, line in all {
    invariant are_cut_from(found.sections, all[found.preamble.size..at], kind)

    spec before = found.sections
    if line.heading(kind) is some(name) {
      found.sections.push(Section { name, heading: line })
    } else if edit found.sections.last() is some(section) {
      section.lines.push(line)
    } else {
      found.preamble.push(line)
    }

    // Once there's a section, each line goes at the end of the last one.
    prove found.sections.is_empty() or joined(found.sections) == joined(before) + [line] by {
      if not found.sections.is_empty() { joined_ends_with_last(found.sections) }
    }
  }

  found
}

test "comments, blank lines and a byte-order mark are skipped" {
  found = lines("f", "\u{feff}[ digit ]\r\n\r\n# all\n one = 1  # first")
  expect found.map(line => "{line.place} {line.text}") == ["f:1 [ digit ]", "f:4 one = 1"]
  expect found[0].heading(:system) == "digit" and found[1].heading(:system) is none
}

test "every kind of line break ends a line and its comment, and counts once" {
  breaks = ["\n", "\r\n", "\r", "\u{b}", "\u{c}", "\u{85}", "\u{2028}", "\u{2029}"]
  found = lines("f", "one # first{each(breaks)}two{each(breaks)}three")
  expect found.map(line => "{line.place} {line.text}") == ["f:1 one", "f:2 two", "f:3 three"]
}
