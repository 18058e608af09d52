// Checks the report on a generated account against a model that tries every choice of readings. The
// model has its own arithmetic, and shares only the two files' text with the program.
import ./accounts
import ./dispute
import ./glossary { Glossary }
import ./grammar_file
import ./verdict

const system = """
  [figures]
  900..900
  [word]
  two = 2
  few = 1
  few = 2
  odd = 1
  odd = 3
  even = 0
  even = 2
  even = 4
  heap = 2 or 3
  [number]
  <word>
  <word> short = word - heap
  6/2 = 2
  <figures> = figures - 898 if heap < 3
  """

table Phrase  | text: Str {
  two         | "two"
  few         | "few"
  odd         | "odd"
  even        | "even"
  heap        | "heap"
  two_short   | "two short"
  even_short  | "even short"
  ratio       | "4/2"
  padded      | "03"
  spelled     | "6/2"
  conditional | "900"
}

fn Phrase.values(self, heap: Int) -> List<Int> {
  match self {
    :two => [2]
    :few => [1, 2]
    :odd => [1, 3]
    :even => [0, 2, 4]
    :heap => [heap]
    :two_short => if heap == 2 { [0] } else { [] }
    :even_short => if heap == 2 { [0, 2] } else { [1] }
    :ratio | :spelled => [2]
    :padded => [3]
    :conditional => if heap == 2 { [2] } else { [900] }
  }
}

// Whether it's a plain number that the report writes another way, or that the other heap can read.
fn Phrase.is_surprising(self, heap: Int) -> Bool {
  self is :ratio | :padded or (self is :conditional and heap == 3)
}

// What a scribe, whose heap is 2, means to write.
type Meant { phrase: Phrase, reading: u8 }
type Item { meant: Meant, is_deducted: Bool, carries: u8? }
type Items = List<Item> where it.size <= 2

// A plain number is added to the items, to make the sum come out but for the slip.
type SumPlan { items: Items, stated: Meant, slip: Slip? }
type Slip = Int where -2 <= it <= 2
type SumPlans = List<SumPlan> where it.size <= 2
type ListPlan { subtotals: SumPlans, total: SumPlan, has_total_first: Bool }
type ListPlans = List<ListPlan> where 1 <= it.size <= 3

fn Meant.value(self) -> Int {
  values = @phrase.values(2)
  values[Int(@reading) % values.size]
}

type Written { phrase: Phrase, line: Int }

type ModelSum {
  name: Text = "",
  plain: Int = 0,
  entries: List<(Int, Written)> = [],  // Each has its sign.
  counts: List<(Int, Size)> = [],      // The same, for the earlier sums that it counts.
  stated: Written = Written { phrase: :two, line: 0 },
  meant: Int = 0,
}

type Scribe { lines: List<Text>, sums: List<ModelSum> = [], uncarried: List<Size> = [] }

fn Scribe.write(edit self, label: Str, phrase: Phrase) -> Written {
  @lines.push("{label}: {phrase.text}")
  Written { phrase, line: @lines.size }
}

fn Scribe.write_entries(edit self, plan: SumPlan, subtotals: [Size]) -> ModelSum {
  var sum = ModelSum { counts: subtotals.map(at => (1, at)), meant: plan.stated.value() }
  sum.plain = sum.meant + (plan.slip else 0) - subtotals.sum(at => @sums[at].meant)
  for item in plan.items {
    (sign, label) = if item.is_deducted { (-1, "less") } else { (1, "item") }
    if item.carries is some(pick) and not @uncarried.is_empty() {
      at = @uncarried.remove(Int(pick) % @uncarried.size)
      @lines.push("{label}: [{@sums[at].name}]")
      sum.counts.push((sign, at))
      sum.plain -= sign * @sums[at].meant
    } else {
      sum.entries.push((sign, @write(label, item.meant.phrase)))
      sum.plain -= sign * item.meant.value()
    }
  }

  @lines.push("{if sum.plain < 0 { "less" } else { "item" }}: {sum.plain.abs()}")
  sum
}

fn Scribe.write_list(edit self, name: Str, plan: ListPlan) {
  @lines.push("[{name}]")
  early: Written? = if plan.has_total_first {
    @write("total", plan.total.stated.phrase)
  } else {
    none
  }

  var subtotals = List<Size>()
  for each in plan.subtotals {
    sum = @write_entries(each, [])
    stated = @write("subtotal", each.stated.phrase)
    subtotals.push(@sums.size)
    @sums.push(ModelSum { ..sum, name: "{name}, subtotal on line {stated.line}", stated })
  }

  sum = @write_entries(plan.total, subtotals)
  stated = early else @write("total", plan.total.stated.phrase)
  @uncarried.push(@sums.size)
  @sums.push(ModelSum { ..sum, name, stated })
}

// All that the sum can come to, if each earlier sum's stated amount has one of these values.
fn ModelSum.outcomes(self, heap: Int, stated: [List<Int>]) -> List<Int> {
  terms = @entries.map(((sign, entry)) => (sign, entry.phrase.values(heap)))
    + @counts.map(((sign, at)) => (sign, copy stated[at]))
  var found: List<Int> = [@plain]
  for (sign, values) in terms {
    found = found.flat_map(sum => values.map(value => sum + sign * value))
  }

  found
}

fn fits(sums: [ModelSum], heap: Int, chosen: [List<Int>]) -> Bool {
  sum = sums.get(chosen.size) else return true
  outcomes = sum.outcomes(heap, chosen)
  sum.stated.phrase.values(heap).any(value => {
    only: List<Int> = [value]
    outcomes.has(value) and fits(sums, heap, chosen + [only])
  })
}

fn Written.taking(self) -> Text { "    taking \"{@phrase.text}\" on line {@line} as " }

// The reading that the report says it took, or the phrase's only one.
fn Written.shown(self, heap: Int, report: [Text]) -> Int? {
  values = @phrase.values(heap)
  if values.size == 1 { return values[0] }
  line = try report.first_where(each => each.starts_with(@taking()))
  value = try line.trim_prefix(@taking()).to_int()
  if values.has(value) { value } else { none }
}

fn Written.choice(self, heap: Int, report: [Text]) -> List<Text> {
  if @phrase.is_surprising(heap) {
    return ["{@taking()}the plain number {@phrase.values(heap)[0]}"]
  }

  if @phrase.values(heap).size < 2 { return [] }
  ["{@taking()}{@shown(heap, report) else panic("no reading is shown for line {@line}")}"]
}

// The phrases that the sum counts or states and that have no reading, any of which may be reported.
fn ModelSum.unreadable(self, sums: [ModelSum], heap: Int) -> List<Written> {
  phrases = @counts.map(((_, at)) => sums[at].stated) + @entries.map(((_, entry)) => entry)
  (phrases + [@stated]).filter(each => each.phrase.values(heap).is_empty())
}

// Works out the whole paragraph again from the readings that it shows, and checks that they're
// best.
fn check_paragraph(sums: [ModelSum], heap: Int, report: [Text]) {
  var expected: List<Text> = [
    "heap = {heap}: {if fits(sums, heap, []) { "fits" } else { "doesn't fit" }}",
  ]
  var allowed = List<List<Int>>()
  for at, sum in sums {
    readings = sum.stated.phrase.values(heap)
    complaints = sum.unreadable(sums, heap).map(each => {
      "  {sum.name}: \"{each.phrase.text}\" on line {each.line} has no reading"
    })

    if not complaints.is_empty() {
      expected.push(complaints.first_where(line => report.has(line)) else complaints[0])
      is_counted = sums.any(other => {
        other.counts.any(count => count.1 == at) and other.unreadable(sums, heap).is_empty()
      })

      if is_counted { expected.append(sum.stated.choice(heap, report)) }
      allowed.push(readings)
      continue
    }

    outcomes = sum.outcomes(heap, allowed)
    least = readings.flat_map(value => outcomes.map(each => (each - value).abs())).min()
    allowed.push(readings.filter(value => outcomes.any(each => (each - value).abs() == least)))

    var added = sum.plain
    for (sign, entry) in sum.entries {
      added += sign * (entry.shown(heap, report) else panic("an entry's reading is shown"))
    }

    for (sign, earlier) in sum.counts {
      value = sums[earlier].stated.shown(heap, report) else panic("a counted reading is shown")
      expect allowed[earlier].has(value)
      added += sign * value
    }

    stated = sum.stated.shown(heap, report) else panic("a stated reading is shown")
    expect (added - stated).abs() == least
    expected.push(
      "  {sum.name}: adds up to {added}, " + match (added - stated).sign() {
        0 => "as stated"
        1 => "which is {added - stated} over the stated {stated}"
        else => "which is {stated - added} short of the stated {stated}"
      }
    )

    for (_, entry) in sum.entries { expected.append(entry.choice(heap, report)) }
    expected.append(sum.stated.choice(heap, report))
  }

  expect report == expected
}

// The phrases that `say` prefers. The system has none for any other number.
table phrase_for(amount: Int, heap: Int) -> Str? {
  0 | 2 => "two short"
  0 | 3 => "odd short"
  1 | _ => "few"
  2 | _ => "two"
  3 | _ => "odd"
  4 | _ => "even"
  _ | _ => none
}

// What --words should make of a line of the plain report.
fn with_phrases(line: Str, heap: Int) -> Text {
  (name, some(outcome)) = line.cut_text(": adds up to ") else return line
  pieces = outcome.words().map(word => {
    figures = word.trim_suffix(",")
    if figures.to_int() is some(amount) and phrase_for(amount, heap) is some(phrase) {
      word.replace(figures, "{figures} ({phrase})")
    } else {
      "{word}"
    }
  })

  "{name}: adds up to {pieces.join(" ")}"
}

// Returns whether the scribe's meaning was accepted.
fn check_account(plans: ListPlans) -> Bool {
  // The first list makes every text depend on the heap, and fits both of its meanings.
  var scribe = Scribe { lines: ["[Heap]", "heap", "total: heap"] }
  scribe.sums.push(ModelSum {
    name: "Heap",
    entries: [(1, Written { phrase: :heap, line: 2 })],
    stated: Written { phrase: :heap, line: 3 },
  })

  for at, plan in plans { scribe.write_list("List {at}", plan) }
  counting = grammar_file.parse("system", system)
  sums = accounts.parse("text", scribe.lines.join("\n")).read(counting)
  trials = dispute.trials(counting, sums)
  report = verdict.report(sums, trials)
  [short, long, last] =
    report.split_where(line => line.is_empty()) else panic("there are two heaps")
  check_paragraph(scribe.sums, 2, short)
  check_paragraph(scribe.sums, 3, long)
  expect verdict.report(sums, trials, Glossary(counting))
    == short.map(line => with_phrases(line, 2))
      + [""]
      + long.map(line => with_phrases(line, 3))
      + [""]
      + last
  report.has("Accepted: heap = 2")
}

test "an account's report is what trying every choice of readings gives" (plans: ListPlans) {
  _ = check_account(plans)
}

test "an account with no slip fits the scribe's meaning" (plans: ListPlans) {
  mended = plans.map(plan => ListPlan {
    ..plan,
    subtotals: plan.subtotals.map(each => SumPlan { ..each, slip: none }),
    total: SumPlan { ..plan.total, slip: none },
  })

  expect check_account(mended)
}

test "every phrase works as a subtotal whose list is carried and deducted" {
  (first, second) =
    (Meant { phrase: each(Phrase.all), reading: 1 }, Meant { phrase: :odd, reading: 0 })
  stated = Meant { phrase: each(Phrase.all), reading: 1 }
  own = Item { meant: first, is_deducted: false, carries: none }
  carried = Item { meant: second, is_deducted: true, carries: 0 }
  _ = check_account([
    ListPlan {
      subtotals: [SumPlan { items: [own], stated, slip: each(0, 1) }],
      total: SumPlan { items: [], stated: second, slip: each(0, -1) },
      has_total_first: false,
    },
    ListPlan {
      subtotals: [],
      total: SumPlan { items: [carried], stated: first, slip: each(0, 2) },
      has_total_first: true,
    },
  ])
}
