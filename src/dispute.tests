import ./accounts
import ./grammar_file
import ./samples

fn trials_of(system_name: Str, contents: Str) -> List<Trial> {
  document = accounts.parse("text", contents)
  system = grammar_file.parse(system_name, samples.system_text(system_name), document.lets)
  trials(system, document.read(system))
}

fn accepted(contents: Str, system_name: Str = "scores") -> List<Text> {
  trials_of(system_name, contents)
    .filter(trial => trial.is_accepted)
    .map(trial => trial.candidate.text())
}

const needs_120 = "[long]\nfour score\ntwo score\ntotal: a hundred\n"
const needs_100 = "[short]\nfour score\na score\ntotal: a hundred\n"
const needs_neither = "[either]\na hundred\na hundred\ntotal: two hundred\n"

expect accepted(needs_120) == ["hundred = 120"]
expect accepted(needs_neither) == ["hundred = 100", "hundred = 120"]
expect accepted(needs_neither + needs_100) == ["hundred = 100"]

test "one meaning has to serve every list, and every line of a list" {
  expect accepted(each(needs_120 + needs_100, needs_100 + needs_120)) == []
  expect accepted("[mixed]\na hundred\na hundred\ntotal: 220") == []
  expect accepted("[nested]\na thousand\na hundred\ntotal: 1120") == []
}

test "one wrong total rejects a value, wherever it is in a long text" {
  wrong = each(0..12)
  lists = List.filled_by(12, at => if at == wrong { needs_120 } else { needs_neither })
  expect accepted(lists.join("")) == ["hundred = 120"]
}

test "errors in two lists don't cancel, and a half isn't rounded away" {
  expect accepted("[a]\na hundred\ntotal: 121\n[b]\na hundred\ntotal: 119") == []
  expect accepted("[a]\na hundred and a half\ntotal: six score") == []
}

test "a value isn't accepted by adding up a subtotal that contradicts it" {
  expect accepted("[a]\na hundred\nsubtotal: 120\n20\ntotal: 240") == []
  expect accepted("[a]\na hundred\nsubtotal: 120\n20\ntotal: 120") == []
  expect accepted("[a]\na hundred\nsubtotal: 120\n20\ntotal: 140") == ["hundred = 120"]
}

test "a subtotal takes the reading that suits the total, if its entries allow either" {
  twofold = "two less than four score"
  text = "[a]\n{twofold}\nsubtotal: {twofold}\ntotal: {each(40, 78)}"
  expect accepted(text) == [""]
}

test "a deduction is subtracted, and may be all that a word is tested by" {
  expect accepted("[a]\n200\nless tithe: a hundred\ntotal: 80") == ["hundred = 120"]
  expect accepted("[a]\n200\nless tithe: a hundred\ntotal: {each(300, 320)}") == []
  expect accepted("[a]\n20\nless: a hundred\ntotal: {each(80, 100)}") == []
}

test "a word is tested through the units that are built on it" {
  expect accepted("let dozen = 12 or 13\n[a]\na gross\ntotal: 156") == ["dozen = 13"]
}

test "a unit may keep its value while the word that it could be built on changes" {
  text = "let thousand = 1000 or 10 hundred\n[a]\nfive hundred\n400\ntotal: a thousand"
  expect accepted(text) == ["hundred = 120, thousand = 1000"]
}

test "any reading of an entry or a total may be the one that's meant" {
  expect accepted("[a]\ntwo less than four score\n42\ntotal: a hundred") == ["hundred = 120"]
  expect accepted("[a]\nhalf hundred\n28\ntotal: two less than four score") == ["hundred = 100"]
}

test "two disputed words are tried in every combination" {
  text = "let dozen = 12 or 13\n[a]\na hundred\na dozen\ntotal: 133"
  expect trials_of("scores", text).size == 4
  expect accepted(text) == ["dozen = 13, hundred = 120"]
}

test "a candidate under which a phrase has no reading is rejected" {
  [short, long] =
    trials_of("scores", "[a]\na hundred and five score and ten\ntotal: 210") else panic("two")
  expect short.findings is [:unreadable(_, _)] and not short.is_accepted
  expect long.findings is [:off(_)]
}

test "whether figures are a plain number is decided for each candidate by itself" {
  // This system reads 110 as a hundred and ten, but only if a hundred is more than 100.
  system = grammar_file.parse(
    "long",
    """
      [unit]
      hundred = 100 or 120
      [rest]
      10..99
      [number]
      <unit> and <rest> = unit + rest
      1<rest> = hundred + rest if hundred > 100
      """,
  )
  (total, expected) =
    each(("hundred and 10", [true, true]), ("110.0", [true, false]), ("130.0", [false, true]))
  sums = accounts.parse("text", "[a]\n110\ntotal: {total}").read(system)
  expect trials(system, sums).map(trial => trial.is_accepted) == expected
}

expect accepted("let gross = 144 or 156\n{needs_120}") fails Mistake {
  place: "text:1",
  message: `no phrase in the text depends on "gross"`,
}

type Marks = Int where 1 <= it <= 3
type Shillings = Int where 1 <= it <= 9
type Payment { marks: Marks, shillings: Shillings }
type Roll { first: Payment, second: Payment, total: Payment }
type Rolls = List<Roll> where 1 <= it.size <= 2

fn Payment.phrase(self) -> Text { "{@marks} marks {@shillings}s" }
fn Payment.worth(self, mark: Int) -> Int { @marks * mark + @shillings }

fn check_rolls(rolls: Rolls) {
  var text = "let mark = 10 shillings or 11 shillings or 12 shillings\n"
  for roll in rolls {
    text.add(
      "[roll]\n{roll.first.phrase()}\n{roll.second.phrase()}\ntotal: {roll.total.phrase()}\n"
    )
  }

  fitting = [10, 11, 12].filter(mark => {
    rolls.all(roll => roll.first.worth(mark) + roll.second.worth(mark) == roll.total.worth(mark))
  })

  expect accepted(text, "sterling") == fitting.map(mark => "mark = {mark * 12}")
}

test "exactly the values that fit by plain arithmetic are accepted" (rolls: Rolls) {
  check_rolls(rolls)
}

test "a total that carries shillings into a mark tells the candidates apart" {
  first = Payment { marks: 1, shillings: 9 }
  second = Payment { marks: 1, shillings: each(1..10) }
  check_rolls([Roll { first, second, total: Payment { marks: 3, shillings: each(1..10) } }])
}
