// These tests run the real main on a simulated machine.
import server/scenarios { CommandResult, run_command, write_file }
import ./samples

const sterling = samples.system_text("sterling")

fn on_machine(scene: fn()) { scenarios.run(main, autostart: false, () => scene()) }

// The machine starts with these files from systems/ and texts/.
fn with_samples(names: [Str], scene: fn()) {
  on_machine(() => {
    for name in names { write_file(name, samples.file(name)) }
    scene()
  })
}

fn prints(lines: Str) -> CommandResult { CommandResult { stdout: "{lines}\n" } }

fn complains(exit_code: u8, message: Str) -> CommandResult {
  CommandResult { exit_code, stderr: "workbook: {message}\n" }
}

test "read lists every reading, with its working" with scenarios {
  with_samples(["scores.txt"], () => {
    expect run_command("read scores.txt nine") == prints("9")
    expect run_command("read scores.txt two less than four twenties")
      == prints("40 = (4 - 2) × 20\n78 = 4 × 20 - 2")
    expect run_command("read scores.txt 'half third hundred'") == prints("""
      250 = (3 - 1/2) × 100, where hundred = 100
      300 = (3 - 1/2) × 120, where hundred = 120
      """)
  })
}

test "draw shows the parts, and the units inside them" with scenarios {
  with_samples(["scores.txt"], () => {
    expect run_command("draw scores.txt a thousand and one") == prints("""
      Reading 1 of 2, where hundred = 100
      a thousand and one = 1000 + 1 = 1001
      ├─ thousand = 10 × hundred = 1000
      │  └─ hundred = 5 × score = 100
      │     └─ score = 20
      └─ one = 1

      Reading 2 of 2, where hundred = 120
      a thousand and one = 1200 + 1 = 1201
      ├─ thousand = 10 × hundred = 1200
      │  └─ hundred = 6 × score = 120
      │     └─ score = 20
      └─ one = 1
      """)
  })
}

test "draw keeps the gaps that were typed between joined parts" with scenarios {
  with_samples(["danish.txt"], () => {
    expect run_command("draw danish.txt halvtred-sinds-tyve") == prints("""
      Reading 1 of 1
      halvtred sinds tyve = 2 1/2 × 20 = 50
      ├─ halvtred = 3 - 1/2 = 2 1/2
      │  └─ tred = 3
      └─ tyve = 20
      """)
  })
}

test "a phrase with no reading exits with 1, and bad input with 2" with scenarios {
  with_samples(["scores.txt"], () => {
    expect run_command("read scores.txt four scone")
      == complains(1, `can't read "four scone": nothing fits at "scone"`)
    expect run_command("read x one") == complains(2, `"x": no such file or folder`)
    write_file("bad", "[number]\none")
    expect run_command("read bad one") == complains(2, "bad:2: expected WORD = VALUE")
    expect run_command("read scores.txt").exit_code == 2
  })
}

test "say builds phrases, and shows all the readings of an ambiguous one" with scenarios {
  with_samples(["danish.txt", "english.txt", "latin.txt"], () => {
    expect run_command("say latin.txt 78 -n 2") == prints("duodeoctoginta\nseptuaginta octo")
    expect run_command("say danish.txt 2 1/2") == prints("halvtredje")
    expect run_command("say danish.txt 1152")
      == prints("et tusind et hundrede og tooghalvtredsindstyve")
    expect run_command("say english.txt 2000021") == prints("two million and twenty-one")
    write_file("vague", "[number]\nhundred = 100 or 120")
    expect run_command("say vague 120") == prints("""
      hundred
        reads as 100, where hundred = 100
        reads as 120, where hundred = 120
      """)
    write_file("twofold", "[d]\ntwo = 2\n[number]\n<a:d> <b:d> = a + b\n<a:d> <b:d> = a * b")
    expect run_command("say twofold 4")
      == prints("two two\n  reads as 4 = 2 + 2\n  reads as 4 = 2 × 2")
    expect run_command("say latin.txt 0") == complains(1, "the system has no phrase for 0")
    expect run_command("say latin.txt -3")
      == complains(2, "-3: expected a number from 0 up, such as 78, 2.5 or 2 1/2")
    expect run_command("say latin.txt 3 -n 0").exit_code == 2
  })
}

test "a phrase reads back as it's printed, even if its pattern has a tab" with scenarios {
  on_machine(() => {
    write_file("tabbed", "[d]\none\t= 1\n[number]\n<a:d>\t<b:d>\t= a + b")
    expect run_command("say tabbed 2") == prints("one one")
    expect run_command("read tabbed one one") == prints("2 = 1 + 1")
  })
}

test "convert expresses each reading in the other system" with scenarios {
  with_samples(["danish.txt", "latin.txt", "scores.txt"], () => {
    expect run_command("convert scores.txt danish.txt two less than four twenties") == prints("""
      40 = (4 - 2) × 20
        fyrre
      78 = 4 × 20 - 2
        otteoghalvfjerdsindstyve
      """)
    expect run_command("convert scores.txt latin.txt eighteen hundred") == CommandResult {
      exit_code: 1,
      stdout: """
        1800 = 18 × 100, where hundred = 100
          mille octingenti
        2160 = 18 × 120, where hundred = 120

        """,
      stderr: "workbook: the second system has no phrase for 2160\n",
    }
  })
}

test "every command shows all of a phrase's many readings" with scenarios {
  on_machine(() => {
    values = List.filled_by(30, at => at + 1)
    write_file("vague", "[number]\nheap = {values.map(n => "{n}").join(" or ")}")
    write_file("figures", "[number]\n1..30")
    summaries = values.map(n => "{n}, where heap = {n}")
    trees = values.map(n => "Reading {n} of 30, where heap = {n}\nheap = {n}")
    expect run_command("read vague heap") == prints(summaries.join("\n"))
    expect run_command("draw vague heap") == prints(trees.join("\n\n"))
    expect run_command("convert vague figures heap")
      == prints(values.map(n => "{summaries[n - 1]}\n  {n}").join("\n"))
    expect run_command("say vague 7") == prints((["heap"] + summaries).join("\n  reads as "))
    expect run_command("convert figures vague 7")
      == prints((["7\n  heap"] + summaries).join("\n    reads as "))
  })
}

test "convert goes on past the readings that have no phrase" with scenarios {
  with_samples(["latin.txt"], () => {
    write_file("vague", "[number]\nheap = 0 or 1 or 1 1/2 or 2")
    converted = """
      0, where heap = 0
      1, where heap = 1
        unus
      1 1/2, where heap = 1 1/2
      2, where heap = 2
        duo
      """
    expect run_command("convert vague latin.txt heap") == CommandResult {
      ..complains(1, "the second system has no phrase for 0 or 1 1/2"),
      stdout: "{converted}\n",
    }
  })
}

test "--let changes a word, and the units that are built on it" with scenarios {
  with_samples(["english.txt", "scores.txt"], () => {
    expect run_command("read scores.txt two thousand --let Hundreds=112")
      == prints("2240 = 2 × 1120, where hundred = 112")
    expect run_command("--let 'hundred = 6 twenty' say english.txt 1440")
      == prints("one thousand two hundred")
    expect run_command("convert english.txt english.txt one hundred --let hundred=120")
      == prints("120 = 1 × 120, where hundred = 120\n  one hundred and twenty")
    expect run_command("read scores.txt one --let hundert=120")
      == complains(2, `--let: the system has no word "hundert"`)
    expect run_command("read scores.txt one --let 'hundred = 100 or'")
      == complains(2, "--let: expected a number or a name at the end")
    write_file("twins", "[number]\nthird = 3\nthird = 1/3")
    expect run_command("read twins third --let third=4")
      == complains(2, `--let: the system defines "third" more than once`)
  })
}

test "test reports every candidate against every list" with scenarios {
  with_samples(["scores.txt", "herring.txt"], () => {
    expect run_command("test scores.txt herring.txt") == prints("""
      hundred = 100: doesn't fit
        Herring: adds up to 608, which is 10 over the stated 598
          taking "two less than four twenties" on line 7 as 78
        Cod: adds up to 336, as stated

      hundred = 112: doesn't fit
        Herring: adds up to 662, which is 4 over the stated 658
          taking "two less than four twenties" on line 7 as 78
        Cod: adds up to 372, as stated

      hundred = 120: fits
        Herring: adds up to 698, as stated
          taking "two less than four twenties" on line 7 as 78
        Cod: adds up to 396, as stated

      Accepted: hundred = 120
      """)
  })
}

test "test takes --let over the text's candidates, and exits with 1 if none fits" with scenarios {
  with_samples(["sterling.txt", "rents.txt"], () => {
    report = """
      mark = 120: doesn't fit
        Michaelmas: adds up to 420, which is 100 short of the stated 520

      Nothing fits every total.
      """
    expect run_command("test sterling.txt rents.txt --let mark=120")
      == CommandResult { ..prints(report), exit_code: 1 }
  })
}

test "test accepts every candidate that fits" with scenarios {
  with_samples(["scores.txt"], () => {
    write_file(
      "loose",
      "let hundred = 100 or 112 or 120 or 132\n"
        + "[Cod]\na hundred\n110\ntotal: a hundred and five score and ten",
    )
    expect run_command("test scores.txt loose") == prints("""
      hundred = 100: doesn't fit
        Cod: "a hundred and five score and ten" on line 5 has no reading

      hundred = 112: fits
        Cod: adds up to 222, as stated

      hundred = 120: fits
        Cod: adds up to 230, as stated

      hundred = 132: fits
        Cod: adds up to 242, as stated

      Accepted: hundred = 112
      Accepted: hundred = 120
      Accepted: hundred = 132
      """)
  })
}

test "test reports on each of many lists, and on the reading of a total" with scenarios {
  with_samples(["scores.txt"], () => {
    write_file(
      "long",
      "[Eggs]\n78\ntotal: two less than four score\n".repeat(20) + "[Cod]\n1\ntotal: 2",
    )
    eggs = List.filled_by(20, at => """
        Eggs: adds up to 78, as stated
          taking "two less than four score" on line {3 * at + 3} as 78
      """)
    report = """
      the text as written: doesn't fit
      {eggs.join("\n")}
        Cod: adds up to 1, which is 1 short of the stated 2

      Nothing fits every total.
      """
    expect run_command("test scores.txt long") == CommandResult { ..prints(report), exit_code: 1 }
  })
}

test "test checks a text that has no disputed word" with scenarios {
  with_samples(["scores.txt"], () => {
    write_file("plain", "[Eggs]\nhalf dozen\nsix\ntotal: a dozen")
    expect run_command("test scores.txt plain") == prints("""
      the text as written: fits
        Eggs: adds up to 12, as stated

      Accepted: the text as written
      """)
  })
}

test "a second --let for a word doesn't silently replace the first" with scenarios {
  with_samples(["scores.txt", "herring.txt"], () => {
    expect run_command("test scores.txt herring.txt --let hundred=120 --let hundred=100")
      == complains(2, `--let: "hundred" is given twice, so join its values with "or"`)
  })
}

type Name = hundred | hundreds | dozen
type Let { name: Name, value: u8, is_in_text: Bool }
type Lets = List<Let> where it.size <= 4

fn Let.word(self) -> Text { @name.name.trim_suffix("s") }

test "each supplied value is tried, unless --let overrides it or it's refused" (lets: Lets)
    with scenarios {
  with_samples(["scores.txt"], () => {
    var text = "", command = "test scores.txt text"
    for each in lets {
      definition = "{each.name.name}={each.value}"
      if each.is_in_text {
        text.add("let {definition}\n")
      } else {
        command.add(" --let {definition}")
      }
    }

    write_file("text", "{text}[A]\na hundred\ntotal: a dozen")
    outcome = run_command(command)
    has_repeat = Set.of(lets.map(each => (each.word(), each.is_in_text))).size < lets.size
    if outcome.exit_code == 2 {
      expect has_repeat and outcome.stderr.contains("is given twice")
      return
    }

    for each in lets {
      is_overridden =
        each.is_in_text and lets.any(other => not other.is_in_text and other.word() == each.word())
      expect is_overridden
        or [":", ","].any(end => outcome.stdout.contains("{each.word()} = {each.value}{end}"))
    }

    expect not has_repeat
  })
}

const few_words = "[digit]\none = 1\ntwo = 2\nfour = 4\n[tens]\ntwenty = 20\n"

test "rules that differ only in a gap give one reading, and a phrase each" with scenarios {
  on_machine(() => {
    write_file(
      "s",
      few_words + """
        [number]
        <tens>-<digit> = tens + digit
        <tens> <digit> = tens + digit
        """,
    )
    expect run_command("read s 'twenty one'") == prints("21 = 20 + 1")
    expect run_command("say s 21 -n 3") == prints("twenty-one\ntwenty one")
  })
}

test "a reading has the first of its spellings, at every depth" with scenarios {
  on_machine(() => {
    write_file(
      "s",
      few_words + """
        [unit]
        thousand = 1000
        [small]
        <digit> and <tens> = digit + tens
        <digit>-and-<tens> = digit + tens
        [number]
        <small>-<unit> = small * unit
        <small><unit> = small * unit
        """,
    )
    expect run_command("draw s 'four and twenty thousand'") == prints("""
      Reading 1 of 1
      four and twenty-thousand = 24 × 1000 = 24000
      ├─ four and twenty = 4 + 20 = 24
      │  ├─ four = 4
      │  └─ twenty = 20
      └─ thousand = 1000
      """)
    write_file("words", "[number]\nFour-score = 80\nfour score = 80")
    expect run_command("draw words 'four score'") == prints("Reading 1 of 1\nFour-score = 80")
  })
}

test "a reading keeps its first place among others of the same value" with scenarios {
  on_machine(() => {
    write_file(
      "s",
      few_words + """
        [number]
        <a:digit>-<b:digit> = a * b
        <a:digit> <b:digit> = a + b
        <a:digit>, <b:digit> = a * b
        """,
    )
    expect run_command("read s 'two two'") == prints("4 = 2 × 2\n4 = 2 + 2")
  })
}

test "convert takes each meaning once, however many ways a rule is typed" with scenarios {
  on_machine(() => {
    write_file(
      "s",
      few_words + """
        [unit]
        hundred = 100 or 120
        [number]
        <digit> <unit> = digit * unit
        <digit>-<unit> = digit * unit
        """,
    )
    write_file("figures", "[number]\n1..999")
    expect run_command("convert s figures 'two hundred'") == prints("""
      200 = 2 × 100, where hundred = 100
        200
      240 = 2 × 120, where hundred = 120
        240
      """)
  })
}

test "two disputed words that differ only in a gap may still differ in meaning" with scenarios {
  on_machine(() => {
    units = "[u]\nbig heap = 2 or 3\nbigheap = 2 or 4\n[w]\nheap = big heap\nHeap = bigheap\n"
    write_file("s", units + "[number]\n<w>\n<a:w> <b:w> = 10 * a + b")

    // Both of these need bigheap = 2, which is shown as one reading with big heap = 2.
    expect run_command("say s 32").stdout
      .contains("  reads as 32 = 10 × 3 + 2, where big heap = 3, bigheap = 2\n")
    write_file("text", "[A]\nheap\ntotal: 2\n[B]\nheap\ntotal: 3")
    expect run_command("test s text").stdout.ends_with("\n\nAccepted: big heap = 3, bigheap = 2\n")
  })
}

test "every command refuses a disputed word that's defined twice" with scenarios {
  with_samples(["latin.txt"], () => {
    write_file("s", "[number]\nlong-hundred | c = 100 or 120\nlong hundred = 100 or 120\n")
    write_file("text", "[A]\nlong hundred\ntotal: 120")
    command = each(
      "read s 'long hundred'",
      "read s c --let c=100",
      "draw s c",
      "say s 100",
      "convert s latin.txt c",
      "convert latin.txt s centum",
      "test s text",
    )
    expect run_command(command) == complains(
      2,
      `s:3: "long hundred" is also defined on line 2, but a word with "or" can have only one line. `
        + `Put any second spellings on that line, after "|"`,
    )
  })
}

fn rejects(lines: Str) -> CommandResult {
  CommandResult { ..prints("{lines}\n\nNothing fits every total."), exit_code: 1 }
}

test "a deduction is shown at its own value, and may take a sum below zero" with scenarios {
  with_samples(["scores.txt"], () => {
    write_file("text", "[Cod]\n37 1/2\nless spoiled: two less than four score\ntotal: 1")
    expect run_command("test scores.txt text") == rejects("""
      the text as written: doesn't fit
        Cod: adds up to -2 1/2, which is 3 1/2 short of the stated 1
          taking "two less than four score" on line 3 as 40
      """)
  })
}

const short_scores = """
  [digit]
  two = 2
  four = 4
  [unit]
  score = 20
  [group]
  <digit> <unit> = digit * unit
  [short]
  <a:digit> less than <b:digit> = b - a
  [number]
  <digit>
  <group>
  <digit> less than <group> = group - digit
  <short> <unit> = short * unit
  """

fn test_of(system: Str, text: Str, command: Str = "test s.txt t.txt") -> CommandResult {
  write_file("s.txt", system)
  write_file("t.txt", text)
  run_command(command)
}

test "a slip in a subtotal is reported once, where it was made" with scenarios {
  on_machine(() => {
    text = """
      [Barley]
      total: 50
      Lessingham: two score
      four
      folio 1: Sub-total: 44
      the barn: 1 1/2
      the mice: Less: four
      subtotal: 6
      """
    expect test_of(short_scores, text) == rejects("""
      the text as written: doesn't fit
        Barley, subtotal on line 5: adds up to 44, as stated
        Barley, subtotal on line 8: adds up to -2 1/2, which is 8 1/2 short of the stated 6
        Barley: adds up to 50, as stated
      """)
    expect test_of(short_scores, "[Cod]\ntwo\nsubtotal: two\nsubtotal: two\ntotal: two")
      == complains(2, "t.txt:4: this subtotal has no entries to add up")
  })
}

test "a subtotal can't be checked as one reading and counted as another" with scenarios {
  on_machine(() => {
    text = """
      [Cod]
      the Peter: two score
      subtotal: two less than four score
      the Anne: two
      total: four score
      """
    expect test_of(short_scores, text) == rejects("""
      the text as written: doesn't fit
        Cod, subtotal on line 3: adds up to 40, as stated
          taking "two less than four score" on line 3 as 40
        Cod: adds up to 42, which is 38 short of the stated 80
      """)
  })
}

test "of two readings that are as near, a subtotal takes the one that suits the total"
    with scenarios {
  on_machine(() => {
    (total, gap) = each((40, "19 over"), (78, "19 short of"))
    expect test_of(short_scores, "[Cod]\n59\nsubtotal: two less than four score\ntotal: {total}")
      == rejects("""
        the text as written: doesn't fit
          Cod, subtotal on line 3: adds up to 59, which is {gap} the stated {total}
            taking "two less than four score" on line 3 as {total}
          Cod: adds up to {total}, as stated
        """)
  })
}

test "a subtotal is still counted if one of its entries has no reading" with scenarios {
  on_machine(() => {
    text = """
      let hundred = 100 or 120
      [Cod]
      a hundred and five score and ten
      subtotal: two less than four score
      total: 78
      """
    expect test_of(samples.system_text("scores"), text) == rejects("""
      hundred = 100: doesn't fit
        Cod, subtotal on line 4: "a hundred and five score and ten" on line 3 has no reading
          taking "two less than four score" on line 4 as 78
        Cod: adds up to 78, as stated

      hundred = 120: doesn't fit
        Cod, subtotal on line 4: adds up to 230, which is 152 over the stated 78
          taking "two less than four score" on line 4 as 78
        Cod: adds up to 78, as stated
      """)
  })
}

test "a carried total's reading is settled by the lists below, and shown once" with scenarios {
  on_machine(() => {
    text = """
      [Folio 1: total catch]
      the Peter: two less than four score
      total: two less than four score
      [Folio 2]
      brought forward: [folio-1: Total catch]
      the Anne: two
      total: four score
      [Sold]
      brought forward: [Folio 2]
      less spoiled: two less than four score
      total: two score
      """
    expect test_of(short_scores, text) == prints("""
      the text as written: fits
        Folio 1: total catch: adds up to 78, as stated
          taking "two less than four score" on line 2 as 78
          taking "two less than four score" on line 3 as 78
        Folio 2: adds up to 80, as stated
        Sold: adds up to 40, as stated
          taking "two less than four score" on line 10 as 40

      Accepted: the text as written
      """)
  })
}

test "a total with no reading is reported where it's stated and where it's counted" with scenarios {
  on_machine(() => {
    text = """
      let mark = 96 or 160
      [Rents]
      the mill: 1 li 1s 8d
      total: 1 mark 8s 4d
      [Balance]
      rents: [Rents]
      subtotal: 1 li 1s 8d
      less: 1s 8d
      total: 20s
      """
    expect test_of(sterling, text) == prints("""
      mark = 96: doesn't fit
        Rents: "1 mark 8s 4d" on line 4 has no reading
        Balance, subtotal on line 7: "1 mark 8s 4d" on line 4 has no reading
        Balance: adds up to 240, as stated

      mark = 160: fits
        Rents: adds up to 260, as stated
        Balance, subtotal on line 7: adds up to 260, as stated
        Balance: adds up to 240, as stated

      Accepted: mark = 160
      """)
  })
}

test "a list can't be carried twice" with scenarios {
  on_machine(() => {
    text = "[Cod]\ntwo\ntotal: two\n[Spring]\ncod: [Cod]\ntotal: two\n"
      + "[Year]\nspring: [Spring]\ncod: [Cod]\ntotal: four\n"
    expect test_of(short_scores, text)
      == complains(2, "t.txt:9: [Cod] is already carried on line 5")
  })
}

test "a sum names the first phrase that it counts with no reading" with scenarios {
  on_machine(() => {
    text = "let mark = 96 or 160\n[A]\n1d\ntotal: 1 mark 8s\n"
      + "[B]\ntotal: 2 marks 8s\na: [A]\n3 marks 8s"
    expect test_of(sterling, text).stdout.contains(`  B: "1 mark 8s" on line 4 has no reading`)
  })
}

test "the sample account gives the report that README.md shows" with scenarios {
  with_samples(["sterling.txt", "manor.txt"], () => {
    expect run_command("test sterling.txt manor.txt") == prints("""
      mark = 128: doesn't fit
        Expenses: adds up to 64, which is 16 short of the stated 80
        Receipts, subtotal on line 11: adds up to 232, which is 64 short of the stated 296
        Receipts: adds up to 306, as stated

      mark = 160: fits
        Expenses: adds up to 80, as stated
        Receipts, subtotal on line 11: adds up to 296, as stated
        Receipts: adds up to 306, as stated

      Accepted: mark = 160
      """)
  })
}

fn words_of(system: Str, text: Str) -> CommandResult {
  test_of(system, text, "test s.txt t.txt --words")
}

test "--words gives a phrase for each amount of a subtotal or a total" with scenarios {
  with_samples(["sterling.txt", "manor.txt"], () => {
    expect run_command("test sterling.txt manor.txt --words") == prints("""
      mark = 128: doesn't fit
        Expenses: adds up to 64 (5s 4d), which is 16 (1s 4d) short of the stated 80 (6s 8d)
        Receipts, subtotal on line 11: adds up to 232 (19s 4d), which is 64 (5s 4d) short of the stated 296 (1 li 4s 8d)
        Receipts: adds up to 306 (1 li 5s 6d), as stated

      mark = 160: fits
        Expenses: adds up to 80 (6s 8d), as stated
        Receipts, subtotal on line 11: adds up to 296 (1 li 4s 8d), as stated
        Receipts: adds up to 306 (1 li 5s 6d), as stated

      Accepted: mark = 160
      """)
  })
}

test "--words gives say's phrase for a stated amount, and not the scribe's" with scenarios {
  on_machine(() => {
    text = "[Folio 12]\nthe mill: 2s\nthe meadow: 18\ntotal: 30d\n"
    expect test_of(sterling, text, "test --words s.txt t.txt") == rejects("""
      the text as written: doesn't fit
        Folio 12: adds up to 42 (3s 6d), which is 12 (1s) over the stated 30 (2s 6d)
      """)
  })
}

test "--words leaves in figures an amount that's below zero or has no phrase" with scenarios {
  on_machine(() => {
    text = "[Owing]\n1s\nless: 2s\ntotal: 6d\n[Quit]\n1s\nless: 12d\ntotal: 0\n"
      + "[Odd]\n12 1/3\ntotal: 1s\n"
    expect words_of(sterling, text) == rejects("""
      the text as written: doesn't fit
        Owing: adds up to -12, which is 18 (1s 6d) short of the stated 6 (6d)
        Quit: adds up to 0, as stated
        Odd: adds up to 12 1/3, which is 1/3 over the stated 12 (1s)
      """)
  })
}

test "--words gives zero and a fraction their phrases, if the system has them" with scenarios {
  on_machine(() => {
    expect words_of(samples.system_text("english"), "[Eggs]\n1/2\ntotal: 0") == rejects("""
      the text as written: doesn't fit
        Eggs: adds up to 1/2 (a half), which is 1/2 (a half) over the stated 0 (zero)
      """)
  })
}

test "--words adds nothing to a taking line, and no line for an ambiguous phrase" with scenarios {
  on_machine(() => {
    (entry, total, phrase) = each(("two", 80, "four score"), ("0", 78, "two less than four score"))
    text = "[Cod]\nthe Peter: two less than four score\nthe Anne: {entry}\ntotal: {total}\n"
    expect words_of(short_scores, text) == prints("""
      the text as written: fits
        Cod: adds up to {total} ({phrase}), as stated
          taking "two less than four score" on line 2 as 78

      Accepted: the text as written
      """)
  })
}

test "--words adds nothing to a sum that has no reading" with scenarios {
  on_machine(() => {
    text = "let mark = 96 or 160\n[Rents]\nthe mill: 1 li 1s 8d\ntotal: 1 mark 8s 4d\n"
    expect words_of(sterling, text) == prints("""
      mark = 96: doesn't fit
        Rents: "1 mark 8s 4d" on line 4 has no reading

      mark = 160: fits
        Rents: adds up to 260 (1 li 1s 8d), as stated

      Accepted: mark = 160
      """)
  })
}

test "--words is a mistake with any other command" with scenarios {
  on_machine(() => {
    write_file("s.txt", short_scores)
    outcome = run_command(
      each(
        "read s.txt --words 'two score'",
        "draw s.txt two score --words",
        "--words say s.txt 40",
        "convert --words s.txt s.txt two score",
      )
    )
    expect outcome.exit_code == 2 and outcome.stdout == ""
    expect outcome.stderr.contains("--words can be used only with test")
  })
}

test "--help lists --words" with scenarios {
  on_machine(() => {
    expect run_command(each("--help", "test --help")).stdout.contains("\n  --words ")
  })
}

test "a phrase from --words means its amount under the paragraph's candidate" with scenarios {
  with_samples(["english.txt"], () => {
    (let_line, option) = each(("let hundred = 100 or 120", ""), ("", " --let 'hundred=100 or 120'"))
    write_file("text", "{let_line}\n[Cod]\n240\ntotal: two hundred")
    expect run_command("test english.txt text --words{option}") == prints("""
      hundred = 100: doesn't fit
        Cod: adds up to 240 (two hundred and forty), which is 40 (forty) over the stated 200 (two hundred)

      hundred = 120: fits
        Cod: adds up to 240 (two hundred), as stated

      Accepted: hundred = 120
      """)
  })
}

test "an amount keeps its figures if only another candidate has a phrase for it" with scenarios {
  on_machine(() => {
    expect words_of("[number]\nhundred = 100 or 120", "[Cod]\n120\ntotal: hundred") == prints("""
      hundred = 100: doesn't fit
        Cod: adds up to 120, which is 20 over the stated 100 (hundred)

      hundred = 120: fits
        Cod: adds up to 120 (hundred), as stated

      Accepted: hundred = 120
      """)
  })
}

test "in place of say's phrase, --words prefers one that's clear under the candidate"
    with scenarios {
  on_machine(() => {
    system = """
      [unit]
      heap = 2 or 3
      [number]
      lot = 2 heap
      load = 3 heap
      load = 4 heap
      stack = 3 heap
      """
    expect words_of(system, "[Hay]\n6\ntotal: lot") == prints("""
      heap = 2: doesn't fit
        Hay: adds up to 6 (stack), which is 2 over the stated 4 (lot)

      heap = 3: fits
        Hay: adds up to 6 (lot), as stated

      Accepted: heap = 3
      """)
  })
}

test "--words uses the first meaning of a word that the text doesn't depend on" with scenarios {
  on_machine(() => {
    (values, shown) = each(("120 or 100", "120 (hundred)"), ("100 or 120", "120"))
    expect words_of("[number]\nhundred = {values}", "[Cod]\n120\ntotal: 120") == prints("""
      the text as written: fits
        Cod: adds up to {shown}, as stated

      Accepted: the text as written
      """)
  })
}

test "a word's first meaning follows the candidate, if it's built on one of its words"
    with scenarios {
  on_machine(() => {
    system = "[number]\nheap = 2 or 3\nstack = 2 heap or 4"
    expect words_of(system, "[Hay]\nheap\nheap\ntotal: 4") == prints("""
      heap = 2: fits
        Hay: adds up to 4 (stack), as stated

      heap = 3: doesn't fit
        Hay: adds up to 6 (stack), which is 2 over the stated 4

      Accepted: heap = 2
      """)
  })
}

test "--words follows either of two disputed words that are shown as one reading" with scenarios {
  on_machine(() => {
    system = "[u]\nbig heap = 2 or 3\nbigheap = 2 or 4\n[number]\nheap = big heap\nHeap = bigheap"
    expect words_of(system, "[A]\nheap\ntotal: 2").stdout
      .contains("big heap = 3, bigheap = 2: fits\n  A: adds up to 2 (heap), as stated\n")
  })
}

test "an amount with a colon between its units isn't cut to its last part" with scenarios {
  on_machine(() => {
    (text, line, label) = each(
      (
        "let mark = 128 or 160\n[Rents]\nthe mill: 3 marks\nthe meadow: 8s:4d\ntotal: 2 li 4d\n",
        4,
        "8s",
      ),
      ("[Rents]\nthe meadow: 8s: 4d\ntotal: 4d\n", 2, "8s"),
      ("[Rents]\nthe mill: 8d\ntotal: 6s: 8d\n", 3, "6s"),
      ("[Rents]\nthe mill: 8d\ntotal: 1 li:6s:8d\n", 3, "1 li"),
      // The system has no word "lb", so the first label that it reads comes later.
      ("[Rents]\nthe mill: 8d\ntotal: 1 lb:6s:8d\n", 3, "6s"),
    )
    expect test_of(sterling, text) == complains(
      2,
      "t.txt:{line}: the label \"{label}\" is a phrase, and wouldn't be counted. "
        + "Make it part of the amount, or else reword it",
    )
  })
}

const twenty_twice = """
  [small]
  two = 2
  twenty = 20
  [bundle]
  score | twenty = 20
  [number]
  <small>
  <bundle>
  <small> <bundle> = small * bundle
  """

test "no command lets a word be disputed if it shares a spelling" with scenarios {
  with_samples(["latin.txt"], () => {
    reason = `"score" can't be disputed, since the system defines "twenty" more than once`
    text = "[Cod]\ntwenty\ntwenty\ntotal: 41\n"
    expect test_of(twenty_twice, "let score = 20 or 21\n{text}")
      == complains(2, "t.txt:1: {reason}")
    command = each(
      "read s.txt 'two score'",
      "draw s.txt 'two score'",
      "say s.txt 42",
      "convert s.txt latin.txt 'two score'",
      "test s.txt t.txt",
    )
    expect test_of(twenty_twice, text, "{command} --let 'score = 21'")
      == complains(2, "--let: {reason}")
  })
}

test "a formula may name a word by a spelling that isn't shared" with scenarios {
  on_machine(() => {
    write_file("s", "{twenty_twice}\nhundred = 5 score")
    expect run_command("read s hundred") == prints("100")
    expect run_command("read s hundred --let 'hundred = 6 score'")
      == prints("120, where hundred = 120")
  })
}

test "a deduction is subtracted, whatever comes before or after its less" with scenarios {
  on_machine(() => {
    label = each("1. less tithe", "• less tithe", "[less] tithe", "less(tithe)", "less–tithe")
    expect test_of(sterling, "[Rents]\n3s\n{label}: 1s\ntotal: 2s") == prints("""
      the text as written: fits
        Rents: adds up to 24, as stated

      Accepted: the text as written
      """)
  })
}

test "a carried total may have a label in brackets" with scenarios {
  on_machine(() => {
    (label, total) = each(("[less]", 114), ("[torn]", 126))
    text = "[Costs]\n6d\ntotal: 6d\n[Rents]\n10s\n{label}: [Costs]\ntotal: {total}"
    expect test_of(sterling, text) == prints("""
      the text as written: fits
        Costs: adds up to 6, as stated
        Rents: adds up to {total}, as stated

      Accepted: the text as written
      """)
  })
}

test "test tells deductions from labels that only resemble them, or an amount" with scenarios {
  on_machine(() => {
    text = """
      [Costs]
      1340: 6d
      total:6d
      [Rents]
      3 acres more or less: 10s
      Lessingham:2s
      1. less tithe: 1s
      less(toll): 1s
      • Less–alms: 6d
      [less]: [Costs]
      total: 9s
      """
    expect test_of(sterling, text) == prints("""
      the text as written: fits
        Costs: adds up to 6, as stated
        Rents: adds up to 108, as stated

      Accepted: the text as written
      """)
  })
}

test "figures get a line if the report would write their plain number differently" with scenarios {
  on_machine(() => {
    text = """
      [Rents]
      the mill: 13/4
      the meadow: 1 1/2
      subtotal: 4.75
      the croft: 6/8
      total: 240
      """
    expect test_of(sterling, text) == rejects("""
      the text as written: doesn't fit
        Rents, subtotal on line 4: adds up to 4 3/4, as stated
          taking "13/4" on line 2 as the plain number 3 1/4
          taking "4.75" on line 4 as the plain number 4 3/4
        Rents: adds up to 5 1/2, which is 234 1/2 short of the stated 240
          taking "6/8" on line 5 as the plain number 3/4
      """)
  })
}

test "figures get a line if only another candidate can read them" with scenarios {
  on_machine(() => {
    system = """
      [radix]
      base = 8 or 10
      [digit]
      0..9
      [number]
      <digit> = digit if digit < base
      <a:digit><b:digit> = a * base + b if a < base and b < base
      """
    expect test_of(system, "[Tally]\n19\n10\ntotal: 29\n") == prints("""
      base = 8: doesn't fit
        Tally: adds up to 27, which is 2 short of the stated 29
          taking "19" on line 2 as the plain number 19
          taking "29" on line 4 as the plain number 29

      base = 10: fits
        Tally: adds up to 29, as stated

      Accepted: base = 10
      """)
  })
}

test "--words doesn't give a word two meanings on one line" with scenarios {
  on_machine(() => {
    system = samples.system_text("english").replace("hundred = 100", "hundred = 100 or 120")
    expect words_of(system, "[Ling]\nsixty\nforty\ntotal: 120") == rejects("""
      the text as written: doesn't fit
        Ling: adds up to 100 (one hundred), which is 20 (twenty) short of the stated 120 (one hundred and twenty)
      """)
  })
}

test "--words keeps to one meaning of a word in every list" with scenarios {
  on_machine(() => {
    system = """
      [digit]
      one = 1
      two = 2
      [decade]
      twenty = 20
      forty = 40
      [unit]
      hundred = 100 or 120
      [number]
      <decade>
      <digit> hundred = digit * hundred
      <digit> hundred and <decade> = digit * hundred + decade
      """
    text = "[Cod]\n200\ntotal: 240\n[Ling]\nforty\nforty\ntwenty\ntotal: 120\n"
    expect words_of(system, text) == rejects("""
      the text as written: doesn't fit
        Cod: adds up to 200 (two hundred), which is 40 (forty) short of the stated 240 (two hundred and forty)
        Ling: adds up to 100 (one hundred), which is 20 (twenty) short of the stated 120 (one hundred and twenty)
      """)
  })
}
