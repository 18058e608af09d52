// What test reports on candidates, subtotals, carried totals and plain numbers.
import server/scenarios { CommandResult, run_command, write_file }
import ../main {
  complains, on_machine, prints, rejects, short_scores, sterling, test_of, with_samples,
}
import ../samples

test "test reports every candidate against every list" with scenarios {
  with_samples(["scores.txt", "herring.txt"], () => {
    expect run_command("test scores.txt herring.txt") == prints("""
      hundred = 100: doesn't fit
        Herring: adds up to 608, which is 10 over the stated 598
          taking "two less than four twenties" on line 7 as 78
        Cod: adds up to 336, as stated

      hundred = 112: doesn't fit
        Herring: adds up to 662, which is 4 over the stated 658
          taking "two less than four twenties" on line 7 as 78
        Cod: adds up to 372, as stated

      hundred = 120: fits
        Herring: adds up to 698, as stated
          taking "two less than four twenties" on line 7 as 78
        Cod: adds up to 396, as stated

      Accepted: hundred = 120
      """)
  })
}

test "test accepts every candidate that fits" with scenarios {
  with_samples(["scores.txt"], () => {
    write_file(
      "loose",
      "let hundred = 100 or 112 or 120 or 132\n"
        + "[Cod]\na hundred\n110\ntotal: a hundred and five score and ten",
    )
    expect run_command("test scores.txt loose") == prints("""
      hundred = 100: doesn't fit
        Cod: "a hundred and five score and ten" on line 5 has no reading

      hundred = 112: fits
        Cod: adds up to 222, as stated

      hundred = 120: fits
        Cod: adds up to 230, as stated

      hundred = 132: fits
        Cod: adds up to 242, as stated

      Accepted: hundred = 112
      Accepted: hundred = 120
      Accepted: hundred = 132
      """)
  })
}

test "test reports on each of many lists, and on the reading of a total" with scenarios {
  with_samples(["scores.txt"], () => {
    write_file(
      "long",
      "[Eggs]\n78\ntotal: two less than four score\n".repeat(20) + "[Cod]\n1\ntotal: 2",
    )
    eggs = List.filled_by(20, at => """
        Eggs: adds up to 78, as stated
          taking "two less than four score" on line {3 * at + 3} as 78
      """)
    report = """
      the text as written: doesn't fit
      {eggs.join("\n")}
        Cod: adds up to 1, which is 1 short of the stated 2

      Nothing fits every total.
      """
    expect run_command("test scores.txt long") == CommandResult { ..prints(report), exit_code: 1 }
  })
}

test "test checks a text that has no disputed word" with scenarios {
  with_samples(["scores.txt"], () => {
    write_file("plain", "[Eggs]\nhalf dozen\nsix\ntotal: a dozen")
    expect run_command("test scores.txt plain") == prints("""
      the text as written: fits
        Eggs: adds up to 12, as stated

      Accepted: the text as written
      """)
  })
}

test "the sample rent roll gives the report that README.md begins with" with scenarios {
  with_samples(["sterling.txt", "rents.txt"], () => {
    expect run_command("test sterling.txt rents.txt") == prints("""
      mark = 120: doesn't fit
        Michaelmas: adds up to 420, which is 100 short of the stated 520

      mark = 128: doesn't fit
        Michaelmas: adds up to 440, which is 80 short of the stated 520

      mark = 160: fits
        Michaelmas: adds up to 520, as stated

      Accepted: mark = 160
      """)
  })
}

test "the sample account gives the report that README.md shows" with scenarios {
  with_samples(["sterling.txt", "manor.txt"], () => {
    expect run_command("test sterling.txt manor.txt") == prints("""
      mark = 128: doesn't fit
        Expenses: adds up to 64, which is 16 short of the stated 80
        Receipts, subtotal on line 11: adds up to 232, which is 64 short of the stated 296
        Receipts: adds up to 306, as stated

      mark = 160: fits
        Expenses: adds up to 80, as stated
        Receipts, subtotal on line 11: adds up to 296, as stated
        Receipts: adds up to 306, as stated

      Accepted: mark = 160
      """)
  })
}

test "a deduction is shown at its own value, and may take a sum below zero" with scenarios {
  with_samples(["scores.txt"], () => {
    write_file("text", "[Cod]\n37 1/2\nless spoiled: two less than four score\ntotal: 1")
    expect run_command("test scores.txt text") == rejects("""
      the text as written: doesn't fit
        Cod: adds up to -2 1/2, which is 3 1/2 short of the stated 1
          taking "two less than four score" on line 3 as 40
      """)
  })
}

test "a slip in a subtotal is reported once, where it was made" with scenarios {
  on_machine(() => {
    text = """
      [Barley]
      total: 50
      Lessingham: two score
      four
      folio 1: Sub-total: 44
      the barn: 1 1/2
      the mice: Less: four
      subtotal: 6
      """
    expect test_of(short_scores, text) == rejects("""
      the text as written: doesn't fit
        Barley, subtotal on line 5: adds up to 44, as stated
        Barley, subtotal on line 8: adds up to -2 1/2, which is 8 1/2 short of the stated 6
        Barley: adds up to 50, as stated
      """)
    expect test_of(short_scores, "[Cod]\ntwo\nsubtotal: two\nsubtotal: two\ntotal: two")
      == complains(2, "t.txt:4: this subtotal has no entries to add up")
  })
}

test "a subtotal can't be checked as one reading and counted as another" with scenarios {
  on_machine(() => {
    text = """
      [Cod]
      the Peter: two score
      subtotal: two less than four score
      the Anne: two
      total: four score
      """
    expect test_of(short_scores, text) == rejects("""
      the text as written: doesn't fit
        Cod, subtotal on line 3: adds up to 40, as stated
          taking "two less than four score" on line 3 as 40
        Cod: adds up to 42, which is 38 short of the stated 80
      """)
  })
}

test "of two readings that are as near, a subtotal takes the one that suits the total"
    with scenarios {
  on_machine(() => {
    (total, gap) = each((40, "19 over"), (78, "19 short of"))
    expect test_of(short_scores, "[Cod]\n59\nsubtotal: two less than four score\ntotal: {total}")
      == rejects("""
        the text as written: doesn't fit
          Cod, subtotal on line 3: adds up to 59, which is {gap} the stated {total}
            taking "two less than four score" on line 3 as {total}
          Cod: adds up to {total}, as stated
        """)
  })
}

test "a subtotal is still counted if one of its entries has no reading" with scenarios {
  on_machine(() => {
    text = """
      let hundred = 100 or 120
      [Cod]
      a hundred and five score and ten
      subtotal: two less than four score
      total: 78
      """
    expect test_of(samples.system_text("scores"), text) == rejects("""
      hundred = 100: doesn't fit
        Cod, subtotal on line 4: "a hundred and five score and ten" on line 3 has no reading
          taking "two less than four score" on line 4 as 78
        Cod: adds up to 78, as stated

      hundred = 120: doesn't fit
        Cod, subtotal on line 4: adds up to 230, which is 152 over the stated 78
          taking "two less than four score" on line 4 as 78
        Cod: adds up to 78, as stated
      """)
  })
}

test "a carried total's reading is settled by the lists below, and shown once" with scenarios {
  on_machine(() => {
    text = """
      [Folio 1: total catch]
      the Peter: two less than four score
      total: two less than four score
      [Folio 2]
      brought forward: [folio-1: Total catch]
      the Anne: two
      total: four score
      [Sold]
      brought forward: [Folio 2]
      less spoiled: two less than four score
      total: two score
      """
    expect test_of(short_scores, text) == prints("""
      the text as written: fits
        Folio 1: total catch: adds up to 78, as stated
          taking "two less than four score" on line 2 as 78
          taking "two less than four score" on line 3 as 78
        Folio 2: adds up to 80, as stated
        Sold: adds up to 40, as stated
          taking "two less than four score" on line 10 as 40

      Accepted: the text as written
      """)
  })
}

test "a total with no reading is reported where it's stated and where it's counted" with scenarios {
  on_machine(() => {
    text = """
      let mark = 96 or 160
      [Rents]
      the mill: 1 li 1s 8d
      total: 1 mark 8s 4d
      [Balance]
      rents: [Rents]
      subtotal: 1 li 1s 8d
      less: 1s 8d
      total: 20s
      """
    expect test_of(sterling, text) == prints("""
      mark = 96: doesn't fit
        Rents: "1 mark 8s 4d" on line 4 has no reading
        Balance, subtotal on line 7: "1 mark 8s 4d" on line 4 has no reading
        Balance: adds up to 240, as stated

      mark = 160: fits
        Rents: adds up to 260, as stated
        Balance, subtotal on line 7: adds up to 260, as stated
        Balance: adds up to 240, as stated

      Accepted: mark = 160
      """)
  })
}

test "a list can't be carried twice" with scenarios {
  on_machine(() => {
    text = "[Cod]\ntwo\ntotal: two\n[Spring]\ncod: [Cod]\ntotal: two\n"
      + "[Year]\nspring: [Spring]\ncod: [Cod]\ntotal: four\n"
    expect test_of(short_scores, text)
      == complains(2, "t.txt:9: [Cod] is already carried on line 5")
  })
}

test "a sum names the first phrase that it counts with no reading" with scenarios {
  on_machine(() => {
    text = "let mark = 96 or 160\n[A]\n1d\ntotal: 1 mark 8s\n"
      + "[B]\ntotal: 2 marks 8s\na: [A]\n3 marks 8s"
    expect test_of(sterling, text).stdout.contains(`  B: "1 mark 8s" on line 4 has no reading`)
  })
}

test "figures get a line if the report would write their plain number differently" with scenarios {
  on_machine(() => {
    text = """
      [Rents]
      the mill: 13/4
      the meadow: 1 1/2
      subtotal: 4.75
      the croft: 6/8
      total: 240
      """
    expect test_of(sterling, text) == rejects("""
      the text as written: doesn't fit
        Rents, subtotal on line 4: adds up to 4 3/4, as stated
          taking "13/4" on line 2 as the plain number 3 1/4
          taking "4.75" on line 4 as the plain number 4 3/4
        Rents: adds up to 5 1/2, which is 234 1/2 short of the stated 240
          taking "6/8" on line 5 as the plain number 3/4
      """)
  })
}

test "figures get a line if only another candidate can read them" with scenarios {
  on_machine(() => {
    system = """
      [radix]
      base = 8 or 10
      [digit]
      0..9
      [number]
      <digit> = digit if digit < base
      <a:digit><b:digit> = a * base + b if a < base and b < base
      """
    expect test_of(system, "[Tally]\n19\n10\ntotal: 29\n") == prints("""
      base = 8: doesn't fit
        Tally: adds up to 27, which is 2 short of the stated 29
          taking "19" on line 2 as the plain number 19
          taking "29" on line 4 as the plain number 29

      base = 10: fits
        Tally: adds up to 29, as stated

      Accepted: base = 10
      """)
  })
}
