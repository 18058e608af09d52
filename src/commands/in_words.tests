// The phrases that --words adds to a report.
import server/scenarios { CommandResult, run_command, write_file }
import ../main { on_machine, prints, rejects, short_scores, sterling, test_of, with_samples }
import ../samples

fn test_in_words(system: Str, text: Str) -> CommandResult {
  test_of(system, text, "test s.txt t.txt --words")
}

test "--words gives a phrase for each amount of a subtotal or a total" with scenarios {
  with_samples(["sterling.txt", "manor.txt"], () => {
    expect run_command("test sterling.txt manor.txt --words") == prints("""
      mark = 128: doesn't fit
        Expenses: adds up to 64 (5s 4d), which is 16 (1s 4d) short of the stated 80 (6s 8d)
        Receipts, subtotal on line 11: adds up to 232 (19s 4d), which is 64 (5s 4d) short of the stated 296 (1 li 4s 8d)
        Receipts: adds up to 306 (1 li 5s 6d), as stated

      mark = 160: fits
        Expenses: adds up to 80 (6s 8d), as stated
        Receipts, subtotal on line 11: adds up to 296 (1 li 4s 8d), as stated
        Receipts: adds up to 306 (1 li 5s 6d), as stated

      Accepted: mark = 160
      """)
  })
}

test "--words gives say's phrase for a stated amount, and not the scribe's" with scenarios {
  on_machine(() => {
    text = "[Folio 12]\nthe mill: 2s\nthe meadow: 18\ntotal: 30d\n"
    expect test_of(sterling, text, "test --words s.txt t.txt") == rejects("""
      the text as written: doesn't fit
        Folio 12: adds up to 42 (3s 6d), which is 12 (1s) over the stated 30 (2s 6d)
      """)
  })
}

test "--words leaves in figures an amount that's below zero or has no phrase" with scenarios {
  on_machine(() => {
    text = "[Owing]\n1s\nless: 2s\ntotal: 6d\n[Quit]\n1s\nless: 12d\ntotal: 0\n"
      + "[Odd]\n12 1/3\ntotal: 1s\n"
    expect test_in_words(sterling, text) == rejects("""
      the text as written: doesn't fit
        Owing: adds up to -12, which is 18 (1s 6d) short of the stated 6 (6d)
        Quit: adds up to 0, as stated
        Odd: adds up to 12 1/3, which is 1/3 over the stated 12 (1s)
      """)
  })
}

test "--words gives zero and a fraction their phrases, if the system has them" with scenarios {
  on_machine(() => {
    expect test_in_words(samples.system_text("english"), "[Eggs]\n1/2\ntotal: 0") == rejects("""
      the text as written: doesn't fit
        Eggs: adds up to 1/2 (a half), which is 1/2 (a half) over the stated 0 (zero)
      """)
  })
}

test "--words adds nothing to a taking line, and no line for an ambiguous phrase" with scenarios {
  on_machine(() => {
    (entry, total, phrase) = each(("two", 80, "four score"), ("0", 78, "two less than four score"))
    text = "[Cod]\nthe Peter: two less than four score\nthe Anne: {entry}\ntotal: {total}\n"
    expect test_in_words(short_scores, text) == prints("""
      the text as written: fits
        Cod: adds up to {total} ({phrase}), as stated
          taking "two less than four score" on line 2 as 78

      Accepted: the text as written
      """)
  })
}

test "--words adds nothing to a sum that has no reading" with scenarios {
  on_machine(() => {
    text = "let mark = 96 or 160\n[Rents]\nthe mill: 1 li 1s 8d\ntotal: 1 mark 8s 4d\n"
    expect test_in_words(sterling, text) == prints("""
      mark = 96: doesn't fit
        Rents: "1 mark 8s 4d" on line 4 has no reading

      mark = 160: fits
        Rents: adds up to 260 (1 li 1s 8d), as stated

      Accepted: mark = 160
      """)
  })
}

test "a phrase from --words means its amount under the paragraph's candidate" with scenarios {
  with_samples(["english.txt"], () => {
    (let_line, option) = each(("let hundred = 100 or 120", ""), ("", " --let 'hundred=100 or 120'"))
    write_file("text", "{let_line}\n[Cod]\n240\ntotal: two hundred")
    expect run_command("test english.txt text --words{option}") == prints("""
      hundred = 100: doesn't fit
        Cod: adds up to 240 (two hundred and forty), which is 40 (forty) over the stated 200 (two hundred)

      hundred = 120: fits
        Cod: adds up to 240 (two hundred), as stated

      Accepted: hundred = 120
      """)
  })
}

test "an amount keeps its figures if only another candidate has a phrase for it" with scenarios {
  on_machine(() => {
    expect test_in_words("[number]\nhundred = 100 or 120", "[Cod]\n120\ntotal: hundred")
      == prints("""
        hundred = 100: doesn't fit
          Cod: adds up to 120, which is 20 over the stated 100 (hundred)

        hundred = 120: fits
          Cod: adds up to 120 (hundred), as stated

        Accepted: hundred = 120
        """)
  })
}

test "in place of say's phrase, --words prefers one that's clear under the candidate"
    with scenarios {
  on_machine(() => {
    system = """
      [unit]
      heap = 2 or 3
      [number]
      lot = 2 heap
      load = 3 heap
      load = 4 heap
      stack = 3 heap
      """
    expect test_in_words(system, "[Hay]\n6\ntotal: lot") == prints("""
      heap = 2: doesn't fit
        Hay: adds up to 6 (stack), which is 2 over the stated 4 (lot)

      heap = 3: fits
        Hay: adds up to 6 (lot), as stated

      Accepted: heap = 3
      """)
  })
}

test "--words follows either of two disputed words that are shown as one reading" with scenarios {
  on_machine(() => {
    system = "[u]\nbig heap = 2 or 3\nbigheap = 2 or 4\n[number]\nheap = big heap\nHeap = bigheap"
    expect test_in_words(system, "[Hay]\nheap\ntotal: 2") == prints("""
      big heap = 2, bigheap = 2: fits
        Hay: adds up to 2 (heap), as stated

      big heap = 2, bigheap = 4: fits
        Hay: adds up to 2 (heap), as stated
          taking "heap" on line 2 as 2

      big heap = 3, bigheap = 2: fits
        Hay: adds up to 2 (heap), as stated
          taking "heap" on line 2 as 2

      big heap = 3, bigheap = 4: doesn't fit
        Hay: adds up to 3 (heap), which is 1 over the stated 2
          taking "heap" on line 2 as 3

      Accepted: big heap = 2, bigheap = 2
      Accepted: big heap = 2, bigheap = 4
      Accepted: big heap = 3, bigheap = 2
      """)
  })
}

test "--words uses the first meaning of a word that the text doesn't depend on" with scenarios {
  on_machine(() => {
    (values, shown) = each(("120 or 100", "120 (hundred)"), ("100 or 120", "120"))
    expect test_in_words("[number]\nhundred = {values}", "[Cod]\n120\ntotal: 120") == prints("""
      the text as written: fits
        Cod: adds up to {shown}, as stated

      Accepted: the text as written
      """)
  })
}

test "a word's first meaning follows the candidate, if it's built on one of its words"
    with scenarios {
  on_machine(() => {
    system = "[number]\nheap = 2 or 3\nstack = 2 heap or 4"
    expect test_in_words(system, "[Hay]\nheap\nheap\ntotal: 4") == prints("""
      heap = 2: fits
        Hay: adds up to 4 (stack), as stated

      heap = 3: doesn't fit
        Hay: adds up to 6 (stack), which is 2 over the stated 4

      Accepted: heap = 2
      """)
  })
}

test "--words doesn't give a word two meanings on one line" with scenarios {
  on_machine(() => {
    system = samples.system_text("english").replace("hundred = 100", "hundred = 100 or 120")
    expect test_in_words(system, "[Ling]\nsixty\nforty\ntotal: 120") == rejects("""
      the text as written: doesn't fit
        Ling: adds up to 100 (one hundred), which is 20 (twenty) short of the stated 120 (one hundred and twenty)
      """)
  })
}

test "--words keeps to one meaning of a word in every list" with scenarios {
  on_machine(() => {
    system = """
      [digit]
      one = 1
      two = 2
      [decade]
      twenty = 20
      forty = 40
      [unit]
      hundred = 100 or 120
      [number]
      <decade>
      <digit> hundred = digit * hundred
      <digit> hundred and <decade> = digit * hundred + decade
      """
    text = "[Cod]\n200\ntotal: 240\n[Ling]\nforty\nforty\ntwenty\ntotal: 120\n"
    expect test_in_words(system, text) == rejects("""
      the text as written: doesn't fit
        Cod: adds up to 200 (two hundred), which is 40 (forty) short of the stated 240 (two hundred and forty)
        Ling: adds up to 100 (one hundred), which is 20 (twenty) short of the stated 120 (one hundred and twenty)
      """)
  })
}
