// Lines of a system that differ only in how they're typed.
import server/scenarios { run_command, write_file }
import ../main { on_machine, prints }

const few_words = "[digit]\none = 1\ntwo = 2\nfour = 4\n[tens]\ntwenty = 20\n"

test "rules that differ only in a gap give one reading, and a phrase each" with scenarios {
  on_machine(() => {
    write_file(
      "s",
      few_words + """
        [number]
        <tens>-<digit> = tens + digit
        <tens> <digit> = tens + digit
        """,
    )
    expect run_command("read s 'twenty one'") == prints("21 = 20 + 1")
    expect run_command("say s 21 -n 3") == prints("twenty-one\ntwenty one")
  })
}

test "a reading has the first of its spellings, at every depth" with scenarios {
  on_machine(() => {
    write_file(
      "s",
      few_words + """
        [unit]
        thousand = 1000
        [small]
        <digit> and <tens> = digit + tens
        <digit>-and-<tens> = digit + tens
        [number]
        <small>-<unit> = small * unit
        <small><unit> = small * unit
        """,
    )
    expect run_command("draw s 'four and twenty thousand'") == prints("""
      Reading 1 of 1
      four and twenty-thousand = 24 × 1000 = 24000
      ├─ four and twenty = 4 + 20 = 24
      │  ├─ four = 4
      │  └─ twenty = 20
      └─ thousand = 1000
      """)
    write_file("words", "[number]\nFour-score = 80\nfour score = 80")
    expect run_command("draw words 'four score'") == prints("Reading 1 of 1\nFour-score = 80")
  })
}

test "a reading keeps its first place among others of the same value" with scenarios {
  on_machine(() => {
    write_file(
      "s",
      few_words + """
        [number]
        <a:digit>-<b:digit> = a * b
        <a:digit> <b:digit> = a + b
        <a:digit>, <b:digit> = a * b
        """,
    )
    expect run_command("read s 'two two'") == prints("4 = 2 × 2\n4 = 2 + 2")
  })
}

test "convert takes each meaning once, however many ways a rule is typed" with scenarios {
  on_machine(() => {
    write_file(
      "s",
      few_words + """
        [unit]
        hundred = 100 or 120
        [number]
        <digit> <unit> = digit * unit
        <digit>-<unit> = digit * unit
        """,
    )
    write_file("figures", "[number]\n1..999")
    expect run_command("convert s figures 'two hundred'") == prints("""
      200 = 2 × 100, where hundred = 100
        200
      240 = 2 × 120, where hundred = 120
        240
      """)
  })
}

test "two disputed words that differ only in a gap may still differ in meaning" with scenarios {
  on_machine(() => {
    units = "[u]\nbig heap = 2 or 3\nbigheap = 2 or 4\n[w]\nheap = big heap\nHeap = bigheap\n"
    write_file("s", units + "[number]\n<w>\n<a:w> <b:w> = 10 * a + b")

    // Both of these need bigheap = 2, which is shown as one reading with big heap = 2.
    expect run_command("say s 32").stdout
      .contains("  reads as 32 = 10 × 3 + 2, where big heap = 3, bigheap = 2\n")
    write_file("text", "[A]\nheap\ntotal: 2\n[B]\nheap\ntotal: 3")
    expect run_command("test s text").stdout.ends_with("\n\nAccepted: big heap = 3, bigheap = 2\n")
  })
}
