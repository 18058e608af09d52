// What test makes of the labels on a text's lines.
import server/scenarios
import ../main { complains, on_machine, prints, sterling, test_of }

test "an amount with a colon between its units isn't cut to its last part" with scenarios {
  on_machine(() => {
    (text, line, label) = each(
      (
        "let mark = 128 or 160\n[Rents]\nthe mill: 3 marks\nthe meadow: 8s:4d\ntotal: 2 li 4d\n",
        4,
        "8s",
      ),
      ("[Rents]\nthe meadow: 8s: 4d\ntotal: 4d\n", 2, "8s"),
      ("[Rents]\nthe mill: 8d\ntotal: 6s: 8d\n", 3, "6s"),
      ("[Rents]\nthe mill: 8d\ntotal: 1 li:6s:8d\n", 3, "1 li"),
      // The system has no word "lb", so the first label that it reads comes later.
      ("[Rents]\nthe mill: 8d\ntotal: 1 lb:6s:8d\n", 3, "6s"),
    )
    expect test_of(sterling, text) == complains(
      2,
      "t.txt:{line}: the label \"{label}\" is a phrase, and wouldn't be counted. "
        + "Make it part of the amount, or else reword it",
    )
  })
}

test "a deduction is subtracted, whatever comes before or after its less" with scenarios {
  on_machine(() => {
    label = each("1. less tithe", "• less tithe", "[less] tithe", "less(tithe)", "less–tithe")
    expect test_of(sterling, "[Rents]\n3s\n{label}: 1s\ntotal: 2s") == prints("""
      the text as written: fits
        Rents: adds up to 24, as stated

      Accepted: the text as written
      """)
  })
}

test "a carried total may have a label in brackets" with scenarios {
  on_machine(() => {
    (label, total) = each(("[less]", 114), ("[torn]", 126))
    text = "[Costs]\n6d\ntotal: 6d\n[Rents]\n10s\n{label}: [Costs]\ntotal: {total}"
    expect test_of(sterling, text) == prints("""
      the text as written: fits
        Costs: adds up to 6, as stated
        Rents: adds up to {total}, as stated

      Accepted: the text as written
      """)
  })
}

test "test tells deductions from labels that only resemble them, or an amount" with scenarios {
  on_machine(() => {
    text = """
      [Costs]
      1340: 6d
      total:6d
      [Rents]
      3 acres more or less: 10s
      Lessingham:2s
      1. less tithe: 1s
      less(toll): 1s
      • Less–alms: 6d
      [less]: [Costs]
      total: 9s
      """
    expect test_of(sterling, text) == prints("""
      the text as written: fits
        Costs: adds up to 6, as stated
        Rents: adds up to 108, as stated

      Accepted: the text as written
      """)
  })
}

test "labels end at a colon and a space where phrases have colons too" with scenarios {
  on_machine(() => {
    system = "[place]\n0..59\n[number]\n<a:place>:<b:place> = a * 60 + b"
    text = """
      [Barley]
      1:20
      folio 2:3: the barn: 1:10
      less tithe: 0:30
      a) less toll: 0:5
      total: 2:5
      """
    expect test_of(system, text) == prints("""
      the text as written: fits
        Barley: adds up to 125, as stated

      Accepted: the text as written
      """)
  })
}

test "a line is refused if its label could end in two places" with scenarios {
  on_machine(() => {
    system = "[word]\ntwa: = 2\nhund = 100\n[number]\n<word>\n<word> hund = word * hund"
    expect test_of(system, "[Sheep]\nthe fold: twa:-hund\ntwa: hund\ntotal: 400") == complains(
      2,
      `t.txt:3: can't tell where the label ends: is the phrase "twa: hund" or "hund"?`,
    )
  })
}
