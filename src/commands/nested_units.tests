// A unit that's built on a disputed word follows it, in every command.
import server/scenarios { CommandResult, run_command, write_file }
import ../main { complains, on_machine, prints, test_of }

const thousands = """
  [digit]
  one = 1
  two = 2
  [bundle]
  score = 20
  [unit]
  hundred = 5 score or 6 score
  [great]
  thousand = 10 hundred
  [number]
  <digit> <bundle> = digit * bundle
  <digit> <unit> = digit * unit
  <digit> <great> = digit * great
  """

test "draw shows a unit under each meaning of the word that it's built on" with scenarios {
  on_machine(() => {
    write_file("s.txt", thousands)
    expect run_command("draw s.txt 'two thousand'") == prints("""
      Reading 1 of 2, where hundred = 100
      two thousand = 2 × 1000 = 2000
      ├─ two = 2
      └─ thousand = 10 × hundred = 1000
         └─ hundred = 5 × score = 100
            └─ score = 20

      Reading 2 of 2, where hundred = 120
      two thousand = 2 × 1200 = 2400
      ├─ two = 2
      └─ thousand = 10 × hundred = 1200
         └─ hundred = 6 × score = 120
            └─ score = 20
      """)
  })
}

test "say shows each value that a phrase with such a unit may have" with scenarios {
  on_machine(() => {
    write_file("s.txt", thousands)
    expect run_command("say s.txt 1200") == prints("""
      one thousand
        reads as 1000 = 1 × 1000, where hundred = 100
        reads as 1200 = 1 × 1200, where hundred = 120
      """)
  })
}

test "convert names the unit's value that the other system has no phrase for" with scenarios {
  on_machine(() => {
    write_file("s.txt", thousands)
    write_file("f.txt", "[number]\n1..2000")
    converted = """
      2000 = 2 × 1000, where hundred = 100
        2000
      2400 = 2 × 1200, where hundred = 120
      """
    expect run_command("convert s.txt f.txt 'two thousand'") == CommandResult {
      ..complains(1, "the second system has no phrase for 2400"),
      stdout: "{converted}\n",
    }
  })
}

test "the values from --let follow a word that the text disputes" with scenarios {
  on_machine(() => {
    text = "let score = 20 or 21\nlet hundred = 112\n[Cod]\none hundred\ntwo score\ntotal: 168"
    expect test_of(thousands, text, "test s.txt t.txt --let 'hundred = 5 score or 6 score'")
      == prints("""
        score = 20, hundred = 100: doesn't fit
          Cod: adds up to 140, which is 28 short of the stated 168

        score = 20, hundred = 120: doesn't fit
          Cod: adds up to 160, which is 8 short of the stated 168

        score = 21, hundred = 105: doesn't fit
          Cod: adds up to 147, which is 21 short of the stated 168

        score = 21, hundred = 126: fits
          Cod: adds up to 168, as stated

        Accepted: score = 21, hundred = 126
        """)
  })
}

test "a text can't dispute a unit if it uses only a word that the unit is built on" with scenarios {
  on_machine(() => {
    text = "let thousand = 1000 or 1200\n[Cod]\none score\none score\ntotal: two score"
    expect test_of(thousands, text)
      == complains(2, `t.txt:1: no phrase in the text depends on "thousand"`)
  })
}
