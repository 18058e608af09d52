// The commands that work on one phrase or number: read, draw, say and convert.
import server/scenarios { CommandResult, run_command, write_file }
import ../main { complains, on_machine, prints, with_samples }

test "read lists every reading, with its working" with scenarios {
  with_samples(["scores.txt"], () => {
    expect run_command("read scores.txt nine") == prints("9")
    expect run_command("read scores.txt two less than four twenties")
      == prints("40 = (4 - 2) × 20\n78 = 4 × 20 - 2")
    expect run_command("read scores.txt 'half third hundred'") == prints("""
      250 = (3 - 1/2) × 100, where hundred = 100
      300 = (3 - 1/2) × 120, where hundred = 120
      """)
  })
}

test "draw shows the parts, and the units inside them" with scenarios {
  with_samples(["scores.txt"], () => {
    expect run_command("draw scores.txt a thousand and one") == prints("""
      Reading 1 of 2, where hundred = 100
      a thousand and one = 1000 + 1 = 1001
      ├─ thousand = 10 × hundred = 1000
      │  └─ hundred = 5 × score = 100
      │     └─ score = 20
      └─ one = 1

      Reading 2 of 2, where hundred = 120
      a thousand and one = 1200 + 1 = 1201
      ├─ thousand = 10 × hundred = 1200
      │  └─ hundred = 6 × score = 120
      │     └─ score = 20
      └─ one = 1
      """)
  })
}

test "draw keeps the gaps that were typed between joined parts" with scenarios {
  with_samples(["danish.txt"], () => {
    expect run_command("draw danish.txt halvtred-sinds-tyve") == prints("""
      Reading 1 of 1
      halvtred sinds tyve = 2 1/2 × 20 = 50
      ├─ halvtred = 3 - 1/2 = 2 1/2
      │  └─ tred = 3
      └─ tyve = 20
      """)
  })
}

test "say builds phrases, and shows all the readings of an ambiguous one" with scenarios {
  with_samples(["danish.txt", "english.txt", "latin.txt"], () => {
    expect run_command("say latin.txt 78 -n 2") == prints("duodeoctoginta\nseptuaginta octo")
    expect run_command("say danish.txt 2 1/2") == prints("halvtredje")
    expect run_command("say danish.txt 1152")
      == prints("et tusind et hundrede og tooghalvtredsindstyve")
    expect run_command("say english.txt 2000021") == prints("two million and twenty-one")
    write_file("vague", "[number]\nhundred = 100 or 120")
    expect run_command("say vague 120") == prints("""
      hundred
        reads as 100, where hundred = 100
        reads as 120, where hundred = 120
      """)
    write_file("twofold", "[d]\ntwo = 2\n[number]\n<a:d> <b:d> = a + b\n<a:d> <b:d> = a * b")
    expect run_command("say twofold 4")
      == prints("two two\n  reads as 4 = 2 + 2\n  reads as 4 = 2 × 2")
    expect run_command("say latin.txt 0") == complains(1, "the system has no phrase for 0")
    expect run_command("say latin.txt -3")
      == complains(2, "-3: expected a number from 0 up, such as 78, 2.5 or 2 1/2")
    expect run_command("say latin.txt 3 -n 0").exit_code == 2
  })
}

test "a phrase reads back as it's printed, even if its pattern has a tab" with scenarios {
  on_machine(() => {
    write_file("tabbed", "[d]\none\t= 1\n[number]\n<a:d>\t<b:d>\t= a + b")
    expect run_command("say tabbed 2") == prints("one one")
    expect run_command("read tabbed one one") == prints("2 = 1 + 1")
  })
}

test "convert expresses each reading in the other system" with scenarios {
  with_samples(["danish.txt", "latin.txt", "scores.txt"], () => {
    expect run_command("convert scores.txt danish.txt two less than four twenties") == prints("""
      40 = (4 - 2) × 20
        fyrre
      78 = 4 × 20 - 2
        otteoghalvfjerdsindstyve
      """)
    expect run_command("convert scores.txt latin.txt eighteen hundred") == CommandResult {
      exit_code: 1,
      stdout: """
        1800 = 18 × 100, where hundred = 100
          mille octingenti
        2160 = 18 × 120, where hundred = 120

        """,
      stderr: "workbook: the second system has no phrase for 2160\n",
    }
  })
}

test "convert goes on past the readings that have no phrase" with scenarios {
  with_samples(["latin.txt"], () => {
    write_file("vague", "[number]\nheap = 0 or 1 or 1 1/2 or 2")
    converted = """
      0, where heap = 0
      1, where heap = 1
        unus
      1 1/2, where heap = 1 1/2
      2, where heap = 2
        duo
      """
    expect run_command("convert vague latin.txt heap") == CommandResult {
      ..complains(1, "the second system has no phrase for 0 or 1 1/2"),
      stdout: "{converted}\n",
    }
  })
}

test "every command shows all of a phrase's many readings" with scenarios {
  on_machine(() => {
    values = List.filled_by(30, at => at + 1)
    write_file("vague", "[number]\nheap = {values.map(n => "{n}").join(" or ")}")
    write_file("figures", "[number]\n1..30")
    summaries = values.map(n => "{n}, where heap = {n}")
    trees = values.map(n => "Reading {n} of 30, where heap = {n}\nheap = {n}")
    expect run_command("read vague heap") == prints(summaries.join("\n"))
    expect run_command("draw vague heap") == prints(trees.join("\n\n"))
    expect run_command("convert vague figures heap")
      == prints(values.map(n => "{summaries[n - 1]}\n  {n}").join("\n"))
    expect run_command("say vague 7") == prints((["heap"] + summaries).join("\n  reads as "))
    expect run_command("convert figures vague 7")
      == prints((["7\n  heap"] + summaries).join("\n    reads as "))
  })
}
