// Disputing a word, by `or`, `let` or `--let`, and the words that can't be disputed.
import server/scenarios { CommandResult, run_command, write_file }
import ../main { complains, on_machine, prints, test_of, with_samples }

const twenty_twice = """
  [small]
  two = 2
  twenty = 20
  [bundle]
  score | twenty = 20
  [number]
  <small>
  <bundle>
  <small> <bundle> = small * bundle
  """

type Name = hundred | hundreds | dozen
type Let { name: Name, value: u8, is_in_text: Bool }
type Lets = List<Let> where it.size <= 4

fn Let.word(self) -> Text { @name.name.trim_suffix("s") }

test "--let changes a word, and the units that are built on it" with scenarios {
  with_samples(["english.txt", "scores.txt"], () => {
    expect run_command("read scores.txt two thousand --let Hundreds=112")
      == prints("2240 = 2 × 1120, where hundred = 112")
    expect run_command("--let 'hundred = 6 twenty' say english.txt 1440")
      == prints("one thousand two hundred")
    expect run_command("convert english.txt english.txt one hundred --let hundred=120")
      == prints("120 = 1 × 120, where hundred = 120\n  one hundred and twenty")
    expect run_command("read scores.txt one --let hundert=120")
      == complains(2, `--let: the system has no word "hundert"`)
    expect run_command("read scores.txt one --let 'hundred = 100 or'")
      == complains(2, "--let: expected a number or a name at the end")
    write_file("twins", "[number]\nthird = 3\nthird = 1/3")
    expect run_command("read twins third --let third=4")
      == complains(2, `--let: the system defines "third" more than once`)
  })
}

test "test takes --let over the text's candidates, and exits with 1 if none fits" with scenarios {
  with_samples(["sterling.txt", "rents.txt"], () => {
    report = """
      mark = 120: doesn't fit
        Michaelmas: adds up to 420, which is 100 short of the stated 520

      Nothing fits every total.
      """
    expect run_command("test sterling.txt rents.txt --let mark=120")
      == CommandResult { ..prints(report), exit_code: 1 }
  })
}

test "a second --let for a word doesn't silently replace the first" with scenarios {
  with_samples(["scores.txt", "herring.txt"], () => {
    expect run_command("test scores.txt herring.txt --let hundred=120 --let hundred=100")
      == complains(2, `--let: "hundred" is given twice, so join its values with "or"`)
  })
}

test "each supplied value is tried, unless --let overrides it or it's refused" (lets: Lets)
    with scenarios {
  with_samples(["scores.txt"], () => {
    var text = "", command = "test scores.txt text"
    for each in lets {
      definition = "{each.name.name}={each.value}"
      if each.is_in_text {
        text.add("let {definition}\n")
      } else {
        command.add(" --let {definition}")
      }
    }

    write_file("text", "{text}[A]\na hundred\ntotal: a dozen")
    outcome = run_command(command)
    has_repeat = Set.of(lets.map(each => (each.word(), each.is_in_text))).size < lets.size
    if outcome.exit_code == 2 {
      expect has_repeat and outcome.stderr.contains("is given twice")
      return
    }

    for each in lets {
      is_overridden =
        each.is_in_text and lets.any(other => not other.is_in_text and other.word() == each.word())
      expect is_overridden
        or [":", ","].any(end => outcome.stdout.contains("{each.word()} = {each.value}{end}"))
    }

    expect not has_repeat
  })
}

test "every command refuses a disputed word that's defined twice" with scenarios {
  with_samples(["latin.txt"], () => {
    write_file("s", "[number]\nlong-hundred | c = 100 or 120\nlong hundred = 100 or 120\n")
    write_file("text", "[A]\nlong hundred\ntotal: 120")
    command = each(
      "read s 'long hundred'",
      "read s c --let c=100",
      "draw s c",
      "say s 100",
      "convert s latin.txt c",
      "convert latin.txt s centum",
      "test s text",
    )
    expect run_command(command) == complains(
      2,
      `s:3: "long hundred" is also defined on line 2, but a word with "or" can have only one line. `
        + `Put any second spellings on that line, after "|"`,
    )
  })
}

test "no command lets a word be disputed if it shares a spelling" with scenarios {
  with_samples(["latin.txt"], () => {
    reason = `"score" can't be disputed, since the system defines "twenty" more than once`
    text = "[Cod]\ntwenty\ntwenty\ntotal: 41\n"
    expect test_of(twenty_twice, "let score = 20 or 21\n{text}")
      == complains(2, "t.txt:1: {reason}")
    command = each(
      "read s.txt 'two score'",
      "draw s.txt 'two score'",
      "say s.txt 42",
      "convert s.txt latin.txt 'two score'",
      "test s.txt t.txt",
    )
    expect test_of(twenty_twice, text, "{command} --let 'score = 21'")
      == complains(2, "--let: {reason}")
  })
}

test "a formula may name a word by a spelling that isn't shared" with scenarios {
  on_machine(() => {
    write_file("s", "{twenty_twice}\nhundred = 5 score")
    expect run_command("read s hundred") == prints("100")
    expect run_command("read s hundred --let 'hundred = 6 score'")
      == prints("120, where hundred = 120")
  })
}
