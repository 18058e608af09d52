// Runs the real main on a simulated machine. This file tests the command line, and has what the
// tests in commands/ share.
import server/scenarios { CommandResult, run_command, write_file }
import ./samples

pub const sterling = samples.system_text("sterling")

// "Two less than four score" is 40 or 78, and no word is disputed.
pub const short_scores = """
  [digit]
  two = 2
  four = 4
  [unit]
  score = 20
  [group]
  <digit> <unit> = digit * unit
  [short]
  <a:digit> less than <b:digit> = b - a
  [number]
  <digit>
  <group>
  <digit> less than <group> = group - digit
  <short> <unit> = short * unit
  """

pub fn on_machine(scene: fn()) { scenarios.run(main, autostart: false, () => scene()) }

// The machine starts with these files from systems/ and texts/.
pub fn with_samples(names: [Str], scene: fn()) {
  on_machine(() => {
    for name in names { write_file(name, samples.file(name)) }
    scene()
  })
}

pub fn test_of(system: Str, text: Str, command: Str = "test s.txt t.txt") -> CommandResult {
  write_file("s.txt", system)
  write_file("t.txt", text)
  run_command(command)
}

pub fn prints(lines: Str) -> CommandResult { CommandResult { stdout: "{lines}\n" } }

pub fn rejects(lines: Str) -> CommandResult {
  CommandResult { ..prints("{lines}\n\nNothing fits every total."), exit_code: 1 }
}

pub fn complains(exit_code: u8, message: Str) -> CommandResult {
  CommandResult { exit_code, stderr: "workbook: {message}\n" }
}

test "a phrase with no reading exits with 1, and bad input with 2" with scenarios {
  with_samples(["scores.txt"], () => {
    expect run_command("read scores.txt four scone")
      == complains(1, `can't read "four scone": nothing fits at "scone"`)
    expect run_command("read x one") == complains(2, `"x": no such file or folder`)
    write_file("bad", "[number]\none")
    expect run_command("read bad one") == complains(2, "bad:2: expected WORD = VALUE")
    expect run_command("read scores.txt").exit_code == 2
  })
}

test "--words is a mistake with any other command" with scenarios {
  on_machine(() => {
    write_file("s.txt", short_scores)
    outcome = run_command(
      each(
        "read s.txt --words 'two score'",
        "draw s.txt two score --words",
        "--words say s.txt 40",
        "convert --words s.txt s.txt two score",
      )
    )
    expect outcome.exit_code == 2 and outcome.stdout == ""
    expect outcome.stderr.contains("--words can be used only with test")
  })
}

test "--help lists --words" with scenarios {
  on_machine(() => {
    expect run_command(each("--help", "test --help")).stdout.contains("\n  --words ")
  })
}
