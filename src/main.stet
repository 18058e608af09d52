// The command line. Only this module reads files or prints.
import cli
import io
import printf
import system
import ./accounts
import ./dispute
import ./drawing
import ./fraction { Fraction }
import ./glossary { Glossary }
import ./grammar { Grammar }
import ./grammar_file
import ./reader
import ./reading { Reading }
import ./source { Line, Mistake }
import ./verdict
import ./writer

// Reads and builds number phrases in the counting system that a file describes.
data Options {
  overrides: List<Text>,  // give a word other values, as in "hundred = 100 or 6 score"
  in_words: Bool,         // with test, give each amount in the system's own words too
  command: Command,
} where not in_words or command is :test(_, _), "--words can be used only with test"

type Command =
  | read(system: cli.File, phrase: Arguments)  // list every reading of a phrase
  | draw(system: cli.File, phrase: Arguments)  // draw the structure of every reading
  // build a phrase for a number such as 78 or 2 1/2
  | say(system: cli.File, number: Arguments, Wording)
  // put a phrase in another system
  | convert(from: cli.File, to: cli.File, phrase: Arguments, Wording)
  | test(system: cli.File, text: cli.File)  // find the meanings that make a text's totals come out

data Wording {
  count: writer.Count = 1,  // how many phrases to give
}

// A phrase or a number, which the shell may have cut at its spaces.
type Arguments = List<Text> where it.size > 0

Options is cli.Cli {
  overrides as "--let DEFINITION", in_words as "--words", command as "COMMAND"
}

Wording is cli.Cli { count as "-n --count N" }

// The question was well formed, but the system has no answer to it.
type Unanswerable { message: Text }

fn load_system(file: cli.File, text_lets: [Line], overrides: [Line]) -> Grammar {
  grammar_file.parse(file.text(), io.read_text(file.path()), text_lets, overrides)
}

fn readings_of(counting: Grammar, arguments: Arguments) -> List<Frozen<Reading>> {
  claim if succeeds {
    any reader.analyze(read_in, typed) returned found {
      read_in == counting and typed == arguments.join(" ") and result == found.readings
    }
  }

  phrase = arguments.join(" ")
  analysis = reader.analyze(counting, phrase)
  if analysis.readings.is_empty() { fail Unanswerable { message: analysis.complaint(phrase) } }
  analysis.readings
}

fn print(lines: [Text]) {
  claim Console.print.calls.map(call => call.args.t)
    == lines.map(line => printf.replace_control_chars(line))

  for line in lines { Console.print(printf.replace_control_chars(line)) }
}

fn list(readings: [Frozen<Reading>]) {
  claim any print(lines) returned _ { lines == readings.map(each => drawing.summary(each)) }

  print(readings.map(each => drawing.summary(each)))
}

fn say(counting: Grammar, arguments: Arguments, count: writer.Count) {
  claim if succeeds {
    any drawing.phrases(found) returned lines {
      fraction.parse(arguments.join(" ")) is some(asked)
        and writer.phrases(counting, asked, count) returned found
        and print(lines) called
    }
  }

  figures = arguments.join(" ")
  number = fraction.parse(figures) else fail Mistake {
    place: figures,
    message: "expected a number from 0 up, such as 78, 2.5 or 2 1/2",
  }

  phrases = writer.phrases(counting, number, count)
  if phrases.is_empty() {
    fail Unanswerable { message: "the system has no phrase for {number}" }
  }

  print(drawing.phrases(phrases))
}

// A reading that has no phrase doesn't stop the others from being converted.
fn convert(readings: [Frozen<Reading>], target: Grammar, count: writer.Count) {
  claim every reading in readings {
    any print(lines) returned _ {
      lines == drawing.conversion(reading, writer.phrases(target, reading.amount, count))
    }
  }

  var missing = List<Text>()
  for at, each in readings {
    invariant every reading in readings[..at] {
      any print(lines) returned _ {
        lines == drawing.conversion(reading, writer.phrases(target, reading.amount, count))
      }
    }

    phrases = writer.phrases(target, each.amount, count)
    print(drawing.conversion(each, phrases))
    if phrases.is_empty() { missing.push_unique(each.amount.text()) }
  }

  if not missing.is_empty() {
    fail Unanswerable { message: "the second system has no phrase for {missing.join(" or ")}" }
  }
}

// Returns whether any candidate was accepted.
fn test_text(
  system_file: cli.File,
  text_file: cli.File,
  overrides: [Line],
  in_words: Bool,
) -> Bool {
  // The whole file is parsed, all of its lists are tried, and all the trials are reported.
  claim before accounts.parse(_, contents) { io.read_text(text_file.path(), _) returned contents }
  claim before dispute.trials(tried_in, tried) {
    any accounts.parse returned parsed { parsed.reads_as(tried, tried_in) }
  }

  claim if succeeds {
    any verdict.report(reported, found, _) returned lines {
      dispute.trials(_, reported) returned found
        and print(lines) called
        and result == found.any(trial => trial.is_accepted)
    }
  }

  document = accounts.parse(text_file.text(), io.read_text(text_file.path()))
  counting = load_system(system_file, document.lets, overrides)
  sums = document.read(counting)
  trials = dispute.trials(counting, sums)
  print(verdict.report(sums, trials, if in_words { Glossary(counting) } else { none }))
  trials.any(trial => trial.is_accepted)
}

fn run(options: Options) -> u8 {
  // Each command gets all of the phrase's readings.
  claim before list(readings) { readings_of returned readings }
  claim before convert(readings, _, _) { readings_of returned readings }
  claim before drawing.trees(readings) { readings_of returned readings }
  claim after drawing.trees(_) returned lines { print(lines) called }

  // No command succeeds without giving its answer.
  claim if succeeds {
    match options.command {
      :read(_, _) => list called
      :draw(_, _) => drawing.trees called
      :say(_, _, _) => say returned _
      :convert(_, _, _, _) => convert returned _
      :test(_, _) => any test_text returned fits {
        result == if fits { 0 } else { 1 }
      }
    }
  }

  overrides = options.overrides.map(text => Line { place: "--let", number: 0, text })
  match options.command {
    :read(file, arguments) => list(readings_of(load_system(file, [], overrides), arguments))
    :draw(file, arguments) =>
      print(drawing.trees(readings_of(load_system(file, [], overrides), arguments)))
    :say(file, arguments, wording) =>
      say(load_system(file, [], overrides), arguments, wording.count)
    :convert(from, to, arguments, wording) => convert(
      readings_of(load_system(from, [], overrides), arguments),
      load_system(to, [], []),
      wording.count,
    )
    :test(file, text) => if not test_text(file, text, overrides, options.in_words) { return 1 }
  }

  0
}

fn report_error(exit_code: u8, message: Str) -> u8 {
  io.report(exit_code, "workbook: {system.unquoted_line(message)}")
}

fn main() -> u8 {
  options = cli.read<Options>("workbook") catch e { return cli.report(e) }
  run(options) catch failure {
    match failure {
      Unanswerable(question) => report_error(1, question.message)
      Mistake(mistake) => report_error(2, "{mistake.place}: {mistake.message}")
      io.Error(reason) => report_error(2, "{reason}")
    }
  }
}
