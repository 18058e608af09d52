// The command line. Only this module reads files or prints.
import cli
import io
import printf
import system
import ./drawing
import ./grammar { Grammar }
import ./grammar_file
import ./reader
import ./reading { Reading }
import ./source { Mistake }

// Reads and builds number phrases in the counting system that a file describes.
type Command =
  | read(system: cli.File, phrase: Words)  // list every reading of a phrase
  | draw(system: cli.File, phrase: Words)  // draw the structure of every reading

type Words = List<Text> where it.size > 0

Command is cli.Cli

// The question was well formed, but the system has no answer to it.
type Unanswerable { message: Text }

fn load_system(file: cli.File) -> Grammar {
  grammar_file.parse(file.text(), io.read_text(file.path()))
}

fn readings_of(counting: Grammar, words: Words) -> List<Frozen<Reading>> {
  phrase = words.join(" ")
  analysis = reader.analyze(counting, phrase)
  if analysis.readings.is_empty() { fail Unanswerable { message: analysis.complaint(phrase) } }
  analysis.readings
}

fn print(lines: [Text]) {
  for line in lines { Console.print(printf.replace_control_chars(line)) }
}

fn run(command: Command) {
  match command {
    :read(file, words) =>
      print(readings_of(load_system(file), words).map(each => drawing.summary(each)))
    :draw(file, words) => print(drawing.trees(readings_of(load_system(file), words)))
  }
}

fn report_error(exit_code: u8, message: Str) -> u8 {
  io.report(exit_code, "workbook: {system.unquoted_line(message)}")
}

fn main() -> u8 {
  command = cli.read<Command>("workbook") catch e { return cli.report(e) }
  run(command) catch failure {
    return match failure {
      Unanswerable(question) => report_error(1, question.message)
      Mistake(mistake) => report_error(2, "{mistake.place}: {mistake.message}")
      io.Error(reason) => report_error(2, "{reason}")
    }
  }

  0
}
