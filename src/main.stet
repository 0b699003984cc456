// The command: reads a routine, and prints its count sheet.
import cli
import io
import system
import ./performance
import ./routine
import ./sheet

// Works out a routine of poi flowers.
data Options { routine: cli.FileOrDash }

Options is cli.Cli { routine as "ROUTINE" }

fn read_routine(file: cli.FileOrDash) -> routine.Routine {
  bytes = io.reader_or_stdin(file.path()).read_all()
  text = bytes.utf8()
    else fail routine.Mistake { line_number: none, message: "the routine isn't UTF-8 text" }
  routine.parse(text)
}

fn run(options: Options) {
  played = performance.perform(read_routine(options.routine))
  io.with_stdout(print => print(sheet.text(played)))
}

fn report_mistake(mistake: routine.Mistake) -> u8 {
  place = if mistake.line_number is some(number) { "line {number}: " } else { "" }
  io.report(1, "lights: {system.unquoted_line(place + mistake.message)}")
}

fn main() -> u8 {
  options = cli.read<Options>("lights") catch e { return cli.report(e) }
  run(options) catch e {
    return match e {
      routine.Mistake(mistake) => report_mistake(mistake)
      io.Error(problem) => io.report(2, "lights: {problem}")
    }
  }

  0
}
