// The command: reads a routine, saves its picture and prints its count sheet.
import cli
import io
import system
import ./performance
import ./picture
import ./routine
import ./sheet

// Prints the count sheet for a routine of poi flowers, and draws it as an animated SVG.
data Options {
  routine: cli.FileOrDash,  // the list of patterns, or - for standard input
  out: cli.File?,           // where to save the SVG
}

Options is cli.Cli { routine as "ROUTINE", out as "-o --out" }

fn read_routine(file: cli.FileOrDash) -> routine.Routine {
  bytes = io.reader_or_stdin(file.path()).read_all()
  text = bytes.utf8()
    else fail routine.Mistake { line_number: none, message: "the routine isn't UTF-8 text" }
  routine.parse(text)
}

fn run(options: Options) {
  played = performance.perform(read_routine(options.routine))
  if options.out is some(out) {
    if options.routine.path() is some(path) and io.is_same_file(path, out.path()) {
      fail cli.invalid("lights", "--out would overwrite the routine")
    }

    io.save_or_print(out.path(), add => add(picture.draw(played)))
  }

  io.with_stdout(print => print(sheet.text(played)))
}

fn report_mistake(mistake: routine.Mistake) -> u8 {
  place = if mistake.line_number is some(number) { "line {number}: " } else { "" }
  io.report(1, "lights: {system.unquoted_line(place + mistake.message)}")
}

fn main() -> u8 {
  options = cli.read<Options>("lights") catch e { return cli.report(e) }
  run(options) catch e {
    return match e {
      routine.Mistake(mistake) => report_mistake(mistake)
      cli.Error(problem) => cli.report(problem)
      io.Error(problem) => io.report(2, "lights: {problem}")
    }
  }

  0
}
