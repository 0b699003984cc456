// The command: reads a routine, saves its picture and prints its count sheet.
import cli
import io
import system
import ./performance
import ./picture
import ./routine
import ./sheet

// Prints the count sheet for a routine of poi flowers, and draws it as an animated SVG.
data Options {
  routine: cli.FileOrDash,  // the list of patterns, or - for standard input
  out: cli.File?,           // where to save the SVG
}

Options is cli.Cli { routine as "ROUTINE", out as "-o --out" }

// A routine's bytes, and the file that they came from. Standard input may be a file too, as it is
// in `lights - < FILE`.
data Source { bytes: List<u8>, file: io.Stat? }

fn read_source(name: cli.FileOrDash) -> Source {
  if name.path() is some(path) {
    return Source { bytes: io.reader(path).read_all(), file: io.stat(path) }
  }

  if io.open_stdin() is some(input) {
    return Source { bytes: input.reader().read_all(), file: input.stat() }
  }

  // A file can't be opened that way if it's been partly read, or is open for writing too.
  Source { bytes: io.stdin().read_all(), file: io.stat("/dev/stdin") }
}

// A terminal can be both read and written, with nothing lost.
fn Source.is_at(self, path: Path) -> Bool {
  file = @file else return false
  file.kind is :file and io.stat(path) is some(other) and file.is_same_file(other)
}

fn Source.routine(self) -> routine.Routine {
  text = @bytes.utf8()
    else fail routine.Mistake { line_number: none, message: "the routine isn't UTF-8 text" }
  routine.parse(text)
}

// A terminal or /dev/null doesn't count, since neither keeps the picture as a file.
fn is_standard_output(path: Path) -> Bool {
  file = io.stat(path) else return false
  file.kind is not :char_device
    and io.stat("/dev/stdout") is some(output)
    and file.is_same_file(output)
}

fn run(options: Options) {
  source = read_source(options.routine)
  played = performance.perform(source.routine())
  if options.out is some(out) {
    if source.is_at(out.path()) {
      fail cli.invalid("lights", "--out would overwrite the routine")
    }

    takes_standard_output = is_standard_output(out.path())
    io.save_or_print(out.path(), add => add(picture.draw(played)))
    if takes_standard_output {
      io.print_error(sheet.text(played).trim_suffix("\n"))
      return
    }
  }

  io.with_stdout(print => print(sheet.text(played)))
}

fn report_mistake(mistake: routine.Mistake) -> u8 {
  place = if mistake.line_number is some(number) { "line {number}: " } else { "" }
  io.report(1, "lights: {system.unquoted_line(place + mistake.message)}")
}

fn main() -> u8 {
  options = cli.read<Options>("lights") catch e { return cli.report(e) }
  run(options) catch e {
    return match e {
      routine.Mistake(mistake) => report_mistake(mistake)
      cli.Error(problem) => cli.report(problem)
      io.Error(problem) => io.report(2, "lights: {problem}")
    }
  }

  0
}
