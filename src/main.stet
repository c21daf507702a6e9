// donors [FILE]
//
// Reads a workshop as JSON, and prints the plan for it.
import cli
import io
import system
import ../donors

// Decides which donor machines to strip, and which repairs get their parts.
data Options {
  file: cli.FileOrDash?,  // the workshop as JSON, or else standard input
}

Options is cli.Cli { file as "FILE" }

fn main() -> u8 {
  options = cli.read<Options>("donors") catch e { return cli.report(e) }
  source = io.reader_or_stdin(options.file?.path()).read_all() catch e {
    return io.report(2, "donors: {e}")
  }

  sheet = work_sheet(source) catch e {
    return io.report(1, "donors: {system.unquoted_line("{e}")}")
  }

  io.write_stdout(sheet) catch e { return io.report(3, "donors: output was lost: {e}") }
  0
}

fn work_sheet(source: [u8]) -> Text {
  entered = donors.read(source)
  donors.render(entered, donors.make_plan(entered))
}
