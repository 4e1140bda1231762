// The command: it reads the options and the file, and reports what went wrong.
import cli
import io
import system
import ./sheet
import ./study { Group }

// Shuffles two groups' measurements, to show whether their difference could be luck.
data Options {
  file: cli.FileOrDash?,  // two columns of CSV, each under its group's name
  paired: Bool,           // each row is a pair, whose measurements only swap with each other
}

Options is cli.Cli { file as "FILE" }

fn report(exit_code: u8, message: Str) -> u8 {
  io.report(exit_code, "luck: {system.unquoted_line(message)}")
}

fn main() -> u8 {
  options = cli.read<Options>("luck") catch e { return cli.report(e) }
  file = io.reader_or_stdin(options.file?.path()).read_all() catch e { return report(2, "{e}") }
  found = sheet.read(file, options.paired) catch problem { return report(1, problem.message()) }
  for group in Group.all {
    io.print_error("{found.name_of(group)}: {found.design.size_of(group)} measured")
  }

  0
}
