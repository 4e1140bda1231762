// The command: it reads the options and the file, and reports what went wrong.
import cli
import io
import system
import ./deals { ShuffleCount }
import ./notation { Notation }
import ./picture
import ./sheet { Picks }
import ./trial { Comparison, Tail }
import ./wording

// Shuffles two groups' measurements, to show whether their difference could be luck.
data Options {
  file: cli.FileOrDash?,  // CSV, with each group's column under its name
  out: cli.File?,  // where to save the SVG, in place of printing it
  first: Text?,  // the name of the first group's column, to pick it from a wider sheet
  second: Text?,  // the name of the second's; the difference is --first minus --second
  paired: Bool,  // each row is a pair, whose measurements only swap with each other
  compare: Comparison = :averages,  // what to compare; choose before you see the result
  // the most to make; if that covers every arrangement, each is tried once
  shuffles: ShuffleCount = 2000,
  tail: Tail = :both,  // count big differences either way, or only higher or lower ones
  seed: Int = 1,  // another seed gives other shuffles
  unit: Text = "",  // what the measurements are in, such as s or cm
  title: Text = "Could it be luck?",  // the heading of the picture
}

Options is cli.Cli {
  file as "FILE",
  out as "-o --out",
  first as "--first NAME",
  second as "--second NAME",
  shuffles as "-n --shuffles",
  compare as "--compare",
  tail as "--tail"
}

const too_many_shuffles = "a run makes at most {deals.max_shuffles.with_commas()} shuffles, and "
  + "this study has more arrangements than that, so ask for fewer --shuffles"

fn report(exit_code: u8, message: Str) -> u8 {
  io.report(exit_code, "luck: {system.unquoted_line(message)}")
}

// Standard input has no name, so its file is known by what it holds.
fn would_overwrite_input(options: Options, input: [u8]) -> Bool {
  out = options.out?.path() else return false
  if options.file?.path() is some(named) and io.is_same_file(named, out) { return true }
  existing = io.stat(out) else return false
  existing.kind == :file and existing.size == input.size and io.read(out) == input
}

fn main() -> u8 {
  // A file is only written after that same file was checked against what was read.
  claim before io.save_or_print(out, _) {
    any would_overwrite_input(checked, input) returned false {
      out == checked.out?.path() and any io.Reader.read_all(_, _) returned read { read == input }
    }
  }

  claim never uses files except [files.read, io.save_or_print]

  // No run is cut short. What's drawn has the shuffles that were asked for, or every arrangement.
  claim before picture.draw(drawn, _, _) {
    any cli.read<Options> returned asked {
      drawn.shuffles.size == min(asked.shuffles, deals.fair_deal_count(drawn.study.design))
    }
  }

  options = cli.read<Options>("luck") catch e { return cli.report(e) }
  picks = Picks.of(options.first, options.second) catch e { return report(2, e.message) }
  file = io.reader_or_stdin(options.file?.path()).read_all() catch e { return report(2, "{e}") }
  study = sheet.read(file, options.paired, picks) catch problem {
    return report(1, problem.message())
  }

  if deals.is_too_many(study.design, options.shuffles) { return report(2, too_many_shuffles) }
  if would_overwrite_input(options, file) catch e { return report(3, "{e}") } {
    return report(2, "--out would overwrite the measurements")
  }

  outcome = trial.run(study, options.compare, options.tail, options.shuffles, options.seed)
  notation = Notation.of(outcome, options.unit)
  svg = picture.draw(outcome, notation, options.title)
  io.save_or_print(options.out?.path(), add => add(svg)) catch e { return report(3, "{e}") }
  for line in wording.summary(outcome, notation).lines() {
    io.print_error("{system.unquoted_line(line)}")  // A name could hold a terminal's commands.
  }

  0
}
