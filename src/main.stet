// barmodel [--variants N] [--seed N] [FILE]
//
// Reads a bar model from the file, or from standard input, and reports on it.
import cli
import io
import system
import ./reader
import ./report
import ./solver

// Solves a bar model, and says whether it determines one positive answer. A picture looks like
// this:
//
//   Ann [#####|#####|#####]  }
//   Ben [# ? #]              } 120
data Options {
  file: cli.FileOrDash?,
  variants: Size = 3,  // how many variants to print
  seed: Int = 1,       // another seed gives other variants
}

Options is cli.Cli { file as "FILE" }

const no_single_answer: u8 = 1
const unreadable: u8 = 2
const output_lost: u8 = 3

fn report_error(exit_code: u8, message: Str) -> u8 {
  io.report(exit_code, "barmodel: {system.unquoted_line(message)}")
}

fn main() -> u8 {
  options = cli.read<Options>("barmodel") catch e { return cli.report(e) }
  input = io.reader_or_stdin(options.file?.path()).read_all() catch e {
    return report_error(unreadable, "{e}")
  }

  text = input.utf8() else return report_error(unreadable, "the picture isn't UTF-8 text")
  picture = reader.read(text) catch e { return report_error(unreadable, "{e}") }
  verdict = solver.solve(picture)
  output = report.write(picture, verdict, options.variants, options.seed)
  io.with_stdout(add => add(output)) catch e {
    return report_error(output_lost, "the output is incomplete: {e.text()}")
  }

  if verdict is :one_answer(_) { 0 } else { no_single_answer }
}
