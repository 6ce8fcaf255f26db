// barmodel [--variants N] [--seed N] [--paper | --key] [--even] [FILE]
//
// Reads a bar model from the file, or from standard input, and reports on it.
import cli
import io
import system
import ./picture { Picture }
import ./reader
import ./report
import ./solver { Verdict }
import ./story { Story }
import ./variants { Variant }

// Solves a bar model, and says whether it determines one positive answer. A picture looks like
// this:
//
//   > Ann has 3 times as many as Ben. They have {120} in all. How many has Ben?
//   Ann [#####|#####|#####]  }
//   Ben [# ? #]              } 120
//
// Each variant retells the story with its own numbers. A label such as 100%! keeps its number.
data Options {
  file: cli.FileOrDash?,
  variants: Size = 3,  // how many variants to print
  seed: Int = 1,       // another seed gives other variants
  paper: Bool,         // print only the variants, as questions to hand out
  key: Bool,           // print only the answers and the working for those questions
  even: Bool,          // draw the variants with even parts, so that a ruler can't find the answer
} where not (paper and key), "--paper and --key can't be used together"

Options is cli.Cli { file as "FILE" }

const no_single_answer: u8 = 1
const unreadable: u8 = 2
const output_lost: u8 = 3

fn report_error(exit_code: u8, message: Str) -> u8 {
  io.report(exit_code, "barmodel: {system.unquoted_line(message)}")
}

// Prints the report on a picture, or its paper or key, and returns the exit code.
fn respond(text: Str, options: Options) -> u8 {
  // Unless output is lost, it follows from the picture's verdict, and the exit code agrees. The
  // variants are the same ones whether they're for the report, the paper or the key.
  claim if reader.read(text) returns picture and story.read(text, picture) returns story {
    verdict = solver.solve(picture)
    made = variants.for_verdict(picture, verdict, options.variants, options.seed, options.even)
    if io.with_stdout failed _ {
      result == 3
    } else {
      io.printed() == output_for(picture, story, verdict, made, options)
        and result == if verdict is :one_answer(_) { 0 } else { 1 }
    }
  }

  // A mistake in the picture or in its story is refused.
  claim if reader.read(text) returns picture {
    if story.read(text, picture) fails _ { result == 2 and io.printed() == "" }
  } else {
    result == 2 and io.printed() == ""
  }

  picture = reader.read(text) catch e { return report_error(unreadable, "{e}") }
  story = story.read(text, picture) catch e { return report_error(unreadable, "{e}") }
  verdict = solver.solve(picture)
  made = variants.for_verdict(picture, verdict, options.variants, options.seed, options.even)
  output = output_for(picture, story, verdict, made, options)
  io.with_stdout(add => add(output)) catch e {
    return report_error(output_lost, "the output is incomplete: {e.text()}")
  }

  if verdict is not :one_answer(_) {
    if options.paper or options.key { io.print_error(report.verdict_text(picture, verdict)) }
    return no_single_answer
  }

  if made.size < options.variants {
    Log.line("barmodel: only {made.size} of {options.variants} variants could be made")
  }

  0
}

fn output_for(
  picture: Picture,
  story: Story,
  verdict: Verdict,
  made: [Variant],
  options: Options,
) -> Text {
  claim if not options.paper and not options.key {
    result == report.sections(picture, story, verdict, made).join("\n\n") + "\n"
  } else if made.is_empty() {
    result == ""
  } else if options.paper {
    result == report.paper(picture, story, made).join("\n\n") + "\n"
  } else {
    result == report.key(picture, made).join("\n\n") + "\n"
  }

  sections = if options.paper {
    report.paper(picture, story, made)
  } else if options.key {
    report.key(picture, made)
  } else {
    report.sections(picture, story, verdict, made)
  }

  if sections.is_empty() { "" } else { sections.join("\n\n") + "\n" }
}

fn main() -> u8 {
  // The picture is all of the input, and the options are the command line's.
  claim before respond(text, _) { last io.Reader.read_all returned input and text == input }
  claim before respond(_, options) {
    last cli.read<Options> returned given and identical(options, given)
  }

  // The response is all that is printed, apart from the help, and it decides the exit code.
  claim respond.calls.size <= 1
  claim never uses Stdout except [respond, cli.read, cli.report]
  claim every respond(_, _) returned code { result == code }
  claim respond called or cli.report called or result == 2
  claim not (respond called and cli.report called)

  options = cli.read<Options>("barmodel") catch e { return cli.report(e) }
  input = io.reader_or_stdin(options.file?.path()).read_all() catch e {
    return report_error(unreadable, "{e}")
  }

  text = input.utf8() else return report_error(unreadable, "the picture isn't UTF-8 text")
  respond(text, options)
}
