// The command: it reads a build and prints its glyph list.
import cli
import io
import system
import ./glyphs { GlyphList }

// Checks a build's glyph list, and prints it.
data Options { build: cli.File }

Options is cli.Cli { build as "BUILD" }

// The ways that a run can fail. Each one holds the message for the user.
type Failure = bad_input(Text) | write_failed(Text)

fn read_build(file: cli.File) -> GlyphList {
  text = io.read_text(file.path()) catch e { fail Failure.bad_input("{e.unquoted()}") }
  glyphs.parse(text) catch e {
    fail Failure.bad_input("{file.text()}: line {e.line}: {e.problem.message()}")
  }
}

fn print(text: Str) {
  io.with_stdout(add => add(text)) catch e {
    fail Failure.write_failed("the output is incomplete: {e.text()}")
  }
}

fn report_error(exit_code: u8, message: Str) -> u8 {
  io.report(exit_code, "fontvote: {system.unquoted_line(message)}")
}

fn main() -> u8 {
  options = cli.read<Options>("fontvote") catch e { return cli.report(e) }
  print(glyphs.to_csv(read_build(options.build))) catch failure {
    return match failure {
      :bad_input(message) => report_error(2, message)
      :write_failed(message) => report_error(3, message)
    }
  }

  0
}
