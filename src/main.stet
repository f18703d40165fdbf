// The command: it reads five builds, simulates the builders' vote and prints how it ended.
import cli
import io
import system
import tasks { Exit }
import ./audit/audit
import ./glyphs { GlyphList }
import ./protocol { builder_count, BuilderId, per_builder, Threshold }
import ./report/report
import ./simulation { Builds, Liar, Run }
import ./tactics { Tactic }
import ./trace

type BuildFiles = List<cli.File>
  where it.size == builder_count, "expected five files, one for each builder"

type BuilderNumber = Int where 1 <= it <= builder_count

const default_show = 5

// Has five builders vote on their glyph lists. Prints the release, or else the glyphs that differed
// and exits with 1.
data Options {
  builds: BuildFiles,  // one CSV file for each builder, with the columns glyph,width,outline
  liar: BuilderNumber?,  // the builder that misbehaves
  tactic: Tactic?,  // how it misbehaves: by default split, or silent if it has no valid file
  seed: Int = 0,  // chooses the delays, and the liar's moves
  majority: Bool,  // let three matching builds of the five be enough, though one may be the liar's
  trace: Bool,  // show each round on standard error
  audit: Bool,  // print who built what and who broke the rules, in place of the outcome
  show: audit.MaxShown?,  // how many glyphs the audit shows for each style, which is 5 by default
}
  where tactic is none or liar is not none, "--tactic needs a --liar",
    show is none or audit, "--show needs --audit"

Options is cli.Cli {
  builds as "BUILD",
  liar as "--liar N",
  tactic as "--tactic",
  seed as "--seed N",
  show as "--show N"
}

// The ways that a run can fail. Each one holds the message for the user.
type Failure = bad_input(Text) | write_failed(Text)

fn Failure.message(self) -> Text {
  match self {
    :bad_input(message) | :write_failed(message) => message
  }
}

// The file has been read, and held this list.
spec fn was_read_from(file: cli.File, list: GlyphList) -> Bool {
  any io.read_text(path, _) returned text { path == file.path() and glyphs.is_csv_of(text, list) }
}

// The file couldn't be read, or didn't hold a list.
spec fn was_refused(file: cli.File) -> Bool {
  any read_build(refused) failed _ { refused.path() == file.path() }
}

fn read_build(file: cli.File) -> GlyphList {
  claim if succeeds {
    was_read_from(file, result) and glyphs.has_unique_names(result)
  }

  text = io.read_text(file.path()) catch e { fail Failure.bad_input("{e.unquoted()}") }
  list = glyphs.parse(text) catch e {
    fail Failure.bad_input("{file.text()}: line {e.line}: {e.problem.message()}")
  }

  // A whole file may lack its last line break too, so this is no reason to refuse it.
  if not text.ends_with("\n") {
    warn("{file.text()}: no line break at the end, so it may be cut short")
  }

  list
}

// Returns the list that the liar wants published, and the tactic that it follows. A bad file is
// just one more way to lie, so it mustn't stop the vote.
fn read_liars_build(file: cli.File, asked_for: Tactic?) -> (GlyphList, Tactic) {
  list = read_build(file) catch failure {
    // A machine that left no build has most likely crashed, so it only lies if it's told how.
    (tactic, instead): (Tactic, Str) = match asked_for {
      none => (:silent, "the liar is taken to be silent")
      some(given) => (given, "the liar's list is taken to be empty")
    }

    warn("{failure.message()}; {instead}")
    return (Frozen.of([]), tactic)
  }

  (list, asked_for else :split)
}

// Reads the files in the builders' order. Returns their lists, and the liar if there is one.
fn read_builds(options: Options) -> (Builds, Liar?) {
  var lying: (BuilderId, Tactic)? = none
  builds = per_builder(id => {
    if options.liar != id + 1 { return read_build(options.builds[id]) }
    (list, tactic) = read_liars_build(options.builds[id], options.tactic)
    lying = (id, tactic)
    list
  })

  (builds, lying.map(((id, tactic)) => tactics.liar(id, tactic, builds, options.seed)))
}

spec fn has_valid_builds(run: Run) -> Bool {
  every builder in run.builders { glyphs.has_unique_names(builder.built) }
}

// Sets up the vote that the options ask for, and runs it.
fn hold_vote(options: Options) -> Run {
  claim simulation.run.calls.size <= 1
  claim if succeeds { simulation.run returned result and has_valid_builds(result) }

  // The liar can't call off the vote. Only an honest builder's file can.
  claim simulation.run called
    or any id in 0..builder_count { options.liar != id + 1 and was_refused(options.builds[id]) }

  // The vote is on the five files, in order, with the liar, the seed and the threshold that were
  // asked for. Only the liar's file can be refused, and then its list is empty.
  claim before simulation.run(builds, liar, seed, threshold) {
    (every id in 0..builder_count {
      was_read_from(options.builds[id], builds[id])
        or (liar?.id == id and was_refused(options.builds[id]) and builds[id].value.is_empty())
    })
      and liar?.id == options.liar.map(number => number - 1)
      and seed == options.seed
      and (threshold is :relaxed) == options.majority
  }

  // The liar's moves follow from the tactic, the builds and the seed, so an audit can't sway them.
  claim before simulation.run(builds, liar, seed, _) {
    chosen = options.tactic else if read_build failed _ { :silent } else { :split }
    liar == options.liar.map(number => tactics.liar(number - 1, chosen, builds, seed))
  }

  // A machine that left no build sends nothing unless it's given a tactic, and so it never helps
  // two builders to a release.
  claim before simulation.run(_, liar, _, _) {
    if options.tactic is none and read_build failed _ { simulation.is_silent(liar) }
  }

  claim every simulation.run returned run {
    if options.tactic is none and read_build failed _ and run.release() is some(list) {
      run.setup().support(list) >= 3
    }
  }

  (builds, liar) = read_builds(options)
  threshold: Threshold = if options.majority { :relaxed } else { :strict }
  simulation.run(builds, liar, options.seed, threshold)
}

fn print(text: Str) {
  claim if succeeds { io.printed() == text.bytes }
  claim if succeeds { io.with_stdout returned _ }
  claim succeeds or fails Failure.write_failed(_)

  io.with_stdout(add => add(text)) catch e {
    fail Failure.write_failed("the output is incomplete: {e.text()}")
  }
}

// The text is the run's audit if that was asked for, and otherwise its outcome.
spec fn is_output(text: [u8], run: Run, options: Options) -> Bool {
  opaque  // Only the proof of `output_of` has to look inside.

  if options.audit {
    text == audit.of(run, options.show else default_show)
  } else {
    report.is_outcome(text, run)
  }
}

// Chooses what goes on standard output.
fn output_of(run: Run, options: Options) -> Text {
  proved require has_valid_builds(run)
  claim is_output(result, run, options)

  if options.audit { audit.of(run, options.show else default_show) } else { report.outcome(run) }
}

fn exit_code_of(run: Run) -> u8 {
  if run.release() is none { 1 } else { 0 }
}

// Does all that a valid command line asks for, and returns the exit code.
fn vote_and_print(options: Options) -> u8 {
  claim never uses files except [files.read]

  // There's just one vote, and it's the one that `hold_vote` sets up from these options.
  claim never uses simulation.run except [hold_vote]
  claim hold_vote.calls.size == 1 and hold_vote(options) called

  // All that's printed is that vote's outcome or its audit, and the exit code is 0 only for a
  // release.
  claim if succeeds {
    any simulation.run returned run {
      io.printed() is some(text)
        and is_output(text, run, options)
        and result == if run.release() is none { 1 } else { 0 }
    }
  }

  // Output that's lost is never taken for a bad file.
  claim if print failed _ { fails Failure.write_failed(_) }

  run = hold_vote(options)
  if options.trace { io.print_error(trace.of(run)) }
  print(output_of(run, options))
  exit_with(exit_code_of(run), report.verdict(run))
}

fn warn(message: Str) { Log.line("fontvote: {system.unquoted_line(message)}") }

// Prints the message on standard error, and returns the code.
fn exit_with(exit_code: u8, message: Str) -> u8 {
  warn(message)
  exit_code
}

fn report_failure(failure: Failure) -> u8 {
  match failure {
    :bad_input(message) => exit_with(2, message)
    :write_failed(message) => exit_with(3, message)
  }
}

// Returns the exit code.
fn print_help(lines: [LogLine]) -> u8 {
  print(lines.map(line => "{line}\n").join("")) catch failure { return report_failure(failure) }
  0
}

fn main() -> u8 {
  // Only the vote prints anything but help, and its exit code is the command's.
  claim never uses Stdout except [vote_and_print, print_help, cli.read, cli.report]
  claim vote_and_print.calls.size == 1 - cli.report.calls.size - print_help.calls.size
  claim every vote_and_print returned code { result == code }
  claim if vote_and_print failed _ { result >= 2 }

  // Unless the command line is refused, the exit code is 0 or 1 only once `print` has written what
  // was asked for, and 3 if it couldn't. No library prints help and quits with a code of its own.
  claim if result <= 1 { print returned _ or cli.report called }
  claim if print failed _ { result == 3 }
  claim before cli.report(stop) { stop.reason is not :help }
  claim before Exit.quit(_) { false }

  // Without `reject_repeats`, a second --liar would silently replace the first.
  options = cli.read<Options>("fontvote", reject_repeats: true, prints_help: false) catch stop {
    return if stop.reason is :help { print_help(stop.help) } else { cli.report(stop) }
  }

  vote_and_print(options) catch failure { report_failure(failure) }
}
