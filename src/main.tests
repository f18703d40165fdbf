// These tests run the real main on a simulated machine.
import server/scenarios { CommandResult, run_command, start_command }

const good = "glyph,width,outline\nA,640,a-1\nB,600,b-1\n"
const wider = "glyph,width,outline\nA,640,a-1\nB,1000,b-1\n"

fn with_builds(scene: fn()) {
  files = [
    ("good", good),
    ("wider", wider),
    ("odd", "glyph,width,outline\nA,640,a-2\nB,600,b-1\nC,610,c-1\n"),
    ("swapped", "glyph,width,outline\nB,600,b-1\nA,640,a-1\n"),
    ("empty", "glyph,width,outline\n"),
    ("broken", "glyph,width,outline\nA,wide,a-1\n"),
  ]

  scenarios.run(main, autostart: false, files: files.map(x => (x.0, x.1.bytes)), scene)
}

test "five matching builds are published" with scenarios {
  with_builds(() => {
    expect run_command("good good good good good") == CommandResult {
      stdout: good,
      stderr: "fontvote: builders 1, 2, 3, 4, 5 published 2 glyphs\n",
    }

    expect run_command("empty empty empty empty empty") == CommandResult {
      stdout: "glyph,width,outline\n",
      stderr: "fontvote: builders 1, 2, 3, 4, 5 published 0 glyphs\n",
    }
  })
}

test "an outvoted builder publishes the others' list, and is named" with scenarios {
  with_builds(() => {
    expect run_command("odd good good good good") == CommandResult {
      stdout: good,
      stderr: "fontvote: builders 1, 2, 3, 4, 5 published 2 glyphs; builder 1 built another list\n",
    }
  })
}

test "a liar can't replace the honest builders' list" with scenarios {
  tactic = each(Tactic.all)
  with_builds(() => {
    expect run_command("odd good good good good --liar 1 --tactic {tactic.name}") == CommandResult {
      stdout: good,
      stderr: "fontvote: builders 2, 3, 4, 5 published 2 glyphs\n",
    }
  })
}

test "without a release, the glyphs that differed are printed" with scenarios {
  expected = """
    glyph  builders      width  outline
    A      1, 2, 3, 5      640  a-1
    A      4               640  a-2
    B      1, 3, 4, 5      600  b-1
    B      2              1000  b-1
    C      1, 2, 3, 5  missing
    C      4               610  c-1

    """
  with_builds(() => {
    expect run_command("good wider good odd good") == CommandResult {
      exit_code: 1,
      stdout: expected,
      stderr: "fontvote: builders 1, 2, 3, 4, 5 declined to publish\n",
    }
  })
}

test "a difference in order is reported, and the liar's build isn't" with scenarios {
  expected = """
    The glyphs' order differs, starting where
      A is next for builders 1, 3, 4
      B is next for builder 5

    """
  with_builds(() => {
    expect run_command("good odd good good swapped --liar 2 --tactic silent") == CommandResult {
      exit_code: 1,
      stdout: expected,
      stderr: "fontvote: builders 1, 3, 4, 5 declined to publish\n",
    }
  })
}

test "a trace leaves the release alone" with scenarios {
  with_builds(() => {
    result = run_command("good good good good good --trace")
    expect result is CommandResult { exit_code: 0, .. } and result.stdout == good
    expect result.stderr.contains("round 6, until 600ms: builder 2 is king, and rules\n")
  })
}

// Three honest builders agree here, so what the liar does shows in every round of the trace.
fn close_vote(options: Str) -> CommandResult {
  run_command("odd good good good wider --liar 1 --trace {options}")
}

test "the liar splits the vote unless it's given another tactic" with scenarios {
  tactic = each(Tactic.all)
  with_builds(() => {
    expect (close_vote("") == close_vote("--tactic {tactic.name}")) == (tactic is :split)
  })
}

test "the seed varies the liar's choices, if its tactic has any" with scenarios {
  tactic = each(Tactic.all)
  with_builds(() => {
    votes = List.filled_by(4, seed => close_vote("--tactic {tactic.name} --seed {seed}"))
    expect close_vote("--tactic {tactic.name}") == votes[0]
    expect votes.all(vote => vote == votes[0]) == (tactic is :forge | :silent)
  })
}

test "the vote that's held is the one that the options ask for" (
  number: BuilderNumber,
  tactic: Tactic,
  seed: Int,
) with scenarios {
  with_builds(() => {
    builds = per_builder(id => glyphs.parse(if id == 1 { wider } else { good }))
    run = simulation.run(builds, tactics.liar(number - 1, tactic, builds, seed), seed)
    options = "--liar {number} --tactic {tactic.name} --seed {seed} --trace"
    expect run_command("good wider good good good {options}") == CommandResult {
      exit_code: if run.release() is none { 1 } else { 0 },
      stdout: report.outcome(run),
      stderr: "{trace.of(run)}\nfontvote: {report.verdict(run)}\n",
    }
  })
}

test "an audit is printed in place of the release or the report" with scenarios {
  with_builds(() => {
    expect run_command("good good good good good --audit").stdout
      == "builders 1, 2, 3, 4, 5: 2 glyphs, published\nno misconduct seen\n"
    expect run_command("empty good good good empty --audit --show 1").stdout == """
      builders 2, 3, 4: 2 glyphs
      builders 1, 5: 0 glyphs
        no style: 0 changed, 2 missing, 0 extra
          A: missing
          and 1 more
      no misconduct seen

      """
  })
}

test "an audit's charges name the builder and the rounds" with scenarios {
  with_builds(() => {
    expect run_command("good good good good good --liar 2 --tactic silent --audit").stdout
      == "builders 1, 3, 4, 5: 2 glyphs, published\nbuilder 2: silent in rounds 1, 2, 3, 5, 6\n"
    expect run_command("good good odd good good --liar 3 --tactic forge --audit").stdout
      .ends_with("\nbuilder 3: false echo in round 2\n")
  })
}

test "an audit changes neither the exit code nor anything on standard error" (
  liar: (BuilderNumber, Tactic)?,
  seed: Int,
) with scenarios {
  files = each("odd good good good wider", "good good good good odd", "good broken good good good")
  lying = liar.map(((number, tactic)) => " --liar {number} --tactic {tactic.name}") else ""
  command = "{files}{lying} --seed {seed} --trace"
  with_builds(() => {
    audited = run_command("{command} --audit")
    expect run_command(command) is CommandResult { exit_code, stderr, .. }
      and exit_code == audited.exit_code
      and stderr == audited.stderr
  })
}

test "a wrong command line is refused" with scenarios {
  arguments = each(
    "",
    "good good good good",
    "good good good good good good",
    "good good good good good --liar 0",
    "good good good good good --liar 6",
    "good good good good good --liar 1 --liar 2",
    "good good good good good --tactic forge",
    "good good good good good --liar 1 --tactic bribe",
    "good good good good good --show 5",
    "good good good good good --audit --show -1",
    "good good good good good --audit --show 1.5",
    "good good good good good --audit --show 1 --show 2",
  )

  with_builds(() => {
    expect run_command(arguments) is CommandResult { exit_code: 2, stdout: "", .. }
  })
}

test "a reader that goes away ends the tool with 141" with scenarios {
  with_builds(() => {
    process = start_command("good good good good good")
    process.close_output()
    expect process.wait_for_exit(1m) == 141
  })
}

test "a build that can't be read stops the run" with scenarios {
  with_builds(() => {
    expect run_command("good good good good missing")
      == CommandResult { exit_code: 2, stderr: "fontvote: missing: no such file or folder\n" }
    expect run_command("good broken good good good") == CommandResult {
      exit_code: 2,
      stderr: "fontvote: broken: line 2: a width has to be a whole number from 0 to 9223372036854775807\n",
    }
  })
}

test "a liar's broken or missing file doesn't stop the honest builders' release" with scenarios {
  (file, problem) = each(
    ("broken", "line 2: a width has to be a whole number from 0 to 9223372036854775807"),
    ("missing", "no such file or folder"),
  )

  with_builds(() => {
    expect run_command("{file} good good good good --liar 1") == CommandResult {
      stdout: good,
      stderr: "fontvote: {file}: {problem}; the liar's list is taken to be empty\n"
        + "fontvote: builders 2, 3, 4, 5 published 2 glyphs\n",
    }
  })
}

test "an honest builder's bad file stops the run, even when there's a liar" with scenarios {
  with_builds(() => {
    expect run_command("good missing good good good --liar {each(1, 3)}")
      == CommandResult { exit_code: 2, stderr: "fontvote: missing: no such file or folder\n" }
  })
}
