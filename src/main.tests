// These tests run the real main on a simulated machine.
import server/scenarios { CommandResult, run_command, start_command, write_file }

const good = "glyph,width,outline\nA,640,a-1\nB,600,b-1\n"
const wider = "glyph,width,outline\nA,640,a-1\nB,1000,b-1\n"

fn with_builds(scene: fn()) {
  files = [
    ("good", good),
    ("wider", wider),
    ("odd", "glyph,width,outline\nA,640,a-2\nB,600,b-1\nC,610,c-1\n"),
    ("swapped", "glyph,width,outline\nB,600,b-1\nA,640,a-1\n"),
    ("empty", "glyph,width,outline\n"),
    ("broken", "glyph,width,outline\nA,wide,a-1\n"),
  ]

  scenarios.run(main, autostart: false, files: files.map(x => (x.0, x.1.bytes)), scene)
}

test "five matching builds are published" with scenarios {
  with_builds(() => {
    expect run_command("good good good good good") == CommandResult {
      stdout: good,
      stderr: "fontvote: builders 1, 2, 3, 4, 5 published 2 glyphs\n",
    }

    expect run_command("empty empty empty empty empty") == CommandResult {
      stdout: "glyph,width,outline\n",
      stderr: "fontvote: builders 1, 2, 3, 4, 5 published 0 glyphs\n",
    }
  })
}

test "an outvoted builder publishes the others' list, and is named" with scenarios {
  with_builds(() => {
    expect run_command("odd good good good good") == CommandResult {
      stdout: good,
      stderr: "fontvote: builders 1, 2, 3, 4, 5 published 2 glyphs; builder 1 built another list\n",
    }
  })
}

test "a liar can't replace the honest builders' list" with scenarios {
  tactic = each(Tactic.all)
  with_builds(() => {
    expect run_command("odd good good good good --liar 1 --tactic {tactic.name}") == CommandResult {
      stdout: good,
      stderr: "fontvote: builders 2, 3, 4, 5 published 2 glyphs\n",
    }
  })
}

test "without a release, the glyphs that differed are printed" with scenarios {
  expected = """
    glyph  builders      width  outline
    A      1, 2, 3, 5      640  a-1
    A      4               640  a-2
    B      1, 3, 4, 5      600  b-1
    B      2              1000  b-1
    C      1, 2, 3, 5  missing
    C      4               610  c-1

    """
  with_builds(() => {
    expect run_command("good wider good odd good") == CommandResult {
      exit_code: 1,
      stdout: expected,
      stderr: "fontvote: builders 1, 2, 3, 4, 5 declined to publish\n",
    }
  })
}

test "a difference in order is reported, and the liar's build isn't" with scenarios {
  expected = """
    The glyphs' order differs, starting where
      A is next for builders 1, 3, 4
      B is next for builder 5

    """
  with_builds(() => {
    expect run_command("good odd good good swapped --liar 2 --tactic silent") == CommandResult {
      exit_code: 1,
      stdout: expected,
      stderr: "fontvote: builders 1, 3, 4, 5 declined to publish\n",
    }
  })
}

test "a trace leaves the release alone" with scenarios {
  with_builds(() => {
    result = run_command("good good good good good --trace")
    expect result is CommandResult { exit_code: 0, .. } and result.stdout == good
    expect result.stderr.contains("round 6, until 600ms: builder 2 is king, and rules\n")
  })
}

// Three honest builders agree here, so what the liar does shows in every round of the trace.
fn close_vote(options: Str) -> CommandResult {
  run_command("odd good good good wider --liar 1 --trace {options}")
}

test "the liar splits the vote unless it's given another tactic" with scenarios {
  tactic = each(Tactic.all)
  with_builds(() => {
    expect (close_vote("") == close_vote("--tactic {tactic.name}")) == (tactic is :split)
  })
}

test "the seed varies the liar's choices, if its tactic has any" with scenarios {
  tactic = each(Tactic.all)
  with_builds(() => {
    votes = List.filled_by(4, seed => close_vote("--tactic {tactic.name} --seed {seed}"))
    expect close_vote("--tactic {tactic.name}") == votes[0]
    expect votes.all(vote => vote == votes[0]) == (tactic is :forge | :silent)
  })
}

test "the vote that's held is the one that the options ask for" (
  number: BuilderNumber,
  tactic: Tactic,
  seed: Int,
  threshold: Threshold,
) with scenarios {
  with_builds(() => {
    builds = per_builder(id => glyphs.parse(if id == 1 { wider } else { good }))
    run = simulation.run(builds, tactics.liar(number - 1, tactic, builds, seed), seed, threshold)
    flag = if threshold is :majority { " --majority" } else { "" }
    options = "--liar {number} --tactic {tactic.name} --seed {seed} --trace{flag}"
    expect run_command("good wider good good good {options}") == CommandResult {
      exit_code: if run.release() is none { 1 } else { 0 },
      stdout: report.outcome(run),
      stderr: "{trace.of(run)}\nfontvote: {report.verdict(run)}\n",
    }
  })
}

test "an audit is printed in place of the release or the report" with scenarios {
  with_builds(() => {
    expect run_command("good good good good good --audit").stdout
      == "builders 1, 2, 3, 4, 5: 2 glyphs, published\nno misconduct seen\n"
    expect run_command("empty good good good empty --audit --show 1").stdout == """
      builders 2, 3, 4: 2 glyphs
      builders 1, 5: 0 glyphs
        no style: 0 changed, 2 missing, 0 extra
          A: missing
          and 1 more
      no misconduct seen

      """
  })
}

test "an audit's charges name the builder and the rounds" with scenarios {
  with_builds(() => {
    expect run_command("good good good good good --liar 2 --tactic silent --audit").stdout
      == "builders 1, 3, 4, 5: 2 glyphs, published\nbuilder 2: silent in rounds 1, 2, 3, 5, 6\n"
    expect run_command("good good odd good good --liar 3 --tactic forge --audit").stdout
      .ends_with("\nbuilder 3: false echo in round 2\n")
  })
}

test "an audit changes neither the exit code nor anything on standard error" (
  liar: (BuilderNumber, Tactic)?,
  seed: Int,
  majority: Bool,
) with scenarios {
  files = each("odd good good good wider", "good good good good odd", "good broken good good good")
  lying = liar.map(((number, tactic)) => " --liar {number} --tactic {tactic.name}") else ""
  command = "{files}{lying} --seed {seed} --trace{if majority { " --majority" } else { "" }}"
  with_builds(() => {
    audited = run_command("{command} --audit")
    expect run_command(command) is CommandResult { exit_code, stderr, .. }
      and exit_code == audited.exit_code
      and stderr == audited.stderr
  })
}

test "a wrong command line is refused" with scenarios {
  arguments = each(
    "",
    "good good good good",
    "good good good good good good",
    "good good good good good --liar 0",
    "good good good good good --liar 6",
    "good good good good good --liar 1 --liar 2",
    "good good good good good --tactic forge",
    "good good good good good --liar 1 --tactic bribe",
    "good good good good good --show 5",
    "good good good good good --majority=3",
    "good good good good good --audit --show -1",
    "good good good good good --audit --show 1.5",
    "good good good good good --audit --show 1 --show 2",
  )

  with_builds(() => {
    expect run_command(arguments) is CommandResult { exit_code: 2, stdout: "", .. }
  })
}

test "the help is printed on standard output, and no vote is held" with scenarios {
  with_builds(() => {
    result = run_command(each("--help", "-h", "good good good good good --help"))
    expect result is CommandResult { exit_code: 0, stderr: "", .. }
    expect result.stdout.starts_with("usage: fontvote [options] [BUILD...]\nHas five builders")
    expect result.stdout.ends_with("\n  -h, --help\n")
  })
}

test "a reader that goes away ends the tool with 141" with scenarios {
  with_builds(() => {
    process = start_command(each("good good good good good", "--help"))
    process.close_output()
    expect process.wait_for_exit(1m) == 141
  })
}

test "a build that can't be read stops the run" with scenarios {
  with_builds(() => {
    expect run_command("good good good good missing")
      == CommandResult { exit_code: 2, stderr: "fontvote: missing: no such file or folder\n" }
    expect run_command("good broken good good good") == CommandResult {
      exit_code: 2,
      stderr: "fontvote: broken: line 2: a width has to be a whole number from 0 to 9223372036854775807\n",
    }
  })
}

test "a liar's broken or missing file doesn't stop the honest builders' release" with scenarios {
  (file, problem) = each(
    ("broken", "line 2: a width has to be a whole number from 0 to 9223372036854775807"),
    ("missing", "no such file or folder"),
  )

  tactic = each([none] + Tactic.all.map(it => some(it)))
  option = tactic.map(it => " --tactic {it.name}") else ""
  ending = if tactic is none {
    "the liar is taken to be silent"
  } else {
    "the liar's list is taken to be empty"
  }

  with_builds(() => {
    expect run_command("{file} good good good good --liar 1{option}") == CommandResult {
      stdout: good,
      stderr: "fontvote: {file}: {problem}; {ending}\n"
        + "fontvote: builders 2, 3, 4, 5 published 2 glyphs\n",
    }
  })
}

test "an honest builder's bad file stops the run, even when there's a liar" with scenarios {
  with_builds(() => {
    expect run_command("good missing good good good --liar {each(1, 3)}")
      == CommandResult { exit_code: 2, stderr: "fontvote: missing: no such file or folder\n" }
  })
}

// The audit's worked examples, as its ticket gave them.

const family: List<Text> = [
  "Regular/space,250,blank", "Regular/A,640,9f2c41", "Regular/g,530,77b0de",
  "Regular/ampersand,710,c01a55", "Bold/space,260,blank", "Bold/A,690,4e81f3", "Bold/g,575,d93a07",
  "Bold/ampersand,765,2b6c9e",
]

const stale_family: List<Text> = family[..6] + ["Bold/g,570,5a1f88"]

fn csv_of(rows: [Text]) -> Text {
  "glyph,width,outline\n" + rows.map(row => "{row}\n").join("")
}

fn with_families(scene: fn()) {
  letters = "ABCDEFG".chars.list()
  builds: List<(Text, List<Text>)> = [
    ("good.csv", family),
    ("stale.csv", stale_family),
    ("forged.csv", family.map(row => row.replace("9f2c41", "bad0bad"))),
    ("none.csv", []),
    ("one.csv", ["A,600,a"]),
    (
      "x.csv",
      [".notdef,500,box", "Bold/A,690,a1", "Léger/A,600,l1", "Bold/B,1200,b1", "Bold/alt/a,510,c1"],
    ),
    (
      "y.csv",
      [
        "Thin/A,580,t1", "Bold/B,1210,b1", "Bold/alt/a,510,c1 ", "Léger/A,600,l2", "Bold/C,700,d1",
        "Bold/A,690,a1",
      ],
    ),
    (
      "z.csv",
      ["Bold/A,690,a1", "Léger/A,600,l1", "Bold/B,1200,b1", "Bold/alt/a,510,c1", ".notdef,500,box"],
    ),
    ("old.csv", letters.map(letter => "Bold/{letter},600,o{letter}") + ["Thin/A,500,t"]),
    ("new.csv", letters.map(letter => "Bold/{letter},601,o{letter}") + ["Thin/A,500,t"]),
  ]

  damaged: List<(Text, Text)> = [
    ("junk.csv", "error: the build was killed\n"),
    ("cut.csv", csv_of(family).first_bytes(195)),
    ("commas.csv", csv_of([",".repeat(5000)])),
  ]
  files = builds.map(((name, rows)) => (name, csv_of(rows))) + damaged
  scenarios.run(main, autostart: false, files: files.map(x => (x.0[..], x.1.bytes)), scene)
}

fn expect_audit(arguments: Str, exit_code: u8, expected: Str) {
  with_families(() => {
    result = run_command(arguments)
    expect result.stdout == expected
    expect result.exit_code == exit_code
    expect result.stderr.contains(if exit_code == 0 { "published" } else { "declined" })
  })
}

test "an audit shows what an outvoted builder built" with scenarios {
  expected = """
    builders 1, 2, 3, 4: 8 glyphs, published
    builder 5: 7 glyphs
      Bold/: 1 changed, 1 missing, 0 extra
        Bold/g: width 570, not 575; outline 5a1f88, not d93a07
        Bold/ampersand: missing
    no misconduct seen

    """
  expect_audit("good.csv good.csv good.csv good.csv stale.csv --audit", 0, expected)
}

test "an audit tells a lying machine from a bad build" with scenarios {
  expected = """
    builders 2, 3, 4: 8 glyphs, published
    builder 5: 7 glyphs
      Bold/: 1 changed, 1 missing, 0 extra
        Bold/g: width 570, not 575; outline 5a1f88, not d93a07
        Bold/ampersand: missing
    builder 1: two stories in rounds 1, 2, 3, 4, 5
    builder 1: false echo in round 2

    """
  expect_audit("forged.csv good.csv good.csv good.csv stale.csv --liar 1 --audit", 0, expected)
}

test "an audit shows a forger's list and its false echo" with scenarios {
  expected = """
    builders 1, 2, 4, 5: 8 glyphs, published
    builder 3: 8 glyphs
      Regular/: 1 changed, 0 missing, 0 extra
        Regular/A: outline bad0bad, not 9f2c41
    builder 3: false echo in round 2

    """
  expect_audit(
    "good.csv good.csv forged.csv good.csv good.csv --liar 3 --tactic forge --audit",
    0,
    expected,
  )
}

test "an audit of a silent liar with no file can show just the counts" with scenarios {
  expected = """
    builders 3, 4, 5: 1 glyph
    builder 1: 0 glyphs
      no style: 0 changed, 1 missing, 0 extra
        and 1 more
    builder 2: silent in rounds 1, 2, 3, 5, 6

    """
  expect_audit(
    "none.csv crashed.csv one.csv one.csv one.csv --liar 2 --tactic silent --audit --show 0",
    1,
    expected,
  )
}

test "an audit compares three lists by style and by order" with scenarios {
  expected = """
    builders 2, 5: 5 glyphs
    builders 3, 4: 6 glyphs
      no style: 0 changed, 1 missing, 0 extra
        .notdef: missing
      "L\\u\{e9\}ger/": 1 changed, 0 missing, 0 extra
        "L\\u\{e9\}ger/A": outline l2, not l1
      Bold/: 2 changed, 0 missing, 1 extra
        Bold/B: width 1210, not 1200
        Bold/alt/a: outline "c1 ", not c1
        Bold/C: extra
      Thin/: 0 changed, 0 missing, 1 extra
        Thin/A: extra
      order: 2 moved
    builder 1: 5 glyphs
      order: 1 moved
    no misconduct seen

    """
  expect_audit("z.csv x.csv y.csv y.csv x.csv --audit", 1, expected)
}

test "an audit shows five glyphs of a style, and doesn't charge a liar that kept the rules"
    with scenarios {
  expected = """
    builders 3, 4, 5: 8 glyphs
    builders 1, 2: 8 glyphs
      Bold/: 7 changed, 0 missing, 0 extra
        Bold/A: width 600, not 601
        Bold/B: width 600, not 601
        Bold/C: width 600, not 601
        Bold/D: width 600, not 601
        Bold/E: width 600, not 601
        and 2 more
    no misconduct seen

    """
  expect_audit(
    "old.csv old.csv new.csv new.csv new.csv --liar 5 --tactic forge --audit",
    1,
    expected,
  )
}

test "an audit gives a babbler all three charges" with scenarios {
  expected = """
    builders 2, 3, 4: 8 glyphs
    builder 5: 7 glyphs
      Bold/: 1 changed, 1 missing, 0 extra
        Bold/g: width 570, not 575; outline 5a1f88, not d93a07
        and 1 more
    builder 1: silent in rounds 1, 2, 3, 4, 5
    builder 1: two stories in rounds 2, 3
    builder 1: false echo in round 2

    """
  expect_audit(
    "good.csv good.csv good.csv good.csv stale.csv --liar 1 --tactic babble --seed 1 --audit --show 1",
    1,
    expected,
  )
}

test "--show is refused without --audit" with scenarios {
  with_families(() => {
    expect run_command("good.csv good.csv good.csv good.csv stale.csv --show 3")
      == CommandResult { exit_code: 2, stderr: "fontvote: --show needs --audit (see --help)\n" }
  })
}

// The worked examples of --majority, as its ticket gave them.

fn expect_vote(arguments: Str, exit_code: u8, stdout: Str, last_line: Str) {
  with_families(() => {
    result = run_command(arguments)
    expect result.stdout == stdout
    expect result.exit_code == exit_code
    expect result.stderr.lines().last() == "fontvote: {last_line}"
  })
}

test "three matching builds are published with --majority" with scenarios {
  expect_vote(
    "good.csv good.csv good.csv stale.csv stale.csv --majority",
    0,
    csv_of(family),
    "builders 1, 2, 3, 4, 5 published 8 glyphs; builders 4, 5 built another list",
  )
}

test "three matching builds are declined without --majority" with scenarios {
  expected = """
    glyph           builders    width  outline
    Bold/g          1, 2, 3       575  d93a07
    Bold/g          4, 5          570  5a1f88
    Bold/ampersand  1, 2, 3       765  2b6c9e
    Bold/ampersand  4, 5      missing

    """
  expect_vote(
    "good.csv good.csv good.csv stale.csv stale.csv",
    1,
    expected,
    "builders 1, 2, 3, 4, 5 declined to publish",
  )
}

test "a majority publishes despite a crashed machine and a stale one" with scenarios {
  expect_vote(
    "stale.csv crashed.csv good.csv good.csv good.csv --liar 2 --tactic silent --majority",
    0,
    csv_of(family),
    "builders 1, 3, 4, 5 published 8 glyphs; builder 1 built another list",
  )
}

test "the trace of a majority vote says that three are enough" with scenarios {
  with_families(() => {
    result = run_command(
      "forged.csv good.csv good.csv stale.csv good.csv --liar 1 --seed 2 --majority --trace"
    )
    expect result.exit_code == 0 and result.stdout == csv_of(family)
    expect result.stderr.contains(
      "round 2, until 200ms: everyone echoes the list that three sent\n"
    )
  })
}

test "two matching builds are no majority" with scenarios {
  expected = """
    glyph           builders      width  outline
    Regular/A       1, 2, 3, 4      640  9f2c41
    Regular/A       5               640  bad0bad
    Bold/g          1, 2, 5         575  d93a07
    Bold/g          3, 4            570  5a1f88
    Bold/ampersand  1, 2, 5         765  2b6c9e
    Bold/ampersand  3, 4        missing

    """
  expect_vote(
    "good.csv good.csv stale.csv stale.csv forged.csv --majority",
    1,
    expected,
    "builders 1, 2, 3, 4, 5 declined to publish",
  )
}

test "a liar can make two matching builds a majority" with scenarios {
  expect_vote(
    "good.csv good.csv stale.csv stale.csv stale.csv --liar 5 --tactic forge --majority",
    0,
    csv_of(stale_family),
    "builders 1, 2, 3, 4 published 7 glyphs; builders 1, 2 built another list",
  )
}

test "an audit of a majority vote shows both outvoted lists" with scenarios {
  expected = """
    builders 2, 4, 5: 8 glyphs, published
    builder 1: 7 glyphs
      Bold/: 1 changed, 1 missing, 0 extra
        Bold/g: width 570, not 575; outline 5a1f88, not d93a07
        Bold/ampersand: missing
    builder 3: 8 glyphs
      Regular/: 1 changed, 0 missing, 0 extra
        Regular/A: outline bad0bad, not 9f2c41
    no misconduct seen

    """
  expect_vote(
    "stale.csv good.csv forged.csv good.csv good.csv --majority --audit",
    0,
    expected,
    "builders 1, 2, 3, 4, 5 published 8 glyphs; builders 1, 3 built another list",
  )
}

// The ticket gave no example of these two, where a liar helps two honest builders to a release.

test "an audit doesn't charge the honest builders that echoed the liar's majority" with scenarios {
  with_builds(() => {
    expect run_command("odd good good wider wider --liar 1 --majority --audit").stdout == """
      builders 2, 3: 2 glyphs, published
      builders 4, 5: 2 glyphs
        no style: 1 changed, 0 missing, 0 extra
          B: width 1000, not 600
      builder 1: two stories in rounds 1, 2, 3, 4, 5
      builder 1: false echo in round 2

      """
  })
}

test "an audit compares a list that tied and lost with the release" with scenarios {
  with_builds(() => {
    options = "--liar 1 --tactic drop --seed 23 --majority --audit"
    expect run_command("good wider good good wider {options}").stdout == """
      builders 3, 4: 2 glyphs, published
      builders 2, 5: 2 glyphs
        no style: 1 changed, 0 missing, 0 extra
          B: width 1000, not 600
      builder 1: silent in rounds 1, 2, 3, 4, 5

      """
  })
}

// A liar with no valid file.

test "a crashed machine doesn't help two stale builds to a release" with scenarios {
  expected = """
    glyph           builders    width  outline
    Bold/g          2, 3          570  5a1f88
    Bold/g          4, 5          575  d93a07
    Bold/ampersand  2, 3      missing
    Bold/ampersand  4, 5          765  2b6c9e

    """
  with_families(() => {
    result = run_command("nope.csv stale.csv stale.csv good.csv good.csv --liar 1 --majority")
    expect result == CommandResult {
      exit_code: 1,
      stdout: expected,
      stderr: "fontvote: nope.csv: no such file or folder; the liar is taken to be silent\n"
        + "fontvote: builders 2, 3, 4, 5 declined to publish\n",
    }
  })
}

test "an audit charges a machine that left junk only with silence" with scenarios {
  with_families(() => {
    result = run_command("junk.csv good.csv good.csv good.csv good.csv --liar 1 --audit")
    expect result == CommandResult {
      stdout: "builders 2, 3, 4, 5: 8 glyphs, published\n"
        + "builder 1: silent in rounds 1, 2, 3, 4, 5\n",
      stderr: "fontvote: junk.csv: line 1: expected the header glyph,width,outline; "
        + "the liar is taken to be silent\n"
        + "fontvote: builders 2, 3, 4, 5 published 8 glyphs\n",
    }
  })
}

test "a liar's row of commas doesn't stop the release" with scenarios {
  with_families(() => {
    expect run_command("commas.csv good.csv good.csv good.csv good.csv --liar 1") == CommandResult {
      stdout: csv_of(family),
      stderr: "fontvote: commas.csv: line 2: expected a glyph, a width and an outline; "
        + "the liar is taken to be silent\n"
        + "fontvote: builders 2, 3, 4, 5 published 8 glyphs\n",
    }
  })
}

test "a liar still lies if it's given a tactic, or a valid file of no glyphs" with scenarios {
  (file, tactic, warning) = each(
    (
      "nope.csv",
      " --tactic split",
      "fontvote: nope.csv: no such file or folder; the liar's list is taken to be empty\n",
    ),
    ("none.csv", "", ""),
  )

  last_line = "builders 2, 3, 4, 5 published 7 glyphs; builders 4, 5 built another list"
  with_families(() => {
    expect run_command("{file} stale.csv stale.csv good.csv good.csv --liar 1{tactic} --majority")
      == CommandResult { stdout: csv_of(stale_family), stderr: "{warning}fontvote: {last_line}\n" }
  })
}

// Builds that were cut short.

fn cut_warning(file: Str) -> Text {
  "fontvote: {file}: no line break at the end, so it may be cut short\n"
}

test "builds that were cut short alike are published with a warning for each" with scenarios {
  release = csv_of(family[..7] + ["Bold/ampersand,765,2b6c"])
  last_line = "fontvote: builders 1, 2, 3, 4, 5 published 8 glyphs"
  with_families(() => {
    expect run_command("cut.csv cut.csv cut.csv cut.csv cut.csv") == CommandResult {
      stdout: release,
      stderr: cut_warning("cut.csv").repeat(5) + "{last_line}\n",
    }

    expect run_command("cut.csv cut.csv cut.csv good.csv good.csv --majority") == CommandResult {
      stdout: release,
      stderr: cut_warning("cut.csv").repeat(3) + "{last_line}; builders 4, 5 built another list\n",
    }
  })
}

test "wherever a build is cut, no glyph is published damaged without a warning" with scenarios {
  line_break = each("\n", "\r\n")
  whole =
    ["glyph,width,outline", "A,640,é-12", `"B,b",600,"b""1"`, "C,610,c-1", ""].join(line_break)
  built = glyphs.parse(whole).value
  with_builds(() => {
    for size in 0..=whole.size {
      write_file("cut", whole.bytes[..size])
      result = run_command("cut cut cut cut cut")
      if result.exit_code == 2 { continue }
      is_intact = glyphs.parse(result.stdout).value.all(glyph => built.has(glyph))
      expect is_intact or result.stderr.starts_with(cut_warning("cut"))
    }
  })
}

table Ending | text: Str {
  lf         | "\n"
  cr_lf      | "\r\n"
  blank_line | "\n\n"
  nothing    | ""
}

test "files with no last line break add just their warnings, in order and before the trace" (
  builds: [(Bool, Ending); builder_count],
  liar: BuilderNumber?,
  audit: Bool,
) with scenarios {
  lying = liar.map(number => " --liar {number}") else ""
  command = "b0 b1 b2 b3 b4 --trace{lying}{if audit { " --audit" } else { "" }}"
  with_builds(() => {
    texts = builds.map(((is_empty, _)) => if is_empty { csv_of([]) } else { copy good })
    for id, text in texts { write_file("b{id}", text) }
    plain = run_command(command)

    var warnings = ""
    for id, (_, ending) in builds {
      write_file("b{id}", texts[id].trim_end() + ending.text)
      if ending is :nothing { warnings.add(cut_warning("b{id}")) }
    }

    expect run_command(command) == CommandResult { ..plain, stderr: warnings + plain.stderr }
  })
}

test "a file that's refused isn't also said to be cut short" with scenarios {
  with_builds(() => {
    write_file("refused", "glyph,width,outline\nA,64")
    write_file("cut", good.trim_end())
    expect run_command("cut refused good cut good --liar 2").stderr
      == cut_warning("cut")
        + "fontvote: refused: line 2: expected a glyph, a width and an outline; "
        + "the liar is taken to be silent\n"
        + cut_warning("cut")
        + "fontvote: builders 1, 3, 4, 5 published 2 glyphs\n"
  })
}

// The list that `split` backs when the honest builders are two against two.

test "split backs its own list if that's tied for the most builders" with scenarios {
  expect_vote(
    "stale.csv stale.csv good.csv good.csv good.csv --liar 5 --majority",
    0,
    csv_of(family),
    "builders 1, 2, 3, 4 published 8 glyphs; builders 1, 2 built another list",
  )
}

test "split backs the lowest builder's list in a tie that its own isn't in" with scenarios {
  expect_vote(
    "stale.csv stale.csv good.csv good.csv forged.csv --liar 5 --majority",
    0,
    csv_of(stale_family),
    "builders 1, 2, 3, 4 published 7 glyphs; builders 3, 4 built another list",
  )
}
