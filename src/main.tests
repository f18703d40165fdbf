// These tests run the real main on a simulated machine. Each calls `run_command` inside
// `with_builds`, and writes any other file that it needs there. They're grouped by subject.
import server/scenarios { CommandResult, run_command, start_command, write_file }
import ./samples { run_of }

with scenarios

const rows: List<Text> = [
  "Regular/space,250,blank", "Regular/A,640,9f2c41", "Regular/g,530,77b0de",
  "Regular/ampersand,710,c01a55", "Bold/space,260,blank", "Bold/A,690,4e81f3", "Bold/g,575,d93a07",
  "Bold/ampersand,765,2b6c9e",
]

fn csv_of(lines: [Text]) -> Text {
  "glyph,width,outline\n" + lines.map(line => "{line}\n").join("")
}

const good = csv_of(rows)
const stale = csv_of(rows[..6] + ["Bold/g,570,5a1f88"])
const forged = good.replace("9f2c41", "bad0bad")

// No file is called "missing".
fn with_builds(scene: fn()) {
  files: List<(Str, Text)> = [
    ("good", good),
    ("stale", stale),
    ("forged", forged),
    ("none", csv_of([])),
    ("broken", csv_of(["A,wide,a-1"])),
  ]

  scenarios.run(main, autostart: false, files: files.map(x => (x.0, x.1.bytes)), scene)
}

// ---- The release.

test "five matching builds are published" {
  with_builds(() => {
    expect run_command("good good good good good") == CommandResult {
      stdout: good,
      stderr: "fontvote: builders 1, 2, 3, 4, 5 published 8 glyphs\n",
    }

    expect run_command("none none none none none") == CommandResult {
      stdout: "glyph,width,outline\n",
      stderr: "fontvote: builders 1, 2, 3, 4, 5 published 0 glyphs\n",
    }
  })
}

test "an outvoted builder publishes the others' list, and is named" {
  with_builds(() => {
    expect run_command("forged good good good good") == CommandResult {
      stdout: good,
      stderr: "fontvote: builders 1, 2, 3, 4, 5 published 8 glyphs; builder 1 built another list\n",
    }
  })
}

// ---- The report, when there's no release.

test "three matching builds are declined without --majority" {
  expected = """
    glyph           builders    width  outline
    Bold/g          1, 2, 3       575  d93a07
    Bold/g          4, 5          570  5a1f88
    Bold/ampersand  1, 2, 3       765  2b6c9e
    Bold/ampersand  4, 5      missing

    """
  with_builds(() => {
    expect run_command("good good good stale stale") == CommandResult {
      exit_code: 1,
      stdout: expected,
      stderr: "fontvote: builders 1, 2, 3, 4, 5 declined to publish\n",
    }
  })
}

test "without a release, the glyphs that differed are printed" {
  expected = """
    glyph      builders      width  outline
    Regular/A  1, 2, 3, 5      640  9f2c41
    Regular/A  4               640  bad0bad
    Bold/g     1, 3, 4, 5      575  d93a07
    Bold/g     2              1000  d93a07
    Bold/z     1, 2, 3, 5  missing
    Bold/z     4               610  z-1

    """
  with_builds(() => {
    write_file("wider", good.replace("575", "1000"))
    write_file("odd", forged + "Bold/z,610,z-1\n")
    expect run_command("good wider good odd good") == CommandResult {
      exit_code: 1,
      stdout: expected,
      stderr: "fontvote: builders 1, 2, 3, 4, 5 declined to publish\n",
    }
  })
}

test "a difference in order is reported, and the liar's build isn't" {
  expected = """
    The glyphs' order differs, starting where
      Regular/space is next for builders 1, 3, 4
      Regular/A is next for builder 5

    """
  with_builds(() => {
    write_file("swapped", csv_of([rows[1], rows[0]] + rows[2..]))
    expect run_command("good forged good good swapped --liar 2 --tactic silent") == CommandResult {
      exit_code: 1,
      stdout: expected,
      stderr: "fontvote: builders 1, 3, 4, 5 declined to publish\n",
    }
  })
}

test "a report spells out a name that looks like another, and shows the order too" {
  expected = """
    glyph      builders  width  outline
    "\\u\{410\}"  1, 3, 5     640  c
    "\\u\{410\}"  2, 4       1200  c
    C          1, 3, 5     610  "x "
    C          2, 4        610  x
    The glyphs' order differs, starting where
      B is next for builders 1, 3, 5
      C is next for builders 2, 4

    """
  with_builds(() => {
    write_file("one", csv_of(["A,640,a", "\u{410},640,c", "B,600,b", "C,610,x "]))
    write_file("two", csv_of(["A,640,a", "\u{410},1200,c", "C,610,x", "B,600,b"]))
    expect run_command("one two one two one") == CommandResult {
      exit_code: 1,
      stdout: expected,
      stderr: "fontvote: builders 1, 2, 3, 4, 5 declined to publish\n",
    }
  })
}

test "a long name sticks out of its column in the report" {
  name = "n".repeat(81)
  expected = """
    glyph  builders    width  outline
    {name}  1, 2, 3         1  x
    {name}  4, 5      missing
    A      1, 2, 3         2  y
    A      4, 5      missing

    """
  with_builds(() => {
    write_file("long", csv_of(["{name},1,x", "A,2,y"]))
    expect run_command("long long long none none") == CommandResult {
      exit_code: 1,
      stdout: expected,
      stderr: "fontvote: builders 1, 2, 3, 4, 5 declined to publish\n",
    }
  })
}

// ---- The liar, its tactics and the seed.

test "a liar can't replace the honest builders' list" {
  tactic = each(Tactic.all)
  with_builds(() => {
    result = run_command("forged good good good good --liar 1 --tactic {tactic.name}")
    expect result == CommandResult {
      stdout: good,
      stderr: "fontvote: builders 2, 3, 4, 5 published 8 glyphs\n",
    }
  })
}

// Three honest builders agree here, so what the liar does shows in every round of the trace.
fn close_vote(options: Str) -> CommandResult {
  run_command("forged good good good stale --liar 1 --trace {options}")
}

test "the liar splits the vote unless it's given another tactic" {
  tactic = each(Tactic.all)
  with_builds(() => {
    expect (close_vote("") == close_vote("--tactic {tactic.name}")) == (tactic is :split)
  })
}

test "the seed varies the liar's choices, if its tactic has any" {
  tactic = each(Tactic.all)
  with_builds(() => {
    votes = List.filled_by(4, seed => close_vote("--tactic {tactic.name} --seed {seed}"))
    expect close_vote("--tactic {tactic.name}") == votes[0]
    expect votes.all(vote => vote == votes[0]) == (tactic is :forge | :silent)
  })
}

test "split backs its own list if that's tied for the most builders" {
  with_builds(() => {
    expect run_command("stale stale good good good --liar 5 --majority") == CommandResult {
      stdout: good,
      stderr: "fontvote: builders 1, 2, 3, 4 published 8 glyphs; builders 1, 2 built another list\n",
    }
  })
}

test "split backs the lowest builder's list in a tie that its own isn't in" {
  with_builds(() => {
    expect run_command("stale stale good good forged --liar 5 --majority") == CommandResult {
      stdout: stale,
      stderr: "fontvote: builders 1, 2, 3, 4 published 7 glyphs; builders 3, 4 built another list\n",
    }
  })
}

// ---- Voting with --majority.

test "three matching builds are published with --majority" {
  with_builds(() => {
    expect run_command("good good good stale stale --majority") == CommandResult {
      stdout: good,
      stderr: "fontvote: builders 1, 2, 3, 4, 5 published 8 glyphs; builders 4, 5 built another list\n",
    }
  })
}

test "two matching builds are no majority" {
  expected = """
    glyph           builders      width  outline
    Regular/A       1, 2, 3, 4      640  9f2c41
    Regular/A       5               640  bad0bad
    Bold/g          1, 2, 5         575  d93a07
    Bold/g          3, 4            570  5a1f88
    Bold/ampersand  1, 2, 5         765  2b6c9e
    Bold/ampersand  3, 4        missing

    """
  with_builds(() => {
    expect run_command("good good stale stale forged --majority") == CommandResult {
      exit_code: 1,
      stdout: expected,
      stderr: "fontvote: builders 1, 2, 3, 4, 5 declined to publish\n",
    }
  })
}

test "a liar can make two matching builds a majority" {
  with_builds(() => {
    result = run_command("good good stale stale stale --liar 5 --tactic forge --majority")
    expect result == CommandResult {
      stdout: stale,
      stderr: "fontvote: builders 1, 2, 3, 4 published 7 glyphs; builders 1, 2 built another list\n",
    }
  })
}

// ---- The trace.

test "a trace leaves the release alone" {
  with_builds(() => {
    result = run_command("good good good good good --trace")
    expect result is CommandResult { exit_code: 0, .. } and result.stdout == good
    expect result.stderr.contains("round 6, until 600ms: builder 2 is king, and rules\n")
  })
}

test "the trace of a majority vote says that three are enough" {
  with_builds(() => {
    result = run_command("forged good good stale good --liar 1 --seed 2 --majority --trace")
    expect result.exit_code == 0 and result.stdout == good
    expect result.stderr.contains(
      "round 2, until 200ms: everyone echoes the list that three sent\n"
    )
  })
}

test "a trace puts a message of the wrong kind in parentheses" {
  with_builds(() => {
    result = run_command("forged good good good good --liar 1 --tactic babble --seed 3 --trace")
    expect result.exit_code == 0 and result.stdout == good
    expect result.stderr.contains("to 5  (build b)  yes  yes  yes  yes  is firm on yes\n")
  })
}

// ---- The audit, with any other option.

test "an audit is printed in place of the release or the report" {
  with_builds(() => {
    expect run_command("good good good good good --audit").stdout
      == "builders 1, 2, 3, 4, 5: 8 glyphs, published\nno misconduct seen\n"
    expect run_command("none good good good none --audit --show 1").stdout == """
      builders 2, 3, 4: 8 glyphs
      builders 1, 5: 0 glyphs
        Regular/: 0 changed, 4 missing, 0 extra
          Regular/space: missing
          and 3 more
        Bold/: 0 changed, 4 missing, 0 extra
          Bold/space: missing
          and 3 more
      no misconduct seen

      """
  })
}

test "an audit changes neither the exit code nor anything on standard error" (
  liar: (BuilderNumber, Tactic)?,
  seed: Int,
  majority: Bool,
) {
  files =
    each("forged good good good stale", "good good good good forged", "good broken good good good")

  lying = liar.map(((number, tactic)) => " --liar {number} --tactic {tactic.name}") else ""
  command = "{files}{lying} --seed {seed} --trace{if majority { " --majority" } else { "" }}"
  with_builds(() => {
    audited = run_command("{command} --audit")
    expect run_command(command) is CommandResult { exit_code, stderr, .. }
      and exit_code == audited.exit_code
      and stderr == audited.stderr
  })
}

test "an audit shows what an outvoted builder built" {
  expected = """
    builders 1, 2, 3, 4: 8 glyphs, published
    builder 5: 7 glyphs
      Bold/: 1 changed, 1 missing, 0 extra
        Bold/g: width 570, not 575; outline 5a1f88, not d93a07
        Bold/ampersand: missing
    no misconduct seen

    """
  with_builds(() => {
    expect run_command("good good good good stale --audit") == CommandResult {
      stdout: expected,
      stderr: "fontvote: builders 1, 2, 3, 4, 5 published 8 glyphs; builder 5 built another list\n",
    }
  })
}

test "an audit compares three lists by style and by order" {
  x: List<Text> = [
    ".notdef,500,box", "Bold/A,690,a1", "Léger/A,600,l1", "Bold/B,1200,b1", "Bold/alt/a,510,c1",
  ]
  y: List<Text> = [
    "Thin/A,580,t1", "Bold/B,1210,b1", "Bold/alt/a,510,c1 ", "Léger/A,600,l2", "Bold/C,700,d1",
    "Bold/A,690,a1",
  ]

  expected = """
    builders 2, 5: 5 glyphs
    builders 3, 4: 6 glyphs
      no style: 0 changed, 1 missing, 0 extra
        .notdef: missing
      "L\\u\{e9\}ger/": 1 changed, 0 missing, 0 extra
        "L\\u\{e9\}ger/A": outline l2, not l1
      Bold/: 2 changed, 0 missing, 1 extra
        Bold/B: width 1210, not 1200
        Bold/alt/a: outline "c1 ", not c1
        Bold/C: extra
      Thin/: 0 changed, 0 missing, 1 extra
        Thin/A: extra
      order: 2 moved
    builder 1: 5 glyphs
      order: 1 moved
    no misconduct seen

    """
  with_builds(() => {
    write_file("x", csv_of(x))
    write_file("y", csv_of(y))
    write_file("z", csv_of(x[1..] + [x[0]]))
    expect run_command("z x y y x --audit") == CommandResult {
      exit_code: 1,
      stdout: expected,
      stderr: "fontvote: builders 1, 2, 3, 4, 5 declined to publish\n",
    }
  })
}

test "an audit shows five glyphs of a style, and doesn't charge a liar that kept the rules" {
  expected = """
    builders 3, 4, 5: 8 glyphs
    builders 1, 2: 8 glyphs
      Bold/: 7 changed, 0 missing, 0 extra
        Bold/A: width 600, not 601
        Bold/B: width 600, not 601
        Bold/C: width 600, not 601
        Bold/D: width 600, not 601
        Bold/E: width 600, not 601
        and 2 more
    no misconduct seen

    """
  with_builds(() => {
    for (file, width) in [("old", 600), ("new", 601)] {
      bold = "ABCDEFG".chars.map(letter => "Bold/{letter},{width},o{letter}")
      write_file(file, csv_of(bold + ["Thin/A,500,t"]))
    }

    expect run_command("old old new new new --liar 5 --tactic forge --audit") == CommandResult {
      exit_code: 1,
      stdout: expected,
      stderr: "fontvote: builders 1, 2, 3, 4 declined to publish\n",
    }
  })
}

test "an audit of a majority vote shows both outvoted lists" {
  expected = """
    builders 2, 4, 5: 8 glyphs, published
    builder 1: 7 glyphs
      Bold/: 1 changed, 1 missing, 0 extra
        Bold/g: width 570, not 575; outline 5a1f88, not d93a07
        Bold/ampersand: missing
    builder 3: 8 glyphs
      Regular/: 1 changed, 0 missing, 0 extra
        Regular/A: outline bad0bad, not 9f2c41
    no misconduct seen

    """
  with_builds(() => {
    expect run_command("stale good forged good good --majority --audit") == CommandResult {
      stdout: expected,
      stderr: "fontvote: builders 1, 2, 3, 4, 5 published 8 glyphs; builders 1, 3 built another list\n",
    }
  })
}

test "an audit compares a list that tied and lost with the release" {
  with_builds(() => {
    options = "--liar 1 --tactic drop --seed 23 --majority --audit"
    expect run_command("good stale good good stale {options}").stdout == """
      builders 3, 4: 8 glyphs, published
      builders 2, 5: 7 glyphs
        Bold/: 1 changed, 1 missing, 0 extra
          Bold/g: width 570, not 575; outline 5a1f88, not d93a07
          Bold/ampersand: missing
      builder 1: silent in rounds 1, 2, 3, 4, 5

      """
  })
}

test "an audit puts a release first, though lower builders have a list that ties with it" {
  expected = """
    builders 3, 4: 7 glyphs, published
    builders 1, 2: 8 glyphs
      Bold/: 1 changed, 0 missing, 1 extra
        Bold/g: width 575, not 570; outline d93a07, not 5a1f88
        Bold/ampersand: extra
    builder 5: silent in rounds 1, 2, 3, 5

    """
  with_builds(() => {
    options = "--liar 5 --tactic drop --seed 4 --majority --audit"
    expect run_command("good good stale stale stale {options}") == CommandResult {
      stdout: expected,
      stderr: "fontvote: builders 1, 2, 3, 4 published 7 glyphs; builders 1, 2 built another list\n",
    }
  })
}

test "an audit's charges name the builder and the rounds" {
  with_builds(() => {
    expect run_command("good good good good good --liar 2 --tactic silent --audit").stdout
      == "builders 1, 3, 4, 5: 8 glyphs, published\nbuilder 2: silent in rounds 1, 2, 3, 5, 6\n"
    expect run_command("good good forged good good --liar 3 --tactic forge --audit").stdout
      .ends_with("\nbuilder 3: false echo in round 2\n")
  })
}

test "an audit tells a lying machine from a bad build" {
  expected = """
    builders 2, 3, 4: 8 glyphs, published
    builder 5: 7 glyphs
      Bold/: 1 changed, 1 missing, 0 extra
        Bold/g: width 570, not 575; outline 5a1f88, not d93a07
        Bold/ampersand: missing
    builder 1: two stories in rounds 1, 2, 3, 4, 5
    builder 1: false echo in round 2

    """
  with_builds(() => {
    expect run_command("forged good good good stale --liar 1 --audit") == CommandResult {
      stdout: expected,
      stderr: "fontvote: builders 2, 3, 4, 5 published 8 glyphs; builder 5 built another list\n",
    }
  })
}

test "an audit shows a forger's list and its false echo" {
  expected = """
    builders 1, 2, 4, 5: 8 glyphs, published
    builder 3: 8 glyphs
      Regular/: 1 changed, 0 missing, 0 extra
        Regular/A: outline bad0bad, not 9f2c41
    builder 3: false echo in round 2

    """
  with_builds(() => {
    result = run_command("good good forged good good --liar 3 --tactic forge --audit")
    expect result == CommandResult {
      stdout: expected,
      stderr: "fontvote: builders 1, 2, 4, 5 published 8 glyphs\n",
    }
  })
}

test "an audit gives a babbler all three charges" {
  expected = """
    builders 2, 3, 4: 8 glyphs
    builder 5: 7 glyphs
      Bold/: 1 changed, 1 missing, 0 extra
        Bold/g: width 570, not 575; outline 5a1f88, not d93a07
        and 1 more
    builder 1: silent in rounds 1, 2, 3, 4, 5
    builder 1: two stories in rounds 2, 3
    builder 1: false echo in round 2

    """
  with_builds(() => {
    result =
      run_command("good good good good stale --liar 1 --tactic babble --seed 1 --audit --show 1")
    expect result == CommandResult {
      exit_code: 1,
      stdout: expected,
      stderr: "fontvote: builders 2, 3, 4, 5 declined to publish\n",
    }
  })
}

test "an audit of a silent liar with no file can show just the counts" {
  expected = """
    builders 3, 4, 5: 1 glyph
    builder 1: 0 glyphs
      no style: 0 changed, 1 missing, 0 extra
        and 1 more
    builder 2: silent in rounds 1, 2, 3, 5, 6

    """
  with_builds(() => {
    write_file("one", csv_of(["A,600,a"]))
    result = run_command("none missing one one one --liar 2 --tactic silent --audit --show 0")
    expect result == CommandResult {
      exit_code: 1,
      stdout: expected,
      stderr: "fontvote: missing: no such file or folder; the liar's list is taken to be empty\n"
        + "fontvote: builders 1, 3, 4, 5 declined to publish\n",
    }
  })
}

test "an audit charges a machine that left junk only with silence" {
  with_builds(() => {
    write_file("junk", "error: the build was killed\n")
    result = run_command("junk good good good good --liar 1 --audit")
    expect result == CommandResult {
      stdout: "builders 2, 3, 4, 5: 8 glyphs, published\n"
        + "builder 1: silent in rounds 1, 2, 3, 4, 5\n",
      stderr: "fontvote: junk: line 1: expected the header glyph,width,outline; "
        + "the liar is taken to be silent\n"
        + "fontvote: builders 2, 3, 4, 5 published 8 glyphs\n",
    }
  })
}

test "an audit doesn't charge the honest builders that echoed the liar's majority" {
  with_builds(() => {
    expect run_command("forged good good stale stale --liar 1 --majority --audit").stdout == """
      builders 2, 3: 8 glyphs, published
      builders 4, 5: 7 glyphs
        Bold/: 1 changed, 1 missing, 0 extra
          Bold/g: width 570, not 575; outline 5a1f88, not d93a07
          Bold/ampersand: missing
      builder 1: two stories in rounds 1, 2, 3, 4, 5
      builder 1: false echo in round 2

      """
  })
}

test "with --majority at two against two, a machine that only drops can be charged a false echo" {
  expected = """
    builders 1, 2: 8 glyphs
    builders 3, 4: 7 glyphs
      Bold/: 1 changed, 1 missing, 0 extra
        Bold/g: width 570, not 575; outline 5a1f88, not d93a07
        Bold/ampersand: missing
    builder 5: silent in rounds 1, 2, 3, 5
    builder 5: false echo in round 2

    """
  with_builds(() => {
    options = "--liar 5 --tactic drop --seed 15 --majority --audit"
    expect run_command("good good stale stale stale {options}") == CommandResult {
      exit_code: 1,
      stdout: expected,
      stderr: "fontvote: builders 1, 2, 3, 4 declined to publish\n",
    }
  })
}

// ---- The honest builders' files.

test "line endings, quotes, leading zeros and blank lines don't make another build" {
  plain = csv_of(["A,640,a-1", `"comma,alt",0,"say ""b"""`, "Léger/é,530,c-1"])
  quoted = csv_of([`"A","640","a-1"`, `"comma,alt","0","say ""b"""`, `"Léger/é",530,"c-1"`])
  with_builds(() => {
    write_file("plain", plain)
    write_file("crlf", "\u{feff}" + plain.replace("\n", "\r\n"))
    write_file("quoted", quoted)
    write_file("zeros", plain.replace(",640,", ",00640,").replace(",0,", ",000,"))
    write_file("gaps", plain.replace("\n", "\n\n"))
    expect run_command("plain crlf quoted zeros gaps") == CommandResult {
      stdout: plain,
      stderr: "fontvote: builders 1, 2, 3, 4, 5 published 3 glyphs\n",
    }
  })
}

test "a build that can't be read stops the run" {
  with_builds(() => {
    expect run_command("good good good good missing")
      == CommandResult { exit_code: 2, stderr: "fontvote: missing: no such file or folder\n" }
    expect run_command("good broken good good good") == CommandResult {
      exit_code: 2,
      stderr: "fontvote: broken: line 2: a width has to be a whole number from 0 to 9223372036854775807\n",
    }
  })
}

test "an honest builder's bad file stops the run, even when there's a liar" {
  with_builds(() => {
    expect run_command("good missing good good good --liar {each(1, 3)}")
      == CommandResult { exit_code: 2, stderr: "fontvote: missing: no such file or folder\n" }
  })
}

test "an honest builder's glyph that's listed twice stops the run" {
  with_builds(() => {
    write_file("twice.csv", csv_of(["A,640,a", "B,600,b", "A,640,a"]))
    expect run_command("forged good twice.csv good good --liar 1") == CommandResult {
      exit_code: 2,
      stderr: "fontvote: twice.csv: line 4: the glyph A is listed twice\n",
    }
  })
}

// ---- A liar with no valid file.

test "a liar's broken or missing file doesn't stop the honest builders' release" {
  (file, problem) = each(
    ("broken", "line 2: a width has to be a whole number from 0 to 9223372036854775807"),
    ("missing", "no such file or folder"),
  )

  tactic = each([none] + Tactic.all.map(it => some(it)))
  option = tactic.map(it => " --tactic {it.name}") else ""
  ending = if tactic is none {
    "the liar is taken to be silent"
  } else {
    "the liar's list is taken to be empty"
  }

  with_builds(() => {
    expect run_command("{file} good good good good --liar 1{option}") == CommandResult {
      stdout: good,
      stderr: "fontvote: {file}: {problem}; {ending}\n"
        + "fontvote: builders 2, 3, 4, 5 published 8 glyphs\n",
    }
  })
}

test "a liar's row of commas doesn't stop the release" {
  with_builds(() => {
    write_file("commas", csv_of([",".repeat(5000)]))
    expect run_command("commas good good good good --liar 1") == CommandResult {
      stdout: good,
      stderr: "fontvote: commas: line 2: expected a glyph, a width and an outline; "
        + "the liar is taken to be silent\n"
        + "fontvote: builders 2, 3, 4, 5 published 8 glyphs\n",
    }
  })
}

test "a crashed machine doesn't help two stale builds to a release" {
  expected = """
    glyph           builders    width  outline
    Bold/g          2, 3          570  5a1f88
    Bold/g          4, 5          575  d93a07
    Bold/ampersand  2, 3      missing
    Bold/ampersand  4, 5          765  2b6c9e

    """
  with_builds(() => {
    result = run_command("missing stale stale good good --liar 1 --majority")
    expect result == CommandResult {
      exit_code: 1,
      stdout: expected,
      stderr: "fontvote: missing: no such file or folder; the liar is taken to be silent\n"
        + "fontvote: builders 2, 3, 4, 5 declined to publish\n",
    }
  })
}

test "a majority publishes despite a crashed machine and a stale one" {
  with_builds(() => {
    result = run_command("stale missing good good good --liar 2 --tactic silent --majority")
    expect result == CommandResult {
      stdout: good,
      stderr: "fontvote: missing: no such file or folder; the liar's list is taken to be empty\n"
        + "fontvote: builders 1, 3, 4, 5 published 8 glyphs; builder 1 built another list\n",
    }
  })
}

test "a liar still lies if it's given a tactic, or a valid file of no glyphs" {
  (file, tactic, warning) = each(
    (
      "missing",
      " --tactic split",
      "fontvote: missing: no such file or folder; the liar's list is taken to be empty\n",
    ),
    ("none", "", ""),
  )

  last_line = "builders 2, 3, 4, 5 published 7 glyphs; builders 4, 5 built another list"
  with_builds(() => {
    expect run_command("{file} stale stale good good --liar 1{tactic} --majority")
      == CommandResult { stdout: stale, stderr: "{warning}fontvote: {last_line}\n" }
  })
}

// ---- Files that were cut short.

fn cut_warning(file: Str) -> Text {
  "fontvote: {file}: no line break at the end, so it may be cut short\n"
}

test "builds that were cut short alike are published with a warning for each" {
  release = csv_of(rows[..7] + ["Bold/ampersand,765,2b6c"])
  last_line = "fontvote: builders 1, 2, 3, 4, 5 published 8 glyphs"
  with_builds(() => {
    write_file("cut", good.first_bytes(195))
    expect run_command("cut cut cut cut cut")
      == CommandResult { stdout: release, stderr: cut_warning("cut").repeat(5) + "{last_line}\n" }

    expect run_command("cut cut cut good good --majority") == CommandResult {
      stdout: release,
      stderr: cut_warning("cut").repeat(3) + "{last_line}; builders 4, 5 built another list\n",
    }
  })
}

test "wherever a build is cut, no glyph is published damaged without a warning" {
  line_break = each("\n", "\r\n")
  whole =
    ["glyph,width,outline", "A,640,é-12", `"B,b",600,"b""1"`, "C,610,c-1", ""].join(line_break)
  built = glyphs.parse(whole).value
  with_builds(() => {
    for size in 0..=whole.size {
      write_file("cut", whole.bytes[..size])
      result = run_command("cut cut cut cut cut")
      if result.exit_code == 2 { continue }
      is_intact = glyphs.parse(result.stdout).value.all(glyph => built.has(glyph))
      expect is_intact or result.stderr.starts_with(cut_warning("cut"))
    }
  })
}

table Ending | text: Str {
  lf         | "\n"
  cr_lf      | "\r\n"
  blank_line | "\n\n"
  nothing    | ""
}

test "files with no last line break add just their warnings, in order and before the trace" (
  builds: [(Bool, Ending); builder_count],
  liar: BuilderNumber?,
  audit: Bool,
) {
  lying = liar.map(number => " --liar {number}") else ""
  command = "b0 b1 b2 b3 b4 --trace{lying}{if audit { " --audit" } else { "" }}"
  with_builds(() => {
    texts = builds.map(((is_empty, _)) => if is_empty { csv_of([]) } else { copy good })
    for id, text in texts { write_file("b{id}", text) }
    plain = run_command(command)

    var warnings = ""
    for id, (_, ending) in builds {
      write_file("b{id}", texts[id].trim_end() + ending.text)
      if ending is :nothing { warnings.add(cut_warning("b{id}")) }
    }

    expect run_command(command) == CommandResult { ..plain, stderr: warnings + plain.stderr }
  })
}

test "a file that's refused isn't also said to be cut short" {
  with_builds(() => {
    write_file("refused", "glyph,width,outline\nA,64")
    write_file("cut", good.trim_end())
    expect run_command("cut refused good cut good --liar 2").stderr
      == cut_warning("cut")
        + "fontvote: refused: line 2: expected a glyph, a width and an outline; "
        + "the liar is taken to be silent\n"
        + cut_warning("cut")
        + "fontvote: builders 1, 3, 4, 5 published 8 glyphs\n"
  })
}

// ---- The command line and the help.

test "the vote that's held is the one that the options ask for" (
  number: BuilderNumber,
  tactic: Tactic,
  seed: Int,
  threshold: Threshold,
) {
  with_builds(() => {
    builds = per_builder(id => glyphs.parse(if id == 1 { stale } else { good }))
    run = run_of(builds, (number - 1, tactic), seed, threshold)
    flag = if threshold is :relaxed { " --majority" } else { "" }
    options = "--liar {number} --tactic {tactic.name} --seed {seed} --trace{flag}"
    expect run_command("good stale good good good {options}") == CommandResult {
      exit_code: if run.release() is none { 1 } else { 0 },
      stdout: report.outcome(run),
      stderr: "{trace.of(run)}\nfontvote: {report.verdict(run)}\n",
    }
  })
}

test "a wrong command line is refused" {
  arguments = each(
    "",
    "good good good good",
    "good good good good good good",
    "good good good good good --liar 0",
    "good good good good good --liar 6",
    "good good good good good --liar 1 --liar 2",
    "good good good good good --tactic forge",
    "good good good good good --liar 1 --tactic bribe",
    "good good good good good --show 5",
    "good good good good good --majority=3",
    "good good good good good --audit --show -1",
    "good good good good good --audit --show 1.5",
    "good good good good good --audit --show 1 --show 2",
  )

  with_builds(() => {
    expect run_command(arguments) is CommandResult { exit_code: 2, stdout: "", .. }
  })
}

test "--tactic is refused without --liar" {
  with_builds(() => {
    expect run_command("good good good good good --tactic forge")
      == CommandResult { exit_code: 2, stderr: "fontvote: --tactic needs a --liar (see --help)\n" }
  })
}

test "--show is refused without --audit" {
  with_builds(() => {
    expect run_command("good good good good stale --show 3")
      == CommandResult { exit_code: 2, stderr: "fontvote: --show needs --audit (see --help)\n" }
  })
}

test "the help is printed on standard output, and no vote is held" {
  with_builds(() => {
    result = run_command(each("--help", "-h", "good good good good good --help"))
    expect result is CommandResult { exit_code: 0, stderr: "", .. }
    expect result.stdout.starts_with("usage: fontvote [options] [BUILD...]\nHas five builders")
    expect result.stdout.ends_with("\n  -h, --help\n")
  })
}

// ---- Output that can't be written. test/run.sh tries a full disk.

test "a reader that goes away ends the tool with 141" {
  with_builds(() => {
    process = start_command(each("good good good good good", "--help"))
    process.close_output()
    expect process.wait_for_exit(1m) == 141
  })
}
