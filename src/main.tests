// These tests run the real main on a simulated machine.
import server/scenarios { CommandResult, run_command }

const good = "glyph,width,outline\nA,640,a-1\nB,600,b-1\n"

fn with_builds(scene: fn()) {
  files = [("good", good), ("broken", "glyph,width,outline\nA,wide,a-1\n")]
  scenarios.run(main, autostart: false, files: files.map(x => (x.0, x.1.bytes)), scene)
}

test "a list is printed" with scenarios {
  with_builds(() => { expect run_command("good") == CommandResult { stdout: good } })
}

test "a build that can't be read stops the run" with scenarios {
  with_builds(() => {
    expect run_command("missing")
      == CommandResult { exit_code: 2, stderr: "fontvote: missing: no such file or folder\n" }
    expect run_command("broken") == CommandResult {
      exit_code: 2,
      stderr: "fontvote: broken: line 2: a width has to be a whole number from 0 to 9223372036854775807\n",
    }
  })
}
