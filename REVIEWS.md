# Reviews

## 2027-01-07, after `--majority` (51659cf)

**No bug found.**

### What I tried
- 20,000 random votes, each with `--audit` and without, against a separate model of the rules. It took
  the messages from the trace, and checked the outcome, the release, the report, the audit and the last
  line. They covered every tactic and liar, ties, and odd names. All matched. The 7,086 without
  `--majority` also gave the same output and exit code as the program before that option (1145b82).
- Odd files: empty, cut short, with a BOM, bare CRs, stray quotes, a repeated header or name, invisible
  characters, bad UTF-8, and the largest width. A folder, a link, a pipe, and a release fed back in.
- Repeated, misspelled and out-of-range options, and closed or full output.
- 262,140 glyphs that differ in the last row, in every row, in order or in every name, and names and
  labels of several MB. The slowest run took five seconds.

### For the owner to decide
The commands are run in demo/, where there's no nope.csv.

1. **A crashed machine can help a stale list to a release.** `--liar` is the only way to get past a
   missing file, and its default tactic is `split`, which lies even if there's no file. So
   `nope.csv stale.csv stale.csv good.csv good.csv --liar 1 --majority` publishes the stale list, with
   exit code 0, though only two machines built it. It does so on 103 of the seeds 0 to 199, the default
   among them. With `--tactic silent` it declines. You accepted that a liar can do this, but README.md
   doesn't say that a crash calls for `--liar N --tactic silent`. Should it, or should a liar with no
   file be silent by default?
2. **With `--majority`, a machine that only loses messages can be charged with a false echo.**
   `good.csv good.csv stale.csv stale.csv stale.csv --liar 5 --tactic drop --seed 15 --majority --audit`
   prints `builder 5: false echo in round 2`, though builder 5 followed the rules. `late` does the same.
   It fits the audit's definition (question 1 in NOTES.md), but makes a bad link look like a lie.
3. **A release that ties comes first in an audit.** That command with `--seed 4` puts builders 3 and 4
   above builders 1 and 2, where the audit's ticket says that ties go by lowest builder. It's question 2
   in NOTES.md, and seems the right choice to me.
4. **Three builds that fail alike outvote two good ones.** With `--majority`, three files with just the
   header publish 0 glyphs, with exit code 0. Two are enough beside a `forge` liar whose file is missing.
   Three copies of good.csv cut to 195 bytes publish its last label as `2b6c`, not `2b6c9e`. The last
   line does name the outvoted builders. Should an empty build, or one with no final newline, be refused?
5. **A report can take more memory than README.md's 400 MB,** which is for the test's files. Five builds
   of 262,140 glyphs took 760 MB when all their widths differed, and 1.1 GB when they shared no name.
   With non-ASCII names and 64-digit labels as well, they took 1.6 GB, and their audit took 640 MB.

A liar's file that never ends does hold up the run, as README.md says. You've settled that already.

## 2027-01-07, a second look (1045db0)

**No bug found.** I looked where the review above didn't. Its five points still stand.

### What I tried
- The trace and the tactics, which that review took on trust. I ran all 52 ways that five builds can
  match, with every liar and tactic, with `--majority` and without, on eight seeds: 24,960 votes. A separate
  model checked each row of the trace, the release and the exit code. It also checked the liar's messages
  against README.md's table: in every round for `forge`, `silent`, `drop` and `late`, and in round 1 for `split`.
- Every Unicode character in a name and a label. Each was either refused, or came back unchanged from
  another CSV reader and was spelled rightly in an audit. Also names that look like the output's own lines.
- A file that's replaced during the run, a writer and a reader that each stall for over a minute, signals,
  output that's non-blocking or hits a size limit, and standard error that's full or closed. A release
  that was cut short never had exit code 0.
- Paths with bad UTF-8, control characters or a loop of links, and output sent to one of the builds.
- Builds of 3,000,000 glyphs (eight seconds), long names that are nearly alike, and a liar's file of 4.4 GB.

### For the owner to decide
The commands are run in demo/. The numbers go on from the review above.

6. **When the honest builders are two against two, `split` can get the less common list published.**
   `stale.csv stale.csv good.csv good.csv good.csv --liar 5 --majority` publishes the stale list, on 103 of
   the seeds 0 to 199, the default among them, and declines on the rest. README.md says that the liar's file
   is "the list that it wants published", and that `split` backs "the most common list". Here both are
   good.csv. But `split` counts only the honest builds, and in a tie backs the lowest builder's. You accepted
   that a liar can help two builders, and kept the tactics as they were. Should README.md say how it chooses?
7. **A liar's file that fits in memory can still stop the vote.** The header and then 100 MB of commas
   took 2.4 GB to refuse, where a valid list takes about eight times its size. With the process held to 2 GB
   (`prlimit --data=2000000000`), `commas.csv good.csv good.csv good.csv good.csv --liar 1` ran out of memory,
   with exit code 102 and no release. With 100 MB of `x` it warned and published. You settled that a liar's
   file has no limit, so I don't count this as a bug. But README.md warns only of a file that never ends.
   Should it warn of memory too, or should a row be refused at its fourth cell?
8. **`--help > /dev/full` exits with 101,** where README.md gives 3 for output that couldn't be written.
   A vote does exit with 3, so this is unlikely to hurt anyone.
