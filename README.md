# fontvote

Before a foundry ships a font family, it builds the family on five machines and compares the results.
`fontvote` takes each machine's list of glyphs and simulates a vote among the five, which it calls
builders. They agree on one release, or on none, even if one of them lies or drops messages. The
command prints the release, or else the glyphs that differed.

## Running a vote

A build is a CSV file with the header `glyph,width,outline`, and demo/ has three of them. From the
project's top, run `stet build`, which writes the program to tmp/main. Then give it one file for each
builder. Here four machines built the same list, and the fifth had a stale cache:

    $ tmp/main demo/good.csv demo/good.csv demo/good.csv demo/good.csv demo/stale.csv
    glyph,width,outline
    Regular/space,250,blank
    Regular/A,640,9f2c41
    Regular/g,530,77b0de
    Regular/ampersand,710,c01a55
    Bold/space,260,blank
    Bold/A,690,4e81f3
    Bold/g,575,d93a07
    Bold/ampersand,765,2b6c9e
    fontvote: builders 1, 2, 3, 4, 5 published 8 glyphs; builder 5 built another list

It takes four matching builds to publish. With fewer, you get a report of how the builds differ:

    $ tmp/main demo/good.csv demo/good.csv demo/good.csv demo/stale.csv demo/stale.csv
    glyph           builders    width  outline
    Bold/g          1, 2, 3       575  d93a07
    Bold/g          4, 5          570  5a1f88
    Bold/ampersand  1, 2, 3       765  2b6c9e
    Bold/ampersand  4, 5      missing
    fontvote: builders 1, 2, 3, 4, 5 declined to publish

Lines that start with `fontvote:` go to standard error, so `> release.csv` saves just the release.

| Exit code | What it means |
|-|-|
| 0 | There's a release. |
| 1 | There's no release. |
| 2 | An option or an honest builder's file was refused, and no vote was held. |
| 3 | The output couldn't be written. |
| 102 | Memory ran out. |
| 141 | The output's reader went away, as with `\| head`. |

## Making one builder lie

`--liar N` makes one builder misbehave, and the other four are then the honest builders. The liar's
file is the list that it wants published, and `--tactic` says how it goes about that. `--seed N` varies
the delays and the liar's choices. Here a forger fails to get its own list published:

    $ tmp/main demo/forged.csv demo/good.csv demo/good.csv demo/good.csv demo/good.csv \
        --liar 1 --tactic forge > tmp/release.csv
    fontvote: builders 2, 3, 4, 5 published 8 glyphs

| Tactic | The liar |
|-|-|
| `split` (the default, with a valid file) | takes the list that most honest builders built, backs it to some, and opposes it to the others |
| `forge` | tells everyone to publish its own list |
| `silent` (the default, without one) | sends nothing |
| `drop` | follows the rules, but loses about half of its messages |
| `late` | follows the rules, but about half of its messages miss their round |
| `babble` | sends messages of any kind, at any time, and sometimes two |

If several lists tie for the most honest builders, `split` backs its own if that's one of them, and
otherwise the lowest builder's. That's so with `--majority` and without.

`--trace` shows on standard error what each honest builder heard in each of the six rounds, which
"How they agree" explains below. A message of the wrong kind counts for nothing, and is in parentheses.
To watch a liar keep the vote at two against two until the last round, add `--trace` to the example
under "Auditing a vote".

## When a machine has crashed

Give the path where its build should have been, and name it with `--liar`. If the liar's file is
missing or isn't a valid build, there's a warning, and the other four vote without it:

    $ tmp/main nope.csv demo/good.csv demo/good.csv demo/good.csv demo/good.csv \
        --liar 1 > tmp/release.csv
    fontvote: nope.csv: no such file or folder; the liar is taken to be silent
    fontvote: builders 2, 3, 4, 5 published 8 glyphs

If it may have left a valid file, even one of no glyphs, add `--tactic silent`, or it will lie by
`split`. With any `--tactic`, a liar that has no valid file follows that tactic, with an empty list.

## Letting three be enough

A release is only sure if four honest builders built it. With `--majority`, three are enough, so one
crashed machine and one stale cache don't hold up a nightly build. It goes with any other option.

    $ tmp/main demo/good.csv demo/good.csv demo/good.csv demo/stale.csv demo/stale.csv \
        --majority > tmp/release.csv
    fontvote: builders 1, 2, 3, 4, 5 published 8 glyphs; builders 4, 5 built another list

**Warning: with `--majority`, a liar can help two honest builders to a release.** A builder can't
tell who's lying, so the liar's message counts as one of the three. If two honest machines have the
same stale list, it can get that list published. Leave the option out for a retail release.

    $ tmp/main demo/good.csv demo/good.csv demo/stale.csv demo/stale.csv demo/stale.csv \
        --liar 5 --tactic forge --majority > tmp/release.csv
    fontvote: builders 1, 2, 3, 4 published 7 glyphs; builders 1, 2 built another list

## Auditing a vote

`--audit` holds the same vote, with the same exit code and standard error. In place of the release or
the report, it prints who built what and who broke the rules:

    $ tmp/main demo/forged.csv demo/good.csv demo/good.csv demo/good.csv demo/stale.csv \
        --liar 1 --audit
    builders 2, 3, 4: 8 glyphs, published
    builder 5: 7 glyphs
      Bold/: 1 changed, 1 missing, 0 extra
        Bold/g: width 570, not 575; outline 5a1f88, not d93a07
        Bold/ampersand: missing
    builder 1: two stories in rounds 1, 2, 3, 4, 5
    builder 1: false echo in round 2
    fontvote: builders 2, 3, 4, 5 published 8 glyphs; builder 5 built another list

Its only evidence is the messages that counted for honest builders, never the liar's file or tactic.
So a liar that keeps to the rules looks like any other builder.

**Lists.** A builder has a list if every honest builder got that same list from it in round 1. Each
distinct list gets a line, with most builders first, and ties by lowest builder. A release comes
first, even if it ties, as it can with `--majority`, and is marked `published`. Under each later list
come its differences from the first:

- A glyph is changed, `missing` or `extra`. They come in the first list's order, and then the extra
  ones in their own.
- They're grouped by style, which is the name up to and including its first `/`, or else `no style`.
  Groups come in the order of their first differing glyph.
- Each group shows its first five glyphs, and counts the rest. `--show N` changes the five to any
  whole number from 0, and needs `--audit`.
- `order: 2 moved` gives the fewest glyphs that must be moved to put those that both lists have into
  the first list's order. It's left out if that's 0.

**Charges.** A builder is judged only in the rounds where it must send: 1, 2, 3, 5, and its own as
king. One round may earn several charges. With none at all, the line is `no misconduct seen`.

| Charge | What happened |
|-|-|
| `silent` | Some honest builder got no message from it that counted. Late and wrong-kind messages don't count, and an echo of no list does. |
| `two stories` | Two honest builders got messages from it that counted, and differed. |
| `false echo` | In round 2, an honest builder got from it an echo of a list that fewer than three builders have. With `--majority`, it isn't false if some honest builder got that list from three builders in round 1. |

## Limits

**The vote shows that builds match, and not that they're whole.** Builds that are empty or cut short
alike can be published. A file that doesn't end in a line break still counts, but gets this warning,
once for each builder. A file that was cut just after a line break gets none.

    fontvote: cut.csv: no line break at the end, so it may be cut short

**A false echo isn't always a lie.** With `--majority`, when the honest builders are two against two,
a machine that only drops or delays messages can be charged with one. It counted its own list as the
third and echoed it, as the rules say, but no honest builder got that list from it in time.

**The files have no size limit,** and are read whole before the timed rounds. So one that never ends
holds up the run, and one that's too large for memory stops it, even if it's the liar's. A typical
build takes about six times its size to read, and junk takes about that or less to refuse.

**A report can take far more than 400 MB.** These figures are for five builds of 262,140 glyphs each:

| The run | What it takes |
|-|-|
| A release, or a report like those in test/large.sh | Up to about 400 MB, and about a second |
| A report in which all five builds differ in every width | 750 MB |
| A report in which no name is shared | 1.1 GB |
| An audit, even if the builds all differ or are shuffled | Up to about 500 MB, and about two seconds |

## How they agree

There are six rounds of 100 simulated milliseconds. The network delivers an honest builder's message
within its round, and nobody can send in another's name. Only a sender's first message for a round
counts, and only if it's on time. src/builder.stet has the rules, and src/protocol.stet has the
numbers and says which kind of message counts in each round:

| Round | Who sends what | What a builder then does |
|-|-|-|
| 1 | Everyone sends its list. | If four sent the same list, or three with `--majority`, it will echo that one. |
| 2 | Everyone sends its echo. | A list with three echoes is its candidate. With four, it will vote yes. |
| 3 and 5 | Everyone votes. | It takes the majority's vote, and is firm if four voted that way. |
| 4 and 6 | The king, builder 1 and then 2, sends its vote. | Unless it's firm, it takes the king's vote. |

At the end, it publishes its candidate if its vote is yes.

## What's proved, and what's only tested

What's proved holds for every input, and `stet prove --thorough` checks it. What's only tested holds
for the cases that `stet test --thorough --scripts` tries.

The proofs rely on the claims of Stet's libraries, such as its definition of CSV. They don't rule out a
crash outside the simulation, as in reading the files or writing the output.

### The vote

These are **proved** of the simulation itself, network included (`run` in src/simulation.stet). They
hold for any five lists and any seed, with `--majority` and without. There may be no liar, or one that
sends anything at any time, and not only by the tactics above.

- The honest builders all publish the same list, or all decline.
- If they all built the same list, it's published.
- A list that no honest builder built is never published.
- The vote doesn't change any builder's own list.
- The simulation ends after six rounds, and doesn't crash, as long as memory doesn't run out.

So are these counts of the honest builders that built a list:

| | Without `--majority` | With it |
|-|-|-|
| A list is sure to be published if it has | 4 | 3 |
| Every release has at least | 3 | 2 |
| With no liar, every release has at least | 4 | 3 |
| With a liar that sends nothing, every release has at least | 3 | 3 |

These are **only tested:**

- Each tactic does what its table says. "About half" is 40% to 60% of 400 seeds, for each message. The
  list that `split` backs is checked on every way that five builds can match.
- The liar's messages arrive as it sent them, and only the first one on time counts.
- The trace is laid out rightly, and each row follows from the messages that it shows.

### The files and the options

These are **proved** (src/glyphs.stet and src/main.stet):

- A file that's accepted is read as just the glyphs that its CSV spells, and has no name twice.
- The vote is held unless the options or an honest builder's file are refused.
- The vote is on the five files, in order, and follows `--liar`, `--tactic`, `--seed` and `--majority`.
- If the liar's file is refused or missing, it counts as an empty list. With no `--tactic`, that liar
  sends nothing, and a release was built by at least three honest builders.

These are **only tested:**

- The options are read rightly from the command line.
- A valid file is accepted, and a bad one is refused with a message that says why.
- There's a warning for a liar with no valid file, and for a file with no line break at its end.
- Junk takes little memory to refuse. 1 MB of it, starting on the first line, the second or halfway
  down, has to fit in the 8 MB that a valid build of that size is given.
- Large builds work. The largest valid ones in the tests have 262,140 glyphs each.

### The release and the exit code

These are **proved** (src/glyphs.stet and src/main.stet):

- Without `--audit`, if the vote ends in a release and the exit code is 0, all that's on standard
  output is valid CSV of that list. No glyph is lost, added, moved or changed.
- A vote gives exit code 0 only for a release, and 1 only for a decline. It gives neither until the
  release, the report or the audit has been printed.
- If writing that output or the help is reported to have failed, the exit code is 3.

These are **only tested:**

- A release has LF line endings, and no needless quotes or zeros.
- The last line says rightly who published or declined, and who built another list.
- A full disk is reported as a failed write, with a message.

### The report

With no release, the honest builders' lists are compared. What the report finds is **proved**
(src/report/):

- It always finds at least one difference.
- It finds every glyph that they built differently, and no other, with each version and just the
  builders that built it.
- If the glyphs that all of them have aren't in one order, it finds the first place where the orders
  part, and who has which glyph there. Each such glyph really is out of order.

What it prints is **only tested:**

- The text shows all that was found, with the right layout. The order of its rows is compared with a
  plain model, on four builds and on five.
- Each name and label is spelled in visible ASCII, and quoted so that it fits no other.
- The report's size is in proportion to the builds'.

### The audit

What the audit finds is **proved,** whatever the liar sends (src/audit/ and src/main.stet):

- Asking for an audit doesn't change the vote.
- An honest builder is never charged, and is under the list that it built and no other.
- Each list that some builder has is found once, with just the builders that have it, going by the
  recorded messages.
- If there's a release, that list comes first and is the only one marked. Otherwise none is marked.
- Every offense that the recorded messages show is charged, in just the rounds where they show it.
- When two lists are compared, each glyph that differs is counted exactly once, and rightly as
  changed, missing or extra. No other glyph is counted. Glyphs are told apart by their names.

The rest is **only tested:**

- The liar's messages are recorded as it sent them. Both its list and its charges depend on that.
- The text shows all that was found, and compares each later list with the first. It has the right
  totals, quoting and order of lists and charges, and it follows `--show`.
- Each glyph's style, the order of the groups and their glyphs, and the number moved all match plain
  models. The number moved also matches a search of real moves on six glyphs.
- `--audit` leaves standard error as it was.
