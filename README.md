# fontvote

Five build machines agree on one font release, or on none, even if one of them lies or drops
messages. `fontvote` takes each machine's list of glyphs, simulates their vote, and prints the
release or the glyphs that differed.

## Running it

Build it with `stet build`, which writes tmp/main. A build is a CSV file with the header
`glyph,width,outline`, and demo/ has three. Give one file for each builder:

    $ cd demo
    $ ../tmp/main forged.csv good.csv good.csv good.csv good.csv --liar 1 --tactic forge
    glyph,width,outline
    Regular/space,250,blank
    Regular/A,640,9f2c41
    …
    fontvote: builders 2, 3, 4, 5 published 8 glyphs

    $ ../tmp/main good.csv good.csv good.csv stale.csv stale.csv
    glyph           builders    width  outline
    Bold/g          1, 2, 3       575  d93a07
    Bold/g          4, 5          570  5a1f88
    Bold/ampersand  1, 2, 3       765  2b6c9e
    Bold/ampersand  4, 5      missing
    fontvote: builders 1, 2, 3, 4, 5 declined to publish

The last line goes to standard error. The exit code is 0 for a release, 1 for none, 2 for a bad file
or option, and 3 if the output couldn't be written. If its reader goes away, as with `| head`, it's 141.

**The vote shows that builds match, and not that they're whole.** Builds that are empty or cut short
alike can be published. A file that doesn't end in a line break still counts, but gets a warning on
standard error, once for each builder. A file that was cut just after a line break gets none.

    fontvote: cut.csv: no line break at the end, so it may be cut short

The files have no size limit, and are read whole before the timed rounds. So one that never ends holds
up the run, and one that's too large for memory stops it with exit code 102, even if it's the liar's.
A typical build takes about six times its size to read, and junk takes about that or less to refuse.

`--liar N` makes one builder misbehave. Its file is the list that it wants published, and `--tactic`
says how it goes about that. `--seed N` varies the delays and the liar's choices.

| Tactic | The liar |
|-|-|
| `split` (the default, with a valid file) | takes the list that most honest builders built, backs it to some, and opposes it to the others |
| `forge` | tells everyone to publish its own list |
| `silent` (the default, without one) | sends nothing |
| `drop` | follows the rules, but loses about half of its messages |
| `late` | follows the rules, but about half of its messages miss their round |
| `babble` | sends messages of any kind, at any time, and sometimes two |

If several lists tie for the most honest builders, `split` backs its own if that's one of them, and
otherwise the lowest builder's. That's so with `--majority` and without.

`--trace` shows what each honest builder heard in each round. A message of the wrong kind counts for
nothing, and is in parentheses. Here a lying king keeps the vote at two against two, until the honest
king settles it:

    $ ../tmp/main forged.csv good.csv good.csv good.csv stale.csv --liar 1 --trace

## When a machine has crashed

Give the path where its build should have been, and name it with `--liar`. If the liar's file is
missing or isn't a valid build, there's a warning, and the other four vote without it:

    $ ../tmp/main nope.csv good.csv good.csv good.csv good.csv --liar 1
    fontvote: nope.csv: no such file or folder; the liar is taken to be silent
    glyph,width,outline
    …
    fontvote: builders 2, 3, 4, 5 published 8 glyphs

If it may have left a valid file, even one of no glyphs, add `--tactic silent`, or it will lie by
`split`. With any `--tactic`, a liar that has no valid file follows that tactic, with an empty list.

## Letting three be enough

A release is only sure if four honest builders built it. With `--majority`, three are enough, so one
crashed machine and one stale cache don't hold up a nightly build. It goes with any other option.

    $ ../tmp/main good.csv good.csv good.csv stale.csv stale.csv --majority
    glyph,width,outline
    Regular/space,250,blank
    …
    fontvote: builders 1, 2, 3, 4, 5 published 8 glyphs; builders 4, 5 built another list

**Warning: with `--majority`, a liar can help two honest builders to a release.** A builder can't
tell who's lying, so the liar's message counts as one of the three. If two honest machines have the
same stale list, it can get that list published. Leave the option out for a retail release.

    $ ../tmp/main good.csv good.csv stale.csv stale.csv stale.csv --liar 5 --tactic forge --majority
    …
    fontvote: builders 1, 2, 3, 4 published 7 glyphs; builders 1, 2 built another list

## Auditing a vote

`--audit` holds the same vote, with the same exit code and standard error. In place of the release or
the report, it prints who built what and who broke the rules:

    $ ../tmp/main forged.csv good.csv good.csv good.csv stale.csv --liar 1 --audit
    builders 2, 3, 4: 8 glyphs, published
    builder 5: 7 glyphs
      Bold/: 1 changed, 1 missing, 0 extra
        Bold/g: width 570, not 575; outline 5a1f88, not d93a07
        Bold/ampersand: missing
    builder 1: two stories in rounds 1, 2, 3, 4, 5
    builder 1: false echo in round 2
    fontvote: builders 2, 3, 4, 5 published 8 glyphs; builder 5 built another list

Its only evidence is the messages that counted for honest builders, never the liar's file or tactic.
So a liar that keeps to the rules looks like any other builder.

**Lists.** A builder has a list if every honest builder got that same list from it in round 1. Each
distinct list gets a line, with most builders first, and ties by lowest builder. A release comes
first, even if it ties, as it can with `--majority`, and is marked `published`. Under each later list
come its differences from the first:

- A glyph is changed, `missing` or `extra`. They come in the first list's order, and then the extra
  ones in their own.
- They're grouped by style, which is the name up to and including its first `/`, or else `no style`.
  Groups come in the order of their first differing glyph.
- Each group shows its first five glyphs, and counts the rest. `--show N` changes the five to any
  whole number from 0, and needs `--audit`.
- `order: 2 moved` gives the fewest glyphs that must be moved to put those that both lists have into
  the first list's order. It's left out if that's 0.

**Charges.** A builder is judged only in the rounds where it must send: 1, 2, 3, 5, and its own as
king. One round may earn several charges. With none at all, the line is `no misconduct seen`.

| Charge | What happened |
|-|-|
| `silent` | Some honest builder got no message from it that counted. Late and wrong-kind messages don't count, and an echo of no list does. |
| `two stories` | Two honest builders got messages from it that counted, and differed. |
| `false echo` | In round 2, an honest builder got from it an echo of a list that fewer than three builders have. With `--majority`, it isn't false if some honest builder got that list from three builders in round 1. |

## How they agree

There are six rounds of 100 simulated milliseconds. The network delivers an honest builder's message
within its round, and nobody can send in another's name. Only a sender's first message for a round
counts, and only if it's on time. src/builder.stet has the rules:

| Round | Who sends what | What a builder then does |
|-|-|-|
| 1 | Everyone sends its list. | If four sent the same list, or three with `--majority`, it will echo that one. |
| 2 | Everyone sends its echo. | A list with three echoes is its candidate. With four, it will vote yes. |
| 3 and 5 | Everyone votes. | It takes the majority's vote, and is firm if four voted that way. |
| 4 and 6 | The king, builder 1 and then 2, sends its vote. | Unless it's firm, it takes the king's vote. |

At the end, it publishes its candidate if its vote is yes.

## What's proved

**The vote.** These are proved of the simulation itself, network included (`run` in
src/simulation.stet). They hold for any five lists and any seed, with no liar or with one that sends
anything at any time, not only by the tactics above. They hold with `--majority` and without.

- The honest builders all publish the same list, or all decline.
- If they all built the same list, it's published. So is any list that four honest builders built,
  or three with `--majority`.
- A list that no honest builder built is never published.
- A release was built by at least three honest builders, or four if there's no liar. With
  `--majority`, it was built by at least two, or three if there's no liar or it sends nothing.
- The vote doesn't change any builder's own list.
- The simulation ends after six rounds, and doesn't crash, as long as memory doesn't run out.

**The release** (src/glyphs.stet and src/main.stet).

- The vote is on the five files, in order, and follows `--liar`, `--tactic`, `--seed` and `--majority`.
  Reading those options from the command line is only tested.
- A file that's accepted is read as just the glyphs that its CSV spells, and has no name twice.
- The vote is held unless the options or an honest builder's file are refused. A liar's file that's
  refused counts as an empty list.
- If the liar's file is refused or missing and there's no `--tactic`, the vote is that of `silent`: the
  liar sends nothing, and a release was built by at least three honest builders.
- Without `--audit`, if the vote ends in a release and the exit code is 0, all that's on standard
  output is valid CSV of that list, with no glyph lost, added, moved or changed.
- A vote gives exit code 0 only for a release, and 1 only for a decline, and only once the release,
  the report or the audit that was asked for has been printed.
- If writing that output or the help is reported to have failed, the exit code is 3. That a full disk
  is reported, and the message, are only tested.

**The report** (src/report/differences.stet and src/report/report.stet). With no release, the honest builders'
lists are compared, and at least one difference is always found.

- It finds every glyph that they built differently, and no other, with each version and just the
  builders that built it.
- If the glyphs that all of them have aren't in one order, it finds the first place where the orders
  part, and who has which glyph there. Each such glyph really is out of order.

**The audit** (src/audit/evidence.stet, src/audit/changes.stet and src/main.stet), whatever the liar sends.

- Asking for one doesn't change the vote.
- An honest builder is never charged, and is under the list that it built and no other.
- Each list that some builder has is found once, with just the builders that have it, going by the
  recorded messages.
- If there's a release, that list comes first and is the only one marked. Otherwise none is marked.
- Every offense that the recorded messages show is charged, in just the rounds where they show it.
- When two lists are compared, each glyph that differs is counted exactly once, and rightly as
  changed, missing or extra. No other glyph is counted. Glyphs are told apart by their names.

**Where the proofs stop.**

- They cover what the report and the audit find. That the printed text shows all of it, and shows it
  rightly, is only tested.
- The honest builders' messages are proved to be recorded as they were sent. For the liar's, that's only
  tested, and both its list and its charges depend on it.
- They don't rule out a crash outside the simulation, as in reading the files or writing the output.
- They rely on the claims of Stet's libraries, such as its definition of CSV.

## What's only tested

- That a valid file is accepted, which files are refused, and the messages that say why.
- The warnings, of a liar with no valid file and of a file with no line break at its end.
- Reading the options.
- The report's layout and quoting, the last line, and the trace. The order of the report's rows is
  compared with a plain model, on four builds and on five.
- That the report spells each name and label in visible ASCII, in a way that fits no other, and that
  its size is in proportion to the builds'.
- The audit's text: that each later list is compared with the first, the totals on each style's line,
  `--show`, the quoting, and the order of the lists and the charges.
- Each glyph's style, the order of the groups and their glyphs, and the number moved. These are
  compared with plain models, and the number moved with a search of real moves on six glyphs.
- That `--audit` leaves standard error as it was.
- That each row of the trace follows from the messages that it shows.
- That a release has LF line endings, and no needless quotes or zeros.
- That each tactic does what the table says. "About half" is 40% to 60% of 400 seeds, for each
  message. The list that `split` backs is checked on every way that five builds can match.
- That the liar's messages arrive as it sent them, and that only the first one on time counts.
- That junk takes little memory to refuse: 1 MB of it, starting on the first line, the second or
  halfway down, has to fit in the 8 MB that a valid build of that size is given.
- Size. The largest test of valid builds has 262,140 glyphs in each, and a vote on those takes about a
  second and up to about 400 MB. An audit takes up to about two seconds and 500 MB, even if they all
  differ or are shuffled.
