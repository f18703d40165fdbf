# Notes

## Open questions about the spec
- **Does the order of the glyphs count?** SPEC.md says "list", and a font numbers its glyphs by
  their order, so here it does. Builds with the same glyphs in another order are different builds.
- **What if the honest builders don't all build the same list?** SPEC.md allows either outcome. Here
  a list that four honest builders built is published, and one that two or fewer built never is.
  With exactly three, the liar can tip it either way, and without a liar it's declined.
- **Whose builds are compared when there's no release?** Only the honest builders'. The liar's list
  can't be trusted, and a decline always means that the honest ones differed.
- **Is the first difference in order enough?** Only the first such place is reported, among the glyphs
  that all the honest builds have. The alternative is to name every glyph that moved.
- **Should a release also show the glyphs that differed?** SPEC.md says "the release or the glyphs", so
  an honest builder that built another list is named, but not its glyphs.
- **Should names beyond ASCII be shown as they are?** The report gives those characters by number, so
  that the Latin and the Cyrillic A can be told apart. That makes a name in Japanese hard to read.
- **Should there be a limit on the liar's file?** SPEC.md gives no sizes. The files are read whole before
  the timed rounds, so one that never ends or doesn't fit in memory keeps the vote from starting.

## Rules that must always hold
With five builders, of which at most one lies, drops messages or sends them late:
1. The honest builders all publish the same complete list, or they all decline.
2. If they all built the same list, that list is published, whatever the liar says.
3. A list that no honest builder built is never released.
4. Every honest builder has decided after six rounds. The liar can't keep anyone waiting.
5. The release that's printed is the list that was agreed on, with nothing lost or changed.
6. When there's no release, the report names every glyph that the honest builders built
   differently, and no glyph that they built alike unless it's out of order.

## Other rules
- A build has exactly the three columns, since a release would lose any other. It may have no glyphs.
- A glyph's name is unique in its build, so a family puts the style in the name, as in `Bold/A`.
- A width is a whole number that isn't negative. A name or an outline's label can't be blank or hold
  control characters, and is compared byte for byte.
- Builds are compared by their values. Line endings, quoting, blank lines and a width's leading zeros
  don't count, and the release is printed as plain CSV with LF.
- An honest builder's file that can't be read, or isn't a valid build, stops the run before the vote.
- The report and the messages put quotes around a name or a label that isn't all ASCII, starts or ends
  with a space, has two spaces in a row, or starts with a quote. Between the quotes, `"` and `\` get a
  backslash, and a character beyond ASCII is its number, as in `"\u{410}"`. A release is never escaped.
- A name that takes more than 80 characters to show sticks out of its column in the report.
- A missing message, or one of the wrong kind, backs no list and counts as a vote of no. A message
  that arrives exactly at the deadline is late.
- An option that takes a value is refused if it's given twice, and so is `--tactic` without `--liar`.
