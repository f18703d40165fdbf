# Notes

## Open questions about the spec
None.

## Rules that must always hold
With five builders, of which at most one lies, drops messages or sends them late, and with or without
`--majority`:
1. The honest builders all publish the same complete list, or they all decline. They have decided
   after six rounds, so the liar can't keep anyone waiting.
2. If they all built the same list, it's published, whatever the liar sends. With `--majority`, so is
   a list that three of them built.
3. A list that no honest builder built is never released.
4. A liar with no valid file and no `--tactic` sends nothing, so it never helps two builders to a
   release.
5. The release that's printed is the list that was agreed on, with nothing lost or changed.
6. When there's no release, the report names every glyph that the honest builders built
   differently, and no glyph that they built alike unless it's out of order.
7. Asking for an audit never changes the vote, and `published` marks just the list that would be
   released.
8. An audit never charges an honest builder, and always shows it under the list that it built,
   whatever the liar sends.
9. An audit counts every glyph in which a list differs from the first exactly once, and counts no
   other as changed, missing or extra.

## Other rules
Files and options:
- Builds are compared by their values. Line endings, quoting, blank lines and a width's leading zeros
  don't count. The order of the glyphs does.
- A row with a fourth cell is refused for that, whatever else is wrong with it from there on, since a
  release would lose that cell. If it's the first row, the message asks for the header.
- A glyph's name is unique in its build, so a family puts the style in the name, as in `Bold/A`.
- A width is a whole number that isn't negative. A name or an outline's label can't be blank or hold
  control characters, and is compared byte for byte.
- The files are read in the builders' order, and a warning is printed as its file is read. So a run that
  an honest builder's file stops has the warnings of just the builders before it.
- An option that takes a value is refused if it's given twice, and so is `--tactic` without `--liar`.
- `--show` takes numbers up to 2^63 - 1, as `--seed` does, which is more than any list can hold.

The vote:
- If just three honest builders built a list, the liar can tip the vote either way. With `--majority`,
  that's so of a list that just two built.
- A missing message, or one of the wrong kind, backs no list and counts as a vote of no. A message
  that arrives exactly at the deadline is late.

What's printed:
- With a release, the last line names every honest builder that built another list, in the same words
  whether or not their lists match each other. It doesn't give their glyphs.
- The report, the audit and the messages put quotes around a name, a style or a label that isn't all
  ASCII, starts or ends with a space, has two spaces in a row, or starts with a quote. Between the
  quotes, `"` and `\` get a backslash, and a character beyond ASCII is its number, as in `"\u{410}"`.
  A release is never escaped.
- A name that takes more than 80 characters to show sticks out of its column in the report.
- Every count in an audit has commas, as in `1,800 changed`, `and 1,795 more` and `1,200 moved`.
- If a builder's first message for a round is of the wrong kind, the audit finds it silent in that
  round, even if one of the right kind follows in time. The vote didn't count that one either.
