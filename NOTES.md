# Notes

## Open questions about the spec
None.

## Rules that must always hold
With five builders, of which at most one lies, drops messages or sends them late, and with or without
`--majority`:
1. The honest builders all publish the same complete list, or they all decline.
2. If they all built the same list, that list is published, whatever the liar says.
3. A list that no honest builder built is never released.
4. Every honest builder has decided after six rounds. The liar can't keep anyone waiting.
5. The release that's printed is the list that was agreed on, with nothing lost or changed.
6. When there's no release, the report names every glyph that the honest builders built
   differently, and no glyph that they built alike unless it's out of order.
7. An audit never charges an honest builder, and always shows it under the list that it built,
   whatever the liar sends.
8. Asking for an audit never changes the vote, and `published` marks just the list that would be
   released. The audit is printed in place of the release or the report.
9. An audit counts every glyph in which a list differs from the first exactly once, and counts no
   other as changed, missing or extra.
10. With `--majority`, a list that three honest builders built is published, whatever the liar sends.
11. Without `--majority`, the same messages from the liar give the same vote and the same audit as
    before that option was added.
12. A liar with no valid file and no `--tactic` sends nothing, so with `--majority` it never helps two
    builders to a release.

## Other rules
- The order of the glyphs counts. Builds with the same glyphs in another order are different builds.
- If just three honest builders built a list, the liar can tip the vote either way. With `--majority`,
  that's so of a list that just two built.
- The report compares only the honest builders' builds. It gives only the first place where their
  order differs, among the glyphs that all of them have.
- With a release, the last line names every honest builder that built another list, in the same words
  whether or not their lists match each other. It doesn't give their glyphs.
- A build has exactly the three columns, since a release would lose any other. It may have no glyphs.
- A row with a fourth cell is refused for that, whatever else is wrong with it from there on. If it's
  the first row, the message asks for the header.
- A glyph's name is unique in its build, so a family puts the style in the name, as in `Bold/A`.
- A width is a whole number that isn't negative. A name or an outline's label can't be blank or hold
  control characters, and is compared byte for byte.
- Builds are compared by their values. Line endings, quoting, blank lines and a width's leading zeros
  don't count, and the release is printed as plain CSV with LF.
- An honest builder's file that can't be read, or isn't a valid build, stops the run before the vote.
- The files are read in the builders' order, and a warning is printed as its file is read. So a run that
  an honest builder's file stops has the warnings of just the builders before it.
- The report, the audit and the messages put quotes around a name, a style or a label that isn't all
  ASCII, starts or ends with a space, has two spaces in a row, or starts with a quote. Between the
  quotes, `"` and `\` get a backslash, and a character beyond ASCII is its number, as in `"\u{410}"`.
  A release is never escaped.
- A name that takes more than 80 characters to show sticks out of its column in the report.
- A missing message, or one of the wrong kind, backs no list and counts as a vote of no. A message
  that arrives exactly at the deadline is late.
- An option that takes a value is refused if it's given twice, and so is `--tactic` without `--liar`.
- Every count in an audit has commas, as in `1,800 changed`, `and 1,795 more` and `1,200 moved`.
- If a builder's first message for a round is of the wrong kind, the audit finds it silent in that
  round, even if one of the right kind follows in time. The vote didn't count that one either.
- With `--majority`, whether an echo is false doesn't depend on who sends it. So a liar that counted
  its own list as the third is charged, unless some honest builder also got that list from three.
- A glyph that both lists have counts toward an audit's `order`, whether or not it has changed.
- `--show` takes numbers up to 2^63 - 1, as `--seed` does, which is more than any list can hold.
