# Notes

## Open questions about the spec
- **Does the order of the glyphs count?** SPEC.md says "list", and a font numbers its glyphs by
  their order, so here it does. Builds with the same glyphs in another order are different builds.
- **What if the honest builders don't all build the same list?** SPEC.md allows either outcome. Here
  a list that four honest builders built is published, and one that two or fewer built never is.
  With exactly three, the liar can tip it either way, and without a liar it's declined.
- **Whose builds are compared when there's no release?** Only the honest builders'. The liar's list
  can't be trusted, and a decline always means that the honest ones differed.

## Rules that must always hold
With five builders, of which at most one lies, drops messages or sends them late:
1. The honest builders all publish the same complete list, or they all decline.
2. If they all built the same list, that list is published, whatever the liar says.
3. A list that no honest builder built is never released.
4. Every honest builder has decided after six rounds. The liar can't keep anyone waiting.
5. The release that's printed is the list that was agreed on, with nothing lost or changed.
6. When there's no release, the report names every glyph that the honest builders built
   differently, and no glyph that they built alike unless it's out of order.
