import ../glyphs { GlyphList }
import ../protocol { per_builder }
import ../samples { glyph, run_of }

// The lines under the last builder's list, when the other four built the first.
fn differences(first: List<Glyph>, last: List<Glyph>, max_shown: Int = 5) -> List<Text> {
  builds: [GlyphList; 5] = per_builder(id => Frozen.of(if id < 4 { first } else { last }))
  lines = of(run_of(builds), max_shown).lines()
  lines[2..lines.size - 1].map(line => copy line)
}

// The names are the prefix and then 0, 1, 2 and so on.
fn glyph_series(prefix: Str, count: Int, width: Int = 1) -> List<Glyph> {
  List.filled_by(count, at => glyph("{prefix}{at}", width))
}

test "a changed glyph shows only the parts that differ" {
  last = [glyph("A", 2), glyph("B", outline: "y"), glyph("C", 2, "y"), glyph("D")]
  expect differences([glyph("A"), glyph("B"), glyph("C"), glyph("D")], last) == [
    "  no style: 3 changed, 0 missing, 0 extra",
    "    A: width 2, not 1",
    "    B: outline y, not x",
    "    C: width 2, not 1; outline y, not x",
  ]
}

test "each group shows its first glyphs, and counts the rest" {
  first = glyph_series("a/", 3) + glyph_series("b/", 2)
  expect differences(first, [], 2) == [
    "  a/: 0 changed, 3 missing, 0 extra",
    "    a/0: missing",
    "    a/1: missing",
    "    and 1 more",
    "  b/: 0 changed, 2 missing, 0 extra",
    "    b/0: missing",
    "    b/1: missing",
  ]

  expect differences(first, [], Int.max_value()) == differences(first, [], 3)
}

test "counts have commas, and widths don't" {
  first = glyph_series("a/", 1000, 2048) + glyph_series("a/old", 1001)
  last = glyph_series("a/", 1000, 4096) + glyph_series("a/new", 1002)
  expect differences(first, last, 1) == [
    "  a/: 1,000 changed, 1,001 missing, 1,002 extra",
    "    a/0: width 4096, not 2048",
    "    and 3,002 more",
  ]
}

test "a name, a style and a label are each quoted only if they need it" {
  expect differences([glyph("a/é", outline: " x")], [glyph("a/é", outline: "é"), glyph(" b/A")])
    == [
      `  a/: 1 changed, 0 missing, 0 extra`,
      `    "a/\u{e9}": outline "\u{e9}", not " x"`,
      `  " b/": 0 changed, 0 missing, 1 extra`,
      `    " b/A": extra`,
    ]
}

test "the order comes last, and only if a glyph that both lists have must move" {
  first = glyph_series("", 1002)
  expect differences(first, first.reversed()) == ["  order: 1,001 moved"]
  expect differences(first, first[1..] + [glyph("0", 2)])
    == ["  no style: 1 changed, 0 missing, 0 extra", "    0: width 2, not 1", "  order: 1 moved"]
  expect differences(first, [glyph("new")] + first[1..], 0)
    == ["  no style: 0 changed, 1 missing, 1 extra", "    and 2 more"]
}
