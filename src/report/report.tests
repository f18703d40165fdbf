import ../glyphs { Glyph, GlyphList }
import ../protocol { BuilderId, per_builder }
import ../samples { glyph, lists_of, run_of, Sample }
import ../tables { cells_in }
import ../tactics { Tactic }

test "the table says what each honest builder built, for just the glyphs that differed" (
  samples: [Sample; 5],
  liar: (BuilderId, Tactic)?,
  seed: Int,
) {
  builds = lists_of(samples)
  run = run_of(builds, liar, seed)
  if run.release() is not none { return }

  // One row for each glyph and each builder, so that neither their order nor their grouping counts.
  var shown = List<List<Text>>()
  for row in cells_in(outcome(run))[1..] {
    for number in row[1].split_text(", ") { shown.push([row[0], number] + row[2..]) }
  }

  var expected = List<List<Text>>()
  honest = List.filled_by(5, id => id).filter(id => liar?.0 != id)
  for name in ["A", "B"] {
    built = builds.map(list => list.value.filter(glyph => glyph.name == name).first())
    if honest.all(id => built[id] == built[honest[0]]) { continue }
    for id in honest {
      expected.push(match built[id] {
        some(glyph) => [name, "{id + 1}", "{glyph.width}", glyph.outline]
        none => [name, "{id + 1}", "missing"]
      })
    }
  }

  expect shown.sorted() == expected.sorted()
}

// The report when the first three builders built one list, and the other two another.
fn report_of(three: List<Glyph>, two: List<Glyph>) -> Text {
  outcome(run_of(per_builder(id => Frozen.of(if id < 3 { three } else { two }))))
}

test "glyphs that differ and glyphs that are out of order are both reported" {
  expect report_of([glyph("A"), glyph("B"), glyph("C")], [glyph("A", 2), glyph("C"), glyph("B")])
    == """
      glyph  builders  width  outline
      A      1, 2, 3       1  x
      A      4, 5          2  x
      The glyphs' order differs, starting where
        B is next for builders 1, 2, 3
        C is next for builders 4, 5

      """
}

test "a space at the end of a name or a label can be seen" {
  three = [glyph("A"), glyph("A "), glyph("\"A \""), glyph("B", outline: "x ")]
  two = [glyph("A"), glyph("A ", 2), glyph("B")]
  expect report_of(three, two) == """
    glyph     builders    width  outline
    "A "      1, 2, 3         1  x
    "A "      4, 5            2  x
    "\\"A \\""  1, 2, 3         1  x
    "\\"A \\""  4, 5      missing
    B         1, 2, 3         1  "x "
    B         4, 5            1  x

    """

  expect report_of([glyph("A"), glyph(" A")], [glyph(" A"), glyph("A")])
    .ends_with("  A is next for builders 1, 2, 3\n  \" A\" is next for builders 4, 5\n")
}

test "a name or a label that looks like another can be told from it" {
  // A is built alike. The Cyrillic letter, and the A with a zero-width space after it, aren't.
  three = [glyph("A"), glyph("\u{410}"), glyph("A\u{200b}"), glyph("B", outline: "x\u{a0}")]
  two = [glyph("A"), glyph("\u{410}", 2), glyph("B")]
  expect report_of(three, two).lines() == [
    `glyph        builders    width  outline`,
    `"\u{410}"    1, 2, 3         1  x`,
    `"\u{410}"    4, 5            2  x`,
    `"A\u{200b}"  1, 2, 3         1  x`,
    `"A\u{200b}"  4, 5      missing`,
    `B            1, 2, 3         1  "x\u{a0}"`,
    `B            4, 5            1  x`,
  ]
}

// Any character, but most often one that the table or its quoting gives a meaning to.
type Piece = letter | space | quote | backslash | escape | other(Char)

// Returns none if a build couldn't have this as a name or a label.
fn label_of(pieces: [Piece]) -> Text? {
  texts: List<Text> = pieces.map(piece => match piece {
    :letter => "A"
    :space => " "
    :quote => "\""
    :backslash => "\\"
    :escape => `u{41}`
    :other(char) => "{char}"
  })

  label = texts.join("")
  _ = glyphs.parse(glyphs.to_csv(Frozen.of([glyph(label)]))) catch _ { return none }
  label
}

// Reads the name or the label that a text starts with, as a person would. It ends at its closing
// quote, or else at a gap or the last thing that can be seen.
fn read_label(text: Str) -> Text {
  expect text.bytes.all(byte => byte is ' '..='~')
  var rest = text.strip_prefix("\"") else return text.cut_text("  ").0.trim()
  var label = ""
  while not rest.starts_with("\"") {
    if rest.strip_prefix(`\u{`) is some(escape) and escape.cut('}') is (digits, some(after)) {
      code = digits.parse_digits(16) else panic("an escape is in hexadecimal")
      label.push_char(Char.of(u32(code)) else panic("an escape is a character"))
      rest = after
    } else {
      at = Int(rest.starts_with("\\"))
      label.add(rest[at..at + 1])
      rest = rest[at + 1..]
    }
  }

  label
}

test "wherever a name or a label is shown, what can be seen of it spells just that one" (
  pieces: List<Piece>,
) {
  label = label_of(pieces) else return
  expect read_label(report_of([glyph(label)], []).lines()[1]) == label

  table = report_of([glyph("A", outline: label)], []).lines()
  expect read_label(table[1][table[0].size - "outline".size..]) == label

  other = glyph("{label}2")
  order = report_of([glyph(label), other], [other, glyph(label)]).lines()
  expect read_label(order[1].trim_prefix("  ").trim_suffix(" is next for builders 1, 2, 3"))
    == label

  refusal = glyphs.Problem.repeated_name(label).message()
  expect read_label(refusal.trim_prefix("the glyph ").trim_suffix(" is listed twice")) == label
}

test "a name of over 80 characters sticks out, and doesn't widen the other rows" {
  longest = "n".repeat(80)
  too_long = "n".repeat(81)
  expect report_of([glyph(too_long), glyph("A")], []) == """
    glyph  builders    width  outline
    {too_long}  1, 2, 3         1  x
    {too_long}  4, 5      missing
    A      1, 2, 3         1  x
    A      4, 5      missing

    """

  expect report_of([glyph(longest), glyph("A")], []).contains("\n{"A".pad_end(80)}  1, 2, 3")
}

type Count = Int where 1 <= it <= 500
type Length = Int where 1 <= it <= 5000

test "the report's size is in proportion to the builds'" (count: Count, length: Length) {
  long = each("n", "é", " n").repeat(length)
  outlier = each(glyph(long), glyph("A", outline: long), glyph("A", Int.max_value()))
  others = List.filled_by(count, at => glyph("{at}"))
  three = [outlier] + others
  two = each([], three.reversed(), others.map(other => Glyph { ..other, width: 2 }))

  // A row of 6 bytes in one list can become two padded lines, each of under 120.
  input_size = [three, two].sum(list => glyphs.to_csv(Frozen.of(list)).size)
  expect report_of(three, two).size <= 40 * input_size
}

test "the last line names the outvoted builder, unless it's the liar" {
  builds = lists_of([:good, :good, :short, :good, :good])
  expect verdict(run_of(builds))
    == "builders 1, 2, 3, 4, 5 published 2 glyphs; builder 3 built another list"
  expect verdict(run_of(builds, (2, :forge))) == "builders 1, 2, 4, 5 published 2 glyphs"
  expect verdict(run_of(builds, (0, :forge)))
    == "builders 2, 3, 4, 5 published 2 glyphs; builder 3 built another list"
}
