import tasks

fn problem_in(rows: Str) -> (Int, Problem)? {
  _ = parse("glyph,width,outline\n{rows}") catch e { return (e.line, e.problem) }
  none
}

test "a list keeps its glyphs in order" {
  expect parse("glyph,width,outline\nb,560,b-1\na,0,a-7\n").value == [
    Glyph { name: "b", width: 560, outline: "b-1" },
    Glyph { name: "a", width: 0, outline: "a-7" },
  ]
}

test "line endings, quotes, blank lines and leading zeros don't make another list" {
  expect parse("\u{feff}glyph,width,outline\r\n\r\n\"a\",0500,x")
    == parse("glyph,width,outline\na,500,x\n")
}

test "a list may have no glyphs, but it needs its header" {
  expect parse("glyph,width,outline\n").value.is_empty()
  expect parse(
    each("", "a,500,x\n", "glyph,width,outline,kerning\n", "width,glyph,outline\n")
  ) fails InvalidList { line: 1, problem: :no_header }
}

test "a bad row is refused with its line" {
  expect problem_in(each("a,500", "a,500,x,y")) == (2, :wrong_cell_count)
  expect problem_in(each(",500,x", " ,500,x", "\"a\nb\",500,x")) == (2, :bad_name)
  expect problem_in("a,{each("", "-1", "1.5", " 5", "9223372036854775808")},x") == (2, :bad_width)
  expect problem_in(each("a,500,", "a,500,\u{1b}[2J")) == (2, :bad_outline)
  expect problem_in("a,1,x\nb,2,y\na,1,x") == (4, :repeated_name("a"))
  expect problem_in("a,1,x\n\"b,2,y") is some((3, :not_csv(_)))
}

test "a row with too many cells is refused at the line where it starts" {
  expect problem_in("a,1,x\n\n\"b\nb\",2,y,{each("", "z", "\"z\nz\",")}\n")
    == (4, :wrong_cell_count)
  expect parse("\n\n\"a\nb\",c,d,e\n") fails InvalidList { line: 3, problem: :no_header }
}

test "a name that's listed twice can be told from one that looks like it" {
  (_, problem) = problem_in("A,1,x\nA ,1,x\nA ,1,x") else panic("the list is refused")
  expect problem.message() == `the glyph "A " is listed twice`
}

// These would rearrange a release that's printed on a terminal.
test "a mark that changes the direction of text is refused" {
  mark = each("\u{200e}", "\u{200f}", "\u{61c}", "\u{202e}", "\u{2066}")
  expect problem_in("a{mark},500,x") == (2, :bad_name)
  expect problem_in("a,500,x{mark}") == (2, :bad_outline)
}

test "a list is printed plainly, with quotes only where they're needed" {
  expect to_csv(parse("\u{feff}glyph,width,outline\r\n\"=\",0500,-x\r\n\",\",7,\"\"\"\""))
    == "glyph,width,outline\n=,500,-x\n\",\",7,\"\"\"\"\n"
}

table Label | text: Str {
  plain     | "a"
  comma     | ","
  quote     | "\""
  padded    | " a "
  accented  | "é"
  heading   | "glyph"
}

test "a printed list reads back the same" (rows: List<(Label, Width, Label)>) {
  var glyphs = List<Glyph>()
  for (name, width, outline) in rows {
    if glyphs.any(glyph => glyph.name == name.text) { continue }
    glyphs.push(Glyph { name: name.text, width, outline: outline.text })
  }

  expect parse(to_csv(Frozen.of(glyphs))).value == glyphs
}

test "a damaged list is refused, or is one that can be printed" (position: u8, byte: u8) {
  var bytes = copy "glyph,width,outline\n\"a,\",500,x\nb,7,y\n".bytes
  bytes[Int(position) % bytes.size] = byte
  list = parse(bytes.utf8_lossy()) catch _ { return }
  expect parse(to_csv(list)) == list
}

// The tests below hold junk to the memory that's enough for a valid build of its size.
const large_size = 1_000_000

// Returns the message that refuses the text, if any. The test fails if that takes too much memory.
fn refusal_in_limited_memory(text: Str) -> Text? {
  tasks.isolated(limits: tasks.Limits { memory: 8 * large_size }, () => {
    _ = parse(text) catch e { return some("line {e.line}: {e.problem.message()}") }
    none
  })
}

fn valid_build(size: Int) -> Text {
  var text = "glyph,width,outline\n"
  while text.size < size { text.add("Regular/glyph{text.size},640,outline-9f2c41\n") }
  text
}

test "a large valid build fits in the limited memory" {
  expect refusal_in_limited_memory(valid_build(large_size)) is none
}

test "a line of commas takes no more memory to refuse" {
  commas = ",".repeat(large_size)
  expect refusal_in_limited_memory("glyph,width,outline\n{commas}\n")
    == "line 2: expected a glyph, a width and an outline"
  expect refusal_in_limited_memory(commas) == "line 1: expected the header glyph,width,outline"
}

table Junk | text: Str {
  comma    | ","
  quote    | "\""
  lf       | "\n"
  cr       | "\r"
  letter   | "a"
  digit    | "9"
  cyrillic | "\u{410}"
  control  | "\u{1}"
}

type Pattern = List<Junk> where 1 <= it.size <= 4

test "no junk takes more memory to refuse, on whichever line it starts" (pattern: Pattern) {
  unit = pattern.map(junk => junk.text).join("")
  for start in ["", valid_build(0), valid_build(large_size / 2)] {
    // The row comes twice, so it's refused even if the junk makes a valid name.
    row = "{unit.repeat((large_size - start.size) / 2 / unit.size)},1,x\n"
    expect refusal_in_limited_memory(start + row + row) is not none
  }
}
