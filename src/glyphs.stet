// A build's list of glyphs, and the CSV that it's read from and printed as.
import csv
import system
import ./wording { shown }

// How far the pen moves after a glyph, in font units.
pub type Width = Int where it >= 0

// `outline` is a label for the glyph's shape, such as a hash of its curves.
pub data Glyph { name: Text, width: Width, outline: Text }

// All that one machine built, in the font's own order. It's frozen so that the messages which carry
// it can share it.
pub type GlyphList = Frozen<List<Glyph>>

pub type Problem =
  | not_csv(csv.ErrorKind)
  | no_header
  | wrong_cell_count
  | bad_name
  | bad_width
  | bad_outline
  | repeated_name(Text)

pub data InvalidList { line: Int, problem: Problem }

const header: List<Text> = ["glyph", "width", "outline"]

pub fn Problem.message(self) -> Text {
  match self {
    :not_csv(kind) => "{kind.message()}"
    :no_header => "expected the header {header.join(",")}"
    :wrong_cell_count => "expected a glyph, a width and an outline"
    :bad_name => "a glyph's name can't be blank or hold control characters"
    :bad_width => "a width has to be a whole number from 0 to {Int.max_value()}"
    :bad_outline => "an outline's label can't be blank or hold control characters"
    :repeated_name(name) => "the glyph {shown(name)} is listed twice"
  }
}

// A release has its names and labels as they are, so they have to be safe to show.
fn is_printable(text: Str) -> Bool {
  not text.is_blank() and not text.chars.any(char => char.is_unsafe_to_print())
}

fn parse_glyph(row: [Text]) -> Glyph {
  claim if succeeds { is_row_of(row, result) }

  [name, digits, outline] = row else fail Problem.wrong_cell_count
  if not is_printable(name) { fail Problem.bad_name }
  number = digits.parse_digits(10) else fail Problem.bad_width
  width = Width.of(number) else fail Problem.bad_width
  if not is_printable(outline) { fail Problem.bad_outline }

  Glyph { name, width, outline }
}

fn next_row(edit reader: csv.Reader, if_too_wide: Problem) -> Bool {
  reader.next() catch e {
    if e.kind is :too_many_cells { fail InvalidList { line: reader.line, problem: if_too_wide } }
    fail InvalidList { line: e.line, problem: :not_csv(e.kind) }
  }
}

// Any other column is refused, since the release would silently leave it out.
pub fn parse(text: Str) -> GlyphList {
  claim if succeeds { is_csv_of(text, result) and has_unique_names(result) }

  spec body = csv.without_bom(text, true)
  spec table = csv.table_of(body, ',')
  var reader = csv.reader(text, ',')

  // A cell takes far more memory than its comma, so a row is given up at its fourth.
  reader.max_cells = header.size
  if not next_row(edit reader, if_too_wide: :no_header) or reader.row != header {
    fail InvalidList { line: reader.line, problem: :no_header }
  }

  var glyphs = List<Glyph>(), names = Set<Text>()
  while next_row(edit reader, if_too_wide: :wrong_cell_count) {
    // The reader keeps its settings.
    invariant reader.separator_byte() == ','
      and not reader.is_exact()
      and reader.max_cells == header.size
      and reader.names.size == 0

    // What's left to read is the table's rows after the header and the glyphs so far.
    invariant csv.is_table(body, ',', system.no_limit)
      == csv.is_table(reader.remaining(), ',', system.no_limit)
    invariant glyphs.size < table.size
      and table[glyphs.size + 1..] == csv.table_of(reader.remaining(), ',')

    // Those glyphs match their rows, and have different names.
    invariant is_header(table[0])
    invariant every at, glyph in glyphs {
      is_row_of(table[at + 1], glyph) and names.has(glyph.name)
    }

    invariant every i in 0..glyphs.size {
      every j in 0..i { glyphs[i].name != glyphs[j].name }
    }

    line = reader.line
    glyph = parse_glyph(reader.row) catch problem { fail InvalidList { line, problem } }
    if names.has(glyph.name) {
      fail InvalidList { line, problem: :repeated_name(glyph.name) }
    }

    names.add(glyph.name)
    glyphs.push(glyph)
  }

  Frozen.of(glyphs)
}

pub fn to_csv(list: GlyphList) -> Text {
  claim is_csv_of(result, list)

  var writer = csv.Writer.for_programs(',', line_ending: :lf)
  writer.write_row(header)
  proof row_is_written(writer, "", [], header)
  spec var rows: List<List<Text>> = [header]
  for at, glyph in list.value {
    // The rows so far are the header and the glyphs that are done.
    invariant has_written(writer, rows) and rows.size == at + 1 and rows[0] == header
    invariant every done in 0..at { is_row_of(rows[done + 1], list.value[done]) }

    row: List<Text> = [glyph.name, "{glyph.width}", glyph.outline]
    proof int_reads_back(glyph.width, 0)
    spec before = writer.pending_text()
    writer.write_row(row)
    proof row_is_written(writer, before, rows, row)
    spec rows = rows + [row]
  }

  proof csv.written_table_reads_back(writer.pending_text(), rows, ',', false)
  writer.take_text()
}

// The text is valid CSV that has the header, and then just this list's glyphs, in order. It's
// judged by the csv library's definition of the format, and not by any code here.
pub spec fn is_csv_of(text: [u8], list: GlyphList) -> Bool {
  body = csv.without_bom(text, true)
  table = csv.table_of(body, ',')
  csv.is_table(body, ',', system.no_limit)
    and table.size == list.value.size + 1
    and is_header(table[0])
    and every at, glyph in list.value { is_row_of(table[at + 1], glyph) }
}

// A text is the CSV of one list at most, so whoever reads a release gets the list that was agreed
// on.
pub proof fn csv_has_one_meaning(text: [u8], one: GlyphList, other: GlyphList) {
  require is_csv_of(text, one), is_csv_of(text, other)
  claim one == other
}

pub spec fn has_unique_names(list: GlyphList) -> Bool {
  every at, glyph in list.value {
    every earlier in 0..at { list.value[earlier].name != glyph.name }
  }
}

spec fn is_header(cells: [List<u8>]) -> Bool {
  cells.size == 3 and cells[0] == "glyph" and cells[1] == "width" and cells[2] == "outline"
}

spec fn is_row_of(cells: [List<u8>], glyph: Glyph) -> Bool {
  cells.size == 3
    and cells[0] == glyph.name
    and parsed_int(cells[1]) == glyph.width
    and cells[2] == glyph.outline
}

// The rest of this file is for the proofs of `parse` and `to_csv`.

spec fn is_plain(writer: csv.Writer) -> Bool {
  not writer.escapes_formulas() and writer.separator_byte() == ','
}

spec fn has_written(writer: csv.Writer, rows: [List<Text>]) -> Bool {
  is_plain(writer)
    and csv.has_valid_row_sizes(rows)
    and csv.is_written_table(writer.pending_text(), rows, ',', false)
}

proof fn row_is_written(writer: csv.Writer, before: [u8], rows: [List<Text>], row: List<Text>) {
  require is_plain(writer), row.size == 3, csv.has_valid_row_sizes(rows)
  require csv.is_written_table(before, rows, ',', false)
  require csv.appends_row(writer.pending_text(), before, row, writer)
  claim has_written(writer, rows + [row])

  csv.written_table_grows(writer.pending_text(), before, rows + [row], rows.size, writer)
}
