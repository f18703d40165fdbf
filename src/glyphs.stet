// A build's list of glyphs, and the CSV that it's read from and printed as.
import csv

// How far the pen moves after a glyph, in font units.
pub type Width = Int where it >= 0

// `outline` is a label for the glyph's shape, such as a hash of its curves.
pub data Glyph { name: Text, width: Width, outline: Text }

// All that one machine built, in the font's own order. It's frozen so that the messages which carry
// it can share it.
pub type GlyphList = Frozen<List<Glyph>>

pub type Problem =
  | not_csv(csv.ErrorKind)
  | no_header
  | wrong_cell_count
  | bad_name
  | bad_width
  | bad_outline
  | repeated_name(Text)

pub data InvalidList { line: Int, problem: Problem }

const header: List<Text> = ["glyph", "width", "outline"]

pub fn Problem.message(self) -> Text {
  match self {
    :not_csv(kind) => "{kind.message()}"
    :no_header => "expected the header {header.join(",")}"
    :wrong_cell_count => "expected a glyph, a width and an outline"
    :bad_name => "a glyph's name can't be blank or hold control characters"
    :bad_width => "a width has to be a whole number from 0 to {Int.max_value()}"
    :bad_outline => "an outline's label can't be blank or hold control characters"
    :repeated_name(name) => "the glyph {name} is listed twice"
  }
}

// Names and labels are printed as they are, so they have to be safe to show.
fn is_printable(text: Str) -> Bool {
  not text.is_blank() and not text.chars.any(char => char.is_unsafe_to_print())
}

fn parse_glyph(row: [Text]) -> Glyph {
  [name, digits, outline] = row else fail Problem.wrong_cell_count
  if not is_printable(name) { fail Problem.bad_name }
  number = digits.parse_digits(10) else fail Problem.bad_width
  width = Width.of(number) else fail Problem.bad_width
  if not is_printable(outline) { fail Problem.bad_outline }

  Glyph { name, width, outline }
}

fn next_row(edit reader: csv.Reader) -> Bool {
  reader.next() catch e { fail InvalidList { line: e.line, problem: :not_csv(e.kind) } }
}

// Any other column is refused, since the release would silently leave it out.
pub fn parse(text: Str) -> GlyphList {
  var reader = csv.reader(text, ',')
  if not next_row(edit reader) or reader.row != header {
    fail InvalidList { line: reader.line, problem: :no_header }
  }

  var glyphs = List<Glyph>(), names = Set<Text>()
  while next_row(edit reader) {
    line = reader.line
    glyph = parse_glyph(reader.row) catch problem { fail InvalidList { line, problem } }
    if names.has(glyph.name) {
      fail InvalidList { line, problem: :repeated_name(glyph.name) }
    }

    names.add(glyph.name)
    glyphs.push(glyph)
  }

  Frozen.of(glyphs)
}

pub fn to_csv(list: GlyphList) -> Text {
  var text = ""
  csv.add_exact_row(edit text, header, ',', :lf)
  for glyph in list.value {
    csv.add_exact_row(edit text, [glyph.name, "{glyph.width}", glyph.outline], ',', :lf)
  }

  text
}
