// How the report, the audit and the messages spell a glyph's name or label, and a list of builders.
import ./protocol { BuilderId }

// Spells a name or a label for a person, so that no two look alike. Beyond ASCII, a character may
// be invisible or have a twin, as the Latin, Greek and Cyrillic A do, so it's given by its number.
pub fn shown(text: Str) -> Text {
  has_padding = text.starts_with(" ") or text.ends_with(" ") or text.contains("  ")
  if text.is_ascii() and not has_padding and not text.starts_with("\"") { return text }

  var quoted = "\""
  for char in text.chars {
    match char {
      '"' | '\\' => quoted.add("\\{char}")
      ' '..='~' => quoted.push_char(char)
      else => quoted.add("\\u\{{Int(char).hex(1)}\}")
    }
  }

  quoted + "\""
}

// Gives text such as "1, 3".
pub fn numbers(builders: [BuilderId]) -> Text { builders.map(id => "{id + 1}").join(", ") }

// Gives text such as "builder 2" or "builders 1, 3".
pub fn named(builders: [BuilderId]) -> Text {
  "{if builders.size == 1 { "builder" } else { "builders" }} {numbers(builders)}"
}
