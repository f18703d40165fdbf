// Words the audit of a run: who built what, and who broke the rules.
import ./evidence { Holding }
import ./report { named }
import ./simulation { Run }

pub fn of(run: Run) -> Text {
  var text = ""
  for holding in evidence.holdings(run) { text.add(heading(holding)) }
  text
}

fn heading(holding: Holding) -> Text {
  size = holding.list.value.size.with_noun("glyph", "glyphs")
  "{named(holding.builders)}: {size}{if holding.is_published { ", published" } else { "" }}\n"
}
