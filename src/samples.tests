// Glyph lists for the tests to share.
import ./glyphs { Glyph, GlyphList }
import ./protocol { per_builder }

// Each differs from `good` in one small way. There are few, so that generated builds often match.
pub type Sample = good | wider | redrawn | short

pub fn Sample.list(self) -> GlyphList {
  a = Glyph { name: "A", width: 640, outline: "a-1" }
  b = Glyph { name: "B", width: 600, outline: "b-1" }
  Frozen.of(match self {
    :good => [a, b]
    :wider => [a, Glyph { ..b, width: 601 }]
    :redrawn => [Glyph { ..a, outline: "a-2" }, b]
    :short => [a]
  })
}

pub fn lists_of(samples: [Sample; 5]) -> [GlyphList; 5] { per_builder(id => samples[id].list()) }
