import ./samples { Sample }

fn numbered(lists: [GlyphList]) -> List<Build> {
  List.filled_by(lists.size, builder => Build { builder, list: lists[builder] })
}

// A list with one glyph for each letter.
fn spelled(letters: Str) -> GlyphList {
  Frozen.of(letters.chars.map(letter => Glyph { name: "{letter}", width: 1, outline: "x" }))
}

test "each version of a glyph is listed with its builders" {
  lists = [Sample.good, :wider, :good, :short].map(sample => sample.list())
  versions: List<Version> = [
    Version { glyph: Glyph { name: "B", width: 600, outline: "b-1" }, builders: [0, 2] },
    Version { glyph: Glyph { name: "B", width: 601, outline: "b-1" }, builders: [1] },
    Version { glyph: none, builders: [3] },
  ]

  expect between(numbered(lists))
    == Differences { glyphs: [Difference { name: "B", versions }], order: [] }
}

test "a missing glyph doesn't put the others out of order" {
  found = between(numbered([spelled("abc"), spelled("bc"), spelled("bdc")]))
  expect found.glyphs.map(glyph => glyph.name) == ["a", "d"]
  expect found.order.is_empty()
}

test "the first place where the order differs is found" {
  expect between(numbered([spelled("abcd"), spelled("acdb"), spelled("abdc")])) == Differences {
    glyphs: [],
    order: [Branch { name: "b", builders: [0, 2] }, Branch { name: "c", builders: [1] }],
  }
}

type Small = Int where 0 <= it < 3

fn list_of(rows: [(Small, Bool, Bool)]) -> GlyphList {
  var glyphs = List<Glyph>()
  for (name, is_wide, is_redrawn) in rows {
    if glyphs.any(glyph => glyph.name == "{name}") { continue }
    glyphs.push(Glyph { name: "{name}", width: Int(is_wide), outline: "{is_redrawn}" })
  }

  Frozen.of(glyphs)
}

test "exactly the glyphs that differ are found" (rows: [List<(Small, Bool, Bool)>; 3]) {
  lists = rows.map(one => list_of(one))
  found = between(numbered(lists))
  for name in ["0", "1", "2"] {
    built = lists.map(list => list.value.filter(glyph => glyph.name == name).first())
    reported = found.glyphs.filter(glyph => glyph.name == name)
    expect reported.size == Int(built.any(glyph => glyph != built[0]))
    for difference in reported {
      expect difference.versions.flat_map(version => version.builders).sorted() == [0, 1, 2]
      for version in difference.versions {
        expect version.builders.all(builder => built[builder] == version.glyph)
      }
    }
  }

  // Builds that differ always have something to show for it.
  expect (found.glyphs.is_empty() and found.order.is_empty()) == lists.all(list => list == lists[0])
}
