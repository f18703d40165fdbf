import ../samples { glyph, Sample }

fn builds_of(lists: [GlyphList]) -> List<Build> {
  List.filled_by(lists.size, builder => Build { builder, list: lists[builder] })
}

// A list with one glyph for each letter.
fn spelled(letters: Str) -> GlyphList { Frozen.of(letters.chars.map(letter => glyph("{letter}"))) }

test "each version of a glyph is listed with its builders" {
  lists = [Sample.good, :wider, :good, :short].map(sample => sample.list())
  versions: List<Version> = [
    Version { glyph: Glyph { name: "B", width: 600, outline: "b-1" }, builders: [0, 2] },
    Version { glyph: Glyph { name: "B", width: 601, outline: "b-1" }, builders: [1] },
    Version { glyph: none, builders: [3] },
  ]

  expect between(builds_of(lists))
    == Differences { glyphs: [Difference { name: "B", versions }], order: [] }
}

test "a missing glyph doesn't put the others out of order" {
  found = between(builds_of([spelled("abc"), spelled("bc"), spelled("bdc")]))
  expect found.glyphs.map(glyph => glyph.name) == ["a", "d"]
  expect found.order.is_empty()
}

test "the first place where the order differs is found" {
  expect between(builds_of([spelled("abcd"), spelled("acdb"), spelled("abdc")])) == Differences {
    glyphs: [],
    order: [Branch { name: "b", builders: [0, 2] }, Branch { name: "c", builders: [1] }],
  }
}

test "a glyph that only the liar lacks still counts toward the order" {
  builds = builds_of([spelled("b"), spelled("ab"), spelled("ab"), spelled("ba"), spelled("ab")])
  expect between(builds[1..]) == Differences {
    glyphs: [],
    order: [Branch { name: "a", builders: [1, 2, 4] }, Branch { name: "b", builders: [3] }],
  }
}

// A slow and plain version of `between`, written from the rules in NOTES.md and README.md.

fn glyph_in(build: Build, name: Str) -> Glyph? {
  build.list.value.filter(glyph => glyph.name == name).first()
}

fn distinct<T: Equal + Copy>(items: [T]) -> List<T> {
  var seen = List<T>()
  for item in items { seen.push_unique(item) }
  seen
}

fn builders_where(builds: [Build], test: fn(Build) -> Bool) -> List<BuilderId> {
  builds.filter(test).map(build => build.builder)
}

fn expected_glyphs(builds: [Build]) -> List<Difference> {
  var found = List<Difference>()
  for name in distinct(builds.flat_map(build => build.list.value.map(glyph => glyph.name))) {
    versions = distinct(builds.map(build => glyph_in(build, name))).map(glyph => {
      Version { glyph, builders: builders_where(builds, build => glyph_in(build, name) == glyph) }
    })

    if versions.size > 1 { found.push(Difference { name, versions }) }
  }

  found
}

// The first of a build's glyphs that every build has, and that hasn't been passed yet.
fn next_in(build: Build, builds: [Build], passed: [Text]) -> Text? {
  names = build.list.value.map(glyph => glyph.name)
  names.first_where(name => {
    not passed.has(name) and builds.all(other => glyph_in(other, name) is not none)
  })
}

fn expected_order(builds: [Build]) -> List<Branch> {
  var passed = List<Text>()
  loop {
    names = distinct(builds.filter_map(build => next_in(build, builds, passed)))
    if names.is_empty() { return [] }
    if names.size > 1 {
      return names.map(name => Branch {
        name,
        builders: builders_where(builds, build => next_in(build, builds, passed) == name),
      })
    }

    passed += names
  }
}

type Small = Int where 0 <= it < 5

// The builds that the command compares: all five, or the four that aren't the liar's.
fn honest(lists: [GlyphList], liar: BuilderId?) -> List<Build> {
  builds_of(lists).filter(build => liar != build.builder)
}

fn check(builds: [Build]) {
  found = between(builds)
  expect found.glyphs == expected_glyphs(builds)
  expect found.order == expected_order(builds)

  // Builds that differ always have something to show for it.
  expect (found.glyphs.is_empty() and found.order.is_empty())
    == builds.all(build => build.list == builds[0].list)
}

fn list_of(rows: [(Small, Bool, Bool)]) -> GlyphList {
  var glyphs = List<Glyph>()
  for (name, is_wide, is_redrawn) in rows {
    if glyphs.any(glyph => glyph.name == "{name}") { continue }
    glyphs.push(Glyph { name: "{name}", width: Int(is_wide), outline: "{is_redrawn}" })
  }

  Frozen.of(glyphs)
}

test "exactly the glyphs that differ are found" (
  rows: [List<(Small, Bool, Bool)>; 5],
  liar: BuilderId?,
) {
  check(honest(rows.map(one => list_of(one)), liar))
}

// Unrelated lists seldom have glyphs in common, so these builds are slips from one list.
type Slip = swap(Small, Small) | lose(Small) | widen(Small) | redraw(Small)

fn slipped(slips: [Slip]) -> GlyphList {
  var glyphs = copy spelled("abcde").value
  var lost = List<Text>()
  for slip in slips {
    match slip {
      :swap(one, other) => glyphs.swap(one, other)
      :lose(at) => lost.push(glyphs[at].name)
      :widen(at) => glyphs[at].width = 2
      :redraw(at) => glyphs[at].outline = "y"
    }
  }

  Frozen.of(glyphs.filter(glyph => not lost.has(glyph.name)))
}

test "the differences among builds that nearly match are found" (
  slips: List<(BuilderId, Slip)>,
  liar: BuilderId?,
) {
  lists = List.filled_by(5, id => {
    slipped(slips.first_items(6).filter(slip => slip.0 == id).map(slip => slip.1))
  })

  check(honest(lists, liar))
}

test "every mix of a few orders is reported at its first fork" {
  liar = each(none, some(0), some(1), some(2), some(3), some(4))
  orders = ["abc", "acb", "bac", "cab", "ca"].map(letters => spelled(letters))
  for mix in 0..5.pow(5) {
    check(honest(List.filled_by(5, id => orders[mix / 5.pow(id) % 5]), liar))
  }
}
