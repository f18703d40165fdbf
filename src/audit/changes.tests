// There are few names and versions, so that generated lists often share them.
table Name   | text: Str    | style: Str? {
  plain      | "A"          | none
  like_style | "Bold"       | none
  bold_a     | "Bold/A"     | "Bold/"
  bold_b     | "Bold/B"     | "Bold/"
  nested     | "Bold/alt/a" | "Bold/"
  thin       | "Thin/A"     | "Thin/"
  bare_style | "Thin/"      | "Thin/"
  rooted     | "/A"         | "/"
}

data Draft { name: Name, is_wider: Bool, is_redrawn: Bool }

// A name that's drawn again is left out, as no build has one twice.
fn list_of(drafts: [Draft]) -> GlyphList {
  var glyphs = List<Glyph>()
  for draft in drafts {
    if glyphs.any(glyph => glyph.name == draft.name.text) { continue }
    outline = if draft.is_redrawn { "y" } else { "x" }
    glyphs.push(Glyph { name: draft.name.text, width: Int(draft.is_wider), outline })
  }

  Frozen.of(glyphs)
}

// A slow and plain version of `compare`, written from the rules in README.md.

fn expected_changes(first: [Glyph], other: [Glyph]) -> List<Change> {
  var changes = List<Change>()
  for glyph in first {
    if other.has(glyph) { continue }
    changes.push(match other.first_where(found => found.name == glyph.name) {
      some(found) => Change { name: glyph.name, kind: :changed(glyph, found) }
      none => Change { name: glyph.name, kind: :missing }
    })
  }

  extras = other.filter(glyph => first.all(expected => expected.name != glyph.name))
  changes + extras.map(glyph => Change { name: glyph.name, kind: :extra })
}

fn expected_style(change: Change) -> Text? {
  name = Name.all.first_where(name => name.text == change.name) else panic("it's a drawn name")
  name.style
}

fn expected_groups(changes: [Change]) -> List<(Text?, List<Change>)> {
  var styles = List<Text?>()
  for change in changes { styles.push_unique(expected_style(change)) }
  styles.map(style => (style, changes.filter(change => expected_style(change) == style)))
}

test "the changes, their styles and their order match a plain model" (
  first: List<Draft>,
  other: List<Draft>,
) {
  expect compare(list_of(first), list_of(other)).by_style.map((style, changes) => (style, changes))
    == expected_groups(expected_changes(list_of(first).value, list_of(other).value))
}

// Tries every way to leave some of the names where they are.
fn most_that_can_stay(names: [Text], order: [Text]) -> Int {
  name = names.first() else return 0
  if_moved = most_that_can_stay(names[1..], order)
  at = order.find(name) else return if_moved
  max(if_moved, 1 + most_that_can_stay(names[1..], order[at + 1..]))
}

test "the number moved matches a plain model" (first: List<Draft>, other: List<Draft>) {
  order = list_of(first).value.map(glyph => glyph.name)
  in_both = list_of(other).value.map(glyph => glyph.name).filter(name => order.has(name))
  expect compare(list_of(first), list_of(other)).moved
    == in_both.size - most_that_can_stay(in_both, order)
}

// This knows nothing of subsequences. It makes the moves, and notes when it first meets each order.
test "every order of six glyphs takes just the number of moves that's given" {
  sorted: List<Size> = [0, 1, 2, 3, 4, 5]
  var moves = Map.of_pairs([(sorted, 0)])
  for count in 1..sorted.size {
    for order in moves.keys() {
      for from in 0..order.size {
        for to in 0..order.size {
          var next = copy order
          next.insert(to, next.remove(from))
          _ = moves.get_or_insert(next, count)
        }
      }
    }
  }

  expect moves.size == 720
  for order, count in moves { expect moves_to_sort(order) == count }
}
