// Compares one list with the first list of an audit.
import ../glyphs { Glyph, GlyphList }

pub type Kind = changed(expected: Glyph, found: Glyph) | missing | extra

pub data Change { name: Text, kind: Kind }

pub data Changes {
  by_style: Map<Text?, List<Change>>,  // In the order of each style's first change.
  moved: Size,  // The fewest moves that put the glyphs that both lists have in the first's order.
}

// Where each glyph is in a list, in the list's order.
type Places = Map<Text, Size>

pub fn compare(first: GlyphList, other: GlyphList) -> Changes {
  // Each glyph that differs is counted once, under its own style, and no other glyph is counted.
  claim every name: Text {
    times_counted(name, result.by_style) == Int(glyph_in(first, name) != glyph_in(other, name))
  }

  claim every style, group in result.by_style {
    every change in group {
      is_true(change, first, other) and style_of(change.name) == style
    }
  }

  first_places = places_in(first)
  other_places = places_in(other)
  changes = changes_between(first, first_places, other, other_places)
  by_style = changes.group_by(change => style_of(change.name))
  prove every name: Text { times_counted(name, by_style) == times_in(changes, name) } by {
    sum_by_groups(
      changes,
      change => style_of(change.name),
      by_style,
      change => Int(change.name == name),
    )
  }

  Changes {
    by_style,
    moved: moves_to_sort(other_places.filter_map((name, _) => first_places.get(name))),
  }
}

fn places_in(list: GlyphList) -> Places {
  claim are_places_in(result, list)

  var places = Places()
  for at, glyph in list.value { _ = places.get_or_insert(glyph.name, at) }
  places
}

// They come in the first list's order, and then the extra glyphs in their own.
fn changes_between(
  first: GlyphList,
  first_places: Places,
  other: GlyphList,
  other_places: Places,
) -> List<Change> {
  proved require are_places_in(first_places, first) and are_places_in(other_places, other)
  claim every change in result { is_true(change, first, other) }
  claim every name: Text {
    times_in(result, name) == Int(glyph_in(first, name) != glyph_in(other, name))
  }

  var changes = List<Change>()
  for name, at in first_places {
    invariant every change in changes { is_true(change, first, other) }
    invariant every done: Text {
      times_in(changes, done) == Int(
        first_places.has(done)
          and not _rest.has(done)
          and glyph_in(first, done) != glyph_in(other, done)
      )
    }

    expected = first.value[at]
    if other_places.get(name) is some(other_at) {
      found = other.value[other_at]
      if found != expected {
        changes.push(Change { name, kind: :changed(expected, found) })
      }
    } else {
      changes.push(Change { name, kind: :missing })
    }
  }

  for name, _ in other_places {
    invariant every change in changes { is_true(change, first, other) }
    invariant every done: Text {
      times_in(changes, done) == Int(
        (first_places.has(done) or not _rest.has(done))
          and glyph_in(first, done) != glyph_in(other, done)
      )
    }

    if not first_places.has(name) { changes.push(Change { name, kind: :extra }) }
  }

  changes
}

// A style is the name up to and including its first slash.
fn style_of(name: Str) -> Text? { name.find('/').map(at => copy name[..=at]) }

// The places that stay put have to be in rising order already, so all but the longest rising
// subsequence are moved. Patience sorting finds its length in n log n steps.
fn moves_to_sort(places: [Size]) -> Size {
  // For each length, the lowest place that ends a rising subsequence that long.
  var lowest_ends = List<Size>()
  for place in places {
    length = lowest_ends.partition_point(end => end < place)
    if length == lowest_ends.size { lowest_ends.push(place) } else { lowest_ends[length] = place }
  }

  places.size - lowest_ends.size
}

// The rest of this file says what a true comparison is.

spec fn glyph_in(list: GlyphList, name: Text) -> Glyph? {
  list.value.first_where(glyph => glyph.name == name)
}

spec fn is_true(change: Change, first: GlyphList, other: GlyphList) -> Bool {
  in_first = glyph_in(first, change.name)
  in_other = glyph_in(other, change.name)
  match change.kind {
    :changed(expected, found) => in_first == expected and in_other == found and expected != found
    :missing => in_first is not none and in_other is none
    :extra => in_first is none and in_other is not none
  }
}

spec fn times_in(changes: [Change], name: Text) -> Int {
  changes.sum(change => Int(change.name == name))
}

spec fn times_counted(name: Text, by_style: Map<Text?, List<Change>>) -> Int {
  by_style.entry_list().sum(entry => times_in(entry.value, name))
}

spec fn are_places_in(places: Places, list: GlyphList) -> Bool {
  every name: Text {
    places.get(name) == list.value.find_where(glyph => glyph.name == name)
  }
}
