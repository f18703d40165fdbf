// Compares one list with the first list of an audit.
import ./glyphs { Glyph, GlyphList }

pub type Kind = changed(expected: Glyph, found: Glyph) | missing | extra

pub data Change { name: Text, kind: Kind }

pub data Comparison {
  by_style: Map<Text?, List<Change>>,  // In the order of each style's first change.
  moved: Size,  // The fewest moves that put the glyphs that both lists have in the first's order.
}

// Where each glyph is in a list, in the list's order.
type Places = Map<Text, Size>

pub fn compare(first: GlyphList, other: GlyphList) -> Comparison {
  first_places = places_in(first)
  other_places = places_in(other)
  changes = changes_between(first, first_places, other, other_places)
  Comparison {
    by_style: changes.group_by(change => style_of(change.name)),
    moved: moves_to_sort(other_places.filter_map((name, _) => first_places.get(name))),
  }
}

fn places_in(list: GlyphList) -> Places {
  var places = Places()
  for at, glyph in list.value { _ = places.get_or_insert(glyph.name, at) }
  places
}

// They come in the first list's order, and then the extra glyphs in their own.
fn changes_between(
  first: GlyphList,
  first_places: Places,
  other: GlyphList,
  other_places: Places,
) -> List<Change> {
  var changes = List<Change>()
  for name, at in first_places {
    expected = first.value[at]
    if other_places.get(name) is some(other_at) {
      found = other.value[other_at]
      if found != expected {
        changes.push(Change { name, kind: :changed(expected, found) })
      }
    } else {
      changes.push(Change { name, kind: :missing })
    }
  }

  for name, _ in other_places {
    if not first_places.has(name) { changes.push(Change { name, kind: :extra }) }
  }

  changes
}

// A style is the name up to and including its first slash.
fn style_of(name: Str) -> Text? { name.find('/').map(at => copy name[..=at]) }

// The places that stay put have to be in rising order already, so all but the longest rising
// subsequence are moved. Patience sorting finds its length in n log n steps.
fn moves_to_sort(places: [Size]) -> Size {
  // For each length, the lowest place that ends a rising subsequence that long.
  var lowest_ends = List<Size>()
  for place in places {
    length = lowest_ends.partition_point(end => end < place)
    if length == lowest_ends.size { lowest_ends.push(place) } else { lowest_ends[length] = place }
  }

  places.size - lowest_ends.size
}
