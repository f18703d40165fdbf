// Finds where some builds differ, to explain why there's no release.
import ./glyphs { Glyph, GlyphList }
import ./protocol { builder_count, BuilderId }

pub data Build { builder: BuilderId, list: GlyphList }

// One way that a glyph was built, and who built it so. It's none for the builds that lack it.
pub data Version { glyph: Glyph?, builders: List<BuilderId> }

pub data Difference { name: Text, versions: List<Version> }

// A glyph that some builders put next, where the builds' orders part.
pub data Branch { name: Text, builders: List<BuilderId> }

pub data Differences {
  glyphs: List<Difference>,  // In the order that they first appear.
  order: List<Branch>,  // This is empty if the glyphs that all the builds have are in one order.
}

// For each name, where that glyph is in each builder's list.
type Positions = Map<Text, [Size?; builder_count]>

pub fn between(builds: [Build]) -> Differences {
  var positions = Positions()
  for build in builds {
    for at, glyph in build.list.value {
      positions.get_or_insert(glyph.name, [none; builder_count])[build.builder] = at
    }
  }

  Differences { glyphs: differing_glyphs(builds, positions), order: first_fork(builds, positions) }
}

fn differing_glyphs(builds: [Build], positions: Positions) -> List<Difference> {
  var found = List<Difference>()
  for name, places in positions {
    groups = builds.group_by(build => places[build.builder].map(at => build.list.value[at]))
    if groups.size == 1 { continue }
    versions = groups.map((glyph, group) => Version { glyph, builders: builders_of(group) })
    found.push(Difference { name, versions })
  }

  found
}

// Only the first place is reported, since one glyph that has moved shifts all that follow it.
fn first_fork(builds: [Build], positions: Positions) -> List<Branch> {
  orders = builds.map(build => (build.builder, shared_names(build, builds, positions)))
  (_, first_order) = orders.first() else return []
  for at, name in first_order {
    if orders.all(((_, order)) => order[at] == name) { continue }
    var groups = Map<Text, List<BuilderId>>()
    for (builder, order) in orders { groups.get_or_insert(order[at], []).push(builder) }
    return groups.map((next, builders) => Branch { name: next, builders })
  }

  []
}

// Returns the names of a build's glyphs that every build has.
fn shared_names(build: Build, builds: [Build], positions: Positions) -> List<Text> {
  build.list.value.filter_map(glyph => {
    places = positions.get(glyph.name) else panic("every glyph has its positions")
    if builds.all(other => places[other.builder] is not none) { glyph.name } else { none }
  })
}

fn builders_of(builds: [Build]) -> List<BuilderId> { builds.map(build => build.builder) }
