// Finds where some builds differ, to explain why there's no release.
part comparison

import ./glyphs { Glyph, GlyphList, has_unique_names }
import ./protocol { builder_count, BuilderId }

pub data Build { builder: BuilderId, list: GlyphList }

// One way that a glyph was built, and who built it so. It's none for the builds that lack it.
pub data Version { glyph: Glyph?, builders: List<BuilderId> }

pub data Difference { name: Text, versions: List<Version> }

// A glyph that some builders put next, where the builds' orders part.
pub data Branch { name: Text, builders: List<BuilderId> }

pub data Differences {
  glyphs: List<Difference>,  // In the order that they first appear.
  order: List<Branch>,  // This is empty if the glyphs that all the builds have are in one order.
}

// For each name, where that glyph is in each builder's list.
type Positions = Map<Text, [Size?; builder_count]>

pub fn between(builds: [Build]) -> Differences {
  proved require are_comparable(builds)
  claim lists_differing_glyphs(result.glyphs, builds)

  positions = positions_in(builds)
  Differences { glyphs: differing_glyphs(builds, positions), order: first_fork(builds, positions) }
}

fn positions_in(builds: [Build]) -> Positions {
  proved require are_comparable(builds)
  claim are_positions_of(result, builds)

  var positions = Positions()
  for done, build in builds {
    invariant every index, other in builds {
      has_places(positions, other, if index < done { other.list.value.size } else { 0 })
    }

    add_places(edit positions, build)
  }

  positions
}

fn add_places(edit positions: Positions, build: Build) {
  proved require has_unique_names(build.list) and has_places(positions, build, 0)
  claim has_places(positions, build, build.list.value.size)
  claim keeps_others(positions, old positions, build.builder)

  for at, glyph in build.list.value {
    invariant has_places(positions, build, at)
    invariant keeps_others(positions, old positions, build.builder)

    positions.get_or_insert(glyph.name, [none; builder_count])[build.builder] = at
  }
}

fn differing_glyphs(builds: [Build], positions: Positions) -> List<Difference> {
  proved require builds.size > 0 and are_positions_of(positions, builds)
  claim lists_differing_glyphs(result, builds)

  var found = List<Difference>()
  for name, places in positions {
    invariant every other, _ in positions {
      _rest.has(other)
        or is_built_alike(other, builds)
        or any difference in found { difference.name == other }
    }

    invariant every difference in found {
      not is_built_alike(difference.name, builds) and lists_versions(difference, builds)
    }

    prove every build in builds { is_place_of(name, build, places[build.builder]) } by {
      place_finds_glyph(positions, build, name)
    }

    if difference_in(name, places, builds) is some(difference) { found.push(difference) }
  }

  found
}

// Returns the versions of one glyph, or none if every build has the same one.
fn difference_in(name: Text, places: [Size?; builder_count], builds: [Build]) -> Difference? {
  proved require builds.size > 0
    and every build in builds { is_place_of(name, build, places[build.builder]) }
  claim (result is none) == is_built_alike(name, builds)
  claim if result is some(difference) {
    difference.name == name and lists_versions(difference, builds)
  }

  groups = builds.group_by(build => places[build.builder].map(at => build.list.value[at]))
  prove every glyph, group in groups { is_group(group, glyph, name, builds) }
  prove every build in builds { groups.has(build.glyph(name)) }
  if groups.size == 1 { return none }

  // The first two groups have builds with different versions.
  spec one = groups.entry_list()[0]
  spec other = groups.entry_list()[1]
  prove builds.has(one.value[0]) and one.value[0].glyph(name) == one.key
  prove builds.has(other.value[0]) and other.value[0].glyph(name) == other.key
  versions = groups.map((glyph, group) => Version { glyph, builders: builders_of(group) })
  prove every at, version in versions { is_version(version, name, builds) } by {
    group_makes_version(version, groups.entry_list()[at].value, name, builds)
  }

  Difference { name, versions }
}

// Only the first place is reported, since one glyph that has moved shifts all that follow it.
fn first_fork(builds: [Build], positions: Positions) -> List<Branch> {
  orders = builds.map(build => (build.builder, shared_names(build, builds, positions)))
  (_, first_order) = orders.first() else return []
  for at, name in first_order {
    if orders.all(((_, order)) => order[at] == name) { continue }
    var groups = Map<Text, List<BuilderId>>()
    for (builder, order) in orders { groups.get_or_insert(order[at], []).push(builder) }
    return groups.map((next, builders) => Branch { name: next, builders })
  }

  []
}

// Returns the names of a build's glyphs that every build has.
fn shared_names(build: Build, builds: [Build], positions: Positions) -> List<Text> {
  build.list.value.filter_map(glyph => {
    places = positions.get(glyph.name) else panic("every glyph has its positions")
    if builds.all(other => places[other.builder] is not none) { glyph.name } else { none }
  })
}

fn builders_of(builds: [Build]) -> List<BuilderId> { builds.map(build => build.builder) }

// The rest of this file says what a true report is. It shares nothing with the code above.

// There's at least one build, no builder has two, and no build has a name twice.
pub spec fn are_comparable(builds: [Build]) -> Bool {
  builds.size > 0 and every at, build in builds {
    has_unique_names(build.list)
      and every earlier in 0..at { builds[earlier].builder != build.builder }
  }
}

spec fn Build.glyph(self, name: Text) -> Glyph? {
  @list.value.first_where(glyph => glyph.name == name)
}

spec fn is_built_alike(name: Text, builds: [Build]) -> Bool {
  every build in builds { build.glyph(name) == builds[0].glyph(name) }
}

// It names every glyph that was built differently and no other, and says truly who built what.
pub spec fn lists_differing_glyphs(found: [Difference], builds: [Build]) -> Bool {
  builds.size > 0
    and (every name: Text {
      is_built_alike(name, builds) or any difference in found { difference.name == name }
    })
    and every difference in found {
      not is_built_alike(difference.name, builds) and lists_versions(difference, builds)
    }
}

// Every build's version is there, each with just the builders that built it so.
spec fn lists_versions(difference: Difference, builds: [Build]) -> Bool {
  (every build in builds {
    any version in difference.versions { version.glyph == build.glyph(difference.name) }
  }) and every version in difference.versions { is_version(version, difference.name, builds) }
}

spec fn is_version(version: Version, name: Text, builds: [Build]) -> Bool {
  version.builders.size > 0 and every id in 0..builder_count {
    version.builders.has(id)
      == any build in builds { build.builder == id and build.glyph(name) == version.glyph }
  }
}
