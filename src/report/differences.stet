// Finds where some builds differ, to explain why there's no release.
part differences_proof

import ../glyphs { Glyph, GlyphList, has_unique_names }
import ../protocol { builder_count, BuilderId }

pub data Build { builder: BuilderId, list: GlyphList }

// One way that a glyph was built, and who built it so. It's none for the builds that lack it.
pub data Version { glyph: Glyph?, builders: List<BuilderId> }

pub data Difference { name: Text, versions: List<Version> }

// A glyph that some builders put next, where the builds' orders part.
pub data Branch { name: Text, builders: List<BuilderId> }

pub data Differences {
  glyphs: List<Difference>,  // In the order that they first appear.
  order: List<Branch>,  // This is empty if the glyphs that all the builds have are in one order.
}

// For each name, where that glyph is in each builder's list.
type Positions = Map<Text, [Size?; builder_count]>

pub fn between(builds: [Build]) -> Differences {
  proved require are_comparable(builds)
  claim lists_differing_glyphs(result.glyphs, builds)
  claim is_first_fork(result.order, builds)

  // No glyph is blamed for its place unless it's out of order.
  claim every branch in result.order { is_out_of_order(branch.name, builds) }

  // Builds that differ always have something to show for it.
  claim if result.glyphs.is_empty() and result.order.is_empty() {
    every build in builds { build.list == builds[0].list }
  }

  positions = positions_in(builds)
  glyphs = differing_glyphs(builds, positions)
  order = first_fork(builds, positions)
  proof fork_is_out_of_order(order, builds)
  proof nothing_found_means_equal(glyphs, order, builds)
  Differences { glyphs, order }
}

fn positions_in(builds: [Build]) -> Positions {
  proved require are_comparable(builds)
  claim are_positions_of(result, builds)

  var positions = Positions()
  for done, build in builds {
    // The builds that are done have all their places, and the rest have none.
    invariant every index, other in builds {
      has_places(positions, other, if index < done { other.list.value.size } else { 0 })
    }

    add_places(edit positions, build)
  }

  positions
}

fn add_places(edit positions: Positions, build: Build) {
  proved require has_unique_names(build.list) and has_places(positions, build, 0)
  claim has_places(positions, build, build.list.value.size)
  claim keeps_others(positions, old positions, build.builder)

  for at, glyph in build.list.value {
    invariant has_places(positions, build, at)
    invariant keeps_others(positions, old positions, build.builder)

    positions.get_or_insert(glyph.name, [none; builder_count])[build.builder] = at
  }
}

fn differing_glyphs(builds: [Build], positions: Positions) -> List<Difference> {
  proved require builds.size > 0 and are_positions_of(positions, builds)
  claim lists_differing_glyphs(result, builds)

  var found = List<Difference>()
  for name, places in positions {
    // Among the names that are done, just those that differ have been found.
    invariant every other, _ in positions {
      _rest.has(other)
        or is_built_alike(other, builds)
        or any difference in found { difference.name == other }
    }

    invariant every difference in found {
      not is_built_alike(difference.name, builds) and lists_versions(difference, builds)
    }

    prove every build in builds { is_place_of(name, build, places[build.builder]) } by {
      place_finds_glyph(positions, build, name)
    }

    if difference_in(name, places, builds) is some(difference) { found.push(difference) }
  }

  found
}

// Returns the versions of one glyph, or none if every build has the same one.
fn difference_in(name: Text, places: [Size?; builder_count], builds: [Build]) -> Difference? {
  proved require builds.size > 0
    and every build in builds { is_place_of(name, build, places[build.builder]) }
  claim (result is none) == is_built_alike(name, builds)
  claim if result is some(difference) {
    difference.name == name and lists_versions(difference, builds)
  }

  groups = builds.group_by(build => places[build.builder].map(at => build.list.value[at]))
  prove every glyph, group in groups { is_group(group, glyph, name, builds) }
  prove every build in builds { groups.has(build.glyph(name)) }
  if groups.size == 1 { return none }

  // The first two groups have builds with different versions.
  spec one = groups.entry_list()[0]
  spec other = groups.entry_list()[1]
  prove builds.has(one.value[0]) and one.value[0].glyph(name) == one.key
  prove builds.has(other.value[0]) and other.value[0].glyph(name) == other.key
  versions = groups.map((glyph, group) => Version { glyph, builders: builders_of(group) })
  prove every at, version in versions { is_version(version, name, builds) } by {
    group_makes_version(version, groups.entry_list()[at].value, name, builds)
  }

  Difference { name, versions }
}

// Only the first place is reported, since one glyph that has moved shifts all that follow it.
fn first_fork(builds: [Build], positions: Positions) -> List<Branch> {
  proved require are_comparable(builds) and are_positions_of(positions, builds)
  claim is_first_fork(result, builds)

  orders = builds.map(build => (build.builder, shared_names(build, builds, positions)))
  prove every index, build in builds {
    orders[index].0 == build.builder and orders[index].1 == build.order(builds)
  }

  prove every build in builds { build.order(builds).size == builds[0].order(builds).size } by {
    orders_have_one_size(build, builds[0], builds)
  }

  (_, first_order) = orders.first() else return []
  for at, name in first_order {
    invariant agree_until(at, builds)

    if orders.all(((_, order)) => order[at] == name) { continue }
    branches = branches_at(at, orders)
    prove is_fork_at(at, branches, builds)
    return branches
  }

  []
}

// Groups the builders by the name that each has at this place in its order.
fn branches_at(at: Size, orders: [(BuilderId, List<Text>)]) -> List<Branch> {
  proved require every entry in orders { at < entry.1.size }
  claim every entry in orders {
    any branch in result { branch.name == entry.1[at] }
  }

  claim every branch in result {
    branch.builders.size > 0 and every id in 0..builder_count {
      branch.builders.has(id)
        == any entry in orders { entry.0 == id and entry.1[at] == branch.name }
    }
  }

  var groups = Map<Text, List<BuilderId>>()
  for done, (builder, order) in orders {
    // Each builder so far is in the group for its name, and in no other.
    invariant every entry in orders[..done] { groups.has(entry.1[at]) }
    invariant every next, builders in groups {
      builders.size > 0 and every id in 0..builder_count {
        builders.has(id) == any entry in orders[..done] { entry.0 == id and entry.1[at] == next }
      }
    }

    groups.get_or_insert(order[at], []).push(builder)
  }

  groups.map((next, builders) => Branch { name: next, builders })
}

// Returns the names of a build's glyphs that every build has.
fn shared_names(build: Build, builds: [Build], positions: Positions) -> List<Text> {
  proved require are_positions_of(positions, builds)
  claim result == build.order(builds)

  var names = List<Text>()
  for glyph in build.list.value {
    places = positions.get(glyph.name) else panic("every glyph has its positions")
    if builds.all(other => places[other.builder] is not none) { names.push(glyph.name) }
  }

  names
}

fn builders_of(builds: [Build]) -> List<BuilderId> { builds.map(build => build.builder) }

// The rest of this file says what a true report is. It shares nothing with the code above.

// There's at least one build, no builder has two, and no build has a name twice.
pub spec fn are_comparable(builds: [Build]) -> Bool {
  builds.size > 0 and every at, build in builds {
    has_unique_names(build.list)
      and every earlier in 0..at { builds[earlier].builder != build.builder }
  }
}

spec fn Build.glyph(self, name: Text) -> Glyph? {
  @list.value.first_where(glyph => glyph.name == name)
}

spec fn is_built_alike(name: Text, builds: [Build]) -> Bool {
  every build in builds { build.glyph(name) == builds[0].glyph(name) }
}

// It names every glyph that was built differently and no other, and says truly who built what.
pub spec fn lists_differing_glyphs(found: [Difference], builds: [Build]) -> Bool {
  builds.size > 0
    and (every name: Text {
      is_built_alike(name, builds) or any difference in found { difference.name == name }
    })
    and every difference in found {
      not is_built_alike(difference.name, builds) and lists_versions(difference, builds)
    }
}

// Every build's version is there, each with just the builders that built it so.
spec fn lists_versions(difference: Difference, builds: [Build]) -> Bool {
  (every build in builds {
    any version in difference.versions { version.glyph == build.glyph(difference.name) }
  }) and every version in difference.versions { is_version(version, difference.name, builds) }
}

spec fn is_version(version: Version, name: Text, builds: [Build]) -> Bool {
  version.builders.size > 0 and every id in 0..builder_count {
    version.builders.has(id)
      == any build in builds { build.builder == id and build.glyph(name) == version.glyph }
  }
}

spec fn is_shared(name: Text, builds: [Build]) -> Bool {
  every build in builds { build.glyph(name) is not none }
}

spec fn shared_among(glyphs: [Glyph], builds: [Build]) -> [Text] {
  last = glyphs.last() else return []
  earlier = shared_among(glyphs[..glyphs.size - 1], builds)
  if is_shared(last.name, builds) { earlier + [last.name] } else { earlier }
}

// The names of the glyphs that every build has, in this build's order.
spec fn Build.order(self, builds: [Build]) -> [Text] { shared_among(@list.value, builds) }

spec fn agree_until(at: Int, builds: [Build]) -> Bool {
  every build in builds {
    at <= build.order(builds).size
      and at <= builds[0].order(builds).size
      and every earlier in 0..at {
        build.order(builds)[earlier] == builds[0].order(builds)[earlier]
      }
  }
}

spec fn Build.has_next(self, name: Text, at: Int, builds: [Build]) -> Bool {
  @order(builds).get(at) == name
}

// The orders part here, and each branch has just the builders that put its glyph next.
spec fn is_fork_at(at: Int, branches: [Branch], builds: [Build]) -> Bool {
  agree_until(at, builds)
    and (every build in builds {
      any branch in branches { build.has_next(branch.name, at, builds) }
    })
    and every branch in branches {
      branch.builders.size > 0
        and (any build in builds { not build.has_next(branch.name, at, builds) })
        and every id in 0..builder_count {
          branch.builders.has(id) == any build in builds {
            build.builder == id and build.has_next(branch.name, at, builds)
          }
        }
    }
}

// It's the first place where the orders part, or is empty if they never do.
pub spec fn is_first_fork(branches: [Branch], builds: [Build]) -> Bool {
  builds.size > 0
    and if branches.is_empty() {
      every build in builds { build.order(builds) == builds[0].order(builds) }
    } else {
      any at in 0..builds[0].order(builds).size { is_fork_at(at, branches, builds) }
    }
}

spec fn Build.puts_before(self, first: Text, second: Text) -> Bool {
  any at, glyph in @list.value {
    glyph.name == second and any earlier in 0..at { @list.value[earlier].name == first }
  }
}

// One build has it before some glyph, and another has it after that glyph.
pub spec fn is_out_of_order(name: Text, builds: [Build]) -> Bool {
  any other: Text {
    (any build in builds { build.puts_before(name, other) })
      and any build in builds { build.puts_before(other, name) }
  }
}
