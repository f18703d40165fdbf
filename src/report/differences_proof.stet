// Why the differences that are found are the true ones. Nothing here is built into the program.
part of differences

spec fn place_of(name: Text, builder: BuilderId, positions: Positions) -> Size? {
  if positions.get(name) is some(places) { places[builder] } else { none }
}

// The positions are right for this much of a builder's list, and have no others of its.
spec fn has_places(positions: Positions, build: Build, done: Int) -> Bool {
  0 <= done <= build.list.value.size
    and (every at in 0..done {
      place_of(build.list.value[at].name, build.builder, positions) == at
    })
    and every name: Text {
      if place_of(name, build.builder, positions) is some(at) {
        at < done and build.list.value[at].name == name
      }
    }
}

spec fn are_positions_of(positions: Positions, builds: [Build]) -> Bool {
  every build in builds { has_places(positions, build, build.list.value.size) }
}

spec fn keeps_others(after: Positions, before: Positions, builder: BuilderId) -> Bool {
  every name: Text {
    every other in 0..builder_count {
      other == builder or place_of(name, other, after) == place_of(name, other, before)
    }
  }
}

spec fn is_place_of(name: Text, build: Build, place: Size?) -> Bool {
  match place {
    some(at) => at < build.list.value.size and build.glyph(name) == build.list.value[at]
    none => build.glyph(name) is none
  }
}

proof fn place_finds_glyph(positions: Positions, build: Build, name: Text) {
  require has_places(positions, build, build.list.value.size)
  claim build.glyph(name)
    == if place_of(name, build.builder, positions) is some(at) {
      some(build.list.value[at])
    } else {
      none
    }
}

// The group is just the builds that have this version of the glyph.
spec fn is_group(group: [Build], glyph: Glyph?, name: Text, builds: [Build]) -> Bool {
  group.size > 0
    and (every build in group { builds.has(build) and build.glyph(name) == glyph })
    and every build in builds { build.glyph(name) != glyph or group.has(build) }
}

proof fn group_makes_version(version: Version, group: [Build], name: Text, builds: [Build]) {
  require is_group(group, version.glyph, name, builds)
  require version.builders.size == group.size
  require every at, build in group { version.builders[at] == build.builder }
  claim is_version(version, name, builds)
}

proof fn shared_names_are_kept(glyphs: [Glyph], builds: [Build]) {
  claim every name in shared_among(glyphs, builds) {
    is_shared(name, builds) and any glyph in glyphs { glyph.name == name }
  }

  claim every glyph in glyphs {
    if is_shared(glyph.name, builds) { shared_among(glyphs, builds).has(glyph.name) }
  }

  claim if (every at, glyph in glyphs {
    every earlier in 0..at { glyphs[earlier].name != glyph.name }
  }) {
    shared_among(glyphs, builds).all_distinct(name => name)
  }

  if glyphs.size > 0 { shared_names_are_kept(glyphs[..glyphs.size - 1], builds) }
}

proof fn order_has_shared_names(build: Build, builds: [Build]) {
  require are_comparable(builds), builds.has(build)
  claim every name: Text { build.order(builds).has(name) == is_shared(name, builds) }
  claim build.order(builds).all_distinct(name => name)

  shared_names_are_kept(build.list.value, builds)
}

proof fn orders_have_one_size(one: Build, other: Build, builds: [Build]) {
  require are_comparable(builds), builds.has(one), builds.has(other)
  claim one.order(builds).size == other.order(builds).size

  order_has_shared_names(one, builds)
  order_has_shared_names(other, builds)
  pigeonhole(one.order(builds), name => name, other.order(builds))
  pigeonhole(other.order(builds), name => name, one.order(builds))
}

proof fn shared_names_keep_order(glyphs: [Glyph], builds: [Build], first: Int, second: Int) {
  require 0 <= first < second < shared_among(glyphs, builds).size
  claim any at, glyph in glyphs {
    glyph.name == shared_among(glyphs, builds)[second]
      and any earlier in 0..at { glyphs[earlier].name == shared_among(glyphs, builds)[first] }
  }

  earlier = glyphs[..glyphs.size - 1]
  if second < shared_among(earlier, builds).size {
    shared_names_keep_order(earlier, builds, first, second)
  }
}

// What the other build puts next isn't among the glyphs that both have passed, so it comes later.
proof fn next_comes_first(one: Build, other: Build, at: Int, builds: [Build]) {
  require are_comparable(builds), builds.has(one), builds.has(other), agree_until(at, builds)
  require 0 <= at < one.order(builds).size, at < other.order(builds).size
  require one.order(builds)[at] != other.order(builds)[at]
  claim one.puts_before(one.order(builds)[at], other.order(builds)[at])

  order_has_shared_names(one, builds)
  order_has_shared_names(other, builds)
  next = other.order(builds)[at]
  if one.order(builds).find(next) is some(later) {
    shared_names_keep_order(one.list.value, builds, at, later)
  }
}

proof fn branch_is_out_of_order(name: Text, at: Int, builds: [Build]) {
  require are_comparable(builds), agree_until(at, builds)
  require any build in builds { build.has_next(name, at, builds) }
  require any build in builds { not build.has_next(name, at, builds) }
  claim is_out_of_order(name, builds)

  one = builds.first_where(build => build.has_next(name, at, builds)) else return
  other = builds.first_where(build => not build.has_next(name, at, builds)) else return
  orders_have_one_size(one, other, builds)

  // Each of the two puts its own next glyph before the other's.
  next_comes_first(one, other, at, builds)
  next_comes_first(other, one, at, builds)
}

proof fn fork_is_out_of_order(branches: [Branch], builds: [Build]) {
  require are_comparable(builds), is_first_fork(branches, builds)
  claim every branch in branches { is_out_of_order(branch.name, builds) }

  prove every at in 0..builds[0].order(builds).size {
    every branch in branches {
      if is_fork_at(at, branches, builds) { is_out_of_order(branch.name, builds) }
    }
  } by {
    prove branch.builders.has(branch.builders[0])
    branch_is_out_of_order(branch.name, at, builds)
  }
}

proof fn all_are_shared(glyphs: [Glyph], builds: [Build]) {
  require every glyph in glyphs { is_shared(glyph.name, builds) }
  claim shared_among(glyphs, builds).size == glyphs.size
  claim every at, glyph in glyphs { shared_among(glyphs, builds)[at] == glyph.name }

  if glyphs.size > 0 { all_are_shared(glyphs[..glyphs.size - 1], builds) }
}

proof fn order_spells_list(build: Build, builds: [Build]) {
  require are_comparable(builds), builds.has(build)
  require every name: Text { is_built_alike(name, builds) }
  claim build.order(builds).size == build.list.value.size
  claim every at, glyph in build.list.value { builds[0].glyph(build.order(builds)[at]) == glyph }

  all_are_shared(build.list.value, builds)
}

proof fn nothing_found_means_equal(found: [Difference], branches: [Branch], builds: [Build]) {
  require are_comparable(builds),
    lists_differing_glyphs(found, builds),
    is_first_fork(branches, builds)
  claim if found.is_empty() and branches.is_empty() {
    every build in builds { build.list == builds[0].list }
  }

  if not found.is_empty() or not branches.is_empty() { return }
  order_spells_list(builds[0], builds)
  prove every build in builds { build.list == builds[0].list } by {
    order_spells_list(build, builds)
  }
}
