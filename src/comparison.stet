// Why the differences that are found are the true ones. Nothing here is built into the program.
part of differences

spec fn place_of(name: Text, builder: BuilderId, positions: Positions) -> Size? {
  if positions.get(name) is some(places) { places[builder] } else { none }
}

// The positions are right for this much of a builder's list, and have no others of its.
spec fn has_places(positions: Positions, build: Build, done: Int) -> Bool {
  0 <= done <= build.list.value.size
    and (every at in 0..done {
      place_of(build.list.value[at].name, build.builder, positions) == at
    })
    and every name: Text {
      if place_of(name, build.builder, positions) is some(at) {
        at < done and build.list.value[at].name == name
      }
    }
}

spec fn are_positions_of(positions: Positions, builds: [Build]) -> Bool {
  every build in builds { has_places(positions, build, build.list.value.size) }
}

spec fn keeps_others(after: Positions, before: Positions, builder: BuilderId) -> Bool {
  every name: Text {
    every other in 0..builder_count {
      other == builder or place_of(name, other, after) == place_of(name, other, before)
    }
  }
}

spec fn is_place_of(name: Text, build: Build, place: Size?) -> Bool {
  match place {
    some(at) => at < build.list.value.size and build.glyph(name) == build.list.value[at]
    none => build.glyph(name) is none
  }
}

proof fn place_finds_glyph(positions: Positions, build: Build, name: Text) {
  require has_places(positions, build, build.list.value.size)
  claim build.glyph(name)
    == if place_of(name, build.builder, positions) is some(at) {
      some(build.list.value[at])
    } else {
      none
    }
}

// The group is just the builds that have this version of the glyph.
spec fn is_group(group: [Build], glyph: Glyph?, name: Text, builds: [Build]) -> Bool {
  group.size > 0
    and (every build in group { builds.has(build) and build.glyph(name) == glyph })
    and every build in builds { build.glyph(name) != glyph or group.has(build) }
}

proof fn group_makes_version(version: Version, group: [Build], name: Text, builds: [Build]) {
  require is_group(group, version.glyph, name, builds)
  require version.builders.size == group.size
  require every at, build in group { version.builders[at] == build.builder }
  claim is_version(version, name, builds)
}
