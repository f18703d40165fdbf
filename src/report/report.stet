// Words the outcome of a run for the person who started it.
import unicode
import ./differences { Build, Difference, Differences }
import ../glyphs
import ../simulation { Run }
import ../wording { named, numbers, shown }

// A longer name sticks out of its column, so that it can't add its length to every row.
const max_name_column = 80

// Returns the release as CSV, or else the glyphs that the honest builders built differently.
pub fn outcome(run: Run) -> Text {
  proved require every builder in run.builders { glyphs.has_unique_names(builder.built) }
  claim is_outcome(result, run)

  if run.release() is some(list) { return glyphs.to_csv(list) }
  in_words(differences.between(honest_builds(run)))
}

// The text is the release, or else it words a true account of how the honest builds differ.
pub spec fn is_outcome(text: [u8], run: Run) -> Bool {
  if run.release() is some(list) { return glyphs.is_csv_of(text, list) }
  builds = honest_builds(run)
  any found: Differences {
    differences.lists_differing_glyphs(found.glyphs, builds)
      and differences.is_first_fork(found.order, builds)
      and not (found.glyphs.is_empty() and found.order.is_empty())
      and text == in_words(found)
  }
}

fn in_words(found: Differences) -> Text {
  var text = if found.glyphs.is_empty() { "" } else { table_of(found.glyphs) }
  if not found.order.is_empty() {
    text.add("The glyphs' order differs, starting where\n")
    for branch in found.order {
      text.add("  {shown(branch.name)} is next for {named(branch.builders)}\n")
    }
  }

  text
}

// Returns one line that says who published or declined, and who was outvoted.
pub fn verdict(run: Run) -> Text {
  builds = honest_builds(run)
  everyone = named(builds.map(build => build.builder))
  list = run.release() else return "{everyone} declined to publish"
  published = "{everyone} published {list.value.size.with_noun("glyph", "glyphs")}"
  outvoted = builds.filter(build => build.list != list).map(build => build.builder)
  if outvoted.is_empty() { published } else { "{published}; {named(outvoted)} built another list" }
}

fn honest_builds(run: Run) -> List<Build> {
  // There's one for each builder but the liar, in order.
  claim result.size == if run.liar is none { 5 } else { 4 }
  claim every at, build in result {
    build.builder == (if run.liar is some(liar) and liar <= at { at + 1 } else { at })
      and build.list == run.builders[build.builder].built
  }

  honest = run.builders.filter(builder => run.is_honest(builder.id))
  honest.map(builder => Build { builder: builder.id, list: builder.built })
}

fn table_of(found: [Difference]) -> Text {
  var names: List<Text> = ["glyph"]
  var rows: List<List<Text>> = [["builders", "width", "outline"]]
  for difference in found {
    for version in difference.versions {
      built: List<Text> = match version.glyph {
        some(glyph) => ["{glyph.width}", shown(glyph.outline)]
        none => ["missing"]
      }

      names.push(shown(difference.name))
      rows.push([numbers(version.builders)] + built)
    }
  }

  // The names are padded here, since format_table would pad them all to the longest.
  var width = 0
  for name in names {
    if name.size <= max_name_column { width = max(width, name.size) }
  }

  var text = ""
  for at, line in unicode.format_table(rows, [:left, :right]).lines() {
    text.add("{names[at].pad_end(width)}  {line}\n")
  }

  text
}
