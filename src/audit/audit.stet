// Words the audit of a run: who built what, and who broke the rules.
import ./changes { Change, Changes }
import ./evidence { Charge, Holding, Offense }
import ../glyphs { Glyph }
import ../simulation { Run }
import ../wording { named, shown }

// The most glyphs to show for one style.
pub type MaxShown = Int where it >= 0

pub fn of(run: Run, max_shown: MaxShown) -> Text {
  var text = ""
  holdings = evidence.holdings(run)
  for at, holding in holdings {
    text.add(heading(holding))
    if at > 0 {
      text.add(in_words(changes.compare(holdings[0].list, holding.list), max_shown))
    }
  }

  charges = evidence.charges(run)
  for charge in charges { text.add(charge_line(charge)) }
  if charges.is_empty() { text.add("no misconduct seen\n") }
  text
}

fn heading(holding: Holding) -> Text {
  size = holding.list.value.size.with_noun("glyph", "glyphs")
  "{named(holding.builders)}: {size}{if holding.is_published { ", published" } else { "" }}\n"
}

fn in_words(found: Changes, max_shown: MaxShown) -> Text {
  var text = ""
  for style, group in found.by_style {
    text.add("  {style.map(name => shown(name)) else "no style"}: {tally(group)}\n")
    for change in group.first_items(max_shown) {
      text.add("    {shown(change.name)}: {description(change)}\n")
    }

    if group.size > max_shown {
      text.add("    and {(group.size - max_shown).with_commas()} more\n")
    }
  }

  if found.moved > 0 { text.add("  order: {found.moved.with_commas()} moved\n") }

  text
}

fn tally(group: [Change]) -> Text {
  changed = group.count(change => change.kind is :changed(_, _)).with_commas()
  missing = group.count(change => change.kind is :missing).with_commas()
  extra = group.count(change => change.kind is :extra).with_commas()
  "{changed} changed, {missing} missing, {extra} extra"
}

fn description(change: Change) -> Text {
  match change.kind {
    :changed(expected, found) => differing_parts(expected, found).join("; ")
    :missing => "missing"
    :extra => "extra"
  }
}

fn differing_parts(expected: Glyph, found: Glyph) -> List<Text> {
  var parts = List<Text>()
  if found.width != expected.width { parts.push("width {found.width}, not {expected.width}") }
  if found.outline != expected.outline {
    parts.push("outline {shown(found.outline)}, not {shown(expected.outline)}")
  }

  parts
}

fn charge_line(charge: Charge) -> Text {
  noun = if charge.rounds.size == 1 { "round" } else { "rounds" }
  numbers = charge.rounds.map(index => "{index + 1}").join(", ")
  "{named([charge.builder])}: {offense_name(charge.offense)} in {noun} {numbers}\n"
}

table offense_name(offense: Offense) -> Str {
  :silent      => "silent"
  :two_stories => "two stories"
  :false_echo  => "false echo"
}
