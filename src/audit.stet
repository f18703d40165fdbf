// Words the audit of a run: who built what, and who broke the rules.
import ./evidence { Charge, Holding, Offense }
import ./report { named }
import ./simulation { Run }

pub fn of(run: Run) -> Text {
  var text = ""
  for holding in evidence.holdings(run) { text.add(heading(holding)) }

  charges = evidence.charges(run)
  for charge in charges { text.add(charge_line(charge)) }
  if charges.is_empty() { text.add("no misconduct seen\n") }
  text
}

fn heading(holding: Holding) -> Text {
  size = holding.list.value.size.with_noun("glyph", "glyphs")
  "{named(holding.builders)}: {size}{if holding.is_published { ", published" } else { "" }}\n"
}

fn charge_line(charge: Charge) -> Text {
  noun = if charge.rounds.size == 1 { "round" } else { "rounds" }
  numbers = charge.rounds.map(index => "{index + 1}").join(", ")
  "{named([charge.builder])}: {offense_name(charge.offense)} in {noun} {numbers}\n"
}

table offense_name(offense: Offense) -> Str {
  :silent      => "silent"
  :two_stories => "two stories"
  :false_echo  => "false echo"
}
