// Shows what each honest builder heard in each round, and what it made of that.
import unicode
import ./builder { Builder }
import ./glyphs { GlyphList }
import ./protocol { BuilderId, Message, Round, Threshold }
import ./simulation { round_length, RoundRecord, Run }

const heading: List<Text> = ["from", "1", "2", "3", "4", "5", "so it"]

pub fn of(run: Run) -> Text {
  var lists = List<GlyphList>()
  for builder in run.builders { lists.push_unique(builder.built) }

  var text = ""
  for builder in run.builders {
    role = if run.is_honest(builder.id) { "" } else { ", and is the liar" }
    text.add("builder {builder.id + 1} built list {letter(builder.built, lists)}{role}\n")
  }

  for index, record in run.history {
    ends_at = round_length * (index + 1)
    text.add("\nround {index + 1}, until {ends_at}: {title(record.round, run.threshold)}\n")
    text.add(table_of(record, run, lists))
    for packet in record.overdue {
      if not run.is_honest(packet.receiver) { continue }
      route = "from {packet.sender + 1} to {packet.receiver + 1}"
      message = cell(packet.message, packet.round, lists)
      text.add("too late: {message} {route}, at {packet.arrives_at}\n")
    }
  }

  text
}

fn title(round: Round, threshold: Threshold) -> Text {
  match round {
    :builds => "everyone sends its build"
    :echoes => "everyone echoes the list that {threshold.in_words} sent"
    :votes(_) => "everyone votes"
    :ruling(king) => "builder {king + 1} is king, and rules"
  }
}

fn table_of(record: RoundRecord, run: Run, lists: [GlyphList]) -> Text {
  var rows: List<List<Text>> = [heading]
  for builder in record.builders {
    if not run.is_honest(builder.id) { continue }
    heard = record.inboxes[builder.id].messages.map(message => cell(message, record.round, lists))
    rows.push(["to {builder.id + 1}"] + heard + [conclusion(builder, record.round, lists)])
  }

  unicode.format_table(rows, [])
}

// A message of the wrong kind for its round counts for nothing, so it's set apart, as in (echo a).
fn cell(message: Message?, round: Round, lists: [GlyphList]) -> Text {
  (kind, content): (Str, Text) = match message else return "-" {
    :build(list) => ("build", letter(list, lists))
    :echo(list) => ("echo", letter(list, lists))
    :vote(vote) => ("vote", yes_or_no(vote))
  }

  if round.admit(message) is none { "({kind} {content})" } else { content }
}

fn conclusion(builder: Builder, round: Round, lists: [GlyphList]) -> Text {
  vote = yes_or_no(builder.vote)
  match round {
    :builds => "will echo {letter(builder.echo, lists)}"
    :echoes => "has candidate {letter(builder.candidate, lists)}, and will vote {vote}"
    :votes(_) => if builder.is_firm { "is firm on {vote}" } else { "leans to {vote}" }
    :ruling(_) => if builder.is_firm { "keeps its {vote}" } else { "takes {vote} from the king" }
  }
}

// A list that nobody built, which a liar could make up, has no letter.
fn letter(list: GlyphList?, lists: [GlyphList]) -> Text {
  at = lists.find(list else return "none") else return "?"
  "{"abcde"[at..at + 1]}"
}

fn yes_or_no(vote: Bool) -> Str {
  if vote { "yes" } else { "no" }
}
