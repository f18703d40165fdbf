// What the honest builders can tell about each builder, from just the messages that counted for
// them. Nothing here looks at what a builder was given to build, or at what the liar heard.
import ./glyphs { GlyphList }
import ./protocol { BuilderId, Message, per_builder, Round }
import ./simulation { RoundRecord, Run }

// A list, and the builders that have it.
pub data Holding { list: GlyphList, builders: List<BuilderId>, is_published: Bool }

const everyone = per_builder(id => id)

// Returns each distinct list, with most builders first, and ties by lowest builder.
pub fn holdings(run: Run) -> List<Holding> {
  lists = per_builder(id => list_of(id, run))
  var found = List<Holding>()
  for id in everyone {
    list = lists[id] else continue
    if found.any(holding => holding.list == list) { continue }
    builders = everyone.filter(other => lists[other] == list)
    found.push(Holding { list, builders, is_published: run.release() == list })
  }

  // The sort is stable, so ties stay in the order of their lowest builders.
  found.sorted_by(holding => -holding.builders.size)
}

// A builder has a list if every honest builder got that same list from it in the first round.
fn list_of(sender: BuilderId, run: Run) -> GlyphList? {
  heard = heard_from(sender, run.history[0], run)
  some(:build(list)) = heard[0] else return none
  if heard.all(message => message == heard[0]) { list } else { none }
}

// Returns the message from this sender that counted, if any did, for each honest builder.
fn heard_from(sender: BuilderId, record: RoundRecord, run: Run) -> List<Message?> {
  everyone.filter(id => run.is_honest(id)).map(receiver => {
    message = try record.inboxes[receiver].messages[sender]
    if is_right_kind(message, record.round) { message } else { none }
  })
}

fn is_right_kind(message: Message, round: Round) -> Bool {
  match round {
    :builds => message is :build(_)
    :echoes => message is :echo(_)
    :votes(_) | :ruling(_) => message is :vote(_)
  }
}
