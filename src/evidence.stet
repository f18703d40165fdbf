// What the honest builders can tell about each builder, from just the messages that counted for
// them. Nothing here looks at what a builder was given to build, or at what the liar heard.
import ./glyphs { GlyphList }
import ./protocol { BuilderId, Message, per_builder, Round }
import ./simulation { RoundRecord, Run }

// A list, and the builders that have it.
pub data Holding { list: GlyphList, builders: List<BuilderId>, is_published: Bool }

pub type Offense = silent | two_stories | false_echo

// The rounds are counted from 0 here.
pub data Charge { builder: BuilderId, offense: Offense, rounds: List<Size> }

// An honest builder echoes a list that four sent to it, and three of those are honest.
const min_echo_holders = 3

const everyone = per_builder(id => id)

// Returns each distinct list, with most builders first, and ties by lowest builder.
pub fn holdings(run: Run) -> List<Holding> {
  lists = per_builder(id => list_of(id, run))
  var found = List<Holding>()
  for id in everyone {
    list = lists[id] else continue
    if found.any(holding => holding.list == list) { continue }
    builders = everyone.filter(other => lists[other] == list)
    found.push(Holding { list, builders, is_published: run.release() == list })
  }

  // The sort is stable, so ties stay in the order of their lowest builders.
  found.sorted_by(holding => -holding.builders.size)
}

// A builder has a list if every honest builder got that same list from it in the first round.
fn list_of(sender: BuilderId, run: Run) -> GlyphList? {
  heard = heard_from(sender, run.history[0], run)
  some(:build(list)) = heard[0] else return none
  if heard.all(message => message == heard[0]) { list } else { none }
}

// Returns one charge for each kind of offense that a builder committed.
pub fn charges(run: Run) -> List<Charge> {
  var found = List<Charge>()
  for builder in everyone {
    for offense in Offense.all {
      var rounds = List<Size>()
      for index, record in run.history {
        if is_guilty(builder, offense, record, run) { rounds.push(index) }
      }

      if not rounds.is_empty() { found.push(Charge { builder, offense, rounds }) }
    }
  }

  found
}

fn is_guilty(sender: BuilderId, offense: Offense, record: RoundRecord, run: Run) -> Bool {
  // Only the king has to send in a ruling.
  if record.round is :ruling(king) and king != sender { return false }

  heard = heard_from(sender, record, run)
  match offense {
    :silent => heard.has(none)
    :two_stories =>
      heard.any(one => one is not none and heard.any(other => other is not none and other != one))
    :false_echo => heard.any(message => {
      message is some(:echo(some(list)))
        and everyone.count(id => list_of(id, run) == list) < min_echo_holders
    })
  }
}

// Returns the message from this sender that counted, if any did, for each honest builder.
fn heard_from(sender: BuilderId, record: RoundRecord, run: Run) -> List<Message?> {
  everyone.filter(id => run.is_honest(id)).map(receiver => {
    message = try record.inboxes[receiver].messages[sender]
    if is_right_kind(message, record.round) { message } else { none }
  })
}

fn is_right_kind(message: Message, round: Round) -> Bool {
  match round {
    :builds => message is :build(_)
    :echoes => message is :echo(_)
    :votes(_) | :ruling(_) => message is :vote(_)
  }
}
