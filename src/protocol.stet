// What all the builders know beforehand: who takes part, the rounds and the messages.
import ./glyphs { GlyphList }

// The phase king algorithm needs more than four builders for each liar.
pub const builder_count = 5

// Builders are counted from 0 here, and from 1 wherever a person sees them.
pub type BuilderId = Int where 0 <= it < builder_count

// The rounds, in order.
pub type Round = builds | echoes

pub type Message =
  | build(GlyphList)  // This is what I built.
  | echo(GlyphList?)  // I heard this list from a quorum, or no list.

// What one builder heard in one round: at most one message from each builder, itself included.
pub type Inbox { pub readonly round: Round, pub readonly messages: [Message?; builder_count] }

pub fn Inbox.new(round: Round) -> Inbox { Inbox { round, messages: [none; builder_count] } }

// Keeps a sender's first message for this round, so a liar can't be counted twice, and what it said
// too late for one round can't count in the next.
pub fn Inbox.receive(edit self, sender: BuilderId, round: Round, message: Message) {
  if round == @round and @messages[sender] is none { @messages[sender] = message }
}
