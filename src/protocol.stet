// What all the builders know beforehand: who takes part, the counts that they go by, the rounds and
// the messages.
import ./glyphs { GlyphList }

// The phase king algorithm needs more than four builders for each liar.
pub const builder_count = 5

// Builders are counted from 0 here, and from 1 wherever a person sees them.
pub type BuilderId = Int where 0 <= it < builder_count

// Returns one value for each builder.
pub fn per_builder<T: Owned, E>(make: fn(BuilderId) -> T fails E) -> [T; builder_count] fails E {
  [make(0), make(1), make(2), make(3), make(4)]
}

// The number of builders that pass a test.
pub spec fn how_many(test: fn(BuilderId) -> Bool) -> Int {
  Int(test(0)) + Int(test(1)) + Int(test(2)) + Int(test(3)) + Int(test(4))
}

// These two counts are the same in every vote. The rounds after the first use no others.

// All but one, which is the most that a builder can count on hearing from.
pub const quorum = builder_count - 1

// If one builder hears something from a quorum, every builder hears it from this many.
pub const majority = quorum - 1

// This is the only number that `--majority` changes, which it does by choosing `relaxed`. It's how
// many builders must send a list in the first round for a builder to echo it.
pub table Threshold | senders_needed: Int | in_words: Str {
  strict            | quorum              | "four"
  relaxed           | majority            | "three"
}

// There's one more king than there are liars, so at least one of them is honest.
pub type King = BuilderId where it < 2

// Each king has a phase of two rounds: everyone votes, and then the king breaks any tie.
pub type Round = builds | echoes | votes(King) | ruling(King)

pub const rounds: [Round; 6] = [:builds, :echoes, :votes(0), :ruling(0), :votes(1), :ruling(1)]

pub type Message =
  | build(GlyphList)  // This is what I built.
  | echo(GlyphList?)  // I heard this list from enough builders, or no list.
  | vote(Bool)        // Publish, or don't. From a king in its ruling, this is the tiebreaker.

// Returns the message if it's of the kind that counts in this round, and otherwise none. The vote,
// the trace and the audit have to agree on that, so all three ask here.
pub fn Round.admit(self, message: Message?) -> Message? {
  match (self, try message) {
    (:builds, :build(_)) | (:echoes, :echo(_)) | (:votes(_) | :ruling(_), :vote(_)) => message
    else => none
  }
}

// What one builder heard in one round: at most one message from each builder, itself included.
pub type Inbox { pub readonly round: Round, pub readonly messages: [Message?; builder_count] }

pub type Inboxes = [Inbox; builder_count]

pub fn Inbox.new(round: Round) -> Inbox { Inbox { round, messages: [none; builder_count] } }

// The number of builders that said they built this list.
pub spec fn Inbox.senders_of(self, list: GlyphList) -> Int {
  how_many(sender => @messages[sender] == :build(list))
}

// Keeps a sender's first message for this round, so a liar can't be counted twice, and what it said
// too late for one round can't count in the next.
pub fn Inbox.receive(edit self, sender: BuilderId, round: Round, message: Message) {
  if round == @round and @messages[sender] is none { @messages[sender] = message }
}
