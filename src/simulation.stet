// Runs the five builders through the timed rounds, with at most one of them a liar.
import arrays
import random
import ./builder { Builder }
import ./glyphs { GlyphList }
import ./network { Network, Packet }
import ./protocol { builder_count, BuilderId, Inbox, Message, Round, rounds }

pub const round_length = 100ms

pub type Builds = [GlyphList; builder_count]

// The truth is whatever an honest builder would send in the liar's place.
pub type Statement = truth | lie(Message)

// One message of the liar's. Its delay is counted from the start of the round.
pub data Move { round: Round, receiver: BuilderId, says: Statement, delay: Duration }

// A liar sends just what its moves say: nothing, one message or several, to each builder in each
// round. The others are deterministic, so a liar that listened first could do no more than some
// list of moves does.
pub data Liar { id: BuilderId, moves: List<Move> }

// A finished run.
pub type Run { pub readonly builders: [Builder; builder_count], pub readonly liar: BuilderId? }

pub fn Run.is_honest(self, id: BuilderId) -> Bool { @liar != id }

// Returns the list that the honest builders publish, or none if they decline.
pub fn Run.release(self) -> GlyphList? {
  @builders[if @is_honest(0) { 0 } else { 1 }].release()
}

// The seed chooses how long the honest builders' messages take.
pub fn run(builds: Builds, liar: Liar?, seed: Int) -> Run {
  var builders = start(builds), network = Network(), rng = random.new(seed)
  for index, round in rounds {
    starts_at = round_length * index
    for builder in builders {
      packets = if liar is some(it) and it.id == builder.id {
        liars_packets(builder, it.moves, round, starts_at)
      } else {
        honest_packets(builder, round, starts_at, edit rng)
      }

      for packet in take packets { network.send(packet) }
    }

    arrived = network.deliver(starts_at + round_length)
    for edit builder in builders { builder.end_round(inbox_of(builder.id, round, arrived)) }
  }

  Run { builders, liar: liar?.id }
}

fn start(builds: Builds) -> [Builder; builder_count] {
  arrays.filled_by(id => Builder(id, builds[id]))
}

// The algorithm relies on an honest builder's message arriving within its round.
fn honest_packets(
  sender: Builder,
  round: Round,
  starts_at: Duration,
  edit rng: random.Rng,
) -> List<Packet> {
  message = sender.message(round) else return []
  var packets = List<Packet>()
  for receiver in 0..builder_count {
    arrives_at = starts_at + 1ms * rng.between(1, round_length.ms() - 1)
    packets.push(Packet { sender: sender.id, receiver, round, message, arrives_at })
  }

  packets
}

fn liars_packets(liar: Builder, moves: [Move], round: Round, starts_at: Duration) -> List<Packet> {
  var packets = List<Packet>()
  for move in moves {
    if move.round != round { continue }
    message = match move.says {
      :truth => liar.message(round) else continue
      :lie(lie) => lie
    }

    arrives_at = starts_at + move.delay
    packets.push(Packet { sender: liar.id, receiver: move.receiver, round, message, arrives_at })
  }

  packets
}

fn inbox_of(receiver: BuilderId, round: Round, arrived: [Packet]) -> Inbox {
  var inbox = Inbox(round)
  for packet in arrived {
    if packet.receiver == receiver { inbox.receive(packet.sender, packet.round, packet.message) }
  }

  inbox
}
