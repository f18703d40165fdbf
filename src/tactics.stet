// The ways that the command's liar can behave. Each is just a list of moves, and the proof of
// agreement covers any list, so a new tactic needs no proof of its own.
import random
import ./glyphs { GlyphList }
import ./protocol { builder_count, BuilderId, Message, Round, rounds }
import ./simulation { Builds, Liar, Move, round_length, Statement }

pub type Tactic =
  | split   // Tells some builders what they want to hear, and the others the opposite.
  | forge   // Tells everyone to publish its own list.
  | silent  // Sends nothing.
  | drop    // Follows the rules, but loses about half of its messages.
  | late    // Follows the rules, but about half of its messages miss their round.
  | babble  // Sends up to two messages of any kind, at any time.

const on_time = round_length / 2

// The liar knows every build, which is more than a real one could count on.
pub fn liar(id: BuilderId, tactic: Tactic, builds: Builds, seed: Int) -> Liar {
  claim if tactic is :silent { result.moves.is_empty() }

  // The network has the seed's own generator.
  var rng = random.stream(seed, 1)
  moves = match tactic {
    :split => splitting_moves(id, builds, edit rng)
    :forge => in_every_slot(round => :lie(backing(builds[id], round, true)))
    :silent => []
    :drop => in_every_slot(_ => :truth).filter(_ => rng.chance(0.5))
    :late => in_every_slot(_ => :truth).map(move => Move { ..move, delay: any_delay(edit rng) })
    :babble => babbling_moves(builds, edit rng)
  }

  Liar { id, moves }
}

// Returns one punctual move for each round and each builder.
fn in_every_slot(says: fn(Round) -> Statement) -> List<Move> {
  var moves = List<Move>()
  for round in rounds {
    for receiver in 0..builder_count {
      moves.push(Move { round, receiver, says: says(round), delay: on_time })
    }
  }

  moves
}

// Returns the kind of message that the round expects, with this list or this vote in it.
fn backing(list: GlyphList, round: Round, vote: Bool) -> Message {
  match round {
    :builds => :build(list)
    :echoes => :echo(list)
    :votes(_) | :ruling(_) => :vote(vote)
  }
}

fn any_delay(edit rng: random.Rng) -> Duration { 1ms * rng.between(1, 2 * round_length.ms() - 1) }

// If just three honest builders built the favorite list, this has three echo it and two vote for
// it, which is the closest that a vote can be.
fn splitting_moves(id: BuilderId, builds: Builds, edit rng: random.Rng) -> List<Move> {
  var others = List.filled_by(builder_count, other => BuilderId(other)).filter(other => other != id)
  lists = others.map(other => builds[other])

  // In a tie, the liar's own list wins, or else the lowest builder's.
  favorite = lists.max_by(list => (lists.count(other => other == list), list == builds[id]))
    else panic("there are other builders")
  rng.shuffle(edit others)

  var moves = List<Move>()
  for round in rounds {
    encouraged = if round is :builds { 3 } else { 2 }
    for rank, receiver in others {
      is_encouraged = rank < encouraged

      // With no other list to name, the way to oppose the favorite is to say nothing.
      if not is_encouraged and builds[id] == favorite and round is :builds | :echoes { continue }
      lie = backing(if is_encouraged { favorite } else { builds[id] }, round, is_encouraged)
      moves.push(Move { round, receiver, says: :lie(lie), delay: on_time })
    }
  }

  moves
}

fn babbling_moves(builds: Builds, edit rng: random.Rng) -> List<Move> {
  var moves = List<Move>()
  for slot in in_every_slot(_ => :truth) {
    for _ in 0..rng.below(3) {
      kind = if rng.chance(0.75) { slot.round } else { rounds[rng.below(rounds.size)] }
      lie = backing(builds[rng.below(builder_count)], kind, rng.chance(0.5))
      moves.push(Move { ..slot, says: :lie(lie), delay: any_delay(edit rng) })
    }
  }

  moves
}
