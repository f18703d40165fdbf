// Runs the five builders through the timed rounds, with at most one of them a liar.
part delivery

import random
import ./agreement {
  is_faithful, is_unheard, last_round_decides, round_is_heard_truly, round_makes_progress, Setup,
  silence_helps_nobody,
}
import ./builder { Builder, Builders, follows_rules }
import ./glyphs { GlyphList }
import ./network { Network, Packet }
import ./protocol {
  builder_count, BuilderId, Inbox, Inboxes, Message, per_builder, Round, rounds, Threshold,
}

pub const round_length = 100ms

type RoundStart = Duration where 0s <= it < round_length * rounds.size

pub type Builds = [GlyphList; builder_count]

// The truth is whatever an honest builder would send in the liar's place.
pub type Statement = truth | lie(Message)

// One message of the liar's. Its delay is counted from the start of the round.
pub data Move { round: Round, receiver: BuilderId, says: Statement, delay: Duration }

// A liar sends just what its moves say: nothing, one message or several, to each builder in each
// round. The others are deterministic, so a liar that listened first could do no more than some
// list of moves does.
pub data Liar { id: BuilderId, moves: List<Move> }

pub spec fn is_silent(liar: Liar?) -> Bool { liar is some(it) and it.moves.is_empty() }

// How things stood at the end of a round. The overdue packets were sent in it, and hadn't arrived.
pub data RoundRecord { round: Round, inboxes: Inboxes, builders: Builders, overdue: List<Packet> }

// A finished run.
pub type Run {
  pub readonly builders: Builders,
  pub readonly liar: BuilderId?,
  pub readonly threshold: Threshold,
  pub readonly history: List<RoundRecord>,
}
  claim every id in 0..builder_count { @builders[id].id == id }

  // There's only no release if two honest builders built different lists.
  claim @release() is not none or any one in 0..builder_count {
    any other in 0..builder_count {
      @is_honest(one) and @is_honest(other) and @builders[one].built != @builders[other].built
    }
  }

  // The history has every round in order, and each honest builder's messages as it sent them.
  claim @history.size == rounds.size and is_true_history(@history, @setup())

  // An honest builder echoes only a list that three sent to it.
  claim are_echoes_founded(@history, @liar)

  // At least three honest builders built a release, or with `--majority` at least two.
  claim if @release() is some(list) {
    @setup().support(list) >= if @threshold is :relaxed { 2 } else { 3 }
  }

pub spec fn Run.setup(self) -> Setup {
  Setup { builds: per_builder(id => @builders[id].built), liar: @liar, threshold: @threshold }
}

pub spec fn is_true_history(history: [RoundRecord], setup: Setup) -> Bool {
  history.size <= rounds.size and every index, record in history {
    record.round == rounds[index] and setup.is_heard_truly(record.inboxes, record.round)
  }
}

pub spec fn are_echoes_founded(history: [RoundRecord], liar: BuilderId?) -> Bool {
  history.size < 2 or every id in 0..builder_count {
    if liar != id and history[1].inboxes[0].messages[id] is some(:echo(some(list))) {
      history[0].inboxes[id].senders_of(list) >= 3
    }
  }
}

pub fn Run.is_honest(self, id: BuilderId) -> Bool { @liar != id }

// Returns the list that the honest builders publish, or none if they decline.
pub fn Run.release(self) -> GlyphList? {
  @builders[if @is_honest(0) { 0 } else { 1 }].release()
}

// The seed chooses how long the honest builders' messages take.
pub fn run(builds: Builds, liar: Liar?, seed: Int, threshold: Threshold) -> Run {
  spec setup = Setup { builds, liar: liar?.id, threshold }
  claim result.liar == liar?.id and result.threshold == threshold

  // Each builder still holds the build that it was given, which the report is made from.
  claim every id in 0..builder_count { result.builders[id].built == builds[id] }

  // The liar can't crash a run, or make it longer.
  claim result.history.size == 6
  claim terminates
  claim never panics

  // The honest builders all publish the same list, or all decline.
  claim setup.every_honest(id => result.builders[id].release() == result.release())

  // If they all built the same list, it's published. So is any list that four of them built.
  claim every list in builds {
    if setup.every_honest(id => builds[id] == list) { result.release() == list }
  }

  claim every list in builds {
    if setup.support(list) >= 4 { result.release() == list }
  }

  // With `--majority`, so is any list that three of them built.
  claim every list in builds {
    if threshold is :relaxed and setup.support(list) >= 3 { result.release() == list }
  }

  // A release is a list that an honest builder built. In fact, at least three did, or with
  // `--majority` at least two.
  claim if result.release() is some(list) {
    any id in 0..builder_count { liar?.id != id and builds[id] == list }
  }

  claim if result.release() is some(list) {
    setup.support(list) >= if threshold is :relaxed { 2 } else { 3 }
  }

  // With no liar to tip the vote, it takes one more.
  claim if liar is none and result.release() is some(list) {
    setup.support(list) >= if threshold is :relaxed { 3 } else { 4 }
  }

  // A liar that sends nothing never helps two builders to a release.
  claim if is_silent(liar) and result.release() is some(list) { setup.support(list) >= 3 }

  var builders = per_builder(id => Builder(id, builds[id], threshold))
  var network = Network(), rng = random.new(seed), history = List<RoundRecord>()
  for index, round in rounds {
    // The builders draw closer with each round.
    invariant setup.holds_after(index, builders)

    invariant history.size == index and is_true_history(history, setup)

    // Each echo is chosen in the first round, and sent in the second.
    invariant index != 1 or every id in 0..builder_count {
      if builders[id].echo is some(list) { history[0].inboxes[id].senders_of(list) >= 3 }
    }

    invariant are_echoes_founded(history, liar?.id)

    // Only the liar's packets outlast a round.
    invariant every packet in network.in_flight { liar?.id == packet.sender }

    // A silent liar has none, so only honest builders back any list.
    invariant if is_silent(liar) { network.in_flight.is_empty() and setup.is_unaided(builders) }

    inboxes = exchange(builders, liar, round, round_length * index, edit network, edit rng)
    proof round_is_heard_truly(setup, index, builders, inboxes)
    spec before = builders
    end_round(edit builders, inboxes)
    proof round_makes_progress(setup, index, before, inboxes, builders)
    proof silence_helps_nobody(setup, round, before, inboxes, builders)

    overdue = network.in_flight.filter(packet => packet.round == round)
    history.push(RoundRecord { round, inboxes, builders, overdue })
  }

  proof last_round_decides(setup, builders, if liar?.id != 0 { 0 } else { 1 })
  prove per_builder(id => builders[id].built) == builds
  Run { builders, liar: liar?.id, threshold, history }
}

// Sends a round's messages, and returns what each builder has heard when its time is up.
fn exchange(
  builders: Builders,
  liar: Liar?,
  round: Round,
  starts_at: RoundStart,
  edit network: Network,
  edit rng: random.Rng,
) -> Inboxes {
  proved require every id in 0..builder_count { builders[id].id == id }
  proved require every packet in network.in_flight { liar?.id == packet.sender }
  claim every packet in network.in_flight { liar?.id == packet.sender }
  claim is_faithful(result, round, builders, liar?.id)
  claim if is_silent(liar) and (old network).in_flight.is_empty() {
    network.in_flight.is_empty() and is_unheard(result, liar?.id)
  }

  network.send(packets_sent(builders, liar, round, starts_at, edit rng))
  arrived = network.deliver(starts_at + round_length)
  prove has_honest_packets(arrived, builders, liar?.id, round, starts_at)
  inboxes = sort_into_inboxes(arrived, round)
  proof inboxes_are_faithful(inboxes, arrived, builders, liar?.id, round, starts_at)
  inboxes
}

fn packets_sent(
  builders: Builders,
  liar: Liar?,
  round: Round,
  starts_at: RoundStart,
  edit rng: random.Rng,
) -> List<Packet> {
  proved require every id in 0..builder_count { builders[id].id == id }
  claim has_honest_packets(result, builders, liar?.id, round, starts_at)
  claim if is_silent(liar) {
    every packet in result { liar?.id != packet.sender }
  }

  var packets = List<Packet>()
  for builder in builders {
    if liar is some(it) and it.id == builder.id {
      packets.append(liars_packets(builder, it.moves, round, starts_at))
    } else {
      packets.append(honest_packets(builder, round, starts_at, edit rng))
    }
  }

  packets
}

fn honest_packets(
  sender: Builder,
  round: Round,
  starts_at: RoundStart,
  edit rng: random.Rng,
) -> List<Packet> {
  claim every packet in result { is_honest_packet(packet, sender, round, starts_at) }
  claim reaches_everyone(result, sender, round)

  message = sender.message(round) else return []
  var packets = List<Packet>()
  for receiver in 0..builder_count {
    arrives_at = starts_at + 1ms * rng.between(1, round_length.ms() - 1)
    packets.push(Packet { sender: sender.id, receiver, round, message, arrives_at })
  }

  packets
}

fn liars_packets(
  liar: Builder,
  moves: [Move],
  round: Round,
  starts_at: RoundStart,
) -> List<Packet> {
  claim every packet in result { packet.sender == liar.id }
  claim if moves.is_empty() { result.is_empty() }

  var packets = List<Packet>()
  for move in moves {
    if move.round != round { continue }
    message = match move.says {
      :truth => liar.message(round) else continue
      :lie(lie) => lie
    }

    arrives_at = starts_at + move.delay
    packets.push(Packet { sender: liar.id, receiver: move.receiver, round, message, arrives_at })
  }

  packets
}

fn sort_into_inboxes(arrived: [Packet], round: Round) -> Inboxes {
  claim are_sorted_from(result, arrived, round)

  var inboxes = [Inbox(round); builder_count]
  for packet in arrived {
    inboxes[packet.receiver].receive(packet.sender, packet.round, packet.message)
  }

  inboxes
}

fn end_round(edit builders: Builders, inboxes: Inboxes) {
  claim every id in 0..builder_count {
    follows_rules((old builders)[id], inboxes[id], builders[id])
  }

  for id, inbox in inboxes { builders[id].end_round(inbox) }
}
