// Why every honest message reaches its inbox, as the proof of agreement assumes. Nothing here is
// built into the program.
part of simulation

// Apart from the liar's, these are just the packets that the rules call for.
spec fn has_honest_packets(
  packets: [Packet],
  builders: Builders,
  liar: BuilderId?,
  round: Round,
  starts_at: Duration,
) -> Bool {
  (every packet in packets {
    liar == packet.sender or is_honest_packet(packet, builders[packet.sender], round, starts_at)
  })
    and every id in 0..builder_count {
      liar == id or reaches_everyone(packets, builders[id], round)
    }
}

// It holds what the rules say to send, and arrives within its round.
spec fn is_honest_packet(
  packet: Packet,
  sender: Builder,
  round: Round,
  starts_at: Duration,
) -> Bool {
  packet.sender == sender.id
    and packet.round == round
    and sender.message(round) == packet.message
    and packet.arrives_at < starts_at + round_length
}

spec fn reaches_everyone(packets: [Packet], sender: Builder, round: Round) -> Bool {
  sender.message(round) is none or every receiver in 0..builder_count {
    any packet in packets { packet.sender == sender.id and packet.receiver == receiver }
  }
}

// Every message in an inbox came in a packet for this round, and no such packet's place is empty.
spec fn are_sorted_from(inboxes: Inboxes, arrived: [Packet], round: Round) -> Bool {
  (every packet in arrived {
    packet.round != round or inboxes[packet.receiver].messages[packet.sender] is not none
  })
    and every receiver in 0..builder_count {
      inboxes[receiver].round == round and every sender in 0..builder_count {
        inboxes[receiver].messages[sender] is none or any packet in arrived {
          packet.sender == sender
            and packet.receiver == receiver
            and packet.round == round
            and inboxes[receiver].messages[sender] == packet.message
        }
      }
    }
}

proof fn inboxes_are_faithful(
  inboxes: Inboxes,
  arrived: [Packet],
  builders: Builders,
  liar: BuilderId?,
  round: Round,
  starts_at: Duration,
) {
  require every id in 0..builder_count { builders[id].id == id }
  require has_honest_packets(arrived, builders, liar, round, starts_at)
  require are_sorted_from(inboxes, arrived, round)
  claim is_faithful(inboxes, round, builders, liar)
}
