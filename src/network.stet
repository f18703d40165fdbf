// A simulated network, on a clock that starts with the first round. Nobody can send in another
// builder's name, but a message can take any time to arrive.
import ./protocol { BuilderId, Message, Round }

pub data Packet {
  sender: BuilderId,
  receiver: BuilderId,
  round: Round,
  message: Message,
  arrives_at: Duration,
}

pub type Network { pub readonly in_flight: List<Packet> = [] }

pub fn Network.new() -> Network { Network {} }

pub fn Network.send(edit self, packets: [Packet]) { @in_flight.extend(packets) }

// Takes out the packets that arrive before the deadline, earliest first. The rest stay in flight.
pub fn Network.deliver(edit self, deadline: Duration) -> List<Packet> {
  claim every packet in old @in_flight {
    if packet.arrives_at < deadline { result.has(packet) }
  }

  claim every packet in result { (old @in_flight).has(packet) }
  claim every packet in @in_flight {
    (old @in_flight).has(packet) and packet.arrives_at >= deadline
  }

  var arrived = @in_flight.filter(packet => packet.arrives_at < deadline)
  @in_flight.retain(packet => packet.arrives_at >= deadline)
  arrived.sort_by(packet => packet.arrives_at)
  arrived
}
