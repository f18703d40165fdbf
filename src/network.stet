// A simulated network, on a clock that starts with the first round. Nobody can send in another
// builder's name, but a message can take any time to arrive.
import ./protocol { BuilderId, Message, Round }

pub data Packet {
  sender: BuilderId,
  receiver: BuilderId,
  round: Round,
  message: Message,
  arrives_at: Duration,
}

pub type Network { pub readonly in_flight: List<Packet> = [] }

pub fn Network.new() -> Network { Network {} }

pub fn Network.send(edit self, take packet: Packet) { @in_flight.push(packet) }

// Takes out the packets that arrive before the deadline, earliest first. The rest stay in flight.
pub fn Network.deliver(edit self, deadline: Duration) -> List<Packet> {
  var arrived = @in_flight.filter(packet => packet.arrives_at < deadline)
  @in_flight.retain(packet => packet.arrives_at >= deadline)
  arrived.sort_by(packet => packet.arrives_at)
  arrived
}
