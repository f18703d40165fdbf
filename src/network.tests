fn packet_at(arrives_at: Duration, sender: BuilderId = 0) -> Packet {
  Packet { sender, receiver: 1, round: :votes(0), message: :vote(true), arrives_at }
}

test "packets come in order of arrival, and in order of sending if that's a tie" {
  var network = Network()
  network.send([packet_at(70ms, 3), packet_at(20ms), packet_at(70ms, 2)])
  expect network.deliver(100ms) == [packet_at(20ms), packet_at(70ms, 3), packet_at(70ms, 2)]
  expect network.deliver(200ms).is_empty()
}

test "a packet that arrives on the deadline is late, and comes in the next round" {
  var network = Network()
  network.send([99ms, 100ms, 250ms].map(time => packet_at(time)))
  expect network.deliver(100ms) == [packet_at(99ms)]
  expect network.deliver(200ms) == [packet_at(100ms)]
  expect network.deliver(300ms) == [packet_at(250ms)]
}
