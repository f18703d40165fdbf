fn some_list() -> Message { :echo(Frozen.of([])) }
fn no_list() -> Message { :echo(none) }

test "only a sender's first message counts" {
  var inbox = Inbox(:echoes)
  inbox.receive(1, :echoes, some_list())
  inbox.receive(1, :echoes, no_list())
  inbox.receive(3, :echoes, no_list())
  expect inbox.messages == [none, some_list(), none, no_list(), none]
}

test "a message for another round is ignored, and doesn't use up its sender's turn" {
  var inbox = Inbox(:echoes)
  inbox.receive(0, :builds, some_list())
  expect inbox.messages[0] is none
  inbox.receive(0, :echoes, no_list())
  expect inbox.messages[0] == no_list()
}

test "each round admits just its own kind of message" {
  build: Message = :build(Frozen.of([]))
  builds: List<Message?> = [build]
  echoes: List<Message?> = [some_list(), no_list()]
  votes: List<Message?> = [:vote(true), :vote(false)]
  for index, admitted in [builds, echoes, votes, votes, votes, votes] {
    for message in builds + echoes + votes + [none] {
      expect rounds[index].admit(message) == if admitted.has(message) { message } else { none }
    }
  }
}
