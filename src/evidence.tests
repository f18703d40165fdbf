import ./protocol { rounds }
import ./samples { lists_of, Sample }
import ./simulation { Liar, Move }

fn good() -> GlyphList { Sample.good.list() }
fn short() -> GlyphList { Sample.short.list() }

fn lie(round: Round, receiver: BuilderId, message: Message, delay: Duration = 50ms) -> Move {
  Move { round, receiver, says: :lie(message), delay }
}

// Everyone built the good list, and the liar follows the rules except where a move takes the place
// of one of its messages.
fn run_with(moves: List<Move>, liar: BuilderId = 0) -> Run {
  var all_moves = copy moves
  for round in rounds {
    for receiver in everyone {
      if moves.any(move => move.round == round and move.receiver == receiver) { continue }
      all_moves.push(Move { round, receiver, says: :truth, delay: 50ms })
    }
  }

  simulation.run([good(); 5], Liar { id: liar, moves: all_moves }, 0)
}

fn holders(run: Run) -> List<List<BuilderId>> { holdings(run).map(holding => holding.builders) }

test "lists come with most builders first, and ties by lowest builder" {
  expect holders(simulation.run(lists_of([:short, :wider, :good, :good, :wider]), none, 0))
    == [[1, 4], [2, 3], [0]]
  expect holders(simulation.run(lists_of([:short, :wider, :good, :redrawn, :good]), none, 0))
    == [[2, 4], [0], [1], [3]]
}

test "the liar has the list that it told every honest builder, and not the one in its file" {
  expect holdings(run_with(everyone[1..].map(id => lie(:builds, id, :build(short()))))) == [
    Holding { list: good(), builders: [1, 2, 3, 4], is_published: true },
    Holding { list: short(), builders: [0], is_published: false },
  ]
}

test "the liar has no list if even one honest builder didn't get it" {
  receiver = each(1..5)
  move = each(
    lie(:builds, receiver, :build(short())),
    lie(:builds, receiver, :echo(good())),
    lie(:builds, receiver, :build(good()), 100ms),
  )

  expect holders(run_with([move])) == [[1, 2, 3, 4]]
}

test "a list that three builders have is marked only if it was released" {
  expect holdings(simulation.run(lists_of([:short, :good, :good, :good, :short]), none, 0))
    .all(holding => not holding.is_published)
}
