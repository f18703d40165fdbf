import ../protocol { rounds, Threshold }
import ../samples { good, lists_of, run_of, run_with_moves, Sample, tell }
import ../simulation { Move }
import ../tactics { Tactic }

fn short() -> GlyphList { Sample.short.list() }

// The liar follows the rules except where a move takes the place of one of its messages. By
// default, everyone built the good list.
fn run_lying(
  moves: List<Move>,
  liar: BuilderId = 0,
  samples: [Sample; 5] = [:good; 5],
  threshold: Threshold = :strict,
) -> Run {
  var all_moves = copy moves
  for round in rounds {
    for receiver in everyone {
      if moves.any(move => move.round == round and move.receiver == receiver) { continue }
      all_moves.push(Move { round, receiver, says: :truth, delay: 50ms })
    }
  }

  run_with_moves(lists_of(samples), liar, all_moves, threshold)
}

fn holders(run: Run) -> List<List<BuilderId>> { holdings(run).map(holding => holding.builders) }

test "lists come with most builders first, and ties by lowest builder" {
  expect holders(run_of(lists_of([:short, :wider, :good, :good, :wider]))) == [[1, 4], [2, 3], [0]]
  expect holders(run_of(lists_of([:short, :wider, :good, :redrawn, :good])))
    == [[2, 4], [0], [1], [3]]
}

test "the liar has the list that it told every honest builder, and not the one in its file" {
  expect holdings(run_lying(tell(:builds, everyone[1..], :build(short())))) == [
    Holding { list: good(), builders: [1, 2, 3, 4], is_published: true },
    Holding { list: short(), builders: [0], is_published: false },
  ]
}

test "the liar has no list if even one honest builder didn't get it" {
  receiver = each(1..5)
  moves = each(
    tell(:builds, [receiver], :build(short())),
    tell(:builds, [receiver], :echo(good())),
    tell(:builds, [receiver], :build(good()), 100ms),
  )

  expect holders(run_lying(moves)) == [[1, 2, 3, 4]]
}

test "a list that three builders have is marked only if it was released" {
  expect holdings(run_of(lists_of([:short, :good, :good, :good, :short])))
    .all(holding => not holding.is_published)
}

// The offenses and their rounds, when all the charges are against this builder.
fn charges_against(builder: BuilderId, run: Run) -> List<(Offense, List<Size>)> {
  expect charges(run).all(charge => charge.builder == builder)
  charges(run).map(charge => (charge.offense, charge.rounds))
}

test "a liar that follows the rules isn't charged, whatever it tells itself" {
  liar: BuilderId = each(0..5)
  expect charges(run_lying([], liar)) == []
  expect charges(run_lying(rounds.flat_map(round => tell(round, [liar], :echo(short()))), liar))
    == []
}

test "a builder is judged only in the rounds where it must send" {
  (liar, judged): (BuilderId, List<Size>) =
    each((0, [0, 1, 2, 3, 4]), (1, [0, 1, 2, 4, 5]), (4, [0, 1, 2, 4]))
  expect charges_against(liar, run_with_moves([good(); 5], liar, [])) == [(:silent, judged)]

  // Builder 1 rules both ways in the other king's round.
  expect charges(
    run_lying(tell(:ruling(1), [2], :vote(true)) + tell(:ruling(1), [3], :vote(false)))
  ) == []
}

test "a late or wrong-kind message is silence, and not a second story or a false echo" {
  expect charges_against(0, run_lying(tell(:echoes, [1], :echo(short()), 100ms)))
    == [(:silent, [1])]
  expect charges_against(0, run_lying(tell(:echoes, [1], :build(short())))) == [(:silent, [1])]
  expect charges_against(0, run_lying(tell(:votes(1), [1], :echo(short())))) == [(:silent, [4])]
}

test "only the first of two messages is evidence" {
  truth = tell(:votes(0), [1], :vote(true))
  expect charges(run_lying(truth + tell(:votes(0), [1], :vote(false), 60ms))) == []
  expect charges_against(0, run_lying(truth + tell(:votes(0), [1], :echo(none), 40ms)))
    == [(:silent, [2])]
}

test "an echo of no list counts, and can be a second story" {
  expect charges(run_lying(tell(:echoes, everyone, :echo(none)))) == []
  expect charges_against(0, run_lying(tell(:echoes, [1], :echo(none)))) == [(:two_stories, [1])]
}

test "one round can earn every charge" {
  moves = tell(:echoes, [1], :echo(short())) + tell(:echoes, [2], :vote(true))
  expect charges_against(0, run_lying(moves))
    == [(:silent, [1]), (:two_stories, [1]), (:false_echo, [1])]
}

test "the liar is one of the three that make an echo true only if it has that list" {
  builds = lists_of([:short, :short, :short, :good, :good])
  forger = tactics.liar(0, :forge, builds, 0)
  expect charges(run_with_moves(builds, 0, forger.moves)) == []

  moves = forger.moves.filter(move => move.round is not :builds or move.receiver != 4)
  expect charges_against(0, run_with_moves(builds, 0, moves))
    == [(:silent, [0]), (:false_echo, [1])]
}

// Two honest builders built the short list and two the good one, so what the liar sends decides.
const tied: [Sample; 5] = [:wider, :short, :short, :good, :good]

fn tied_run(moves: List<Move>) -> Run { run_lying(moves, 0, tied, :relaxed) }

test "with --majority, an echo of a list that an honest builder got from three is never false" {
  moves = tell(:builds, [1], :build(good()))
  expect tied_run(moves).builders[1].echo == good()
  expect charges_against(0, tied_run(moves)) == [(:two_stories, [0])]

  // The same echo from the liar looks no different.
  echoes = tell(:echoes, everyone, :echo(good()))
  expect charges_against(0, tied_run(moves + echoes)) == [(:two_stories, [0])]
}

test "with --majority, any other echo of a list that two builders have is still false" {
  echoes = tell(:echoes, everyone, :echo(short()))
  expect charges_against(0, tied_run(echoes)) == [(:false_echo, [1])]

  // It's no excuse that the liar told itself so, or that another list came from three.
  expect charges_against(0, tied_run(tell(:builds, [0], :build(short())) + echoes))
    == [(:false_echo, [1])]
  expect charges_against(0, tied_run(tell(:builds, [1], :build(good())) + echoes))
    == [(:two_stories, [0]), (:false_echo, [1])]
}

test "without --majority, it's no excuse that an honest builder got the list from three" {
  moves = tell(:builds, [1], :build(good())) + tell(:echoes, everyone, :echo(good()))
  expect charges_against(0, run_lying(moves, 0, tied)) == [(:two_stories, [0]), (:false_echo, [1])]
}

test "a release comes first, even if it ties with a lower builder's list" {
  var moves = tell(:builds, [1, 2, 3], :build(good()))
  moves += tell(:echoes, everyone, :echo(good()))
  expect holdings(tied_run(moves)) == [
    Holding { list: good(), builders: [3, 4], is_published: true },
    Holding { list: short(), builders: [1, 2], is_published: false },
  ]
}

test "no tactic gets an honest builder charged or misplaced, or the wrong list marked" (
  samples: [Sample; 5],
  liar: (BuilderId, Tactic)?,
  seed: Int,
) {
  builds = lists_of(samples)
  run = run_of(builds, liar, seed, each(Threshold.all))
  expect charges(run).all(charge => liar?.0 == charge.builder)

  found = holdings(run)
  for id in everyone.filter(id => liar?.0 != id) {
    expect found.filter(holding => holding.builders.has(id)).map(holding => holding.list)
      == [builds[id]]
  }

  expect found.map(holding => -holding.builders.size).is_sorted()
  for at, holding in found {
    expect holding.is_published == (at == 0 and run.release() is not none)
    if holding.is_published { expect holding.list == run.release() }
  }
}
