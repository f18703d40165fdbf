import ./samples { good, lists_of, run_with_moves, Sample, tell }

// What each honest builder publishes.
fn releases(ended: Run) -> List<GlyphList?> {
  ended.builders.filter(builder => ended.is_honest(builder.id)).map(builder => builder.release())
}

test "without a liar, it takes four matching builds to publish" (samples: [Sample; 5], seed: Int) {
  popular = samples.first_where(sample => samples.count(other => other == sample) >= 4)
  expected = popular.map(sample => sample.list())
  expect releases(run(lists_of(samples), none, seed, :strict)) == List.filled(5, expected)
}

test "with --majority and no liar, it takes three matching builds" (
  samples: [Sample; 5],
  seed: Int,
) {
  popular = samples.first_where(sample => samples.count(other => other == sample) >= 3)
  expected = popular.map(sample => sample.list())
  expect releases(run(lists_of(samples), none, seed, :relaxed)) == List.filled(5, expected)
}

test "a silent builder can't stop a release" {
  expect releases(run_with_moves([good(); 5], each(0..5), [])) == List.filled(4, some(good()))
}

// Three honest builders agree, so the liar, which is the first king, holds the balance.
fn close_run(moves: List<Move>) -> Run {
  run_with_moves(lists_of([:short, :good, :good, :good, :wider]), 0, moves)
}

// Backs the good list so that only the last two builders vote for it.
fn split_the_vote(delay: Duration = 50ms) -> List<Move> {
  tell(:builds, [1, 2, 3], :build(good()), delay) + tell(:echoes, [3, 4], :echo(good()))
}

test "a lying king can tip a split vote, but only for everyone" {
  for_it = split_the_vote()
    + tell(:votes(0), [1, 2, 3, 4], :vote(true))
    + tell(:ruling(0), [2, 3, 4], :vote(true))
  expect releases(close_run(for_it)) == List.filled(4, some(good()))

  against = split_the_vote() + tell(:ruling(0), [3, 4], :vote(true))
  expect releases(close_run(against)) == [none, none, none, none]
}

test "a lie that misses its round doesn't count" {
  rulings = tell(:ruling(0), [1, 2, 3, 4], :vote(true))
  expect close_run(split_the_vote(99ms) + rulings).release() == good()
  expect close_run(split_the_vote(each(100ms, 150ms, 1h)) + rulings).release() is none
}

test "a king that rules for a release can't invent one" {
  moves = tell(:echoes, [1, 2, 3, 4], :echo(Sample.short.list()))
    + tell(:ruling(0), [1, 2, 3, 4], :vote(true))
  expect releases(close_run(moves)) == [none, none, none, none]
}

test "with --majority, a liar can have honest builders back two lists, but not publish both" {
  builds = lists_of([:good, :good, :good, :wider, :wider])
  wider = Sample.wider.list()
  var moves = tell(:builds, [1, 2], :build(good()))
    + tell(:builds, [3, 4], :build(wider))
    + tell(:echoes, [1, 2], :echo(good()))
    + tell(:echoes, [3, 4], :echo(wider))
  for round in rounds[2..] { moves += tell(round, [1, 2, 3, 4], :vote(true)) }

  ended = run_with_moves(builds, 0, moves, :relaxed)
  expect ended.builders[1].candidate == good() and ended.builders[4].candidate == wider
  expect releases(ended) == [none, none, none, none]
}

// What the liar tells one builder in one round. It's a message of the right kind for the round,
// which backs either the good list and a release, or the liar's list and no release.
type Choice = agree | oppose | truth | silence | late

fn moves_for(choices: [[Choice; 5]; 6], own: GlyphList) -> List<Move> {
  var moves = List<Move>()
  for index, round in rounds {
    for receiver, choice in choices[index] {
      if choice is :silence { continue }
      list = if choice is :oppose { own } else { good() }
      lie: Message = match round {
        :builds => :build(list)
        :echoes => :echo(list)
        :votes(_) | :ruling(_) => :vote(choice is not :oppose)
      }

      says: Statement = if choice is :truth { :truth } else { :lie(lie) }
      moves.push(Move { round, receiver, says, delay: if choice is :late { 150ms } else { 50ms } })
    }
  }

  moves
}

test "the rules hold against any liar" (
  liar: BuilderId,
  odd_ones: List<(BuilderId, Sample)>,
  choices: [[Choice; 5]; 6],
  seed: Int,
) {
  threshold = each(Threshold.all)

  // Most builds are good, since those are the runs that a liar can sway.
  var builds = [good(); 5]
  for (id, sample) in odd_ones.first_items(3) { builds[id] = sample.list() }
  ended = run(builds, Liar { id: liar, moves: moves_for(choices, builds[liar]) }, seed, threshold)

  var honest = copy builds[..]
  _ = honest.remove(liar)
  expect releases(ended) == List.filled(4, ended.release())
  if honest.all(list => list == honest[0]) { expect ended.release() == honest[0] }
  if ended.release() is some(list) { expect honest.has(list) }
  if threshold is :relaxed and honest.count(list => list == good()) >= 3 {
    expect ended.release() == good()
  }
}

// The proof would hold just as well if the liar's messages never arrived, so these test that they
// do.

test "a liar that tells the truth is heard as an honest builder is" (
  liar: BuilderId,
  samples: [Sample; 5],
  seed: Int,
) {
  builds = lists_of(samples)
  truthful = Liar { id: liar, moves: moves_for([[Choice.truth; 5]; 6], builds[liar]) }
  expect run(builds, truthful, seed, :strict).history == run(builds, none, seed, :strict).history
}

test "a lie reaches only the builder that it's told to, in its own round" (
  liar: BuilderId,
  receiver: BuilderId,
) {
  round = each(rounds)
  lie: Message = :echo(Sample.short.list())
  for record in run_with_moves([good(); 5], liar, tell(round, [receiver], lie)).history {
    for id, inbox in record.inboxes {
      expect inbox.messages[liar]
        == if record.round == round and id == receiver { lie } else { none }
    }
  }
}

test "of two messages, the one that arrives first counts" {
  moves = tell(:votes(0), [1, 2], :vote(true), 50ms)
    + tell(:votes(0), [1], :vote(false), 20ms)
    + tell(:votes(0), [2], :vote(false), 70ms)
  inboxes = close_run(moves).history[2].inboxes
  expect inboxes[1].messages[0] == :vote(false)
  expect inboxes[2].messages[0] == :vote(true)
}
