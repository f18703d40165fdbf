import ./protocol { per_builder }
import ./samples { good, lists_of, run_of, Sample }

fn release(samples: [Sample; 5], id: BuilderId, tactic: Tactic, seed: Int) -> GlyphList? {
  run_of(lists_of(samples), (id, tactic), seed).release()
}

test "no tactic stops the list that all the honest builders built" (seed: Int, own: Sample) {
  for id in 0..builder_count {
    var samples = [Sample.good; 5]
    samples[id] = own
    for tactic in Tactic.all { expect release(samples, id, tactic, seed) == good() }
  }
}

test "no tactic gets the liar's own list published" (seed: Int, tactic: Tactic) {
  expect release([:short, :good, :good, :good, :wider], 0, tactic, seed) != Sample.short.list()
  expect release([:short, :short, :short, :good, :wider], 0, tactic, seed) is none
}

// Three honest builders agree here, and so did the liar's build.
const close: [Sample; 5] = [:good, :good, :good, :good, :wider]

test "a close vote depends on the liar" {
  expect release(close, 0, :forge, 0) == good()
  expect release(close, 0, :silent, 0) is none
}

test "the seed decides a close vote, for the tactics that use it" {
  tactic = each(Tactic.split, :drop, :late, :babble)
  published = List.filled_by(200, seed => release(close, 0, tactic, seed))
  expect published.has(good()) and published.has(none)
}

test "a seed repeats its moves" (seed: Int, tactic: Tactic) {
  expect liar(2, tactic, lists_of(close), seed) == liar(2, tactic, lists_of(close), seed)
}

// The rest of these tests hold each tactic to its row of the table in README.md.

// What each builder heard from the liar in each round of a whole run.
fn heard_from(id: BuilderId, tactic: Tactic, builds: Builds, seed: Int) -> List<List<Message?>> {
  ended = run_of(builds, (id, tactic), seed)
  ended.history.map(record => record.inboxes.map(inbox => inbox.messages[id]))
}

test "split backs the most common list to some builders, and opposes it to the others" (
  id: BuilderId,
  own: Sample,
  seed: Int,
) {
  // One honest builder is the odd one out, wherever it stands.
  odd = each(0..5)
  var samples = [Sample.good; 5]
  samples[odd] = :wider
  samples[id] = own

  // A liar that built the most common list has no other to name.
  yes: Message = :vote(true)
  no: Message? = :vote(false)
  backing: List<Message> = [:build(good()), :echo(good()), yes, yes, yes, yes]
  opposing: List<Message?> = if own is :good {
    [none, none, no, no, no, no]
  } else {
    [:build(own.list()), :echo(own.list()), no, no, no, no]
  }

  for index, heard in heard_from(id, :split, lists_of(samples), seed) {
    var honest = copy heard
    _ = honest.remove(id)
    backed = honest.count(message => message == backing[index])
    expect backed == if index == 0 { 3 } else { 2 }
    expect honest.count(message => message == opposing[index]) == 4 - backed
  }
}

// There are five lists to draw from, so this covers every way that five builds can match.
test "split backs a list that most honest builders built: its own, or else the lowest builder's" {
  id = each(0..5)
  choices = Sample.all.map(sample => sample.list()) + [Frozen.of([])]
  for number in 0..5.pow(5) {
    builds = per_builder(at => choices[number / 5.pow(at) % 5])
    var honest = copy builds[..]
    own = honest.remove(id)
    tied =
      honest.filter(list => honest.all(other => built_by(other, honest) <= built_by(list, honest)))
    expected = if tied.has(own) { own } else { tied[0] }

    moves = liar(id, :split, builds, number).moves
    expect moves.count(move => move.says == :lie(:build(expected))) == 3
    expect moves.count(move => move.says == :lie(:echo(expected))) == 2
  }
}

fn built_by(list: GlyphList, builds: [GlyphList]) -> Int { builds.count(other => other == list) }

test "forge tells everyone to publish its own list" (
  id: BuilderId,
  samples: [Sample; 5],
  seed: Int,
) {
  own = samples[id].list()
  yes: Message? = :vote(true)
  said: List<Message?> = [:build(own), :echo(own), yes, yes, yes, yes]
  expect heard_from(id, :forge, lists_of(samples), seed)
    == said.map(message => List.filled(5, message))
}

test "silent sends nothing" (id: BuilderId, samples: [Sample; 5], seed: Int) {
  expect liar(id, :silent, lists_of(samples), seed) == Liar { id, moves: [] }
}

// The seeds are fixed, so the shares below are the same in every run.
const seed_count = 400

// For each seed, the moves that the liar aims at one builder in one round.
fn moves_in_slot(tactic: Tactic, round: Round, receiver: BuilderId) -> List<List<Move>> {
  builds = lists_of([:short, :good, :good, :redrawn, :wider])
  List.filled_by(seed_count, seed => {
    liar(0, tactic, builds, seed).moves
      .filter(move => { move.round == round and move.receiver == receiver })
  })
}

fn is_about_half(part: Int, whole: Int) -> Bool { 40 * whole <= 100 * part <= 60 * whole }

fn is_late(move: Move) -> Bool { move.delay >= 100ms }

test "drop follows the rules, but loses each message about half of the time" {
  slots = moves_in_slot(:drop, each(rounds), each(0..5))
  expect slots.all(moves => moves.size <= 1)
  expect slots.all(moves => moves.all(move => move.says is :truth and not is_late(move)))
  expect is_about_half(slots.count(moves => moves.is_empty()), seed_count)
}

test "late follows the rules, but each message misses its round about half of the time" {
  slots = moves_in_slot(:late, each(rounds), each(0..5))
  expect slots.all(moves => moves.size == 1 and moves[0].says is :truth)
  expect is_about_half(slots.count(moves => is_late(moves[0])), seed_count)
}

test "drop and late choose for each message, and not once for the whole run" {
  for seed in 0..20 {
    builds = lists_of(close)
    expect 0 < liar(0, :drop, builds, seed).moves.size < 30
    expect 0 < liar(0, :late, builds, seed).moves.count(is_late) < 30
  }
}

test "babble sends up to two messages, at any time" {
  slots = moves_in_slot(:babble, each(rounds), each(0..5))
  expect Set.of(slots.map(moves => moves.size)) == Set.of([0, 1, 2])

  sent = slots.flat_map(moves => moves)
  expect is_about_half(sent.count(is_late), sent.size)
}

test "babble sends every kind of message in every round" {
  round = each(rounds)
  var sent = List<Move>()
  for receiver in 0..5 {
    for moves in moves_in_slot(:babble, round, receiver) { sent += moves }
  }

  var kinds: List<Message> = [:vote(true), :vote(false)]
  for sample in Sample.all { kinds += [:build(sample.list()), :echo(sample.list())] }
  expect kinds.all(message => sent.any(move => move.says == :lie(message)))
}
