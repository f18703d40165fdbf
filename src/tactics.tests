import ./samples { lists_of, Sample }
import ./simulation

fn good() -> GlyphList { Sample.good.list() }

fn release(samples: [Sample; 5], id: BuilderId, tactic: Tactic, seed: Int) -> GlyphList? {
  builds = lists_of(samples)
  simulation.run(builds, liar(id, tactic, builds, seed), seed).release()
}

test "no tactic stops the list that all the honest builders built" (seed: Int, own: Sample) {
  for id in 0..builder_count {
    var samples = [Sample.good; 5]
    samples[id] = own
    for tactic in Tactic.all { expect release(samples, id, tactic, seed) == good() }
  }
}

test "no tactic gets the liar's own list published" (seed: Int, tactic: Tactic) {
  expect release([:short, :good, :good, :good, :wider], 0, tactic, seed) != Sample.short.list()
  expect release([:short, :short, :short, :good, :wider], 0, tactic, seed) is none
}

// Three honest builders agree here, and so did the liar's build.
const close: [Sample; 5] = [:good, :good, :good, :good, :wider]

test "a close vote depends on the liar" {
  expect release(close, 0, :forge, 0) == good()
  expect release(close, 0, :silent, 0) is none
}

test "the seed decides a close vote, for the tactics that use it" {
  tactic = each(Tactic.split, :drop, :late, :babble)
  published = List.filled_by(200, seed => release(close, 0, tactic, seed))
  expect published.has(good()) and published.has(none)
}

test "a seed repeats its moves" (seed: Int, tactic: Tactic) {
  expect liar(2, tactic, lists_of(close), seed) == liar(2, tactic, lists_of(close), seed)
}
