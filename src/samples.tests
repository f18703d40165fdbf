// Glyphs, lists and simulated runs for the tests to share.
import ./glyphs { Glyph, GlyphList }
import ./protocol { BuilderId, Message, per_builder, Round, Threshold }
import ./simulation { Builds, Liar, Move, Run }
import ./tactics { Tactic }

pub fn glyph(name: Str, width: Int = 1, outline: Str = "x") -> Glyph {
  Glyph { name, width, outline }
}

// Each differs from `good` in one small way. There are few, so that generated builds often match.
pub type Sample = good | wider | redrawn | short

pub fn Sample.list(self) -> GlyphList {
  a = glyph("A", 640, "a-1")
  b = glyph("B", 600, "b-1")
  Frozen.of(match self {
    :good => [a, b]
    :wider => [a, Glyph { ..b, width: 601 }]
    :redrawn => [Glyph { ..a, outline: "a-2" }, b]
    :short => [a]
  })
}

pub fn good() -> GlyphList { Sample.good.list() }

pub fn lists_of(samples: [Sample; 5]) -> Builds { per_builder(id => samples[id].list()) }

// The liar's moves that send this message to these builders. By default, they're on time.
pub fn tell(
  round: Round,
  receivers: [BuilderId],
  message: Message,
  delay: Duration = 50ms,
) -> List<Move> {
  receivers.map(receiver => Move { round, receiver, says: :lie(message), delay })
}

// Runs the builds as the command would: with no liar, or with one that follows a tactic.
pub fn run_of(
  builds: Builds,
  liar: (BuilderId, Tactic)? = none,
  seed: Int = 0,
  threshold: Threshold = :strict,
) -> Run {
  lying = liar.map(((id, tactic)) => tactics.liar(id, tactic, builds, seed))
  simulation.run(builds, lying, seed, threshold)
}

// Runs the builds with a liar that makes just these moves.
pub fn run_with_moves(
  builds: Builds,
  liar: BuilderId,
  moves: List<Move>,
  threshold: Threshold = :strict,
) -> Run {
  simulation.run(builds, Liar { id: liar, moves }, 0, threshold)
}
