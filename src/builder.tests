import ./protocol { rounds }
import ./samples { good, Sample }

// Makes an inbox from one character for each sender. Here g and w are builds of the good and the
// wider list, G and W are their echoes, 0 is an echo of no list, y and n are votes, and a dot is
// silence.
fn inbox_of(round: Round, heard: Str) -> Inbox {
  var inbox = Inbox(round)
  for sender in 0..builder_count {
    message: Message = match heard[sender] {
      'g' => :build(good())
      'w' => :build(Sample.wider.list())
      'G' => :echo(good())
      'W' => :echo(Sample.wider.list())
      '0' => :echo(none)
      'y' => :vote(true)
      'n' => :vote(false)
      '.' => continue
      else => panic("no such message")
    }

    inbox.receive(sender, round, message)
  }

  inbox
}

// The first builder, which built a list of its own, after it has heard one round.
fn having_heard(round: Round, heard: Str, threshold: Threshold = :strict) -> Builder {
  var builder = Builder(0, Sample.short.list(), threshold)
  builder.end_round(inbox_of(round, heard))
  builder
}

test "a builder begins by sending what it built" {
  expect Builder(0, good(), :strict).message(:builds) == :build(good())
}

test "a list that four builders built is echoed, whatever this one built" {
  expect having_heard(:builds, each("ggggg", "wgggg", "gg.gg")).message(:echoes) == :echo(good())
}

test "no list is echoed with fewer than four" {
  expect having_heard(:builds, each("gggww", "ggg..", "gggG.", ".....")).message(:echoes)
    == :echo(none)
}

test "with --majority, a list that three builders sent is echoed, and no list with fewer" {
  expect having_heard(:builds, each("ggggg", "wgggg", "wwggg", "g.g.g"), :relaxed).message(:echoes)
    == :echo(good())
  expect having_heard(:builds, each("ggww.", "gg...", "ggG..", "....."), :relaxed).message(:echoes)
    == :echo(none)
}

test "with --majority, the later rounds go just as they do without it" {
  round = each(rounds[1..])
  heard = each("GGGG.", "GGG00", "GG0WW", "yyyyn", "yyynn", "nnyyn", "nnnny")
  expect having_heard(round, heard, :relaxed)
    == Builder { ..having_heard(round, heard), threshold: :relaxed }
}

test "four echoes make a candidate and a vote for it" {
  builder = having_heard(:echoes, each("GGGGG", "WGGGG", "GG0GG", "GGGG."))
  expect builder.candidate == good() and builder.vote
}

test "three echoes make a candidate, in case the others vote for it" {
  builder = having_heard(:echoes, each("W0GGG", "GGG..", "GGGg0"))
  expect builder.candidate == good() and not builder.vote
}

test "fewer than three echoes make no candidate" {
  builder = having_heard(:echoes, each("GG0WW", "00000", "W0000", "....."))
  expect builder.candidate is none and not builder.vote
}

// A builder whose candidate is the good list, after the phase in which the second builder is king.
fn after_phase(votes: Str, ruling: Str) -> Builder {
  var builder = having_heard(:echoes, "GGG00")
  builder.end_round(inbox_of(:votes(1), votes))
  builder.end_round(inbox_of(:ruling(1), ruling))
  builder
}

test "only the king rules, and it rules for the majority that it heard" {
  expect having_heard(:votes(0), "nnyyy").message(:ruling(0)) == :vote(true)
  expect having_heard(:votes(0), each("yynnn", "yy...")).message(:ruling(0)) == :vote(false)
  expect having_heard(:votes(1), "yyyyy").message(:ruling(1)) is none
}

test "the king can't overrule four votes" {
  ruling = each(".y...", ".n...", ".....")
  expect after_phase(each("yyyyy", "ynyyy", "y.yyy"), ruling).release() == good()
  expect after_phase(each("nnnnn", "nynnn", "nynn."), ruling).release() is none
}

test "the king settles a close vote, and nobody else does" {
  votes = each("yyynn", "yynnn")
  expect after_phase(votes, "nynnn").release() == good()
  expect after_phase(votes, each("ynyyy", "y.yyy", "yGyyy")).release() is none
}
