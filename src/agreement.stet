// Why the builders agree: what's true after each round, and a proof that the next round keeps it
// so. All that it assumes of the network is that honest messages arrive in their round. Nothing
// here is built into the program.
import ./builder { Builder, Builders, follows_rules }
import ./glyphs { GlyphList }
import ./protocol { builder_count, BuilderId, how_many, Inboxes, King, Round, rounds, Threshold }

// What the run starts from: each machine's build, which machine lies, and what it takes to echo.
pub spec data Setup { builds: [GlyphList; builder_count], liar: BuilderId?, threshold: Threshold }

pub spec fn Setup.every_honest(self, test: fn(BuilderId) -> Bool) -> Bool {
  every id in 0..builder_count { @liar == id or test(id) }
}

// The number of honest builders that built this list.
pub spec fn Setup.support(self, list: GlyphList?) -> Int {
  how_many(id => @liar != id and list == @builds[id])
}

// Four honest builders built the same list, so it has to be published.
pub spec fn Setup.has_quorum(self) -> Bool {
  any list in @builds { @support(list) >= 4 }
}

// A quorum built it, counting on the liar if there is one. Only one list can have the support of
// three, so all such lists are the same.
spec fn Setup.is_none_or_popular(self, list: GlyphList?) -> Bool {
  list is none or @support(list) >= if @liar is none { 4 } else { 3 }
}

// Each builder is in its own place, with its own build.
spec fn Setup.is_kept_by(self, builders: Builders) -> Bool {
  every id in 0..builder_count { builders[id].id == id and builders[id].built == @builds[id] }
}

spec fn Setup.is_echoed(self, builders: Builders) -> Bool {
  @every_honest(id => @is_none_or_popular(builders[id].echo))
    and if @has_quorum() { @every_honest(id => builders[id].echo is not none) }
}

// Nobody votes yes unless everyone knows the candidate, and a quorum's list has every vote.
spec fn Setup.is_narrowed(self, builders: Builders) -> Bool {
  @every_honest(id => @is_none_or_popular(builders[id].candidate))
    and (@every_honest(id => builders[id].candidate is not none) or @all_vote(builders, false))
    and if @has_quorum() { @all_vote(builders, true) }
}

spec fn Setup.all_vote(self, builders: Builders, vote: Bool) -> Bool {
  @every_honest(id => builders[id].vote == vote)
}

spec fn Setup.is_settled(self, builders: Builders) -> Bool {
  @all_vote(builders, true) or @all_vote(builders, false)
}

// A firm vote is the one that an honest king will rule for, and a vote that has to stay is firm.
spec fn Setup.is_counted(self, builders: Builders, king: King) -> Bool {
  must_stay = @has_quorum()
    or not @every_honest(id => builders[id].candidate is not none)
    or (king == 1 and @liar != 0)
  @every_honest(id => if builders[id].is_firm { @all_vote(builders, builders[id].vote) })
    and if must_stay { @every_honest(id => builders[id].is_firm) }
}

// What's true once this many rounds are over.
pub spec fn Setup.holds_after(self, done: Int, builders: Builders) -> Bool {
  @is_kept_by(builders) and match done {
    0 => true
    1 => @is_echoed(builders)
    2 => @is_narrowed(builders)
    3 => @is_narrowed(builders) and @is_counted(builders, 0)
    4 => @is_narrowed(builders) and (@liar == 0 or @is_settled(builders))
    5 => @is_narrowed(builders) and @is_counted(builders, 1)
    else => @is_narrowed(builders) and @is_settled(builders)
  }
}

// Everyone has exactly what each honest builder sent. The liar's place may hold anything.
pub spec fn is_faithful(
  inboxes: Inboxes,
  round: Round,
  builders: Builders,
  liar: BuilderId?,
) -> Bool {
  every receiver in 0..builder_count {
    inboxes[receiver].round == round and every sender in 0..builder_count {
      liar == sender or inboxes[receiver].messages[sender] == builders[sender].message(round)
    }
  }
}

// What an audit can rely on. Everyone has the same message from an honest builder, of the kind that
// the round calls for. It's that builder's own build, or an echo of no list or of a popular one.
pub spec fn Setup.is_heard_truly(self, inboxes: Inboxes, round: Round) -> Bool {
  every receiver in 0..builder_count {
    @every_honest(sender => {
      message = inboxes[receiver].messages[sender]
      message == inboxes[0].messages[sender] and match round {
        :builds => message is some(:build(list)) and list == @builds[sender]
        :echoes => message is some(:echo(list)) and @is_none_or_popular(list)
        :votes(_) => message is some(:vote(_))
        :ruling(king) => sender != king or message is some(:vote(_))
      }
    })
  }
}

pub proof fn round_is_heard_truly(setup: Setup, done: Int, before: Builders, inboxes: Inboxes) {
  require 0 <= done < rounds.size, setup.holds_after(done, before)
  require is_faithful(inboxes, rounds[done], before, setup.liar)

  claim setup.is_heard_truly(inboxes, rounds[done])
}

pub proof fn round_makes_progress(
  setup: Setup,
  done: Int,
  before: Builders,
  inboxes: Inboxes,
  after: Builders,
) {
  require 0 <= done < rounds.size, setup.holds_after(done, before)
  require is_faithful(inboxes, rounds[done], before, setup.liar)
  require every id in 0..builder_count { follows_rules(before[id], inboxes[id], after[id]) }

  claim setup.holds_after(done + 1, after) by { cases done }

  // The two exchanges are the hard part, so they're taken one builder at a time.
  if done == 0 {
    prove every id in 0..builder_count { setup.is_none_or_popular(after[id].echo) } by {
      echo_is_popular(setup, before, inboxes, id, after[id])
    }
  }

  // A yes needs four echoes, of which three are honest, and everyone hears those three.
  if done == 1 {
    prove every id in 0..builder_count {
      setup.is_none_or_popular(after[id].candidate)
        and (if after[id].vote { setup.echo_count(before) >= 3 })
        and (if setup.echo_count(before) >= 3 { after[id].candidate is not none })
        and (if setup.echo_count(before) >= 4 { after[id].vote })
    } by {
      candidate_follows_echoes(setup, before, inboxes, id, after[id])
    }
  }
}

// The number of honest builders that echo a list.
spec fn Setup.echo_count(self, builders: Builders) -> Int {
  how_many(id => @liar != id and builders[id].echo is not none)
}

proof fn echo_is_popular(
  setup: Setup,
  before: Builders,
  inboxes: Inboxes,
  id: BuilderId,
  after: Builder,
) {
  require setup.is_kept_by(before), is_faithful(inboxes, :builds, before, setup.liar)
  require follows_rules(before[id], inboxes[id], after)

  claim setup.is_none_or_popular(after.echo)
}

proof fn candidate_follows_echoes(
  setup: Setup,
  before: Builders,
  inboxes: Inboxes,
  id: BuilderId,
  after: Builder,
) {
  require setup.is_echoed(before), is_faithful(inboxes, :echoes, before, setup.liar)
  require follows_rules(before[id], inboxes[id], after)

  claim setup.is_none_or_popular(after.candidate)
  claim if after.vote { setup.echo_count(before) >= 3 }
  claim if setup.echo_count(before) >= 3 { after.candidate is not none }
  claim if setup.echo_count(before) >= 4 { after.vote }
}

pub proof fn last_round_decides(setup: Setup, builders: Builders, one: BuilderId) {
  require setup.holds_after(rounds.size, builders), setup.liar != one

  claim setup.every_honest(id => builders[id].release() == builders[one].release())
  claim setup.is_none_or_popular(builders[one].release())
  claim every list in setup.builds {
    if setup.support(list) >= 4 { builders[one].release() == list }
  }
}
