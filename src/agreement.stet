// Why the builders agree: what's true after each round, and a proof that the next round keeps it
// so. All that it assumes of the network is that honest messages arrive in their round. Nothing
// here is built into the program.
import ./builder { Builder, Builders, follows_rules }
import ./glyphs { GlyphList }
import ./protocol { builder_count, BuilderId, how_many, Inboxes, King, Round, rounds, Threshold }

// What the run starts from: each machine's build, which machine lies, and what it takes to echo.
pub spec data Setup { builds: [GlyphList; builder_count], liar: BuilderId?, threshold: Threshold }

pub spec fn Setup.every_honest(self, test: fn(BuilderId) -> Bool) -> Bool {
  every id in 0..builder_count { @liar == id or test(id) }
}

// The number of honest builders that built this list.
pub spec fn Setup.support(self, list: GlyphList?) -> Int {
  how_many(id => @liar != id and list == @builds[id])
}

// The number of matching builds that are enough.
spec fn Setup.enough(self) -> Int {
  if @threshold is :relaxed { 3 } else { 4 }
}

// Enough honest builders built the same list, so it has to be published.
pub spec fn Setup.is_sure(self) -> Bool {
  any list in @builds { @support(list) >= @enough() }
}

// Enough builders built it, counting on the liar if there is one. With `--majority`, two lists
// can be popular, but not if a release is sure.
spec fn Setup.is_none_or_popular(self, list: GlyphList?) -> Bool {
  list is none or @support(list) >= if @liar is none { @enough() } else { @enough() - 1 }
}

// Each builder is in its own place, with its own build and the same threshold.
spec fn Setup.is_kept_by(self, builders: Builders) -> Bool {
  every id in 0..builder_count {
    builders[id].id == id
      and builders[id].built == @builds[id]
      and builders[id].threshold == @threshold
  }
}

spec fn Setup.is_echoed(self, builders: Builders) -> Bool {
  @every_honest(id => @is_none_or_popular(builders[id].echo))
    and if @is_sure() { @every_honest(id => builders[id].echo is not none) }
}

// Nobody votes yes unless everyone has the same candidate, and a sure release has every vote.
spec fn Setup.is_narrowed(self, builders: Builders) -> Bool {
  @every_honest(id => @is_none_or_popular(builders[id].candidate))
    and (@shares_candidate(builders) or @all_vote(builders, false))
    and if @is_sure() { @all_vote(builders, true) }
}

spec fn Setup.shares_candidate(self, builders: Builders) -> Bool {
  candidate = builders[if @liar != 0 { 0 } else { 1 }].candidate
  candidate is not none and @every_honest(id => builders[id].candidate == candidate)
}

spec fn Setup.all_vote(self, builders: Builders, vote: Bool) -> Bool {
  @every_honest(id => builders[id].vote == vote)
}

spec fn Setup.is_settled(self, builders: Builders) -> Bool {
  @all_vote(builders, true) or @all_vote(builders, false)
}

// A firm vote is the one that an honest king will rule for, and a vote that has to stay is firm.
spec fn Setup.is_counted(self, builders: Builders, king: King) -> Bool {
  must_stay = @is_sure() or not @shares_candidate(builders) or (king == 1 and @liar != 0)
  @every_honest(id => if builders[id].is_firm { @all_vote(builders, builders[id].vote) })
    and if must_stay { @every_honest(id => builders[id].is_firm) }
}

// What's true once this many rounds are over.
pub spec fn Setup.holds_after(self, done: Int, builders: Builders) -> Bool {
  @is_kept_by(builders) and match done {
    0 => true
    1 => @is_echoed(builders)
    2 => @is_narrowed(builders)
    3 => @is_narrowed(builders) and @is_counted(builders, 0)
    4 => @is_narrowed(builders) and (@liar == 0 or @is_settled(builders))
    5 => @is_narrowed(builders) and @is_counted(builders, 1)
    else => @is_narrowed(builders) and @is_settled(builders)
  }
}

// Everyone has exactly what each honest builder sent. The liar's place may hold anything.
pub spec fn is_faithful(
  inboxes: Inboxes,
  round: Round,
  builders: Builders,
  liar: BuilderId?,
) -> Bool {
  every receiver in 0..builder_count {
    inboxes[receiver].round == round and every sender in 0..builder_count {
      liar == sender or inboxes[receiver].messages[sender] == builders[sender].message(round)
    }
  }
}

// What an audit can rely on. Everyone has the same message from an honest builder, of the kind that
// the round calls for. It's that builder's own build, or an echo of no list or of a popular one.
pub spec fn Setup.is_heard_truly(self, inboxes: Inboxes, round: Round) -> Bool {
  every receiver in 0..builder_count {
    @every_honest(sender => {
      message = inboxes[receiver].messages[sender]
      message == inboxes[0].messages[sender] and match round {
        :builds => message is some(:build(list)) and list == @builds[sender]
        :echoes => message is some(:echo(list)) and @is_none_or_popular(list)
        :votes(_) => message is some(:vote(_))
        :ruling(king) => sender != king or message is some(:vote(_))
      }
    })
  }
}

pub proof fn round_is_heard_truly(setup: Setup, done: Int, before: Builders, inboxes: Inboxes) {
  require 0 <= done < rounds.size, setup.holds_after(done, before)
  require is_faithful(inboxes, rounds[done], before, setup.liar)

  claim setup.is_heard_truly(inboxes, rounds[done])
}

pub proof fn round_makes_progress(
  setup: Setup,
  done: Int,
  before: Builders,
  inboxes: Inboxes,
  after: Builders,
) {
  require 0 <= done < rounds.size, setup.holds_after(done, before)
  require is_faithful(inboxes, rounds[done], before, setup.liar)
  require every id in 0..builder_count { follows_rules(before[id], inboxes[id], after[id]) }

  claim setup.holds_after(done + 1, after) by { cases done }

  // The two exchanges are the hard part, so they're taken one builder at a time.
  if done == 0 {
    prove every id in 0..builder_count { setup.is_none_or_popular(after[id].echo) } by {
      echo_is_popular(setup, before, inboxes, id, after[id])
    }
  }

  // A yes needs four echoes, of which three are honest, and everyone hears those three.
  if done == 1 {
    prove every id in 0..builder_count { setup.follows_echoes(before, after[id]) } by {
      candidate_follows_echoes(setup, before, inboxes, id, after[id])
    }
  }
}

// The number of honest builders that echo this list.
spec fn Setup.echo_count(self, builders: Builders, list: GlyphList?) -> Int {
  how_many(id => @liar != id and list is not none and builders[id].echo == list)
}

// What the honest builders' echoes settle for one builder, whatever the liar echoes to it.
spec fn Setup.follows_echoes(self, before: Builders, after: Builder) -> Bool {
  @is_none_or_popular(after.candidate)
    and (if after.vote { @echo_count(before, after.candidate) >= 3 })
    and @every_honest(id => {
      count = @echo_count(before, before[id].echo)
      (if count >= 3 { after.candidate == before[id].echo }) and if count >= 4 { after.vote }
    })
}

proof fn echo_is_popular(
  setup: Setup,
  before: Builders,
  inboxes: Inboxes,
  id: BuilderId,
  after: Builder,
) {
  require setup.is_kept_by(before), is_faithful(inboxes, :builds, before, setup.liar)
  require follows_rules(before[id], inboxes[id], after)

  claim setup.is_none_or_popular(after.echo)
}

proof fn candidate_follows_echoes(
  setup: Setup,
  before: Builders,
  inboxes: Inboxes,
  id: BuilderId,
  after: Builder,
) {
  require setup.is_echoed(before), is_faithful(inboxes, :echoes, before, setup.liar)
  require follows_rules(before[id], inboxes[id], after)

  claim setup.follows_echoes(before, after)
}

pub proof fn last_round_decides(setup: Setup, builders: Builders, one: BuilderId) {
  require setup.holds_after(rounds.size, builders), setup.liar != one

  claim setup.every_honest(id => builders[id].release() == builders[one].release())
  claim setup.is_none_or_popular(builders[one].release())
  claim every list in setup.builds {
    if setup.support(list) >= setup.enough() { builders[one].release() == list }
  }
}

// The rest of this file shows that a liar that sends nothing helps no list to a release.

// Nobody has a message from the liar.
pub spec fn is_unheard(inboxes: Inboxes, liar: BuilderId?) -> Bool {
  every receiver in 0..builder_count {
    every sender in 0..builder_count {
      liar != sender or inboxes[receiver].messages[sender] is none
    }
  }
}

// Three honest builders built the list that this builder echoes, and its candidate.
spec fn Setup.has_honest_backing(self, builder: Builder) -> Bool {
  (builder.echo is none or @support(builder.echo) >= 3)
    and (builder.candidate is none or @support(builder.candidate) >= 3)
}

pub spec fn Setup.is_unaided(self, builders: Builders) -> Bool {
  every id in 0..builder_count { @has_honest_backing(builders[id]) }
}

pub proof fn silence_helps_nobody(
  setup: Setup,
  round: Round,
  before: Builders,
  inboxes: Inboxes,
  after: Builders,
) {
  require setup.is_kept_by(before), is_faithful(inboxes, round, before, setup.liar)
  require every id in 0..builder_count { follows_rules(before[id], inboxes[id], after[id]) }

  claim if is_unheard(inboxes, setup.liar) and setup.is_unaided(before) { setup.is_unaided(after) }
}
