// The rules that each builder follows. In each round it sends one message to everyone, and when the
// round's time is up it acts on its inbox. A missing message, or one of the wrong kind, backs no
// list and counts as a vote of no.
//
// Two exchanges turn the choice among lists into a yes-or-no vote (Turpin and Coan, 1984). The
// phase king algorithm then settles that vote (Berman and Garay, 1989).
import ./glyphs { GlyphList }
import ./protocol {
  builder_count, BuilderId, how_many, Inbox, majority, Message, per_builder, quorum, Round,
  Threshold,
}

pub type Builder {
  pub readonly id: BuilderId,
  pub readonly built: GlyphList,
  pub readonly threshold: Threshold,
  pub readonly echo: GlyphList? = none,  // The list that enough builders said they built.
  pub readonly candidate: GlyphList? = none,  // The list that a majority echoed.
  pub readonly vote: Bool = false,  // Whether to publish the candidate.
  pub readonly is_firm: Bool = false,  // A quorum voted this way, so the king can't overrule it.
}

pub type Builders = [Builder; builder_count]

pub fn Builder.new(id: BuilderId, built: GlyphList, threshold: Threshold) -> Builder {
  Builder { id, built, threshold }
}

// Returns what this builder sends to everyone in a round.
pub fn Builder.message(self, round: Round) -> Message? {
  match round {
    :builds => :build(@built)
    :echoes => :echo(@echo)
    :votes(_) => :vote(@vote)
    :ruling(king) => if @id == king { :vote(@vote) } else { none }
  }
}

pub fn Builder.end_round(edit self, inbox: Inbox) {
  claim follows_rules(old self, inbox, self)

  heard = per_builder(sender => inbox.round.admit(inbox.messages[sender]))
  match inbox.round {
    :builds => @echo = backed_by(@threshold.senders_needed, lists_in(heard))
    :echoes => {
      echoes = lists_in(heard)
      @candidate = backed_by(majority, echoes)
      @vote = backed_by(quorum, echoes) is not none
    }
    :votes(_) => {
      ayes = heard.count(message => message == :vote(true))
      @vote = ayes >= majority
      @is_firm = max(ayes, builder_count - ayes) >= quorum
    }
    :ruling(king) => if not @is_firm { @vote = heard[king] == :vote(true) }
  }
}

// Returns the list that this builder publishes after the last round, or none if it declines.
pub fn Builder.release(self) -> GlyphList? {
  if @vote { @candidate } else { none }
}

// The list that each sender named, if any.
type Named = [GlyphList?; builder_count]

fn lists_in(heard: [Message?; builder_count]) -> Named {
  per_builder(sender => match heard[sender] {
    some(:build(list)) => list
    some(:echo(list)) => list
    some(:vote(_)) | none => none
  })
}

// Returns a list that at least `needed` senders named.
fn backed_by(needed: Int, lists: Named) -> GlyphList? {
  claim is_pick(result, needed, lists)

  for list in lists {
    if list is not none and lists.count(other => other == list) >= needed { return list }
  }

  none
}

// The rest of this file says what a round does to a builder, for the proof of agreement. It has its
// own counts and its own reading of the messages, so that it checks the code above.

spec fn is_yes(message: Message?) -> Bool { message is some(:vote(true)) }

spec fn built_lists(inbox: Inbox) -> Named {
  per_builder(sender => if inbox.messages[sender] is some(:build(list)) { list } else { none })
}

spec fn echoed_lists(inbox: Inbox) -> Named {
  per_builder(sender => if inbox.messages[sender] is some(:echo(list)) { list } else { none })
}

spec fn backers(list: GlyphList?, lists: Named) -> Int {
  if list is none { 0 } else { how_many(sender => lists[sender] == list) }
}

// The pick has enough backers, and there's one whenever some list has.
spec fn is_pick(pick: GlyphList?, needed: Int, lists: Named) -> Bool {
  if pick is none {
    every list in lists { list is none or backers(list, lists) < needed }
  } else {
    backers(pick, lists) >= needed
  }
}

pub spec fn follows_rules(before: Builder, inbox: Inbox, after: Builder) -> Bool {
  match inbox.round {
    :builds => after == Builder { ..before, echo: after.echo }
      and is_pick(after.echo, if before.threshold is :relaxed { 3 } else { 4 }, built_lists(inbox))
    :echoes => {
      echoes = echoed_lists(inbox)
      after == Builder { ..before, candidate: after.candidate, vote: after.vote }
        and is_pick(after.candidate, 3, echoes)
        and after.vote == (backers(after.candidate, echoes) >= 4)
    }
    :votes(_) => {
      ayes = how_many(sender => is_yes(inbox.messages[sender]))
      after == Builder { ..before, vote: ayes >= 3, is_firm: ayes >= 4 or ayes <= 1 }
    }
    :ruling(king) => after == Builder {
      ..before,
      vote: if before.is_firm { before.vote } else { is_yes(inbox.messages[king]) },
    }
  }
}
