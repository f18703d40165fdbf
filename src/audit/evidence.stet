// What the honest builders can tell about each builder, from just the messages that counted for
// them. Nothing here looks at what a builder was given to build, or at what the liar heard.
import ../glyphs { GlyphList }
import ../protocol { builder_count, BuilderId, how_many, majority, Message, per_builder }
import ../simulation { RoundRecord, Run }

// A list, and the builders that have it.
pub data Holding { list: GlyphList, builders: List<BuilderId>, is_published: Bool }

pub type Offense = silent | two_stories | false_echo

// The rounds are counted from 0 here.
pub data Charge { builder: BuilderId, offense: Offense, rounds: List<Size> }

const everyone = per_builder(id => id)

// Returns each distinct list, with most builders first. A release wins a tie, and other ties go by
// lowest builder.
pub fn holdings(run: Run) -> List<Holding> {
  // Each list that some builder has is there once, with just the builders that have it.
  claim every holding in result { is_true(holding, run) }
  claim every id in 0..builder_count { is_listed(id, result, run) }
  claim result.all_distinct(holding => holding.list)

  // An honest builder is under the list that it built, and no other.
  claim every id in 0..builder_count {
    if run.is_honest(id) {
      (any holding in result { holding.builders.has(id) }) and every holding in result {
        holding.builders.has(id) == (holding.list == run.builders[id].built)
      }
    }
  }

  // Just the released list is marked, and it comes first.
  claim every at, holding in result {
    holding.is_published == (at == 0 and run.release() is not none)
  }

  claim if run.release() is some(list) { result.size > 0 and result[0].list == list }

  var found = List<Holding>()
  for id in 0..builder_count {
    invariant every holding in found { is_true(holding, run) }
    invariant every done in 0..id { is_listed(done, found, run) }

    list = list_of(id, run) else continue
    if found.any(holding => holding.list == list) { continue }
    builders = holders_of(list, run)
    found.push(Holding { list, builders, is_published: run.release() == list })
  }

  // No list has more builders than a release, though with `--majority` one can have as many. The
  // sort is stable, so other ties stay in the order of their lowest builders.
  found.sort_by(holding => (not holding.is_published, -holding.builders.size))
  proof honest_builders_have_their_builds(run)
  prove found.all_distinct(holding => holding.list)
  prove every id in 0..builder_count {
    not run.is_honest(id) or any holding in found { holding.list == run.builders[id].built }
  }

  proof release_comes_first(found, run)
  found
}

fn holders_of(list: GlyphList, run: Run) -> List<BuilderId> {
  claim result.size == holder_count(list, run)
  claim every id in 0..builder_count { result.has(id) == has_list(id, list, run) }

  everyone.filter(id => list_of(id, run) == list)
}

// A builder has a list if every honest builder got that same list from it in the first round.
fn list_of(sender: BuilderId, run: Run) -> GlyphList? {
  claim every list: GlyphList { (result == list) == has_list(sender, list, run) }

  heard = heard_from(sender, run.history[0], run)
  some(:build(list)) = heard[0] else return none
  if heard.all(message => message == heard[0]) { list } else { none }
}

// Returns one charge for each kind of offense that a builder committed.
pub fn charges(run: Run) -> List<Charge> {
  // An honest builder is never charged.
  claim every charge in result { not run.is_honest(charge.builder) }

  // Each charge has just the rounds that the evidence shows, and no offense goes uncharged.
  claim every charge in result { is_founded(charge, run) }
  claim every builder in 0..builder_count {
    every offense: Offense { is_charged_if_guilty(builder, offense, result, run) }
  }

  var found = List<Charge>()
  for builder in 0..builder_count {
    invariant every charge in found { is_founded(charge, run) }

    for at, offense in Offense.all {
      invariant every done in 0..builder {
        every other: Offense { is_charged_if_guilty(done, other, found, run) }
      }

      invariant every done in Offense.all[..at] { is_charged_if_guilty(builder, done, found, run) }

      rounds = guilty_rounds(builder, offense, run)
      if not rounds.is_empty() { found.push(Charge { builder, offense, rounds }) }
    }
  }

  prove every charge in found { not run.is_honest(charge.builder) } by {
    honest_builders_are_innocent(charge.builder, charge.offense, charge.rounds[0], run)
  }

  found
}

fn guilty_rounds(builder: BuilderId, offense: Offense, run: Run) -> List<Size> {
  claim are_rounds_of(result, builder, offense, run)

  var rounds = List<Size>()
  for index, record in run.history {
    if is_guilty(builder, offense, record, run) { rounds.push(index) }
  }

  rounds
}

fn is_guilty(sender: BuilderId, offense: Offense, record: RoundRecord, run: Run) -> Bool {
  claim result == shows_offense(sender, offense, record, run)

  // Only the king has to send in a ruling.
  if record.round is :ruling(king) and king != sender { return false }

  heard = heard_from(sender, record, run)
  match offense {
    :silent => heard.has(none)
    :two_stories =>
      heard.any(one => one is not none and heard.any(other => other is not none and other != one))
    :false_echo =>
      heard.any(message => message is some(:echo(some(list))) and is_false_echo(list, run))
  }
}

// An echo is false if no majority has its list, unless the rules had an honest builder echo that
// list too. That takes `--majority`, where the liar can be the third to send a list that two have.
fn is_false_echo(list: GlyphList, run: Run) -> Bool {
  claim result == (holder_count(list, run) < 3 and not is_excused(list, run))

  holders = holders_of(list, run).size
  if holders >= majority { return false }

  // Comparing lists is slow, and only the liar can have sent this one without having it.
  proof liar_is_one_more_sender(list, run)
  is_within_reach = holders + 1 >= run.threshold.senders_needed
  not (is_within_reach and met_threshold(list, run))
}

// Whether some honest builder got this list from enough builders in the first round to echo it.
fn met_threshold(list: GlyphList, run: Run) -> Bool {
  claim result == came_from(run.threshold.senders_needed, list, run)

  for receiver, inbox in run.history[0].inboxes {
    if not run.is_honest(receiver) { continue }
    senders = inbox.messages.count(message => message == :build(list))
    if senders >= run.threshold.senders_needed { return true }
  }

  false
}

// Returns the message from this sender that counted, if any did, for each honest builder.
fn heard_from(sender: BuilderId, record: RoundRecord, run: Run) -> List<Message?> {
  claim result.size > 0
  claim every receiver in 0..builder_count {
    if run.is_honest(receiver) { result.has(counted(sender, receiver, record)) }
  }

  claim every message in result {
    any receiver in 0..builder_count {
      run.is_honest(receiver) and message == counted(sender, receiver, record)
    }
  }

  honest = everyone.filter(id => run.is_honest(id))
  honest.map(receiver => record.round.admit(record.inboxes[receiver].messages[sender]))
}

// The rest of this file says what the evidence shows, and why it can't harm an honest builder.

spec fn counted(sender: BuilderId, receiver: BuilderId, record: RoundRecord) -> Message? {
  message = record.inboxes[receiver].messages[sender]
  match (record.round, message) {
    (:builds, some(:build(_))) | (:echoes, some(:echo(_))) => message
    (:votes(_) | :ruling(_), some(:vote(_))) => message
    else => none
  }
}

spec fn has_list(id: BuilderId, list: GlyphList, run: Run) -> Bool {
  every receiver in 0..builder_count {
    run.liar == receiver or run.history[0].inboxes[receiver].messages[id] == :build(list)
  }
}

spec fn holder_count(list: GlyphList, run: Run) -> Int { how_many(id => has_list(id, list, run)) }

// Some honest builder got this list from this many builders or more in the first round.
spec fn came_from(count: Int, list: GlyphList, run: Run) -> Bool {
  any receiver in 0..builder_count {
    run.liar != receiver and run.history[0].inboxes[receiver].senders_of(list) >= count
  }
}

spec fn is_excused(list: GlyphList, run: Run) -> Bool {
  run.threshold is :relaxed and came_from(3, list, run)
}

proof fn liar_is_one_more_sender(list: GlyphList, run: Run) {
  claim not came_from(holder_count(list, run) + 2, list, run)
}

spec fn is_true(holding: Holding, run: Run) -> Bool {
  holding.builders.size == holder_count(holding.list, run)
    and holding.builders.size > 0
    and (every id in 0..builder_count {
      holding.builders.has(id) == has_list(id, holding.list, run)
    })
    and holding.is_published == (run.release() == holding.list)
}

spec fn is_listed(id: BuilderId, found: [Holding], run: Run) -> Bool {
  every list: GlyphList {
    if has_list(id, list, run) {
      any holding in found { holding.list == list }
    }
  }
}

proof fn honest_builders_have_their_builds(run: Run) {
  claim every id in 0..builder_count {
    if run.is_honest(id) { has_list(id, run.builders[id].built, run) }
  }
}

// An honest builder built the release, so it's among the lists.
proof fn release_comes_first(found: [Holding], run: Run) {
  require every holding in found { is_true(holding, run) }
  require every holding in found { found[0].is_published or not holding.is_published }
  require every id in 0..builder_count {
    not run.is_honest(id) or any holding in found { holding.list == run.builders[id].built }
  }

  claim if run.release() is some(list) { found.size > 0 and found[0].list == list }
}

spec fn shows_offense(sender: BuilderId, offense: Offense, record: RoundRecord, run: Run) -> Bool {
  must_send = record.round is not :ruling(_) or record.round is :ruling(king) and king == sender
  must_send and any receiver in 0..builder_count {
    message = counted(sender, receiver, record)
    run.liar != receiver and match offense {
      :silent => message is none
      :two_stories => message is not none and any other in 0..builder_count {
        run.liar != other and counted(sender, other, record) is some(story) and message != story
      }
      :false_echo => message is some(:echo(some(list)))
        and holder_count(list, run) < 3
        and not is_excused(list, run)
    }
  }
}

spec fn are_rounds_of(rounds: [Size], builder: BuilderId, offense: Offense, run: Run) -> Bool {
  (every index in rounds { index < run.history.size }) and every index, record in run.history {
    rounds.has(index) == shows_offense(builder, offense, record, run)
  }
}

spec fn is_founded(charge: Charge, run: Run) -> Bool {
  charge.rounds.size > 0 and are_rounds_of(charge.rounds, charge.builder, charge.offense, run)
}

spec fn is_charged_if_guilty(
  builder: BuilderId,
  offense: Offense,
  found: [Charge],
  run: Run,
) -> Bool {
  are_rounds_of([], builder, offense, run)
    or any charge in found { charge.builder == builder and charge.offense == offense }
}

// Everyone has the same message from an honest builder, and its echo is of a list that three honest
// builders built, and so have. With `--majority`, it's of a list that three sent to that builder.
proof fn honest_builders_are_innocent(id: BuilderId, offense: Offense, index: Size, run: Run) {
  require index < run.history.size
  claim if run.is_honest(id) { not shows_offense(id, offense, run.history[index], run) }

  honest_builders_have_their_builds(run)
}
