import ./protocol { rounds }
import ./samples { good, lists_of, run_of, run_with_moves, Sample, tell }
import ./simulation { Move }
import ./tables { cells_in }
import ./tactics { Tactic }

test "a lying king keeps the vote split, and the honest king settles it" {
  builds = lists_of([:redrawn, :good, :good, :good, :short])
  expect of(run_of(builds, (0, :split))) == """
    builder 1 built list a, and is the liar
    builder 2 built list b
    builder 3 built list b
    builder 4 built list b
    builder 5 built list c

    round 1, until 100ms: everyone sends its build
    from  1  2  3  4  5  so it
    to 2  b  b  b  b  c  will echo b
    to 3  a  b  b  b  c  will echo none
    to 4  b  b  b  b  c  will echo b
    to 5  b  b  b  b  c  will echo b

    round 2, until 200ms: everyone echoes the list that four sent
    from  1  2  3     4  5  so it
    to 2  b  b  none  b  b  has candidate b, and will vote yes
    to 3  a  b  none  b  b  has candidate b, and will vote no
    to 4  a  b  none  b  b  has candidate b, and will vote no
    to 5  b  b  none  b  b  has candidate b, and will vote yes

    round 3, until 300ms: everyone votes
    from  1    2    3   4   5    so it
    to 2  yes  yes  no  no  yes  leans to yes
    to 3  no   yes  no  no  yes  leans to no
    to 4  no   yes  no  no  yes  leans to no
    to 5  yes  yes  no  no  yes  leans to yes

    round 4, until 400ms: builder 1 is king, and rules
    from  1    2  3  4  5  so it
    to 2  yes  -  -  -  -  takes yes from the king
    to 3  no   -  -  -  -  takes no from the king
    to 4  no   -  -  -  -  takes no from the king
    to 5  yes  -  -  -  -  takes yes from the king

    round 5, until 500ms: everyone votes
    from  1    2    3   4   5    so it
    to 2  yes  yes  no  no  yes  leans to yes
    to 3  no   yes  no  no  yes  leans to no
    to 4  no   yes  no  no  yes  leans to no
    to 5  yes  yes  no  no  yes  leans to yes

    round 6, until 600ms: builder 2 is king, and rules
    from  1    2    3  4  5  so it
    to 2  yes  yes  -  -  -  takes yes from the king
    to 3  no   yes  -  -  -  takes yes from the king
    to 4  no   yes  -  -  -  takes yes from the king
    to 5  yes  yes  -  -  -  takes yes from the king

    """
}

test "a late message is listed under its own round, and isn't heard" {
  unbuilt = Sample.short.list()
  text = of(run_with_moves([good(); 5], 0, tell(:builds, [1], :build(unbuilt), 130ms)))
  expect text.contains("to 2  -  a  a  a  a  will echo a\n")
  expect text.contains("too late: ? from 1 to 2, at 130ms\n\nround 2")
  expect text.count("too late") == 1
}

test "a late message that the liar sends to itself isn't listed" {
  move = Move { round: :builds, receiver: 0, says: :truth, delay: 130ms }
  text = of(run_with_moves([good(); 5], 0, [move]))
  expect not text.contains("too late")
}

test "a message of the wrong kind doesn't look like one that counts" {
  moves = tell(:builds, [1], :echo(good()))
    + tell(:builds, [2], :echo(good()), 130ms)
    + tell(:echoes, [1], :build(good()))
    + tell(:echoes, [2], :vote(true))

  builds = lists_of([:good, :good, :good, :good, :short])
  text = of(run_with_moves(builds, 0, moves))
  expect text.contains("to 2  (echo a)  a  a  a  b  will echo none\n")
  expect text.contains("too late: (echo a) from 1 to 3, at 130ms\n")
  expect text.contains("to 2  (build a)   none")
  expect text.contains("to 3  (vote yes)  none")
}

// What README.md's rules make of the five cells that a row shows. Only a letter backs a list.

fn letter_with(needed: Int, heard: [Text]) -> Text {
  heard.first_where(one => "abcde".contains(one) and heard.count(other => other == one) >= needed)
    else "none"
}

fn follows_from(heard: [Text], round: Round, threshold: Threshold, conclusion: Str) -> Bool {
  ayes = heard.count(one => one == "yes")
  match round {
    :builds if threshold is :relaxed => conclusion == "will echo {letter_with(3, heard)}"
    :builds => conclusion == "will echo {letter_with(4, heard)}"
    :echoes => {
      vote = if letter_with(4, heard) == "none" { "no" } else { "yes" }
      conclusion == "has candidate {letter_with(3, heard)}, and will vote {vote}"
    }
    :votes(_) => conclusion == match ayes {
      0..=1 => "is firm on no"
      2 => "leans to no"
      3 => "leans to yes"
      else => "is firm on yes"
    }
    :ruling(king) => conclusion.starts_with("keeps its")
      or conclusion == "takes {if heard[king] == "yes" { "yes" } else { "no" }} from the king"
  }
}

test "what each builder is shown to do follows from what it's shown to hear" (
  liar: BuilderId,
  odd_one: BuilderId,
  seed: Int,
) {
  tactic = each(Tactic.all)
  threshold = each(Threshold.all)

  // With one odd build, or two with --majority, the liar's messages can make the difference.
  var samples = [Sample.good; 5]
  samples[odd_one] = :short
  if threshold is :relaxed { samples[(odd_one + 1) % 5] = :short }
  text = of(run_of(lists_of(samples), (liar, tactic), seed, threshold))
  sections = text.split_text("\n\n").list()
  for index, round in rounds {
    rows = cells_in(sections[index + 1]).filter(row => row[0].starts_with("to "))
    expect rows.size == 4
    for row in rows { expect follows_from(row[1..6], round, threshold, row[6]) }
  }
}
