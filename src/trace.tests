import ./samples { lists_of, Sample }
import ./simulation { Liar, Move }
import ./tactics

test "a lying king keeps the vote split, and the honest king settles it" {
  builds = lists_of([:redrawn, :good, :good, :good, :short])
  expect of(simulation.run(builds, tactics.liar(0, :split, builds, 0), 0)) == """
    builder 1 built list a, and is the liar
    builder 2 built list b
    builder 3 built list b
    builder 4 built list b
    builder 5 built list c

    round 1, until 100ms: everyone sends its build
    from  1  2  3  4  5  so it
    to 2  b  b  b  b  c  will echo b
    to 3  a  b  b  b  c  will echo none
    to 4  b  b  b  b  c  will echo b
    to 5  b  b  b  b  c  will echo b

    round 2, until 200ms: everyone echoes the list that four sent
    from  1  2  3     4  5  so it
    to 2  b  b  none  b  b  has candidate b, and will vote yes
    to 3  a  b  none  b  b  has candidate b, and will vote no
    to 4  a  b  none  b  b  has candidate b, and will vote no
    to 5  b  b  none  b  b  has candidate b, and will vote yes

    round 3, until 300ms: everyone votes
    from  1    2    3   4   5    so it
    to 2  yes  yes  no  no  yes  leans to yes
    to 3  no   yes  no  no  yes  leans to no
    to 4  no   yes  no  no  yes  leans to no
    to 5  yes  yes  no  no  yes  leans to yes

    round 4, until 400ms: builder 1 is king, and rules
    from  1    2  3  4  5  so it
    to 2  yes  -  -  -  -  takes yes from the king
    to 3  no   -  -  -  -  takes no from the king
    to 4  no   -  -  -  -  takes no from the king
    to 5  yes  -  -  -  -  takes yes from the king

    round 5, until 500ms: everyone votes
    from  1    2    3   4   5    so it
    to 2  yes  yes  no  no  yes  leans to yes
    to 3  no   yes  no  no  yes  leans to no
    to 4  no   yes  no  no  yes  leans to no
    to 5  yes  yes  no  no  yes  leans to yes

    round 6, until 600ms: builder 2 is king, and rules
    from  1    2    3  4  5  so it
    to 2  yes  yes  -  -  -  takes yes from the king
    to 3  no   yes  -  -  -  takes yes from the king
    to 4  no   yes  -  -  -  takes yes from the king
    to 5  yes  yes  -  -  -  takes yes from the king

    """
}

test "a late message is listed under its own round, and isn't heard" {
  unbuilt = Sample.short.list()
  move = Move { round: :builds, receiver: 1, says: :lie(:build(unbuilt)), delay: 130ms }
  text = of(simulation.run(lists_of([Sample.good; 5]), Liar { id: 0, moves: [move] }, 0))
  expect text.contains("to 2  -  a  a  a  a  will echo a\n")
  expect text.contains("too late: ? from 1 to 2, at 130ms\n\nround 2")
  expect text.count("too late") == 1
}

test "a late message that the liar sends to itself isn't listed" {
  move = Move { round: :builds, receiver: 0, says: :truth, delay: 130ms }
  text = of(simulation.run(lists_of([Sample.good; 5]), Liar { id: 0, moves: [move] }, 0))
  expect not text.contains("too late")
}

test "a message of the wrong kind doesn't look like one that counts" {
  good = Sample.good.list()
  moves: List<Move> = [
    Move { round: :builds, receiver: 1, says: :lie(:echo(good)), delay: 50ms },
    Move { round: :builds, receiver: 2, says: :lie(:echo(good)), delay: 130ms },
    Move { round: :echoes, receiver: 1, says: :lie(:build(good)), delay: 50ms },
    Move { round: :echoes, receiver: 2, says: :lie(:vote(true)), delay: 50ms },
  ]

  builds = lists_of([:good, :good, :good, :good, :short])
  text = of(simulation.run(builds, Liar { id: 0, moves }, 0))
  expect text.contains("to 2  (echo a)  a  a  a  b  will echo none\n")
  expect text.contains("too late: (echo a) from 1 to 3, at 130ms\n")
  expect text.contains("to 2  (build a)   none")
  expect text.contains("to 3  (vote yes)  none")
}
