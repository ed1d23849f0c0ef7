import rounds { Node, Options, Output, Proposal, Stage, Timer, Turn, Voters }
import ./helpers { feed, four, hear, locked_on_tea, proposal, started, tell, time_out, vote }

test "a good round goes from a proposal through two votes to a decision" {
  var node = Node<Text>.new(four(), 0, 0, [])
  turn = Turn { height: 0, round: 0 }
  expect feed(edit node, :start) == Output<Text> {
    value_wanted: turn,
    timers: [Timer { height: 0, round: 0, stage: :proposal, delay: 3s }],
  }

  expect feed(edit node, :value(turn, "tea")).send
    == [proposal(by: 0, "tea"), vote(by: 0, :preliminary, "tea")]
  expect hear(edit node, by: [1], :preliminary, "tea") == Output {}
  expect hear(edit node, by: [2], :preliminary, "tea").send == [vote(by: 0, :final, "tea")]
  expect hear(edit node, by: [1], :final, "tea") == Output {}

  decision = hear(edit node, by: [3], :final, "tea").decision else panic("no decision")
  expect decision.value == "tea" and decision.votes.map(each => each.voter) == [0, 1, 3]
  expect decision.is_supported(four()) and node.height() == 1 and node.lock() is none
}

test "a voter that's a quorum by itself decides one height for each start" {
  var node = Node<Text>.new(Voters([5]), 0, 0, [])
  for height in 0..3 {
    expect feed(edit node, :start).value_wanted == Turn { height, round: 0 }
    expect feed(edit node, :value(Turn { height, round: 0 }, "tea")).decision?.height == height
  }
}

test "a round without a proposal times out, and the next one waits longer" {
  var node = started<Text>(me: 1)
  expect time_out(edit node, :proposal).send == [vote(by: 1, :preliminary, none)]
  expect hear(edit node, by: [2, 3], :preliminary, none).send == [vote(by: 1, :final, none)]
  expect hear(edit node, by: [2, 3], :final, none).timers
    == [Timer { height: 0, round: 0, stage: :final, delay: 1s }]
  expect time_out(edit node, :final).timers
    == [Timer { height: 0, round: 1, stage: :proposal, delay: 3.5s }]
}

test "each of a round's three timers grows with the round" {
  options = Options { proposal_timeout: 7s, vote_timeout: 2s, timeout_growth: 100ms }
  var node = Node<Text>.new(four(), 1, 0, [], options)
  hear(edit node, by: [0, 2, 3], :final, none, round: 4)

  timers = feed(edit node, :start).timers + time_out(edit node, :proposal).timers
  expect timers.map(timer => timer.stage) == [:proposal, :final, :preliminary]
  expect timers.map(timer => timer.delay) == [7.4s, 2.4s, 2.4s]
}

test "split votes time out, and a timer that's out of date does nothing" {
  var node = started<Text>(me: 1)
  tell(edit node, proposal(by: 0, "tea"))
  [timer] = hear(edit node, by: [2, 3], :preliminary, none).timers else panic("no timer")
  expect feed(edit node, :timeout(timer)).send == [vote(by: 1, :final, none)]
  expect feed(edit node, :timeout(timer)) == Output {}
    and time_out(edit node, :proposal) == Output {}

  time_out(edit node, :final)
  expect feed(edit node, :timeout(Timer { ..timer, stage: :final })) == Output {}
    and node.round() == 1
}

// A timer that's set too soon does nothing when it fires, and wouldn't be set again.
test "a step's timer waits for this voter's own vote, and is set once" {
  var node = started<Text>(me: 1)
  for (voter, value) in [(0, "tea"), (2, "coffee"), (3, "coffee")] {
    expect hear(edit node, by: [voter], :preliminary, value).timers.is_empty()
  }

  expect time_out(edit node, :proposal).timers.map(timer => timer.stage) == [:preliminary]
  expect hear(edit node, by: [0], :final, none).timers.is_empty()
}

test "the next height's timers wait for its start, however far the others have got" {
  var node = started<Text>(me: 1)
  for voter in [0, 2, 3] { tell(edit node, vote(by: voter, :final, none, height: 1)) }

  for voter in [0, 2] { tell(edit node, vote(by: voter, :final, "tea")) }
  tell(edit node, proposal(by: 0, "tea"))

  // The last final vote is another voter's, or this one's own.
  output = hear(edit node, by: [0, 3], each(:final, :preliminary), "tea")
  expect output.decision is not none and output.timers.is_empty()
  expect feed(edit node, :start).timers.map(timer => timer.stage) == [:proposal, :final]
}

test "a timer for a later round or height does nothing" {
  var node = started<Text>(me: 1)
  (height, round) = each((0, 1), (1, 0))
  timer = Timer { height, round, stage: each(Stage.all), delay: 0s }
  expect feed(edit node, :timeout(timer)) == Output {} and node.round() == 0
}

test "an invalid value gets no vote and isn't decided, whoever backs it" {
  var node = started<Text>(me: 1)
  expect tell(edit node, proposal(by: 0, "bad")).send == [vote(by: 1, :preliminary, none)]
  expect hear(edit node, by: [0, 2, 3], :preliminary, "bad").send == [vote(by: 1, :final, none)]
  output = hear(edit node, by: [0, 2, 3], :final, "bad")
  expect output.decision is none and output.invalid_decision?.value == "bad" and node.height() == 0
}

test "a proposer offers one valid value, and only in its turn" {
  var node = started<Text>(me: 0)
  turn = Turn { height: 0, round: 0 }
  expect feed(edit node, :value(turn, "bad")) fails :invalid_value
  expect feed(edit node, :value(Turn { ..turn, round: 4 }, "tea")) == Output {}
  expect feed(edit node, :value(turn, "tea")).send.size == 2
  expect feed(edit node, :value(turn, "coffee")) == Output {}

  var other = started<Text>(me: 1)
  expect feed(edit other, :value(turn, "tea")) == Output {}
}

test "a late answer for one height isn't proposed at the next" {
  var node = Node<Text>.new(Voters([1]), 0, 0, [])
  turn = feed(edit node, :start).value_wanted else panic("no turn")
  feed(edit node, :value(turn, "tea"))
  expect feed(edit node, :start).value_wanted == Turn { height: 1, round: turn.round }
  expect feed(edit node, :value(turn, "coffee")) == Output {}
}

test "before its start, a proposer neither proposes nor asks the validity test" {
  var node = Node<Text>.new(Voters([1]), 0, 0, [])
  if each(false, true) {
    feed(edit node, :start)
    feed(edit node, :value(Turn { height: 0, round: 0 }, "tea"))
  }

  turn = Turn { height: node.height(), round: 0 }
  expect node.handle(:value(turn, "coffee"), _ => panic("it was asked")) == Output {}
  expect feed(edit node, :start).value_wanted == turn
}

test "a locked voter backs its own value again, and no fresh one" {
  var node = locked_on_tea()
  time_out(edit node, :final)
  (value, backed) = each(("tea", some("tea")), ("coffee", none))
  expect tell(edit node, proposal(by: 3, value, round: 1)).send
    == [vote(by: 1, :preliminary, backed.map(text => copy text), round: 1)]
}

test "a locked voter waits to see the newer quorum that a proposal cites" {
  var node = locked_on_tea()
  for _ in 0..2 { time_out(edit node, :final) }
  expect tell(edit node, proposal(by: 2, "coffee", round: 2, quorum_round: 1)).send.is_empty()
  expect hear(edit node, by: [0, 2, 3], :preliminary, "coffee", round: 1).send
    == [vote(by: 1, :preliminary, "coffee", round: 2)]
}

test "a locked voter doesn't wait for a quorum that's no newer than its lock" {
  var node = started<Text>(me: 1)
  time_out(edit node, :final)
  tell(edit node, proposal(by: 3, "tea", round: 1))
  hear(edit node, by: [0, 2], :preliminary, "tea", round: 1)
  time_out(edit node, :final)
  expect tell(edit node, proposal(by: 2, "coffee", round: 2, quorum_round: each(0, 1))).send
    == [vote(by: 1, :preliminary, none, round: 2)]
}

test "a proposer cites no quorum that's invalid, or from its own round" {
  var node = Node<Text>.new(four(), 1, 0, [])
  (round, value) = each((2, "bad"), (3, "tea"))
  hear(edit node, by: [0, 2, 3], :preliminary, value, round)
  hear(edit node, by: [0, 2], :final, none, round: 3)
  output = feed(edit node, :start)
  expect output.value_wanted == Turn { height: 0, round: 3 } and output.send.is_empty()
}

test "a proposer offers the value with the newest quorum again" {
  var node = locked_on_tea()
  for _ in 0..2 { time_out(edit node, :final) }
  hear(edit node, by: [0, 2, 3], :preliminary, "coffee", round: 1)
  output = time_out(edit node, :final)
  expect output.value_wanted is none
  expect output.send == [
    proposal(by: 1, "coffee", round: 3, quorum_round: 1),
    vote(by: 1, :preliminary, "coffee", round: 3),
  ]
}

test "final votes from an earlier round decide, and those from different rounds don't add up" {
  var node = started<Text>(me: 1)
  time_out(edit node, :final)
  hear(edit node, by: [0, 2], :final, "tea")
  expect hear(edit node, by: [3], :final, "tea", round: 1).decision is none
  expect hear(edit node, by: [3], :final, "tea").decision?.round == 0
}

test "messages for the next height wait until it starts" {
  var node = locked_on_tea()
  expect tell(edit node, proposal(by: 3, "scone", height: 1)) == Output {}
  hear(edit node, by: [0, 2], :final, "tea")
  expect time_out(edit node, :proposal) == Output {}
  expect feed(edit node, :start).send == [vote(by: 1, :preliminary, "scone", height: 1)]
}

test "malformed messages are rejected" {
  var node = started<Text>(me: 1)
  expect Node<Text>.new(four(), 4, 0, []) fails :unknown_voter(4)
  expect hear(edit node, by: [4], :final, "tea") fails :unknown_voter(4)
  expect tell(edit node, proposal(by: 0, "tea", quorum_round: 0)) fails :quorum_round_not_earlier
  stolen = Proposal<Text> { voter: 2, height: 0, round: each(0, 1), value: "tea" }
  expect tell(edit node, :proposal(stolen)) fails :not_the_proposer
}

test "a voter's own vote may come back to it, but not one that it never cast" {
  var node = locked_on_tea()
  expect hear(edit node, by: [1], :final, "tea") == Output {}
  expect hear(edit node, by: [1], :final, "coffee") fails :not_sent_by_me
}

test "a voter's own proposal may come back to it, but not one that it never made" {
  var node = started<Text>(me: 0)
  expect tell(edit node, proposal(by: 0, "tea", round: each(0, 4))) fails :not_sent_by_me

  feed(edit node, :value(Turn { height: 0, round: 0 }, "tea"))
  expect tell(edit node, proposal(by: 0, "tea")) == Output {}
  expect tell(edit node, proposal(by: 0, "coffee")) fails :not_sent_by_me
}

test "double votes and proposals are reported once, even just after the decision" {
  var node = locked_on_tea()
  if each(false, true) { hear(edit node, by: [0, 2], :final, "tea") }

  for lie in [vote<Text>(by: 2, :preliminary, none), proposal(by: 0, "coffee")] {
    expect tell(edit node, lie).evidence is [evidence] and evidence.is_conflict()
    expect tell(edit node, lie) == Output {}
  }
}

test "the heights end just before the largest Int, and don't overflow" {
  end = Int.max_value()
  var node = Node<Text>.new(Voters([1]), 0, end - 1, [])
  turn = feed(edit node, :start).value_wanted else panic("no turn")
  expect feed(edit node, :value(turn, "tea")).decision?.height == end - 1

  if each(false, true) { node = Node<Text>.new(Voters([1]), 0, end, []) }
  expect feed(edit node, :start) fails :out_of_heights
  expect feed(edit node, :value(Turn { height: end, round: 0 }, "tea")) == Output {}
}
