import rounds { Decision, Evidence, Height, Node, Output, Round, Vote, Voter }
import ./helpers { feed, four, hear, locked_on_tea, proposal, started, time_out, vote }

fn decision_by(
  voters: [Voter],
  value: Text,
  height: Height = 0,
  round: Round = 5,
) -> Decision<Text> {
  votes = voters.map(voter => Vote<Text> { voter, height, round, step: :final, value })
  Decision { height, round, value, votes }
}

test "a node catches up from decisions, one height at a time and whatever its lock" {
  var node = locked_on_tea()
  first = decision_by([0, 2, 3], "coffee")
  second = decision_by([0, 2, 3], "scone", height: 1)
  expect feed(edit node, :decision(second)) fails :height_not_started
  expect feed(edit node, :decision(first)).decision == first
  expect feed(edit node, :decision(second)) fails :height_not_started

  feed(edit node, :start)
  expect feed(edit node, :decision(first)) == Output {}
  expect feed(edit node, :decision(second)).decision == second
}

test "a decision needs a quorum and a valid value" {
  var node = started(1)
  expect feed(edit node, :decision(decision_by([0, 2, 2], "tea"))) fails :unsupported_decision
  expect feed(edit node, :decision(decision_by([0, 2, 3], "bad"))).invalid_decision?.value == "bad"
  expect node.height() == 0
}

test "a decision without a quorum is ignored once its height is over" {
  var node = started(1)
  feed(edit node, :decision(decision_by([0, 2, 3], "tea")))
  expect feed(edit node, :decision(decision_by([0, 2, each(2, 4)], "coffee"))) == Output {}
}

test "a decision that a liar has padded with copies of a vote is reported without them" {
  var node = started(1)
  value = each("tea", "bad")
  padded = decision_by([3, 0, 3, 2, 3, 3], value)
  output = feed(edit node, :decision(padded))
  expect (output.decision else output.invalid_decision) == decision_by([3, 0, 2], value)
}

test "a decision exposes a voter who told this node something else" {
  var node = started(1)
  liar = each(0, 3)
  hear(edit node, [liar], 5, :final, none)
  expect feed(edit node, :decision(decision_by([0, 2, 3], "tea"))).evidence
      is [:double_vote(first, _)]
    and first.voter == liar
}

test "a rival decision for the height that has just ended exposes those who voted for both" {
  var node = locked_on_tea()
  feed(edit node, :decision(decision_by([0, 2, 3], "tea")))
  expect feed(edit node, :decision(decision_by([0, 2, 3], "coffee"))).evidence.size == 3
}

test "a node that can't adopt a decision still joins the round that its voters are in" {
  var node = started(1)
  feed(edit node, :decision(decision_by([0, 2, 3], "bad")))
  hear(edit node, [0, 2, 3], 5, :final, "bad")
  expect node.round() == 5 and node.height_of(2) == 0
}

// Before the decision for height 0 arrives, the node has heard some final votes in rounds 4 to 6,
// and may have decided a height or two.
test "a node learns as much from a decision as from its votes, one by one" (told: [u8; 3]) {
  others: List<Voter> = [0, 2, 3]
  var whole = started(1)
  for at, voter in others {
    value: Text? = if told[at] % 3 == 0 { "coffee" } else { none }
    if told[at] % 4 != 0 { hear(edit whole, [voter], 3 + told[at] % 4, :final, value) }
  }

  for height in 0..each(0, 1, 2) {
    feed(edit whole, :start)
    feed(edit whole, :decision(decision_by(others, "tea", height)))
  }

  decision = decision_by(others, each("tea", "coffee", "bad"), round: each(4, 5, 7))
  var piecemeal = copy whole, evidence = List<Evidence<Text>>()
  for cast in decision.votes {
    evidence += feed(edit piecemeal, :message(:vote(cast))).evidence
  }

  expect feed(edit whole, :decision(decision)).evidence == evidence
  expect (whole.height(), whole.round()) == (piecemeal.height(), piecemeal.round())
  for voter in others { expect whole.height_of(voter) == piecemeal.height_of(voter) }
}

test "after a decision from a later round, a double vote is reported up to that round" {
  var node = started(1)
  feed(edit node, :decision(decision_by([0, 2, 3], "tea")))
  expect feed(edit node, :message(vote(2, 5, :final, none))).evidence is [:double_vote(_, _)]

  for value in [some("tea"), none] {
    expect feed(edit node, :message(vote(2, 6, :final, value.map(text => copy text)))) == Output {}
  }
}

test "after a decision from an earlier round, a double vote is reported up to the node's round" {
  var node = started(1)
  hear(edit node, [2, 3], 7, :preliminary, none)
  feed(edit node, :decision(decision_by([0, 2, 3], "tea")))
  expect feed(edit node, :message(vote(2, 7, :preliminary, "tea"))).evidence is [:double_vote(_, _)]
}

test "a decision doesn't make a node believe in a vote of its own that it has no record of" {
  var node = started(1)
  value = each("tea", "bad")
  output = feed(edit node, :decision(decision_by([0, 1, 2], value)))
  expect (output.decision else output.invalid_decision)?.value == value
  expect not node.recent_messages().has(vote(1, 5, :final, value))
  expect feed(edit node, :message(vote(1, 5, :final, value))) fails :not_sent_by_me
}

test "a node notices a voter that's behind" {
  var node = Node<Text>.new(four(), 1, 9, [])
  expect node.height_of(2) is none
  expect feed(edit node, :message(vote(2, 0, :final, none, height: 4))) == Output {}
  expect node.height_of(2) == 4
}

test "the messages to send again are those of the last two rounds, and the newest quorum" {
  var node = locked_on_tea()
  quorum = [1, 0, 2].map(voter => vote(voter, 0, :preliminary, "tea"))
  expect node.recent_messages() == [proposal(0, "tea")] + quorum + [vote(1, 0, :final, "tea")]

  for _ in 0..2 { time_out(edit node, :final) }
  time_out(edit node, :proposal)
  expect node.recent_messages() == [vote(1, 2, :preliminary, none)] + quorum
}

test "the messages to send again include the round before, and no other height" {
  var node = locked_on_tea()
  hear(edit node, [0, 2], 0, :final, "tea")
  feed(edit node, :start)
  for message in [proposal(0, "jam", height: 2), vote(2, 0, :final, none, height: 2)] {
    feed(edit node, :message(message))
  }

  scone = proposal(0, "scone", height: 1)
  feed(edit node, :message(scone))
  time_out(edit node, :final)
  expect node.recent_messages() == [scone, vote(1, 0, :preliminary, "scone", height: 1)]
}
