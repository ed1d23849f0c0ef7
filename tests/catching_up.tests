import rounds { Evidence, Node, Output, Voter }
import ./helpers {
  decision, feed, four, hear, locked_on_tea, proposal, show, started, tell, time_out, vote,
}

test "a node catches up from decisions, one height at a time and whatever its lock" {
  var node = locked_on_tea()
  first = decision(by: [0, 2, 3], "coffee", round: 5)
  second = decision(by: [0, 2, 3], "scone", height: 1, round: 5)
  expect show(edit node, second) fails :height_not_started
  expect show(edit node, first).decision == first
  expect show(edit node, second) fails :height_not_started

  feed(edit node, :start)
  expect show(edit node, first) == Output {}
  expect show(edit node, second).decision == second
}

test "a decision needs a quorum and a valid value" {
  var node = started<Text>(me: 1)
  expect show(edit node, decision(by: [0, 2, 2], "tea", round: 5)) fails :unsupported_decision
  expect show(edit node, decision(by: [0, 2, 3], "bad", round: 5)).invalid_decision?.value == "bad"
  expect node.height() == 0
}

test "a decision without a quorum is ignored once its height is over" {
  var node = started<Text>(me: 1)
  show(edit node, decision(by: [0, 2, 3], "tea", round: 5))
  expect show(edit node, decision(by: [0, 2, each(2, 4)], "coffee", round: 5)) == Output {}
}

test "a decision that a liar has padded with copies of a vote is reported without them" {
  var node = started<Text>(me: 1)
  value: Text = each("tea", "bad")
  padded = decision(by: [3, 0, 3, 2, 3, 3], value, round: 5)
  output = show(edit node, padded)
  expect (output.decision else output.invalid_decision) == decision(by: [3, 0, 2], value, round: 5)
}

test "a decision exposes a voter who told this node something else" {
  var node = started<Text>(me: 1)
  liar = each(0, 3)
  hear(edit node, by: [liar], :final, none, round: 5)
  expect show(edit node, decision(by: [0, 2, 3], "tea", round: 5)).evidence
      is [:double_vote(first, _)]
    and first.voter == liar
}

test "a rival decision for the height that has just ended exposes those who voted for both" {
  var node = locked_on_tea()
  show(edit node, decision(by: [0, 2, 3], "tea", round: 5))
  expect show(edit node, decision(by: [0, 2, 3], "coffee", round: 5)).evidence.size == 3
}

test "a node that can't adopt a decision still joins the round that its voters are in" {
  var node = started<Text>(me: 1)
  show(edit node, decision(by: [0, 2, 3], "bad", round: 5))
  hear(edit node, by: [0, 2, 3], :final, "bad", round: 5)
  expect node.round() == 5 and node.height_of(2) == 0
}

// Before the decision for height 0 arrives, the node has heard some final votes in rounds 4 to 6,
// and may have decided a height or two.
test "a node learns as much from a decision as from its votes, one by one" (told: [u8; 3]) {
  others: List<Voter> = [0, 2, 3]
  var whole = started<Text>(me: 1)
  for at, voter in others {
    value: Text? = if told[at] % 3 == 0 { "coffee" } else { none }
    if told[at] % 4 != 0 {
      hear(edit whole, by: [voter], :final, value, round: 3 + told[at] % 4)
    }
  }

  for height in 0..each(0, 1, 2) {
    feed(edit whole, :start)
    show(edit whole, decision(by: others, "tea", height, round: 5))
  }

  offered = decision(by: others, value: each("tea", "coffee", "bad"), round: each(4, 5, 7))
  var piecemeal = copy whole, evidence = List<Evidence<Text>>()
  for cast in offered.votes { evidence += tell(edit piecemeal, :vote(cast)).evidence }

  expect show(edit whole, offered).evidence == evidence
  expect (whole.height(), whole.round()) == (piecemeal.height(), piecemeal.round())
  for voter in others { expect whole.height_of(voter) == piecemeal.height_of(voter) }
}

test "after a decision from a later round, a double vote is reported up to that round" {
  var node = started<Text>(me: 1)
  show(edit node, decision(by: [0, 2, 3], "tea", round: 5))
  expect tell(edit node, vote(by: 2, :final, none, round: 5)).evidence is [:double_vote(_, _)]

  for value in [some("tea"), none] {
    expect tell(edit node, vote(by: 2, :final, value.map(text => copy text), round: 6)) == Output {}
  }
}

test "after a decision from an earlier round, a double vote is reported up to the node's round" {
  var node = started<Text>(me: 1)
  hear(edit node, by: [2, 3], :preliminary, none, round: 7)
  show(edit node, decision(by: [0, 2, 3], "tea", round: 5))
  expect tell(edit node, vote(by: 2, :preliminary, "tea", round: 7)).evidence
    is [:double_vote(_, _)]
}

test "a decision doesn't make a node believe in a vote of its own that it has no record of" {
  var node = started<Text>(me: 1)
  value: Text = each("tea", "bad")
  output = show(edit node, decision(by: [0, 1, 2], value, round: 5))
  expect (output.decision else output.invalid_decision)?.value == value
  expect not node.recent_messages().has(vote(by: 1, :final, value, round: 5))
  expect tell(edit node, vote(by: 1, :final, value, round: 5)) fails :not_sent_by_me
}

test "a message that's too old to keep still counts for height_of" {
  var node = Node<Text>.new(four(), 1, 9, [])
  expect node.height_of(2) is none
  expect tell(edit node, vote(by: 2, :final, none, height: 4)) == Output {}
  expect node.height_of(2) == 4
}

test "the messages to send again are those of the last two rounds, and the newest quorum" {
  var node = locked_on_tea()
  quorum = [1, 0, 2].map(voter => vote(by: voter, :preliminary, "tea"))
  expect node.recent_messages() == [proposal(by: 0, "tea")] + quorum + [vote(by: 1, :final, "tea")]

  for _ in 0..2 { time_out(edit node, :final) }
  time_out(edit node, :proposal)
  expect node.recent_messages() == [vote(by: 1, :preliminary, none, round: 2)] + quorum
}

test "the messages to send again include the round before, and no other height" {
  var node = locked_on_tea()
  hear(edit node, by: [0, 2], :final, "tea")
  feed(edit node, :start)
  tell(edit node, proposal(by: 2, "jam", height: 2))
  tell(edit node, vote(by: 2, :final, none, height: 2))

  scone = proposal(by: 3, "scone", height: 1)
  tell(edit node, scone)
  time_out(edit node, :final)
  expect node.recent_messages() == [scone, vote(by: 1, :preliminary, "scone", height: 1)]
}
