// The node is voter 1 of four equal voters, and negative values are invalid.

import rounds { Decision, Event, Evidence, Height, Message, Node, Output, Round, Step, Vote, Voter }
import ./helpers { four }

fn feed(edit node: Node<Int>, event: Event<Int>) -> ignorable Output<Int> {
  node.handle(event, value => value >= 0)
}

fn started(height: Height = 0, saved: [Message<Int>] = []) -> Node<Int> {
  var node = Node<Int>.new(four(), 1, height, saved)
  feed(edit node, :start)
  node
}

fn decision(value: Int, height: Height, round: Round, voters: [Voter]) -> Decision<Int> {
  votes = voters.map(voter => Vote<Int> { voter, height, round, step: :final, value })
  Decision { height, round, value, votes }
}

fn vote(voter: Voter, step: Step, value: Int, round: Round = 0) -> Vote<Int> {
  Vote { voter, height: 0, round, step, value }
}

fn has_alarm(output: Output<Int>) -> Bool {
  output.unremembered_vote is not none or output.rival_decision is not none
}

test "a node takes a decision with a vote that it doesn't remember, and hands that vote over" {
  var node = started()
  decided = decision(5, 0, 0, [0, 1, 2])
  mine = vote(1, :final, 5)
  expect feed(edit node, :decision(decided))
    == Output<Int> { decision: decided, unremembered_vote: mine }
  expect not node.holds(:vote(mine))

  if each(false, true) { expect not has_alarm(feed(edit node, :start)) }
  expect feed(edit node, :decision(decided)) == Output<Int> { unremembered_vote: mine }
}

test "a vote that was saved raises no alarm, and nor does one from before the node's first height" {
  quorum = [0, 1, 2].map(voter => Message.vote(vote(voter, :preliminary, 5)))
  var node = started(saved: quorum + [Message.vote(vote(1, :final, 5))])
  decided = decision(5, 0, 0, [0, 1, 2])
  expect feed(edit node, :decision(decided)) == Output<Int> { decision: decided }
  expect feed(edit node, :decision(decided)) == Output {}

  var later = started(height: 1)
  expect feed(edit later, :decision(decided)) == Output {}
}

test "an unremembered vote for an invalid value is reported with its decision, and not after" {
  var node = started()
  output = feed(edit node, :decision(decision(-1, 0, 0, [0, 1, 2, 3])))
  expect output.unremembered_vote == vote(1, :final, -1) and output.invalid_decision is not none

  next = feed(edit node, :start)
  expect next.invalid_decision is not none and not has_alarm(next)
}

// The node may have cast a final vote for 5 in round 0, and may have decided a height or two.
test "a vote is handed over just when it has a quorum with it, and would be refused by itself" {
  var node = started(saved: [Message.vote(vote(1, :final, 5))][..each(0, 1)])
  for height in 0..each(0, 1, 2) {
    feed(edit node, :decision(decision(5, height, 1, [0, 2, 3])))
    feed(edit node, :start)
  }

  (value, round, has_quorum) = (each(5, 6, -1), each(0, 1, 2), each(true, false))
  mine = vote(1, :final, value, round)
  var alone = copy node, is_refused = false
  _ = feed(edit alone, :message(:vote(mine))) catch :not_sent_by_me { is_refused = true }

  offered = decision(value, 0, round, [0, 1, if has_quorum { 2 } else { 1 }])
  output = feed(edit node, :decision(offered)) catch rejection {
    expect rejection == :unsupported_decision and not has_quorum
    return
  }

  expect output.unremembered_vote == if has_quorum and is_refused { some(mine) } else { none }
}

fn decided_on_five() -> Node<Int> {
  var node = started()
  expect feed(edit node, :decision(decision(5, 0, 0, [0, 2, 3]))).decision?.value == 5
  node
}

test "a rival is reported whatever its round or validity, before the next start and after" {
  var node = decided_on_five()
  for _ in 0..2 {
    expect feed(edit node, :decision(decision(6, 0, 1, [0, 2, 3, 3])))
      == Output<Int> { rival_decision: decision(6, 0, 1, [0, 2, 3]) }
  }

  expect not has_alarm(feed(edit node, :start))
  same_round = decision(6, 0, 0, [0, 2, 3])
  evidence =
    [0, 2, 3].map(liar => Evidence.double_vote(vote(liar, :final, 5), vote(liar, :final, 6)))
  expect feed(edit node, :decision(same_round))
    == Output<Int> { rival_decision: same_round, evidence }

  invalid = decision(-1, 0, 1, [0, 2, 3])
  expect feed(edit node, :decision(invalid)) == Output<Int> { rival_decision: invalid }
  expect node.height() == 1
}

test "the same value, too few votes or an older height is no rival, and isn't rejected" {
  var node = decided_on_five()
  expect feed(edit node, :decision(decision(5, 0, 1, [0, 2, 3]))) == Output {}
  expect feed(edit node, :decision(decision(6, 0, 1, [0, 2]))) == Output {}

  feed(edit node, :start)
  next = decision(7, 1, 0, [0, 2, 3])
  expect feed(edit node, :decision(next)) == Output<Int> { decision: next }
  expect feed(edit node, :decision(decision(6, 0, 1, [0, 2, 3]))) == Output {}
}

test "votes that come one by one can make the decision that has a rival, but not the rival" {
  var node = started()
  for value in [5, 6] {
    for voter in [0, 2, 3] {
      output = feed(edit node, :message(:vote(vote(voter, :final, value))))
      expect not has_alarm(output) and output.evidence.size == if value == 6 { 1 } else { 0 }
    }
  }

  rival = decision(6, 0, 0, [0, 2, 3])
  expect feed(edit node, :decision(rival)) == Output<Int> { rival_decision: rival }
}

test "one decision can raise both alarms, and neither asks the validity test" {
  var node = decided_on_five()
  output = node.handle(:decision(decision(6, 0, 0, [0, 1, 2])), _ => panic("it was asked"))
  expect output.rival_decision?.value == 6 and output.unremembered_vote == vote(1, :final, 6)
}

test "a node knows no rival to a decision from before its restart" {
  var node = started(height: 1)
  expect feed(edit node, :decision(decision(6, 0, 0, [0, 2, 3]))) == Output {}
}
