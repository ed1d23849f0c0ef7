// The node is voter 1 of four equal voters, and negative values are invalid.

import rounds { Evidence, Output }
import ./helpers { between_heights, decision, feed, final_vote, show, started, tell, vote }

fn has_alarm(output: Output<Int>) -> Bool {
  output.unremembered_vote is not none or output.rival_decision is not none
}

test "a node takes a decision with a vote that it doesn't remember, and hands that vote over" {
  var node = started<Int>(me: 1)
  decided = decision(by: [0, 1, 2], value: 5)
  mine = final_vote(by: 1, value: 5)
  expect show(edit node, decided) == Output<Int> { decision: decided, unremembered_vote: mine }
  expect not node.holds(:vote(mine))

  if each(false, true) { expect not has_alarm(feed(edit node, :start)) }
  expect show(edit node, decided) == Output<Int> { unremembered_vote: mine }
}

test "a vote that was saved raises no alarm, and nor does one from before the node's first height" {
  quorum = [0, 1, 2].map(voter => vote(by: voter, :preliminary, value: 5))
  var node = started<Int>(me: 1, saved: quorum + [vote(by: 1, :final, value: 5)])
  decided = decision(by: [0, 1, 2], value: 5)
  expect show(edit node, decided) == Output<Int> { decision: decided }
  expect show(edit node, decided) == Output {}

  var later = started<Int>(me: 1, height: 1)
  expect show(edit later, decided) == Output {}
}

test "an unremembered vote for an invalid value is reported with its decision, and not after" {
  var node = started<Int>(me: 1)
  output = show(edit node, decision(by: [0, 1, 2, 3], value: -1))
  expect output.unremembered_vote == final_vote(by: 1, value: -1)
    and output.invalid_decision is not none

  next = feed(edit node, :start)
  expect next.invalid_decision is not none and not has_alarm(next)
}

test "a liar's two earlier votes keep an invalid decision out of later outputs, until it's resent" {
  var node = started<Int>(me: 1)
  for value in [7, 8] { tell(edit node, vote(by: 0, :final, value)) }

  invalid = decision(by: [0, 2, 3], value: -1)
  expect show(edit node, invalid).invalid_decision == invalid
  expect feed(edit node, :start).invalid_decision is none

  expect show(edit node, invalid).invalid_decision?.value == -1
  expect feed(edit node, :start).invalid_decision?.value == -1
}

// The node may have cast a final vote for 5 in round 0, and may have decided a height or two.
test "a vote is handed over just when it has a quorum with it, and would be refused by itself" {
  var node = started<Int>(me: 1, saved: [vote(by: 1, :final, value: 5)][..each(0, 1)])
  for height in 0..each(0, 1, 2) {
    show(edit node, decision(by: [0, 2, 3], value: 5, height, round: 1))
    feed(edit node, :start)
  }

  (value, round, has_quorum) = (each(5, 6, -1), each(0, 1, 2), each(true, false))
  mine = final_vote(by: 1, value, round: round)
  var alone = copy node, is_refused = false
  _ = tell(edit alone, :vote(mine)) catch :not_sent_by_me { is_refused = true }

  offered = decision(by: [0, 1, if has_quorum { 2 } else { 1 }], value, round: round)
  output = show(edit node, offered) catch rejection {
    expect rejection == :unsupported_decision and not has_quorum
    return
  }

  expect output.unremembered_vote == if has_quorum and is_refused { some(mine) } else { none }
}

test "a rival is reported whatever its round or validity, before the next start and after" {
  var node = between_heights()
  for _ in 0..2 {
    expect show(edit node, decision(by: [0, 2, 3, 3], value: 6, round: 1))
      == Output<Int> { rival_decision: decision(by: [0, 2, 3], value: 6, round: 1) }
  }

  expect not has_alarm(feed(edit node, :start))
  same_round = decision(by: [0, 2, 3], value: 6)
  evidence = [0, 2, 3].map(
    liar => Evidence.double_vote(final_vote(by: liar, value: 5), final_vote(by: liar, value: 6))
  )
  expect show(edit node, same_round) == Output<Int> { rival_decision: same_round, evidence }

  invalid = decision(by: [0, 2, 3], value: -1, round: 1)
  expect show(edit node, invalid) == Output<Int> { rival_decision: invalid }
  expect node.height() == 1
}

test "the same value, too few votes or an older height is no rival, and isn't rejected" {
  var node = between_heights()
  expect show(edit node, decision(by: [0, 2, 3], value: 5, round: 1)) == Output {}
  expect show(edit node, decision(by: [0, 2], value: 6, round: 1)) == Output {}

  feed(edit node, :start)
  next = decision(by: [0, 2, 3], value: 7, height: 1)
  expect show(edit node, next) == Output<Int> { decision: next }
  expect show(edit node, decision(by: [0, 2, 3], value: 6, round: 1)) == Output {}
}

test "votes that come one by one can make the decision that has a rival, but not the rival" {
  var node = started<Int>(me: 1)
  for value in [5, 6] {
    for voter in [0, 2, 3] {
      output = tell(edit node, vote(by: voter, :final, value))
      expect not has_alarm(output) and output.evidence.size == if value == 6 { 1 } else { 0 }
    }
  }

  rival = decision(by: [0, 2, 3], value: 6)
  expect show(edit node, rival) == Output<Int> { rival_decision: rival }
}

test "one decision can raise both alarms, and neither asks the validity test" {
  var node = between_heights()
  output = node.handle(:decision(decision(by: [0, 1, 2], value: 6)), _ => panic("it was asked"))
  expect output.rival_decision?.value == 6
    and output.unremembered_vote == final_vote(by: 1, value: 6)
}

test "a node knows no rival to a decision from before its restart" {
  var node = started<Int>(me: 1, height: 1)
  expect show(edit node, decision(by: [0, 2, 3], value: 6)) == Output {}
}
