// The node is voter 1, and its host has stopped signing. Negative values are invalid.

import rounds { Event, Node, Output, Stage, Step, Timer, Turn, Voters }
import ./helpers { four }
import ./int_helpers { decision, feed, proposal, tell, vote }

test "after the alarm, a decision waits for a quorum of votes that were signed" {
  var node = Node<Int>.new(four(), 1, 0, [])
  feed(edit node, :start)
  expect feed(edit node, :decision(decision(5, 0, 0, [0, 1, 2]))).unremembered_vote is not none

  if each(false, true) { node = Node<Int>.new(four(), 1, 1, []) }
  node.sign_from(Int.max_value())
  feed(edit node, :start)
  tell(edit node, proposal(3, 7, 1, 0))
  for step in Step.all {
    for voter in [0, 2, 3] {
      is_last = step == :final and voter == 3
      expect tell(edit node, vote(voter, step, 7, 1, 0)).decision
        == if is_last { some(decision(7, 1, 0, [0, 2, 3])) } else { none }
    }
  }
}

fn timeout(stage: Stage, height: Int) -> Event<Int> {
  :timeout(Timer { height, round: 0, stage, delay: 0s })
}

// Round 0 of height 3 is its turn.
test "it neither proposes nor votes, but still goes on to the next round" {
  var node = Node<Int>.new(four(), 1, 3, [])
  node.sign_from(each(4, Int.max_value()))
  expect feed(edit node, :start) == Output {}
  expect feed(edit node, :value(Turn { height: 3, round: 0 }, 7)) == Output {}
  for stage in Stage.all { expect feed(edit node, timeout(stage, 3)) == Output {} }
  expect node.round() == 1
}

test "the votes that it cast before it stopped aren't counted or sent again, even after a restart" {
  var node = Node<Int>.new(four(), 1, 0, [])
  feed(edit node, :start)
  var saved = tell(edit node, proposal(0, 7, 0, 0)).save
  for voter in [0, 2] {
    saved += tell(edit node, vote(voter, :preliminary, 7, 0, 0)).save
  }

  expect saved.has(vote(1, :final, 7, 0, 0))

  if each(false, true) { node = Node<Int>.new(four(), 1, 0, saved) }
  others = node.recent_messages().filter(message => message.sender() != 1)
  node.sign_from(1)
  feed(edit node, :start)
  expect node.recent_messages() == others and node.recent_messages_for(3) == others
  for voter in [0, 2] {
    expect tell(edit node, vote(voter, :final, 7, 0, 0)).decision is none
  }

  // In another voter's decision, its vote comes with a signature.
  var told = copy node
  signed = decision(7, 0, 0, [0, 1, 2])
  expect feed(edit told, :decision(signed)) == Output<Int> { decision: signed }
  expect tell(edit node, vote(3, :final, 7, 0, 0)).decision == decision(7, 0, 0, [0, 2, 3])
}

test "it signs again at just the height that it was given" {
  var node = Node<Int>.new(four(), 1, 0, [])
  node.sign_from(2)
  for height in 0..4 {
    feed(edit node, :start)
    expect node.is_signing() == (height >= 2)
    expect feed(edit node, timeout(:proposal, height)).send
      == if height >= 2 { [vote(1, :preliminary, none, height, 0)] } else { [] }
    feed(edit node, :decision(decision(5, height, 1, [0, 2, 3])))
  }
}

test "if it signs again in the same round, it sets the timer that it ignored again" {
  var node = Node<Int>.new(four(), 1, 0, [])
  timers = feed(edit node, :start).timers
  node.sign_from(0)
  expect feed(edit node, :start) == Output {}

  node.sign_from(1)
  expect feed(edit node, :timeout(timers[0])) == Output {}
  node.sign_from(0)
  expect feed(edit node, :start).timers == timers
  expect feed(edit node, :timeout(timers[0])).send == [vote(1, :preliminary, none, 0, 0)]
}

// This is why README.md has a host drop such an Output. It takes a stolen key and a liar.
test "the Output with the alarm can have votes to send, and a decision that rests on them" {
  var node = Node<Int>.new(Voters([3, 4, 3]), 1, 0, [])
  feed(edit node, :start)
  tell(edit node, proposal(2, 7, 0, 2))
  for step in Step.all { tell(edit node, vote(2, step, 7, 0, 2)) }

  output = feed(edit node, :decision(decision(-1, 0, 2, [0, 1])))
  expect output.unremembered_vote is not none and output.send.has(vote(1, :final, 7, 0, 2))
  expect output.decision == decision(7, 0, 2, [2, 1])
}
