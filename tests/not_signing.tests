// The node is voter 1, and its host has stopped signing. Negative values are invalid.

import rounds { Node, Output, Stage, Step, Timer, Turn, Vote, Voters }
import ./helpers {
  decision, feed, final_vote, four, hear, proposal, show, started, tell, time_out, vote,
}

test "after the alarm, a decision waits for a quorum of votes that were signed" {
  var node = started<Int>(me: 1)
  expect show(edit node, decision(by: [0, 1, 2], value: 5)).unremembered_vote is not none

  if each(false, true) { node = Node<Int>.new(four(), 1, 1, []) }
  node.sign_from(Int.max_value())
  feed(edit node, :start)
  tell(edit node, proposal(by: 3, value: 7, height: 1))
  for step in Step.all {
    for voter in [0, 2, 3] {
      is_last = step == :final and voter == 3
      expect tell(edit node, vote(by: voter, step, value: 7, height: 1)).decision
        == if is_last { some(decision(by: [0, 2, 3], value: 7, height: 1)) } else { none }
    }
  }
}

// Round 0 of height 3 is its turn.
test "a node that isn't signing neither proposes nor votes, but still goes on to the next round" {
  var node = Node<Int>.new(four(), 1, 3, [])
  node.sign_from(each(4, Int.max_value()))
  expect feed(edit node, :start) == Output {}
  expect feed(edit node, :value(Turn { height: 3, round: 0 }, 7)) == Output {}
  for stage in Stage.all { expect time_out(edit node, stage) == Output {} }
  expect node.round() == 1
}

test "the votes that it cast before it stopped aren't counted or sent again, even after a restart" {
  var node = started<Int>(me: 1)
  var saved = tell(edit node, proposal(by: 0, value: 7)).save
  for voter in [0, 2] {
    saved += tell(edit node, vote(by: voter, :preliminary, value: 7)).save
  }

  expect saved.has(vote(by: 1, :final, value: 7))

  if each(false, true) { node = Node<Int>.new(four(), 1, 0, saved) }
  others = node.recent_messages().filter(message => message.sender() != 1)
  node.sign_from(1)
  feed(edit node, :start)
  expect node.recent_messages() == others and node.recent_messages_for(3) == others
  for voter in [0, 2] {
    expect tell(edit node, vote(by: voter, :final, value: 7)).decision is none
  }

  // In another voter's decision, its vote comes with a signature.
  var told = copy node
  signed = decision(by: [0, 1, 2], value: 7)
  expect show(edit told, signed) == Output<Int> { decision: signed }
  expect tell(edit node, vote(by: 3, :final, value: 7)).decision
    == decision(by: [0, 2, 3], value: 7)
}

test "a node signs again at just the height that it was given" {
  var node = Node<Int>.new(four(), 1, 0, [])
  node.sign_from(2)
  for height in 0..4 {
    feed(edit node, :start)
    expect node.is_signing() == (height >= 2)
    expect time_out(edit node, :proposal).send
      == if height >= 2 { [vote(by: 1, :preliminary, none, height)] } else { [] }
    show(edit node, decision(by: [0, 2, 3], value: 5, height, round: 1))
  }
}

test "if a node signs again in the same round, it sets the timer that it ignored again" {
  var node = Node<Int>.new(four(), 1, 0, [])
  timers = feed(edit node, :start).timers
  node.sign_from(0)
  expect feed(edit node, :start) == Output {}

  node.sign_from(1)
  expect feed(edit node, :timeout(timers[0])) == Output {}
  node.sign_from(0)
  expect feed(edit node, :start).timers == timers
  expect feed(edit node, :timeout(timers[0])).send == [vote(by: 1, :preliminary, none)]
}

// This is why README.md has a host drop such an Output. It takes a stolen key and a liar.
test "the Output with the alarm can have votes to send, and a decision that rests on them" {
  var node = Node<Int>.new(Voters([3, 4, 3]), 1, 0, [])
  feed(edit node, :start)
  tell(edit node, proposal(by: 2, value: 7, round: 2))
  for step in Step.all { tell(edit node, vote(by: 2, step, value: 7, round: 2)) }

  output = show(edit node, decision(by: [0, 1], value: -1, round: 2))
  expect output.unremembered_vote is not none
    and output.send.has(vote(by: 1, :final, value: 7, round: 2))
  expect output.decision == decision(by: [2, 1], value: 7, round: 2)
}

fn sign_again(edit node: Node<Int>) -> Output<Int> {
  node.sign_from(0)
  feed(edit node, :start)
}

test "a lock outlasts a pause in signing" {
  var node = started<Int>(me: 1)
  tell(edit node, proposal(by: 0, value: 5))
  expect hear(edit node, by: [0, 2], :preliminary, value: 5).send == [vote(by: 1, :final, value: 5)]

  node.sign_from(Int.max_value())
  expect time_out(edit node, :final) == Output {}
  expect tell(edit node, proposal(by: 3, value: 6, round: 1)) == Output {}

  refusal = vote<Int>(by: 1, :preliminary, none, round: 1)
  expect sign_again(edit node) == Output<Int> {
    save: [refusal],
    send: [refusal],
    timers: [Timer { height: 0, round: 1, stage: :proposal, delay: 3.5s }],
  }
}

fn started_without_signing() -> Node<Int> {
  var node = Node<Int>.new(four(), 1, 0, [])
  node.sign_from(Int.max_value())
  expect feed(edit node, :start) == Output {}
  node
}

test "a node that isn't signing still skips, and times its round" {
  var node = started_without_signing()
  expect tell(edit node, vote(by: 0, :final, none, round: 3)) == Output {} and node.round() == 0
  expect tell(edit node, vote(by: 2, :final, none, round: 3)) == Output {} and node.round() == 3

  final_timer = Timer { height: 0, round: 3, stage: :final, delay: 2.5s }
  expect tell(edit node, vote(by: 3, :final, none, round: 3))
    == Output<Int> { timers: [final_timer] }
  expect sign_again(edit node) == Output<Int> {
    value_wanted: Turn { height: 0, round: 3 },
    timers: [Timer { height: 0, round: 3, stage: :proposal, delay: 4.5s }, final_timer],
  }
}

test "a node that isn't signing still reports evidence and alarms" {
  var node = started_without_signing()
  first = Vote<Int> { voter: 0, height: 0, round: 0, step: :preliminary, value: 5 }
  second = Vote { ..first, value: 6 }
  expect tell(edit node, :vote(first)) == Output {}
  expect tell(edit node, :vote(second)) == Output<Int> { evidence: [:double_vote(first, second)] }

  decided = decision(by: [0, 1, 2], value: 5)
  expect show(edit node, decided)
    == Output<Int> { decision: decided, unremembered_vote: final_vote(by: 1, value: 5) }

  rival = decision(by: [0, 2, 3], value: 6, round: 1)
  expect show(edit node, rival) == Output<Int> { rival_decision: rival }
}
