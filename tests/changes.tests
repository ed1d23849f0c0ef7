// The node is voter 1, and negative values are invalid. The proposer at height 1 in round 0 is
// voter 3 under [1, 1, 1, 1], voter 4 under [1, 1, 1, 0, 1], and voter 2 under [1, 1, 7, 1].

import rounds { Event, Message, Node, Options, Output, Step, Turn, Vote, Voters }
import ./helpers { between_heights, decision, feed, four, proposal, show, start_with, tell, vote }

test "early proposals are held until the start, which keeps the true proposer's" {
  var node = between_heights()
  early = [proposal(by: 3, value: 6, height: 1), proposal(by: 2, value: 7, height: 1)]
  for message in early {
    expect tell(edit node, message) == Output {} and node.holds(message)
  }

  expect node.recent_messages() == [early[0]]

  var changed = copy node
  expect start_with(edit changed, [1, 1, 7, 1]).send
    == [vote(by: 1, :preliminary, value: 7, height: 1)]
  expect early.filter(message => changed.holds(message)) == [early[1]]

  expect feed(edit node, :start).send == [vote(by: 1, :preliminary, value: 6, height: 1)]
  expect early.filter(message => node.holds(message)) == [early[0]]
}

test "early proposals count toward the limit on early messages" {
  var node = between_heights()
  for height in 2..=101 {
    early = proposal(by: 0, value: 7, height)
    if height < 66 {
      tell(edit node, early)
    } else {
      expect tell(edit node, early) fails :too_early
    }

    expect node.holds(early) == (height < 66)
  }
}

test "a proposal that's dropped gives its room back, and a vote in the same round doesn't" {
  var node = between_heights(Options { max_early_messages: 2 })
  tell(edit node, proposal(by: 0, value: 7, height: 1, round: 1))
  tell(edit node, vote(by: 0, :preliminary, value: 7, height: 1, round: 1))
  expect tell(edit node, vote(by: 0, :final, value: 7, height: 1, round: 1)) fails :too_early

  feed(edit node, :start)
  tell(edit node, vote(by: 0, :final, value: 7, height: 1, round: 1))
  expect tell(edit node, vote(by: 0, :final, value: 7, height: 1, round: 2)) fails :too_early
}

test "two early proposals from one voter are evidence once, whether or not the turn is its own" {
  var node = between_heights()
  (voter, height) = (each(0, 2, 3), each(1, 2))
  tell(edit node, proposal(by: voter, value: 6, height))
  expect tell(edit node, proposal(by: voter, value: 7, height)).evidence is [:double_proposal(a, b)]
    and (a.value, b.value) == (6, 7)

  feed(edit node, :start)
  again = proposal(by: voter, value: 8, height)
  if height == 1 and voter != 3 {
    expect tell(edit node, again) fails :not_the_proposer
  } else {
    expect tell(edit node, again) == Output {}
  }
}

test "an early proposal counts toward a skip only if it turns out to be in turn" {
  var node = between_heights()
  (voter, round) = each((2, 5), (3, 0))
  tell(edit node, vote(by: 0, :preliminary, none, height: 1, round: 5))
  tell(edit node, proposal(by: voter, value: 7, height: 1, round: 5))
  expect node.height_of(voter) == 1

  feed(edit node, :start)
  expect node.round() == round
}

test "turns are judged at the height that a node is made at, and at the one that it decided last" {
  var node = each(Node<Int>.new(four(), 1, 0, []), between_heights())
  expect tell(edit node, proposal(by: 2, value: 7, round: each(0, 1))) fails :not_the_proposer
}

test "at an older height, or one from before a restart, nothing is judged" {
  var node = between_heights()
  feed(edit node, :start)
  show(edit node, decision(by: [0, 2, 3], value: 7, height: 1))
  if each(false, true) { node = Node<Int>.new(four(), 1, 1, []) }

  heard_at = node.height_of(2)
  expect show(edit node, decision(by: [0, 1, 2], value: 6)) == Output {}
  expect node.height_of(2) == heard_at

  stray = proposal(by: 2, value: 7)
  expect tell(edit node, stray) == Output {} and not node.holds(stray)
  expect node.height_of(2) == (heard_at else 0)
}

test "one voter leaves and another joins, and a plain start keeps the new weights" {
  var node = between_heights()
  start_with(edit node, [1, 1, 1, 0, 1])
  expect tell(edit node, proposal(by: 3, value: 7, height: 1)) fails :not_the_proposer
  expect tell(edit node, proposal(by: 4, value: 7, height: 1)).send
    == [vote(by: 1, :preliminary, value: 7, height: 1)]
  expect show(edit node, decision(by: [0, 2, 3], value: 7, height: 1)) fails :unsupported_decision

  decided = decision(by: [0, 2, 4], value: 7, height: 1)
  expect show(edit node, decided).decision == decided

  feed(edit node, :start)
  expect show(edit node, decision(by: [0, 2, 3], value: 8, height: 2)) fails :unsupported_decision
}

test "early votes that were a quorum by the old weights needn't be one by the new" {
  var node = between_heights()
  for voter in [0, 2, 3] {
    tell(edit node, vote(by: voter, :final, value: 7, height: 1))
  }

  expect tell(edit node, vote(by: 4, :final, value: 7, height: 1)) fails :unknown_voter(4)

  var unchanged = copy node
  expect feed(edit unchanged, :start).decision == decision(by: [0, 2, 3], value: 7, height: 1)

  expect start_with(edit node, [1, 1, 1, 0, 1]).decision is none
  expect tell(edit node, vote(by: 4, :final, value: 7, height: 1)).decision
    == decision(by: [0, 2, 3, 4], value: 7, height: 1)
}

test "an early vote can be a quorum by the new weights" {
  var node = between_heights()
  tell(edit node, vote(by: 2, :final, value: 7, height: 1))
  expect start_with(edit node, [1, 1, 7, 1]).decision == decision(by: [2], value: 7, height: 1)
}

test "early votes count toward a skip by the new weights" {
  var node = between_heights()
  tell(edit node, vote(by: 2, :preliminary, none, height: 1, round: 5))
  var unchanged = copy node
  start_with(edit node, [1, 1, 7, 1])
  feed(edit unchanged, :start)
  expect node.round() == 5 and unchanged.round() == 0
}

test "early votes count toward a timer by the new weights" {
  var node = between_heights()
  is_heavy = each(true, false)
  for voter in [0, 2, 3] {
    if (voter == 2) == is_heavy { tell(edit node, vote(by: voter, :final, none, height: 1)) }
  }

  expect start_with(edit node, [1, 1, 7, 1]).timers.any(timer => timer.stage == :final) == is_heavy
}

test "an early message goes by its own height's weights, and not by those on the way there" {
  var node = between_heights()
  for message in [
    vote(by: 2, :final, value: 8, height: 2, round: 5),
    proposal(by: 3, value: 9, height: 2),
  ] {
    tell(edit node, message)
  }

  start_with(edit node, [1, 1, 7, 0])
  show(edit node, decision(by: [2], value: 7, height: 1))

  output = start_with(edit node, [0, 0, 0, 1])
  expect output.decision is none and output.send == [vote(by: 1, :preliminary, value: 9, height: 2)]
}

test "the last height's alarms and evidence go by its own weights" {
  var node = between_heights()
  start_with(edit node, [1, 1, 1, 0, 1])
  expect show(edit node, decision(by: [0, 2, 4], value: 6, round: 1)) == Output {}
  expect show(edit node, decision(by: [0, 1, 4], value: 5)) == Output {}

  rival = decision(by: [0, 2, 3], value: 6, round: 1)
  expect show(edit node, rival) == Output<Int> { rival_decision: rival }
  expect show(edit node, decision(by: [0, 1, 3], value: 5)).unremembered_vote?.voter == 1
  expect tell(edit node, vote(by: 3, :final, value: 6)).evidence is [:double_vote(_, _)]
}

test "a voter that has become a quorum by itself can't make a rival at the last height" {
  var node = between_heights()
  for _ in 0..each(1, 2) { start_with(edit node, [1, 1, 7, 1]) }
  expect show(edit node, decision(by: [2], value: 6, round: 1)) == Output {}

  show(edit node, decision(by: [2], value: 7, height: 1))
  expect show(edit node, decision(by: [2], value: 6, height: 1, round: 1)).rival_decision
    is not none
}

test "a leaver still has its turn at the last height" {
  var node = between_heights()
  start_with(edit node, [0, 1, 1, 1])
  expect tell(edit node, proposal(by: 0, value: 5)) == Output {}
  expect tell(edit node, proposal(by: 0, value: 6)).evidence is [:double_proposal(_, _)]
}

test "a vote from outside the last height's list only shows how far its voter has got" {
  var node = between_heights()
  start_with(edit node, [1, 1, 1, 0, 1])
  for value in [5, 6] {
    late = vote(by: 4, :final, value)
    expect tell(edit node, late) == Output {} and not node.holds(late)
  }

  expect node.height_of(4) == 0
  expect tell(edit node, proposal(by: 4, value: 5, round: each(0..4))) fails :not_the_proposer
}

test "a double vote at the last height is evidence straight after a change, even with no weight" {
  var node = Node<Int>.new(Voters([1, 1, 1, 1, 0]), 1, 0, [])
  feed(edit node, :start)
  decided = decision(by: [0, 2, 3], value: 5)
  show(edit node, decided)
  start_with(edit node, [1, 1, 7, 1, 0])
  expect tell(edit node, vote(by: 3, :final, value: 6)).evidence
    == [:double_vote(decided.votes[2], Vote { ..decided.votes[2], value: 6 })]

  first = Vote<Int> { voter: 4, height: 0, round: 0, step: :preliminary, value: 5 }
  second = Vote { ..first, value: 6 }
  expect tell(edit node, :vote(first)) == Output {}
  expect tell(edit node, :vote(second)).evidence == [:double_vote(first, second)]
}

test "an early vote from before a change is evidence with a second from after it" {
  var node = between_heights()
  (step, height) = (each(Step.all), each(1, 2))
  tell(edit node, vote(by: 3, step, value: 6, height))
  start_with(edit node, [1, 1, 7, each(0, 1)])
  expect tell(edit node, vote(by: 3, step, value: 7, height)).evidence is [:double_vote(a, b)]
    and a.value == 6
    and b.value == 7
}

test "a double vote that was reported before a change isn't reported again" {
  var node = between_heights()
  tell(edit node, vote(by: 3, :final, value: 6, height: 1))
  expect tell(edit node, vote(by: 3, :final, value: 7, height: 1)).evidence.size == 1
  start_with(edit node, [1, 1, 7, 1])
  expect tell(edit node, vote(by: 3, :final, value: 8, height: 1)) == Output {}
}

test "a shorter list is rejected, and so are other weights once they're fixed" {
  var node = between_heights()
  expect start_with(edit node, [1, 1, 1]) fails :too_few_voters
  expect show(edit node, decision(by: [0, 2, 3], value: 7, height: 1)) fails :height_not_started

  expect start_with(edit node, [1, 1, 7, 1]).timers.size == 1
  expect start_with(edit node, [1, 1, 7, 1]) == Output {} and feed(edit node, :start) == Output {}
  expect start_with(edit node, [1, 1, 1, 1]) fails :weights_already_fixed
  expect start_with(edit node, [1, 1, 7, 1, 0]) fails :weights_already_fixed
  expect start_with(edit node, [1, 1, 7]) fails :too_few_voters
  expect node.voters().weights == [1, 1, 7, 1]
}

test "weights that Voters.new would refuse are rejected, and leave the height open to others" {
  var node = between_heights()
  expect start_with(edit node, [1, 1, -1, 1]) fails :bad_weights(:negative(2))
  expect start_with(edit node, [0, 0, 0, 0]) fails :bad_weights(:no_weight)
  expect start_with(edit node, [1, 1, 1, Int.max_value()]) fails :bad_weights(:total_too_large)
  expect start_with(edit node, [1, 1, 7, 1]) succeeds
}

test "a start with two things wrong always gets the same one of the two rejections" {
  var node = between_heights()
  expect start_with(edit node, [1, -1, 1]) fails :too_few_voters

  feed(edit node, :start)
  expect start_with(edit node, [1, -1, 1, 1]) fails :weights_already_fixed
  expect start_with(edit node, [2, 2, 2, 2]) fails :weights_already_fixed

  var last = Node<Int>.new(four(), me: 1, height: Int.max_value(), saved: [])
  expect start_with(edit last, [1, 1, 1, 1]) fails :out_of_heights
  expect start_with(edit last, [1, 1, 1]) fails :out_of_heights
}

test "a host can still print an event" {
  expect "{Event<Int>.start_with([1, 7])}".contains("[1, 7]")
}

test "making a node fixes its height's weights, and so does a plain start" {
  var node = between_heights()
  feed(edit node, :start)
  if each(false, true) { node = Node<Int>.new(four(), 1, 1, []) }
  expect start_with(edit node, [1, 1, 7, 1]) fails :weights_already_fixed
  expect start_with(edit node, [1, 1, 1, 1]) succeeds
}

test "a node restarts with the weights of its height, and keeps its lock" {
  var node = between_heights()
  start_with(edit node, [1, 1, 7, 1])
  var saved = tell(edit node, proposal(by: 2, value: 7, height: 1)).save
  saved += tell(edit node, vote(by: 2, :preliminary, value: 7, height: 1)).save
  expect node.lock()?.value == 7

  node = Node<Int>.new(Voters([1, 1, 7, 1]), 1, 1, saved)
  expect node.lock()?.value == 7 and feed(edit node, :start).send.is_empty()
  expect tell(edit node, vote(by: 2, :final, value: 7, height: 1)).decision?.value == 7
}

fn newcomer(saved: [Message<Int>] = []) -> Node<Int> {
  var node = Node<Int>.newcomer(four(), 4, 0, saved)
  feed(edit node, :start)
  node
}

test "a newcomer follows along, leaves its own vote out of a decision, and proposes once listed" {
  expect Node<Int>.new(four(), 4, 0, []) fails :unknown_voter(4)

  var node = newcomer()
  var outputs: List<Output<Int>> = [tell(edit node, proposal(by: 0, value: 5))]
  for step in Step.all {
    for voter in [0, 2, 3] {
      outputs.push(tell(edit node, vote(by: voter, step, value: 5)))
    }
  }

  expect outputs.flat_map(output => output.send)
    == Step.all.map(step => vote(by: 4, step, value: 5))
  expect outputs.filter_map(output => output.decision) == [decision(by: [0, 2, 3], value: 5)]
  expect start_with(edit node, [1, 1, 1, 0, 1]).value_wanted == Turn { height: 1, round: 0 }
}

test "a member knows a newcomer only from its own start with the longer list" {
  var node = between_heights()
  sent = vote(by: 4, each(Step.all), value: 5)
  expect tell(edit node, sent) fails :unknown_voter(4)
  expect node.height_of(4) is none

  start_with(edit node, [1, 1, 1, 0, 1])
  expect tell(edit node, sent) == Output {} and node.height_of(4) == 0
}

test "a newcomer restarts from its saves, and sends its votes again" {
  var node = newcomer()
  var saved = tell(edit node, proposal(by: 0, value: 5)).save
  for voter in [0, 2, 3] {
    saved += tell(edit node, vote(by: voter, :preliminary, value: 5)).save
  }

  node = Node<Int>.newcomer(four(), 4, 0, saved)
  expect feed(edit node, :start).send.is_empty() and node.lock()?.value == 5
  expect node.recent_messages().has(vote(by: 4, :final, value: 5))
}

test "a newcomer knows its own votes, and no other newcomer's" {
  mine = vote(by: 4, :preliminary, value: 5)
  var node = newcomer([mine])
  expect tell(edit node, mine) == Output {}
  expect tell(edit node, vote(by: 4, :preliminary, value: 6)) fails :not_sent_by_me
  expect tell(edit node, vote(by: 5, :preliminary, value: 5)) fails :unknown_voter(5)
  expect show(edit node, decision(by: [0, 2, 3, 4], value: 5)) fails :unsupported_decision
}

test "a newcomer's position can be far beyond the list, or in it already" {
  me = each(0, 1 << 56)
  var node = Node<Int>.newcomer(four(), me, 0, [vote(by: me, :preliminary, none)])
  expect (feed(edit node, :start).value_wanted is not none) == (me == 0)
}
