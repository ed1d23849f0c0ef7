fn unchanging(weights: [Int]) -> Schedule { Schedule { first: [], later: Voters(weights) } }

// The proof would be empty if this network could never decide anything.
test "the proof's network decides, with a faulty voter's help" {
  var network = Network(unchanging([1, 1, 1, 1]), [3])
  for me in 0..3 {
    network.restart(me, 0)
    network.deliver(me, :start, [7])
  }

  network.deliver(0, :value(node.Turn { height: 0, round: 0 }, 7), [7])
  for step in messages.Step.all {
    network.sign_for_faulty(:vote(Vote { voter: 3, height: 0, round: 0, step, value: 7 }))
  }

  for _ in 0..3 {
    for message in copy network.signed {
      for me in 0..2 { network.deliver(me, :message(message), [7]) }
    }
  }

  expect network.decisions.map(decision => decision.value) == [7, 7]

  network.restart(0, 1)
  expect network.hosts[0].record.map(decision => decision.height) == [0]
}

test "the proof's network gathers evidence against a faulty proposer" {
  var network = Network(unchanging([1, 1, 1, 1]), [0])
  network.restart(1, 0)
  for value in [7, 8] {
    lie = Message<Int>.proposal(messages.Proposal { voter: 0, height: 0, round: 0, value })
    network.sign_for_faulty(lie)
    network.deliver(1, :message(lie), [7, 8])
  }

  expect network.evidence is [:double_proposal(_, _)]
}

test "the proof's network reports a rival, if enough of it is faulty" {
  var network = Network(unchanging([1, 3]), [1])
  network.restart(0, 0)
  network.deliver(0, :start, [7, 8])
  for value in [7, 8] {
    lie = Vote<Int> { voter: 1, height: 0, round: 0, step: :final, value }
    network.sign_for_faulty(:vote(lie))
    network.deliver(0, :decision(Decision { height: 0, round: 0, value, votes: [lie] }), [7, 8])
  }

  expect network.rivals.map(rival => rival.value) == [8]
}

test "the proof's network lets a newcomer take over, and only with the scheduled weights" {
  var network = Network(Schedule { first: [Voters([1])], later: Voters([0, 1]) }, [])
  for me in 0..2 {
    network.restart(me, 0)
    network.deliver(me, :start, [7])
  }

  network.deliver(0, :value(node.Turn { height: 0, round: 0 }, 7), [7])
  network.deliver(1, :decision(network.decisions[0]), [7])
  network.deliver(1, each(:start, :start_with([9, 1])), [8])
  network.deliver(1, :start_with([0, 1]), [8])
  network.deliver(1, :value(node.Turn { height: 1, round: 0 }, 8), [8])
  expect network.decisions.map(decision => decision.value) == [7, 7, 8]
}

test "a host of the proof's network decides without signing, and then signs again" {
  var network = Network(unchanging([3, 1]), [])
  network.sign_from(1, 1)
  for me in 0..2 {
    network.restart(me, 0)
    network.deliver(me, :start, [7])
  }

  network.deliver(0, :value(node.Turn { height: 0, round: 0 }, 7), [7])
  for message in copy network.signed { network.deliver(1, :message(message), [7]) }
  expect network.decisions.size == 2

  network.deliver(1, :start, [7])
  network.deliver(1, :timeout(node.Timer { height: 1, round: 0, stage: :proposal, delay: 0s }), [7])
  expect network.signed.filter(message => message.sender() == 1).map(own => own.height()) == [1]
}
