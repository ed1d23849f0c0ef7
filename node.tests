fn Node.feed(edit self, event: Event<V>) -> ignorable Output<V> { @handle(event, _ => true) }

test "a thousand voters decide on exactly the vote that makes a quorum" {
  var node = Node<Int>.new(Voters(List.filled(1000, 1)), 0, 0, [])
  node.feed(:start)
  for voter in 1..=667 {
    output = node.feed(:message(:vote(Vote { voter, height: 0, round: 0, step: :final, value: 5 })))
    expect output.decision?.votes.size == if voter == 667 { some(667) } else { none }
  }
}

test "a node keeps only the last height, however many it decides and whatever a liar sends" {
  var node = Node<Int>.new(Voters([9, 1]), 0, 0, [])
  for height in 0..300 {
    var output = node.feed(:start)
    while output.decision is none {
      output = match output.value_wanted {
        some(turn) => node.feed(:value(turn, 5))
        none => node.feed(:timeout(Timer { height, round: node.round(), stage: :final, delay: 0s }))
      }
    }

    for round in 0..50 {
      node.feed(:message(:vote(Vote { voter: 1, height, round, step: :final, value: round })))
    }

    expect node.offers.size == 1 and node.safety.tally.votes_since(height, 0).size <= 4
    expect height == 0 or node.safety.tally.votes_since(height - 1, 0).is_empty()
  }
}

test "a liar's proposals for rounds that a finished height never reached aren't kept" {
  var node = Node<Int>.new(Voters([1, 1, 1, 1]), 1, 0, [])
  node.feed(:start)
  votes = [0, 2, 3].map(voter => Vote<Int> { voter, height: 0, round: 0, step: :final, value: 5 })
  node.feed(:decision(Decision { height: 0, round: 0, value: 5, votes }))
  node.feed(:start)
  for round in 1..=3997 by 4 {
    lie = Message<Int>.proposal(Proposal { voter: 3, height: 0, round, value: 6 })
    expect node.feed(:message(lie)) == Output {} and not node.holds(lie)
  }

  expect node.height() == 1 and node.offers.is_empty()
}

test "two proposals of one value are evidence if they cite different quorums, and one is kept" {
  var node = Node<Int>.new(Voters([1, 1, 1, 1]), 1, 0, [])
  node.feed(:start)
  first = Proposal<Int> { voter: 3, height: 0, round: 1, value: 5 }
  second = Proposal { ..first, quorum_round: 0 }
  expect node.feed(:message(:proposal(first))) == Output {}
  expect node.feed(:message(:proposal(second))).evidence == [:double_proposal(first, second)]
  expect node.holds(:proposal(first)) and not node.holds(:proposal(second))
}

test "a node keeps only the last height and its weights, however often they change" {
  var node = Node<Int>.new(Voters([0, 9, 1]), 0, 0, [])
  for height in 0..300 {
    node.feed(:start_with([0, 9 + height, 1]))
    expect height == 0 or node.previous?.old_voters?.weights == [0, 8 + height, 1]

    for voter in 1..3 {
      node.feed(:message(:proposal(Proposal { voter, height: height + 1, round: 0, value: 5 })))
    }

    node.feed(:message(:vote(Vote { voter: 1, height, round: 0, step: :final, value: 5 })))
    expect node.height() == height + 1 and node.offers.size <= 3
    expect node.early.all((_, waiting) => waiting.size <= 1)
    expect height == 0 or node.safety.tally.votes_since(height - 1, 0).is_empty()
  }
}
