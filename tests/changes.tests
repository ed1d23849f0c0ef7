// The node is voter 1, and negative values are invalid. The proposer at height 1 in round 0 is
// voter 3 under [1, 1, 1, 1], voter 4 under [1, 1, 1, 0, 1], and voter 2 under [1, 1, 7, 1].

import rounds {
  Decision, Event, Height, Message, Node, Options, Output, Proposal, Round, Step, Vote, Voter,
}
import ./helpers { four }

fn feed(edit node: Node<Int>, event: Event<Int>) -> ignorable Output<Int> {
  node.handle(event, value => value >= 0)
}

fn tell(edit node: Node<Int>, message: Message<Int>) -> ignorable Output<Int> {
  feed(edit node, :message(message))
}

fn decision(value: Int, height: Height, round: Round, voters: [Voter]) -> Decision<Int> {
  votes = voters.map(voter => Vote<Int> { voter, height, round, step: :final, value })
  Decision { height, round, value, votes }
}

fn proposal(voter: Voter, value: Int, height: Height, round: Round) -> Message<Int> {
  :proposal(Proposal { voter, height, round, value })
}

fn vote(voter: Voter, step: Step, value: Int?, height: Height, round: Round) -> Message<Int> {
  :vote(Vote { voter, height, round, step, value })
}

// It has decided height 0 among four equal voters, and hasn't started height 1.
fn between_heights(options: Options = Options {}) -> Node<Int> {
  var node = Node<Int>.new(four(), 1, 0, [], options)
  feed(edit node, :start)
  feed(edit node, :decision(decision(5, 0, 0, [0, 2, 3])))
  node
}

test "early proposals are held until the start, which keeps the true proposer's" {
  var node = between_heights()
  early = [proposal(3, 6, 1, 0), proposal(2, 7, 1, 0)]
  for message in early {
    expect tell(edit node, message) == Output {} and node.holds(message)
  }

  expect node.recent_messages() == [early[0]]

  expect feed(edit node, :start).send == [vote(1, :preliminary, 6, 1, 0)]
  expect early.filter(message => node.holds(message)) == [early[0]]
}

test "early proposals count toward the limit on early messages" {
  var node = between_heights()
  for height in 2..=101 {
    early = proposal(0, 7, height, 0)
    if height < 66 {
      tell(edit node, early)
    } else {
      expect tell(edit node, early) fails :too_early
    }

    expect node.holds(early) == (height < 66)
  }
}

test "a proposal that's dropped gives its room back, and a vote in the same round doesn't" {
  var node = between_heights(Options { max_early_messages: 2 })
  tell(edit node, proposal(0, 7, 1, 1))
  tell(edit node, vote(0, :preliminary, 7, 1, 1))
  expect tell(edit node, vote(0, :final, 7, 1, 1)) fails :too_early

  feed(edit node, :start)
  tell(edit node, vote(0, :final, 7, 1, 1))
  expect tell(edit node, vote(0, :final, 7, 1, 2)) fails :too_early
}

test "two early proposals from one voter are evidence once, whether or not the turn is its own" {
  var node = between_heights()
  (voter, height) = (each(0, 2, 3), each(1, 2))
  tell(edit node, proposal(voter, 6, height, 0))
  expect tell(edit node, proposal(voter, 7, height, 0)).evidence is [:double_proposal(a, b)]
    and (a.value, b.value) == (6, 7)

  feed(edit node, :start)
  again = proposal(voter, 8, height, 0)
  if height == 1 and voter != 3 {
    expect tell(edit node, again) fails :not_the_proposer
  } else {
    expect tell(edit node, again) == Output {}
  }
}

test "an early proposal counts toward a skip only if it turns out to be in turn" {
  var node = between_heights()
  (voter, round) = each((2, 5), (3, 0))
  tell(edit node, vote(0, :preliminary, none, 1, 5))
  tell(edit node, proposal(voter, 7, 1, 5))
  expect node.height_of(voter) == 1

  feed(edit node, :start)
  expect node.round() == round
}

test "turns are judged at the height that a node is made at, and at the one that it decided last" {
  var node = each(Node<Int>.new(four(), 1, 0, []), between_heights())
  expect tell(edit node, proposal(2, 7, 0, each(0, 1))) fails :not_the_proposer
}

test "at an older height, or one from before a restart, nothing is judged" {
  var node = between_heights()
  feed(edit node, :start)
  feed(edit node, :decision(decision(7, 1, 0, [0, 2, 3])))
  if each(false, true) { node = Node<Int>.new(four(), 1, 1, []) }

  heard_at = node.height_of(2)
  expect feed(edit node, :decision(decision(6, 0, 0, [0, 1, 2]))) == Output {}
  expect node.height_of(2) == heard_at

  stray = proposal(2, 7, 0, 0)
  expect tell(edit node, stray) == Output {} and not node.holds(stray)
  expect node.height_of(2) == (heard_at else 0)
}
