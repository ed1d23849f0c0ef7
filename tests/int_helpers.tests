// Drives a node whose values are Ints, of which the negative ones are invalid.

import rounds {
  Decision, Event, Height, Message, Node, Options, Output, Proposal, Round, Step, Vote, Voter,
}
import ./helpers { four }

pub fn feed(edit node: Node<Int>, event: Event<Int>) -> ignorable Output<Int> {
  node.handle(event, value => value >= 0)
}

pub fn tell(edit node: Node<Int>, message: Message<Int>) -> ignorable Output<Int> {
  feed(edit node, :message(message))
}

pub fn start_with(edit node: Node<Int>, weights: [Int]) -> ignorable Output<Int> {
  feed(edit node, :start_with(copy weights))
}

pub fn decision(value: Int, height: Height, round: Round, voters: [Voter]) -> Decision<Int> {
  votes = voters.map(voter => Vote<Int> { voter, height, round, step: :final, value })
  Decision { height, round, value, votes }
}

pub fn proposal(voter: Voter, value: Int, height: Height, round: Round) -> Message<Int> {
  :proposal(Proposal { voter, height, round, value })
}

pub fn vote(voter: Voter, step: Step, value: Int?, height: Height, round: Round) -> Message<Int> {
  :vote(Vote { voter, height, round, step, value })
}

// It has decided height 0 among four equal voters, and hasn't started height 1.
pub fn between_heights(options: Options = Options {}) -> Node<Int> {
  var node = Node<Int>.new(four(), 1, 0, [], options)
  feed(edit node, :start)
  feed(edit node, :decision(decision(5, 0, 0, [0, 2, 3])))
  node
}
