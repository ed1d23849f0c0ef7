// Makes messages, and drives one node with them. A height or a round that's left out is 0.

import rounds {
  Decision, Event, Height, Message, Node, Options, Output, Proposal, Round, Stage, Step, Timer,
  Vote, Voter, Voters,
}

// What the tests agree on, with its validity test.
pub trait Value: Key + Copy + Owned { is_valid(self) -> Bool }

pub Text is Value {
  fn is_valid(self) -> Bool { self != "bad" }
}

pub Int is Value {
  fn is_valid(self) -> Bool { self >= 0 }
}

// At height 0, rounds 0 to 3 are proposed by voters 0, 3, 2 and 1. Each later height begins one
// further on.
pub fn four() -> Voters {
  Voters([1, 1, 1, 1]) catch _ { panic("the weights are good") }
}

pub fn proposal<V: Value>(
  by: Voter,
  value: V,
  height: Height = 0,
  round: Round = 0,
  quorum_round: Round? = none,
) -> Message<V> {
  :proposal(Proposal { voter: by, height, round, value, quorum_round })
}

pub fn vote<V: Value>(
  by: Voter,
  step: Step,
  value: V?,
  height: Height = 0,
  round: Round = 0,
) -> Message<V> {
  :vote(Vote { voter: by, height, round, step, value })
}

// A bare vote, as a decision, an alarm or evidence has it.
pub fn final_vote<V: Value>(by: Voter, value: V, height: Height = 0, round: Round = 0) -> Vote<V> {
  Vote { voter: by, height, round, step: :final, value: some(value) }
}

pub fn decision<V: Value>(
  by: [Voter],
  value: V,
  height: Height = 0,
  round: Round = 0,
) -> Decision<V> {
  votes = by.map(voter => final_vote(voter, value, height, round))
  Decision { height, round, value, votes }
}

pub fn feed<V: Value>(edit node: Node<V>, event: Event<V>) -> ignorable Output<V> {
  node.handle(event, value => value.is_valid())
}

pub fn start_with<V: Value>(edit node: Node<V>, weights: [Int]) -> ignorable Output<V> {
  feed(edit node, :start_with(copy weights))
}

pub fn tell<V: Value>(edit node: Node<V>, message: Message<V>) -> ignorable Output<V> {
  feed(edit node, :message(message))
}

pub fn show<V: Value>(edit node: Node<V>, decided: Decision<V>) -> ignorable Output<V> {
  feed(edit node, :decision(decided))
}

// Tells the node each voter's vote at its own height, and returns the output of the last.
pub fn hear<V: Value>(
  edit node: Node<V>,
  by: [Voter],
  step: Step,
  value: V?,
  round: Round = 0,
) -> ignorable Output<V> {
  var output = Output<V> {}
  for voter in by {
    output = tell(edit node, vote(voter, step, value, node.height(), round))
  }

  output
}

// Fires a timer of the node's present round.
pub fn time_out<V: Value>(edit node: Node<V>, stage: Stage) -> ignorable Output<V> {
  feed(edit node, :timeout(Timer { height: node.height(), round: node.round(), stage, delay: 0s }))
}

// One of four equal voters, just after its first start.
pub fn started<V: Value>(
  me: Voter,
  height: Height = 0,
  saved: [Message<V>] = [],
  options: Options = Options {},
) -> Node<V> {
  var node = Node<V>.new(four(), me, height, saved, options)
  feed(edit node, :start)
  node
}

// Voter 1, locked onto tea in round 0.
pub fn locked_on_tea() -> Node<Text> {
  var node = started<Text>(me: 1)
  tell(edit node, proposal(by: 0, "tea"))
  hear(edit node, by: [0, 2], :preliminary, "tea")
  node
}

// Voter 1, who has decided 5 at height 0, and hasn't started height 1.
pub fn between_heights(options: Options = Options {}) -> Node<Int> {
  var node = started<Int>(me: 1, options: options)
  expect show(edit node, decision(by: [0, 2, 3], value: 5)).decision?.value == 5
  node
}
