// Makes messages, and drives one node with them. A height or a round that's left out is 0.

import rounds {
  Decision, Event, Height, Message, Node, Output, Proposal, Round, Stage, Step, Timer, Vote, Voter,
  Voters,
}

// What the tests agree on, with its validity test.
pub trait Value: Key + Copy + Owned { is_valid(self) -> Bool }

pub Text is Value {
  fn is_valid(self) -> Bool { self != "bad" }
}

// At height 0, rounds 0 to 3 are proposed by voters 0, 3, 2 and 1. Each later height begins one
// further on.
pub fn four() -> Voters {
  Voters([1, 1, 1, 1]) catch _ { panic("the weights are good") }
}

pub fn proposal<V: Value>(
  by: Voter,
  value: V,
  height: Height = 0,
  round: Round = 0,
  quorum_round: Round? = none,
) -> Message<V> {
  :proposal(Proposal { voter: by, height, round, value, quorum_round })
}

pub fn vote<V: Value>(
  by: Voter,
  step: Step,
  value: V?,
  height: Height = 0,
  round: Round = 0,
) -> Message<V> {
  :vote(Vote { voter: by, height, round, step, value })
}

pub fn decision<V: Value>(
  by: [Voter],
  value: V,
  height: Height = 0,
  round: Round = 0,
) -> Decision<V> {
  votes = by.map(voter => Vote<V> { voter, height, round, step: :final, value: some(value) })
  Decision { height, round, value, votes }
}

pub fn feed<V: Value>(edit node: Node<V>, event: Event<V>) -> ignorable Output<V> {
  node.handle(event, value => value.is_valid())
}

pub fn tell<V: Value>(edit node: Node<V>, message: Message<V>) -> ignorable Output<V> {
  feed(edit node, :message(message))
}

pub fn show<V: Value>(edit node: Node<V>, decided: Decision<V>) -> ignorable Output<V> {
  feed(edit node, :decision(decided))
}

// Tells the node each voter's vote at its own height, and returns the output of the last.
pub fn hear<V: Value>(
  edit node: Node<V>,
  by: [Voter],
  step: Step,
  value: V?,
  round: Round = 0,
) -> ignorable Output<V> {
  var output = Output<V> {}
  for voter in by {
    output = tell(edit node, vote(voter, step, value, node.height(), round))
  }

  output
}

// Fires a timer of the node's present round.
pub fn time_out<V: Value>(edit node: Node<V>, stage: Stage) -> ignorable Output<V> {
  feed(edit node, :timeout(Timer { height: node.height(), round: node.round(), stage, delay: 0s }))
}

// One of four equal voters, just after its first start.
pub fn started<V: Value>(me: Voter) -> Node<V> {
  var node = Node<V>.new(four(), me, 0, [])
  feed(edit node, :start)
  node
}

// Voter 1, locked onto tea in round 0.
pub fn locked_on_tea() -> Node<Text> {
  var node = started<Text>(me: 1)
  tell(edit node, proposal(by: 0, "tea"))
  hear(edit node, by: [0, 2], :preliminary, "tea")
  node
}
