// Drives one of four equal voters. At height 0, rounds 0 to 3 are proposed by voters 0, 3, 2 and 1.

import rounds {
  Event, Height, Message, Node, Output, Proposal, Round, Stage, Step, Timer, Vote, Voter, Voters,
}

pub fn four() -> Voters {
  Voters([1, 1, 1, 1]) catch _ { panic("the weights are good") }
}

pub fn is_valid(value: Text) -> Bool { value != "bad" }

pub fn feed(edit node: Node<Text>, event: Event<Text>) -> ignorable Output<Text> {
  node.handle(event, is_valid)
}

pub fn started(me: Voter) -> Node<Text> {
  var node = Node<Text>.new(four(), me, 0, [])
  feed(edit node, :start)
  node
}

pub fn proposal(
  round: Round,
  value: Text,
  quorum_round: Round? = none,
  height: Height = 0,
) -> Message<Text> {
  :proposal(Proposal { voter: four().proposer(height, round), height, round, value, quorum_round })
}

pub fn vote(
  voter: Voter,
  round: Round,
  step: Step,
  value: Text?,
  height: Height = 0,
) -> Message<Text> {
  :vote(Vote { voter, height, round, step, value })
}

// Returns the output of the last vote.
pub fn hear(
  edit node: Node<Text>,
  voters: [Voter],
  round: Round,
  step: Step,
  value: Text?,
) -> ignorable Output<Text> {
  var output = Output<Text> {}
  for voter in voters {
    output = feed(edit node, :message(vote(voter, round, step, value, node.height())))
  }

  output
}

pub fn time_out(edit node: Node<Text>, stage: Stage) -> ignorable Output<Text> {
  feed(edit node, :timeout(Timer { height: node.height(), round: node.round(), stage, delay: 0s }))
}

// Voter 1, locked onto tea in round 0.
pub fn locked_on_tea() -> Node<Text> {
  var node = started(1)
  feed(edit node, :message(proposal(0, "tea")))
  hear(edit node, [0, 2], 0, :preliminary, "tea")
  node
}
