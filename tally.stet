// Counts the votes, and notices quorums and double votes.

import ./messages { Evidence, Step, Vote }
import ./voters { Group, Height, Round, Voter, Voters }

// What a vote is for, whoever casts it.
pub data Choice<V: Key + Copy + Owned> { height: Height, round: Round, step: Step, value: V? }

pub fn Choice.of(vote: Vote<V>) -> Choice<V> {
  Choice { height: vote.height, round: vote.round, step: vote.step, value: vote.value }
}

pub fn Choice.cast_by(self, voter: Voter) -> Vote<V> {
  Vote { voter, height: @height, round: @round, step: @step, value: @value }
}

// A value that had a quorum, and the round in which it did.
pub data Backed<V: Key + Copy + Owned> { round: Round, value: V }

pub fn Choice.behind(backed: Backed<V>, height: Height, step: Step) -> Choice<V> {
  Choice { height, round: backed.round, step, value: some(backed.value) }
}

// One voter's one chance to vote in a step.
data Ballot { voter: Voter, height: Height, round: Round, step: Step }

data Cast<V: Key + Copy + Owned> { first_value: V?, is_exposed: Bool = false }

fn Ballot.of<V: Key + Copy + Owned>(vote: Vote<V>) -> Ballot {
  Ballot { voter: vote.voter, height: vote.height, round: vote.round, step: vote.step }
}

fn Ballot.vote_for<V: Key + Copy + Owned>(self, value: V?) -> Vote<V> {
  Vote { voter: @voter, height: @height, round: @round, step: @step, value }
}

pub type Tally<V: Key + Copy + Owned> {
  pub readonly voters: Voters,
  backers: Map<Choice<V>, Group>,
  ballots: Map<Ballot, Cast<V>>,
  newest: Map<(Height, Step), Backed<V>>,
}

pub fn Tally.new(take voters: Voters) -> Tally<V> {
  Tally { voters, backers: Map(), ballots: Map(), newest: Map() }
}

pub fn Tally.has(self, vote: Vote<V>) -> Bool {
  @backers.get(Choice.of(vote)) is some(group) and group.members.has(vote.voter)
}

pub fn Tally.has_quorum(self, choice: Choice<V>) -> Bool {
  @backers.get(choice) is some(group) and @voters.is_quorum(group.weight)
}

// The value with a quorum in the latest round that has one in this step.
pub fn Tally.newest_quorum(self, height: Height, step: Step) -> Backed<V>? {
  try @newest.get((height, step))
}

pub fn Tally.votes_for(self, choice: Choice<V>) -> List<Vote<V>> {
  group = @backers.get(choice) else return []
  group.members.keys().map(voter => choice.cast_by(voter))
}

pub fn Tally.votes_since(self, height: Height, round: Round) -> List<Vote<V>> {
  @backers.keys()
    .filter(choice => choice.height == height and choice.round >= round)
    .flat_map(choice => @votes_for(choice))
}

// Counts a vote, and returns evidence the first time that its voter votes twice in that step.
//
// A double vote counts toward both values. Another voter may have locked on the strength of either
// one, and this voter has to be able to see the same quorum. So that a liar can't fill the memory,
// any further vote of its counts only for a value that has a backer already. A real quorum has.
pub fn Tally.add(edit self, vote: Vote<V>) -> Evidence<V>? {
  require @voters.has(vote.voter)

  edit cast = @ballots.get_or_insert(Ballot.of(vote), Cast { first_value: vote.value })
  if cast.is_exposed {
    if @backers.has(Choice.of(vote)) { @count(vote) }
    return none
  }

  first = Ballot.of(vote).vote_for(cast.first_value)
  cast.is_exposed = first != vote
  @count(vote)
  if first == vote { none } else { :double_vote(first, vote) }
}

fn Tally.count(edit self, vote: Vote<V>) {
  require @voters.has(vote.voter)

  edit group = @backers.get_or_insert(Choice.of(vote), Group())
  group.add(@voters, vote.voter)
  if not @voters.is_quorum(group.weight) { return }

  value = vote.value else return
  if @newest.get((vote.height, vote.step)) is some(newest) and newest.round >= vote.round { return }
  @newest[(vote.height, vote.step)] = Backed { round: vote.round, value }
}

pub fn Tally.forget_before(edit self, height: Height) {
  @backers.retain((choice, _) => choice.height >= height)
  @ballots.retain((ballot, _) => ballot.height >= height)
  @newest.retain((key, _) => key.0 >= height)
}
