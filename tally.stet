// Counts the votes, and notices quorums and double votes.

import ./conduct { History, locks }
import ./messages { Decision, Evidence, Step, Vote }
import ./voters { Group, Height, Round, Voter, Voters, more_weight }

// What a vote is for, whoever casts it.
pub data Choice<V: Key + Copy + Owned> { height: Height, round: Round, step: Step, value: V? }

pub fn Choice.of(vote: Vote<V>) -> Choice<V> {
  Choice { height: vote.height, round: vote.round, step: vote.step, value: vote.value }
}

pub fn Choice.cast_by(self, voter: Voter) -> Vote<V> {
  Vote { voter, height: @height, round: @round, step: @step, value: @value }
}

// A value that had a quorum, and the round in which it did.
pub data Backed<V: Key + Copy + Owned> { round: Round, value: V }

pub fn Choice.behind(backed: Backed<V>, height: Height, step: Step) -> Choice<V> {
  Choice { height, round: backed.round, step, value: some(backed.value) }
}

// One voter's one chance to vote in a step.
data Ballot { voter: Voter, height: Height, round: Round, step: Step }

data Cast<V: Key + Copy + Owned> { first_value: V?, is_exposed: Bool = false }

fn Ballot.of<V: Key + Copy + Owned>(vote: Vote<V>) -> Ballot {
  Ballot { voter: vote.voter, height: vote.height, round: vote.round, step: vote.step }
}

fn Ballot.vote_for<V: Key + Copy + Owned>(self, value: V?) -> Vote<V> {
  Vote { voter: @voter, height: @height, round: @round, step: @step, value }
}

pub type Tally<V: Key + Copy + Owned> {
  pub readonly voters: Voters,
  backers: Map<Choice<V>, Group>,
  ballots: Map<Ballot, Cast<V>>,
  newest: Map<(Height, Step), Backed<V>>,
}
  claim every _, group in @backers { group.adds_up(@voters) }
  claim every ballot, cast in @ballots { @has(ballot.vote_for(cast.first_value)) }
  claim every key, backed in @newest { @has_quorum(Choice.behind(backed, key.0, key.1)) }

pub fn Tally.new(take voters: Voters) -> Tally<V> {
  claim identical(result.voters, old voters)
  claim every vote: Vote<V> { not result.has(vote) }

  Tally { voters, backers: Map(), ballots: Map(), newest: Map() }
}

pub fn Tally.has(self, vote: Vote<V>) -> Bool {
  @backers.get(Choice.of(vote)) is some(group) and group.members.has(vote.voter)
}

pub fn Tally.has_quorum(self, choice: Choice<V>) -> Bool {
  @backers.get(choice) is some(group) and @voters.is_quorum(group.weight)
}

// The value with a quorum in the latest round that has one in this step.
pub fn Tally.newest_quorum(self, height: Height, step: Step) -> Backed<V>? {
  claim if result is some(backed) { @has_quorum(Choice.behind(backed, height, step)) }

  try @newest.get((height, step))
}

// The value with a quorum of final votes at this height, along with those votes.
pub fn Tally.decision(self, height: Height) -> Decision<V>? {
  claim if result is some(decision) {
    decision.height == height
      and decision.has_support(@voters)
      and decision.lists_voters_once()
      and every vote in decision.votes { @has(vote) }
  }

  backed = try @newest_quorum(height, :final)
  choice = Choice.behind(backed, height, :final)
  var votes = @votes_for(choice)
  votes.retain(vote => @voters.has(vote.voter))  // A newcomer's own vote would get it rejected.
  proof @quorum_is_held(choice)

  proof more_weight(
    @voters,
    voter => @has(choice.cast_by(voter)),
    voter => any vote in votes { vote.voter == voter },
  )
  Decision { height, round: backed.round, value: backed.value, votes }
}

pub fn Tally.votes_for(self, choice: Choice<V>) -> List<Vote<V>> {
  claim every vote in result { @has(vote) and Choice.of(vote) == choice }
  claim every voter: Voter {
    if @has(choice.cast_by(voter)) { result.has(choice.cast_by(voter)) }
  }

  group = @backers.get(choice) else return []
  group.members.keys().map(voter => choice.cast_by(voter))
}

pub fn Tally.votes_since(self, height: Height, round: Round) -> List<Vote<V>> {
  claim every vote in result { @has(vote) }

  @backers.keys()
    .filter(choice => choice.height == height and choice.round >= round)
    .flat_map(choice => @votes_for(choice))
}

// Whether the voter has given a value its final vote, in that round of the height or a later one.
pub fn Tally.has_lock_since(self, voter: Voter, height: Height, round: Round) -> Bool {
  claim result == any vote: Vote<V> {
    @has(vote)
      and locks(vote)
      and vote.voter == voter
      and vote.height == height
      and vote.round >= round
  }

  prove every choice, group in @backers { group.members.has(voter) == @has(choice.cast_by(voter)) }
  @backers.any(
    (choice, group) => choice.height == height
      and choice.round >= round
      and choice.step == :final
      and choice.value is not none
      and group.members.has(voter)
  )
}

// Counts a vote, and returns evidence the first time that its voter votes twice in that step.
//
// A double vote counts toward both values. Another voter may have locked on the strength of either
// one, and this voter has to be able to see the same quorum. So that a liar can't fill the memory,
// any further vote of its counts only for a value that has a backer already. A real quorum has.
pub fn Tally.add(edit self, vote: Vote<V>) -> Evidence<V>? {
  claim every other: Vote<V> { other == vote or @has(other) == (old self).has(other) }

  // Only a voter that has voted twice can have a vote left out.
  claim @has(vote)
    or (not (old self).has(vote) and any value: V? { (old self).has(Vote { ..vote, value }) })

  claim if result is some(evidence) {
    evidence.is_conflict()
      and evidence is :double_vote(first, second)
      and (old self).has(first)
      and second == vote
  }

  ballot = Ballot.of(vote)
  cast = @ballots.get(ballot) else Cast { first_value: vote.value }
  if cast.is_exposed {
    if @backers.has(Choice.of(vote)) { @count(vote) }
    return none
  }

  first = ballot.vote_for(cast.first_value)
  @count(vote)
  @ballots[ballot] = Cast { first_value: first.value, is_exposed: first != vote }
  if first == vote { none } else { :double_vote(first, vote) }
}

fn Tally.count(edit self, vote: Vote<V>) {
  claim every other: Vote<V> { @has(other) == (other == vote or (old self).has(other)) }

  edit group = @backers.get_or_insert(Choice.of(vote), Group())
  group.add(@voters, vote.voter)
  if not @voters.is_quorum(group.weight) { return }

  value = vote.value else return
  if @newest.get((vote.height, vote.step)) is some(newest) and newest.round >= vote.round { return }
  @newest[(vote.height, vote.step)] = Backed { round: vote.round, value }
}

fn Tally.count_all(edit self, choice: Choice<V>, group: Group) {
  claim every vote: Vote<V> {
    @has(vote)
      == ((old self).has(vote) or (Choice.of(vote) == choice and group.members.has(vote.voter)))
  }

  for voter in group.members {
    invariant every vote: Vote<V> {
      @has(vote)
        == ((old self).has(vote)
          or (Choice.of(vote) == choice
            and group.members.has(vote.voter)
            and not _rest.has(vote.voter)))
    }

    @count(choice.cast_by(voter))
  }
}

// Counts every vote again by new weights. Votes from a height that's over are kept only as
// evidence, so it doesn't matter that these aren't their weights.
pub fn Tally.reweigh(edit self, take voters: Voters) {
  claim identical(@voters, old voters)
  claim every vote: Vote<V> { @has(vote) == (old self).has(vote) }

  // Without the first votes, a second would be no evidence.
  claim identical(@ballots, old @ballots)

  var recount = Tally<V>.new(voters)
  for choice, group in @backers {
    invariant every vote: Vote<V> {
      recount.has(vote) == (@has(vote) and not _rest.has(Choice.of(vote)))
    }

    recount.count_all(choice, group)
  }

  recount.ballots = replace(edit @ballots, Map())
  self = recount
}

pub fn Tally.forget_before(edit self, height: Height) {
  claim every vote: Vote<V> {
    @has(vote) == ((old self).has(vote) and vote.height >= height)
  }

  spec before = @backers
  @backers.retain((choice, _) => choice.height >= height)

  // Without this step, the proof is slow for Int, and isn't found for a value that's a record.
  prove every choice: Choice<V> {
    identical(@backers.get(choice), if choice.height >= height { before.get(choice) } else { none })
  }

  @ballots.retain((ballot, _) => ballot.height >= height)
  @newest.retain((key, _) => key.0 >= height)
}

// The tally holds no vote that wasn't really cast.
pub spec fn Tally.is_within(self, history: History<V>) -> Bool {
  every vote: Vote<V> {
    if @has(vote) { history.has(vote) }
  }
}

proof fn Tally.quorum_is_held(self, choice: Choice<V>) {
  require @has_quorum(choice)
  claim 3 * @voters.weight_where(voter => @has(choice.cast_by(voter))) > 2 * @voters.weights.sum()

  if @backers.get(choice) is some(group) {
    more_weight(@voters, voter => group.members.has(voter), voter => @has(choice.cast_by(voter)))
  }
}

pub proof fn Tally.quorum_is_real(self, history: History<V>, choice: Choice<V>) {
  require @is_within(history), @has_quorum(choice)
  require @voters.weights == history.schedule.at(choice.height).weights
  claim history.has_quorum(choice.height, choice.round, choice.step, choice.value)

  @quorum_is_held(choice)
}
