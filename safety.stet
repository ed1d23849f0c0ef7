// The part of a node that agreement rests on: the votes that it has seen, the votes that it has
// cast, and its lock. The rest of the node only chooses when to vote.

import ./messages { Evidence, Step, Vote }
import ./tally { Backed, Choice, Tally }
import ./voters { Height, Round, Voter, Voters }

pub type Safety<V: Key + Copy + Owned> {
  pub readonly me: Voter,
  pub readonly tally: Tally<V>,
  pub readonly height: Height,
  pub readonly round: Round,
  // The last vote that this voter cast in this round.
  pub readonly voted: Step?,
  // The last value that it gave a final vote at this height.
  pub readonly lock: Backed<V>?,
}

pub fn Safety.new(take voters: Voters, me: Voter, height: Height) -> Safety<V> {
  require voters.has(me)

  Safety { me, tally: Tally.new(voters), height, round: 0, voted: none, lock: none }
}

// Counts another voter's vote.
pub fn Safety.hear(edit self, vote: Vote<V>) -> Evidence<V>? {
  require @tally.voters.has(vote.voter)

  @tally.add(vote)
}

// Counts a vote that was saved at this height. If it's this voter's own, it binds it as it did
// before.
pub fn Safety.restore(edit self, vote: Vote<V>) {
  require @tally.voters.has(vote.voter) and vote.height == @height

  _ = @tally.add(vote)
  if vote.voter != @me { return }

  if vote.round > @round or (vote.round == @round and @voted != :final) {
    @round = vote.round
    @voted = vote.step
  }

  value = vote.value else return
  if vote.step == :preliminary or (@lock is some(lock) and lock.round >= vote.round) { return }
  @lock = Backed { round: vote.round, value }
}

// Whether this voter has seen a quorum of preliminary votes for the value in that round.
pub fn Safety.has_seen_quorum(self, round: Round, value: V?) -> Bool {
  @tally.has_quorum(Choice { height: @height, round, step: :preliminary, value })
}

// Whether the lock lets this voter back a value that's said to have had a quorum in quorum_round.
pub fn Safety.may_back(self, value: V, quorum_round: Round?) -> Bool {
  lock = @lock else return true
  if lock.value == value { return true }

  quorum_round is some(round)
    and lock.round < round < @round
    and @has_seen_quorum(round, some(value))
}

pub fn Safety.cast_preliminary(edit self, value: V?, quorum_round: Round?) -> Vote<V> {
  require @voted is none
  require if value is some(backed) { @may_back(backed, quorum_round) } else { true }

  @cast(:preliminary, value)
}

// A final vote for a value locks this voter onto it.
pub fn Safety.cast_final(edit self, value: V?) -> Vote<V> {
  require @voted == :preliminary
  require value is none or @has_seen_quorum(@round, value)

  if value is some(backed) { @lock = Backed { round: @round, value: backed } }
  @cast(:final, value)
}

fn Safety.cast(edit self, step: Step, value: V?) -> Vote<V> {
  vote = Vote { voter: @me, height: @height, round: @round, step, value }
  _ = @tally.add(vote)
  @voted = step
  vote
}

pub fn Safety.enter_round(edit self, round: Round) {
  require round > @round

  @round = round
  @voted = none
}

// The height that has just ended stays in the tally, since a double vote often arrives late.
pub fn Safety.enter_next_height(edit self) {
  @tally.forget_before(@height)
  @height += 1
  @round = 0
  @voted = none
  @lock = none
}
