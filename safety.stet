// The part of a node that agreement rests on: the votes that it has seen, the votes that it has
// cast, and its lock. The rest of the node only chooses when to vote.

part proofs/safety

import ./conduct { History, departs_from, locks }
import ./messages { Evidence, Step, Vote }
import ./tally { Backed, Choice, Tally }
import ./voters { Height, Round, Voter, Voters }

pub type Safety<V: Key + Copy + Owned> {
  pub readonly me: Voter,
  pub readonly tally: Tally<V>,
  pub readonly height: Height,
  pub readonly round: Round,
  // The last vote that this voter cast in this round.
  pub readonly voted: Step?,
  // The last value that it gave a final vote at this height.
  pub readonly lock: Backed<V>?,
}
  claim every vote: Vote<V> {
    if @tally.has(vote) { vote.voter == @me or @tally.voters.has(vote.voter) }
  }

pub fn Safety.new(take voters: Voters, me: Voter, height: Height) -> Safety<V> {
  Safety { me, tally: Tally.new(voters), height, round: 0, voted: none, lock: none }
}

// A newcomer knows itself, though it isn't listed yet.
pub fn Safety.knows(self, voter: Voter) -> Bool { @tally.voters.has(voter) or voter == @me }

// Counts another voter's vote.
pub fn Safety.hear(edit self, vote: Vote<V>) -> Evidence<V>? {
  require @knows(vote.voter)
  claim every history: History<V> {
    if (old self).fits(history) and history.has(vote) {
      @fits(history) and if result is some(evidence) { history.shows(evidence) }
    }
  }

  @tally.add(vote)
}

// Counts a vote that was saved at this height. If it's this voter's own, it binds it as it did
// before.
pub fn Safety.restore(edit self, vote: Vote<V>) {
  require @knows(vote.voter) and vote.height == @height
  claim if vote.voter == @me { @is_bound_by(vote) }
  claim every other: Vote<V> {
    if (old self).is_bound_by(other) { @is_bound_by(other) }
  }

  claim every history: History<V> {
    if (old self).knows_only(history) and history.has(vote) {
      @knows_only(history) and if history.votes_once(vote.voter) { @tally.has(vote) }
    }
  }

  _ = @tally.add(vote)
  if vote.voter != @me { return }

  if vote.round > @round or (vote.round == @round and @voted != :final) {
    @round = vote.round
    @voted = vote.step
  }

  value = vote.value else return
  if vote.step == :preliminary or (@lock is some(lock) and lock.round >= vote.round) { return }
  @lock = Backed { round: vote.round, value }
}

// Whether this voter has seen a quorum of preliminary votes for the value in that round.
pub fn Safety.has_seen_quorum(self, round: Round, value: V?) -> Bool {
  @tally.has_quorum(Choice { height: @height, round, step: :preliminary, value })
}

// Whether the lock lets this voter back a value that's said to have had a quorum in quorum_round.
pub fn Safety.may_back(self, value: V, quorum_round: Round?) -> Bool {
  lock = @lock else return true
  if lock.value == value { return true }

  quorum_round is some(round)
    and lock.round < round < @round
    and @has_seen_quorum(round, some(value))
}

pub fn Safety.cast_preliminary(edit self, value: V?, quorum_round: Round?) -> Vote<V> {
  require @voted is none
  require if value is some(backed) { @may_back(backed, quorum_round) } else { true }
  claim result == Vote { voter: @me, height: @height, round: @round, step: :preliminary, value }
  claim every history: History<V> {
    if (old self).fits(history) and @has_weights_of(history) {
      @fits(history.then([:vote(result)])) and @tally.has(result)
    }
  } by {
    if (old self).fits(history) and @has_weights_of(history) {
      (old self).preliminary_is_honest(history, result, quorum_round)
    }
  }

  @cast(:preliminary, value)
}

// A final vote for a value locks this voter onto it.
pub fn Safety.cast_final(edit self, value: V?) -> Vote<V> {
  require @voted == :preliminary
  require value is none or @has_seen_quorum(@round, value)
  claim result == Vote { voter: @me, height: @height, round: @round, step: :final, value }
  claim every history: History<V> {
    if (old self).fits(history) and @has_weights_of(history) {
      @fits(history.then([:vote(result)])) and @tally.has(result)
    }
  } by {
    if (old self).fits(history) and @has_weights_of(history) {
      (old self).final_is_honest(history, result)
    }
  }

  if value is some(backed) { @lock = Backed { round: @round, value: backed } }
  @cast(:final, value)
}

fn Safety.cast(edit self, step: Step, value: V?) -> Vote<V> {
  vote = Vote { voter: @me, height: @height, round: @round, step, value }
  _ = @tally.add(vote)
  @voted = step
  vote
}

pub fn Safety.enter_round(edit self, round: Round) {
  require round > @round
  claim every history: History<V> {
    if (old self).fits(history) { @fits(history) }
  }

  @round = round
  @voted = none
}

// The height that has just ended stays in the tally, since a double vote often arrives late.
internal fn Safety.enter_next_height(edit self) {
  proved require @height < Int.max_value()
  claim every history: History<V> {
    if (old self).fits(history) { @fits(history) }
  }

  @tally.forget_before(@height)
  @height += 1
  @round = 0
  @voted = none
  @lock = none
}

// Call this only between heights, before this voter has acted on any quorum.
pub fn Safety.reweigh(edit self, take voters: Voters) {
  require voters.weights.size >= @tally.voters.weights.size

  @tally.reweigh(voters)
}

// This voter has been honest so far, and remembers enough of the history to stay so.
pub spec fn Safety.fits(self, history: History<V>) -> Bool {
  history.is_honest(@me) and @knows_only(history) and every vote: Vote<V> {
    if history.has(vote) and vote.voter == @me { @is_bound_by(vote) }
  }
}

// It counts by its own height's weights. Between heights, it may not.
pub spec fn Safety.has_weights_of(self, history: History<V>) -> Bool {
  @tally.voters.weights == history.schedule.at(@height).weights
}

// Nothing that the others do, and no proposal, can change that.
pub proof fn Safety.still_fits(self, history: History<V>, later: History<V>) {
  require @fits(history), history.grows_without(@me, later)
  claim @fits(later)

  history.stays_honest(later, @me)
}

// Neither the tally nor the lock has anything that didn't happen.
pub spec fn Safety.knows_only(self, history: History<V>) -> Bool {
  @tally.is_within(history)
    and if @lock is some(lock) {
      history.has(Choice.behind(lock, @height, :final).cast_by(@me))
    }
}

// It's past the step in which it cast this vote, and its lock is no older than the vote's.
pub spec fn Safety.is_bound_by(self, vote: Vote<V>) -> Bool {
  if vote.height != @height { return vote.height < @height }

  is_past =
    vote.round < @round or (vote.round == @round and (@voted == :final or @voted == vote.step))
  is_past and if locks(vote) { @lock is some(lock) and lock.round >= vote.round }
}
