// What it means to vote honestly, and why honest votes can't decide two values. None of this is
// in a user's build.

part proofs/conduct

import ./messages { Decision, Evidence, Message, Proposal, Step, Vote }
import ./voters { Height, Round, Voter, Voters, more_weight }

// The weights that the hosts work out for each of the first heights, and for all the later ones.
pub data Schedule { first: List<Voters>, later: Voters }

pub fn Schedule.at(self, height: Height) -> read Voters { @first.get(height) else @later }

// Every message that anyone has signed, whether honest or not, and whoever has received it.
pub spec data History<V: Key + Copy + Owned> { messages: List<Message<V>>, schedule: Schedule }

pub spec fn History.has(self, vote: Vote<V>) -> Bool { @messages.has(:vote(vote)) }

pub spec fn History.has_proposal(self, proposal: Proposal<V>) -> Bool {
  @messages.has(:proposal(proposal))
}

pub spec fn History.then(self, more: [Message<V>]) -> History<V> {
  History { ..self, messages: @messages + more }
}

pub spec fn History.has_quorum(self, height: Height, round: Round, step: Step, value: V?) -> Bool {
  voters = @schedule.at(height)
  3 * voters.weight_where(voter => @has(Vote { voter, height, round, step, value }))
    > 2 * voters.weights.sum()
}

// The decision's votes are a quorum by its own height's weights, and none of them is made up.
pub spec fn History.supports(self, decision: Decision<V>) -> Bool {
  decision.has_support(@schedule.at(decision.height))
    and every vote in decision.votes { @has(vote) }
}

// The two messages conflict, and both were really signed.
pub spec fn History.shows(self, evidence: Evidence<V>) -> Bool {
  evidence.is_conflict() and match evidence {
    :double_vote(a, b) => @has(a) and @has(b)
    :double_proposal(a, b) => @has_proposal(a) and @has_proposal(b)
  }
}

// The voter has never made two proposals in one round.
pub spec fn History.proposes_once(self, voter: Voter) -> Bool {
  every a: Proposal<V> {
    every b: Proposal<V> {
      if @has_proposal(a)
          and @has_proposal(b)
          and a.voter == voter
          and b.voter == voter
          and a.height == b.height
          and a.round == b.round {
        a == b
      }
    }
  }
}

pub spec fn History.is_honest(self, voter: Voter) -> Bool {
  @votes_once(voter) and @locks_on_quorums(voter) and @keeps_locks(voter)
}

// The voter has never cast two votes in one step of a round.
pub spec fn History.votes_once(self, voter: Voter) -> Bool {
  every a: Vote<V> {
    every b: Vote<V> {
      if @has(a)
          and @has(b)
          and a.voter == voter
          and b.voter == voter
          and a.height == b.height
          and a.round == b.round
          and a.step == b.step {
        a.value == b.value
      }
    }
  }
}

// It has given a final vote only to a value with a quorum of preliminary votes in that round.
pub spec fn History.locks_on_quorums(self, voter: Voter) -> Bool {
  every lock: Vote<V> {
    if @has(lock) and lock.voter == voter and locks(lock) {
      @has_quorum(lock.height, lock.round, :preliminary, lock.value)
    }
  }
}

// After a lock, it has backed another value only if that had a quorum in a round between the two.
pub spec fn History.keeps_locks(self, voter: Voter) -> Bool {
  every lock: Vote<V> {
    every vote: Vote<V> {
      if @has(lock) and @has(vote) and lock.voter == voter and departs_from(vote, lock) {
        any round: Round {
          lock.round < round < vote.round
            and @has_quorum(vote.height, round, :preliminary, vote.value)
        }
      }
    }
  }
}

pub spec fn locks<V: Key + Copy + Owned>(vote: Vote<V>) -> Bool {
  vote.step == :final and vote.value is not none
}

pub spec fn departs_from<V: Key + Copy + Owned>(vote: Vote<V>, lock: Vote<V>) -> Bool {
  locks(lock)
    and vote.voter == lock.voter
    and vote.height == lock.height
    and vote.round > lock.round
    and vote.step == :preliminary
    and vote.value is not none
    and vote.value != lock.value
}

// The later history has all of the earlier one, and no more of this voter's votes.
pub spec fn History.grows_without(self, voter: Voter, later: History<V>) -> Bool {
  identical(later.schedule, @schedule) and every vote: Vote<V> {
    (if @has(vote) { later.has(vote) })
      and if later.has(vote) and vote.voter == voter { @has(vote) }
  }
}

// The same for proposals.
pub spec fn History.grows_without_proposing(self, voter: Voter, later: History<V>) -> Bool {
  every proposal: Proposal<V> {
    (if @has_proposal(proposal) { later.has_proposal(proposal) })
      and if later.has_proposal(proposal) and proposal.voter == voter { @has_proposal(proposal) }
  }
}

pub proof fn History.quorums_last(self, later: History<V>) {
  require identical(later.schedule, @schedule)
  require every vote: Vote<V> {
    if @has(vote) { later.has(vote) }
  }

  claim every height: Height {
    every round: Round {
      every value: V? {
        if @has_quorum(height, round, :preliminary, value) {
          later.has_quorum(height, round, :preliminary, value)
        }
      }
    }
  }
}

// Nothing that the others do can make a voter dishonest.
pub proof fn History.stays_honest(self, later: History<V>, voter: Voter) {
  require @is_honest(voter), @grows_without(voter, later)
  claim later.is_honest(voter)

  @quorums_last(later)
}

// That height's voters are honest apart from the faulty ones, who have under a third of its weight.
pub spec fn History.is_mostly_honest(self, height: Height, faulty: [Voter]) -> Bool {
  voters = @schedule.at(height)
  3 * voters.weight_where(voter => faulty.has(voter)) < voters.weights.sum()
    and every voter in 0..voters.weights.size { faulty.has(voter) or @is_honest(voter) }
}

// Two decisions for one height are for the same value, whatever their rounds.
pub proof fn decisions_agree<V: Key + Copy + Owned>(
  history: History<V>,
  faulty: [Voter],
  a: Decision<V>,
  b: Decision<V>,
) {
  require history.is_mostly_honest(a.height, faulty)
  require history.supports(a), history.supports(b), a.height == b.height
  claim a.value == b.value

  decision_has_quorums(history, faulty, a)
  decision_has_quorums(history, faulty, b)
  if a.round <= b.round {
    no_later_rival(history, faulty, a, b.round, b.value)
  } else {
    no_later_rival(history, faulty, b, a.round, a.value)
  }
}
