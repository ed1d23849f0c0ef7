part of conduct

// Two quorums overlap in over a third of the weight, which is more than the faulty voters have.
proof fn quorums_share_an_honest_voter(
  voters: Voters,
  faulty: [Voter],
  a: fn(Voter) -> Bool,
  b: fn(Voter) -> Bool,
) {
  require 3 * voters.weight_where(voter => faulty.has(voter)) < voters.weights.sum()
  require 3 * voters.weight_where(a) > 2 * voters.weights.sum()
  require 3 * voters.weight_where(b) > 2 * voters.weights.sum()
  claim any voter in 0..voters.weights.size { a(voter) and b(voter) and not faulty.has(voter) }

  if every voter in 0..voters.weights.size { not (a(voter) and b(voter)) or faulty.has(voter) } {
    prove voters.weight_where(a) + voters.weight_where(b)
      <= voters.weight_where(voter => true) + voters.weight_where(voter => faulty.has(voter))
  }
}

proof fn decision_has_quorums<V: Key + Copy + Owned>(
  history: History<V>,
  faulty: [Voter],
  decision: Decision<V>,
) {
  require history.is_mostly_honest(decision.height, faulty), history.supports(decision)
  claim history.has_quorum(decision.height, decision.round, :final, some(decision.value))
  claim history.has_quorum(decision.height, decision.round, :preliminary, some(decision.value))

  voters = history.schedule.at(decision.height)
  more_weight(
    voters,
    voter => any vote in decision.votes { vote.voter == voter },
    voter => history.has(final_vote(decision, voter)),
  )
  quorums_share_an_honest_voter(
    voters,
    faulty,
    voter => history.has(final_vote(decision, voter)),
    voter => history.has(final_vote(decision, voter)),
  )
}

spec fn final_vote<V: Key + Copy + Owned>(decision: Decision<V>, voter: Voter) -> Vote<V> {
  Vote {
    voter,
    height: decision.height,
    round: decision.round,
    step: :final,
    value: some(decision.value),
  }
}

// From a decision's round on, only its value gets a quorum of preliminary votes. The first rival
// quorum would include an honest voter who was locked by the decision, and who could only have been
// freed by an even earlier rival.
proof fn no_later_rival<V: Key + Copy + Owned>(
  history: History<V>,
  faulty: [Voter],
  decision: Decision<V>,
  round: Round,
  value: V,
) {
  require history.is_mostly_honest(decision.height, faulty), history.supports(decision)
  require round >= decision.round,
    history.has_quorum(decision.height, round, :preliminary, some(value))
  claim value == decision.value
  decreases round

  height = decision.height
  voters = history.schedule.at(height)
  decision_has_quorums(history, faulty, decision)
  if round == decision.round {
    quorums_share_an_honest_voter(
      voters,
      faulty,
      voter => history.has(Vote {
        voter,
        height,
        round,
        step: :preliminary,
        value: some(decision.value),
      }),
      voter => history.has(Vote { voter, height, round, step: :preliminary, value: some(value) }),
    )
  } else {
    quorums_share_an_honest_voter(
      voters,
      faulty,
      voter => history.has(final_vote(decision, voter)),
      voter => history.has(Vote { voter, height, round, step: :preliminary, value: some(value) }),
    )
    prove every earlier: Round {
      if decision.round < earlier < round
          and history.has_quorum(height, earlier, :preliminary, some(value)) {
        value == decision.value
      }
    } by {
      no_later_rival(history, faulty, decision, earlier, value)
    }
  }
}
