part of safety

proof fn Safety.preliminary_is_honest(
  self,
  history: History<V>,
  vote: Vote<V>,
  quorum_round: Round?,
) {
  require @fits(history), @has_weights_of(history), @voted is none
  require vote.voter == @me, vote.height == @height, vote.round == @round, vote.step == :preliminary
  require if vote.value is some(value) { @may_back(value, quorum_round) }
  claim history.then([:vote(vote)]).is_honest(@me)

  later = history.then([:vote(vote)])
  prove every other: Vote<V> { later.has(other) == (other == vote or history.has(other)) }
  history.quorums_last(later)

  if @lock is some(lock) and vote.value is some(value) {
    own = Choice.behind(lock, @height, :final).cast_by(@me)
    prove history.has(own) and locks(own) and lock.round < @round

    // Either way there's a quorum for the value that's newer than each lock on another.
    if lock.value == value {
      prove later.has_quorum(@height, lock.round, :preliminary, vote.value)
      prove every older: Vote<V> {
        if history.has(older) and departs_from(vote, older) { older.round < lock.round }
      }
    } else if quorum_round is some(round) {
      @tally.quorum_is_real(history, Choice {
        height: @height,
        round,
        step: :preliminary,
        value: vote.value,
      })

      prove later.has_quorum(@height, round, :preliminary, vote.value)
      prove every older: Vote<V> {
        if history.has(older) and departs_from(vote, older) { older.round < round }
      }
    }
  }
}

proof fn Safety.final_is_honest(self, history: History<V>, vote: Vote<V>) {
  require @fits(history), @has_weights_of(history), @voted == :preliminary
  require vote.voter == @me, vote.height == @height, vote.round == @round, vote.step == :final
  require vote.value is none or @has_seen_quorum(@round, vote.value)
  claim history.then([:vote(vote)]).is_honest(@me)

  later = history.then([:vote(vote)])
  prove every other: Vote<V> { later.has(other) == (other == vote or history.has(other)) }
  history.quorums_last(later)
  if locks(vote) {
    @tally.quorum_is_real(history, Choice {
      height: @height,
      round: @round,
      step: :preliminary,
      value: vote.value,
    })
  }
}
