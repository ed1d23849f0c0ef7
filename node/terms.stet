// The terms in which the node's claims are written. proved.stet puts them together for a whole
// network. Some say again what the code says, and must stay apart from it to catch a slip there.

part of node

// It has just been made with these, and takes up where the saved messages left off.
spec fn Node.is_made_from(
  self,
  voters: Voters,
  me: Voter,
  height: Height,
  saved: [Message<V>],
) -> Bool {
  @me() == me
    and identical(@voters(), voters)
    and @height() == height
    and not @is_started
    and @previous is none
    and every history: History<V> {
      if voters.weights == history.schedule.at(height).weights
          and history.is_honest(me)
          and history.proposes_once(me)
          and is_complete(saved, history, me, height) {
        @fits(history)
      }
    }
}

internal spec fn Node.signs_at(self, height: Height) -> Bool { height >= @signs_from }

// This voter has been honest so far, and remembers enough of the history to stay so.
internal spec fn Node.fits(self, history: History<V>) -> Bool {
  @safety.fits(history)
    and @offers_fit(history)
    and @owns_its_votes(history)
    and @goes_by(history.schedule)
}

// Its height's weights are the right ones once they're fixed, and so are the last height's.
spec fn Node.goes_by(self, schedule: Schedule) -> Bool {
  (if @knows_weights_at(@height()) { @voters().weights == schedule.at(@height()).weights })
    and if @previous is some(ended) {
      (ended.old_voters else @voters()).weights == schedule.at(ended.height).weights
    }
}

// If the event is a start, it asks for the right weights.
internal spec fn Node.is_on_schedule(self, event: Event<V>, schedule: Schedule) -> Bool {
  match event {
    :start => @voters().weights == schedule.at(@height()).weights
    :start_with(weights) => weights == schedule.at(@height()).weights
    :message(_) | :decision(_) | :timeout(_) | :value(_, _) => true
  }
}

// It would take none of the votes that it has really cast for someone else's.
spec fn Node.owns_its_votes(self, history: History<V>) -> Bool {
  every vote: Vote<V> {
    if history.has(vote) { not @disowns(vote) }
  }
}

// It has proposed at most once in each round, and remembers the rounds in which it has.
spec fn Node.offers_fit(self, history: History<V>) -> Bool {
  history.proposes_once(@me()) and @offers_are_within(history) and every proposal: Proposal<V> {
    if history.has_proposal(proposal) and proposal.voter == @me() and proposal.height >= @height() {
      @offers.has(Slot.of(proposal)) and @knows_weights_at(proposal.height)
    }
  }
}

// It holds no proposal that wasn't really made.
spec fn Node.offers_are_within(self, history: History<V>) -> Bool {
  every _, offer in @offers { history.has_proposal(offer.proposal) }
}

// It still fits once the output has been sent, and the output makes nothing up.
internal spec fn Node.is_faithful(self, history: History<V>, output: Output<V>) -> Bool {
  later = history.then(output.send)
  @fits(later)
    and (every message in output.send { message.sender() == @me() and output.save.has(message) })
    and (every message in output.save { later.messages.has(message) })
    and (every evidence in output.evidence { later.shows(evidence) })
    and (if output.invalid_decision is some(invalid) { later.supports(invalid) })
    and (if output.rival_decision is some(rival) { later.supports(rival) })
    and if output.decision is some(decision) { later.supports(decision) }
}

// The node is at that height still, or has stopped at the next with that one's decision.
internal spec fn Node.has_stepped_from(self, height: Height, output: Output<V>) -> Bool {
  match output.decision {
    some(decision) => decision.height == height and @height() == height + 1 and not @is_started
    none => @height() == height
  }
}

// If it knows of a last decision, that's one of these.
internal spec fn Node.recalls_only(self, decisions: [Decision<V>]) -> Bool {
  @previous is none or any decision in decisions { @decided_last(decision.height, decision.value) }
}

spec fn Node.has_noted_ending(self, before: Ending<V>?, output: Output<V>) -> Bool {
  match output.decision {
    some(decision) => @decided_last(decision.height, decision.value)
    none => @has_same_ending_as(before)
  }
}

spec fn Node.has_same_ending_as(self, before: Ending<V>?) -> Bool {
  ended = before else return @previous is none
  @previous is some(kept) and identical(kept, Ending { ..ended, old_voters: kept.old_voters })
}

spec fn Node.decided_last(self, height: Height, value: V) -> Bool {
  @previous is some(ended) and ended.height == height and ended.value == value
}

// The output has each alarm that the event calls for, and no other.
spec fn Node.has_warned_of(self, event: Event<V>, output: Output<V>) -> Bool {
  if event is :decision(decision) and @sees_support_for(decision) {
    is_rival =
      @previous is some(ended) and ended.height == decision.height and ended.value != decision.value
    (match output.rival_decision {
      some(rival) => is_rival
        and rival.says_the_same_as(decision)
        and @sees_support_for(rival)
        and rival.lists_voters_once()
      none => not is_rival
    })
      and match output.unremembered_vote {
        some(vote) => decision.votes.has(vote) and @disowns(vote)
        none => every vote in decision.votes { not @disowns(vote) }
      }
  } else {
    output.has_no_alarm()
  }
}

// If the proposal is the first to differ from the one kept in its slot, the output has both.
spec fn Node.has_exposed(self, second: Proposal<V>, output: Output<V>) -> Bool {
  if @offers.get(Slot.of(second)) is some(offer)
      and not offer.is_exposed
      and offer.proposal != second
      and @has_room_for(second.height, second.round) {
    output.evidence.has(:double_proposal(offer.proposal, second))
  }
}

spec fn Node.is_in_newest_quorum(self, message: Message<V>) -> Bool {
  message is :vote(vote)
    and @safety.tally.newest_quorum(@height(), :preliminary) is some(backed)
    and vote.height == @height()
    and vote.round == backed.round
    and vote.step == :preliminary
    and vote.value == some(backed.value)
}

spec fn Node.holds_lock_since(self, voter: Voter, round: Round) -> Bool {
  any vote: Vote<V> {
    @holds(:vote(vote))
      and locks(vote)
      and vote.voter == voter
      and vote.height == @height()
      and vote.round >= round
  }
}

spec fn Node.knows_weights_at(self, height: Height) -> Bool {
  if @previous is none { return height == @height() }
  height == @height() - 1 or (height == @height() and @is_started)
}

spec fn Node.knows_is_out_of_turn(self, slot: Slot) -> Bool {
  if not @knows_weights_at(slot.height) { return false }
  if slot.height < @height() and @previous?.old_voters is some(voters) {
    return slot.voter != voters.proposer(slot.height, slot.round)
  }

  slot.voter != @voters().proposer(slot.height, slot.round)
}

spec fn Node.sees_support_for(self, decision: Decision<V>) -> Bool {
  if not @knows_weights_at(decision.height) { return false }
  if decision.height < @height() and @previous?.old_voters is some(voters) {
    return decision.has_support(voters)
  }

  decision.has_support(@voters())
}

spec fn Node.disowns(self, vote: Vote<V>) -> Bool {
  vote.voter == @me() and not @holds(:vote(vote)) and @has_room_for(vote.height, vote.round)
}

// Of the heights that are over, it keeps only the last, up to the round in which that ended.
spec fn Node.has_room_for(self, height: Height, round: Round) -> Bool {
  height >= @height()
    or (@previous is some(ended) and height == @height() - 1 and round <= ended.round)
}

// It holds no more of the heights that are over than it did.
spec fn Node.adds_nothing_past_to(self, before: Node<V>) -> Bool {
  every message: Message<V> {
    if @holds(message) and message.height() < before.height() { before.holds(message) }
  }
}

// Whatever it has come to hold, it had room for.
spec fn Node.adds_nothing_stale_to(self, before: Node<V>) -> Bool {
  every message: Message<V> {
    if @holds(message) and not before.holds(message) {
      before.has_room_for(message.height(), message.round())
    }
  }
}

// There's nothing wrong with the event, and it isn't early.
spec fn Node.has_to_accept(self, event: Event<V>, is_valid: fn(V) -> Bool) -> Bool {
  match event {
    :start => @height() < Int.max_value()
    :start_with(weights) => @can_start_with(weights)
    :message(message) => @is_in_order(message)
    :decision(decision) => decision.height < @height() or @can_decide(decision)
    :timeout(_) => true
    :value(_, value) => is_valid(value)
  }
}

spec fn Node.can_start_with(self, weights: [Int]) -> Bool {
  is_good = weights.all(weight => weight >= 0) and 0 < weights.sum() <= Int.max_value()
  is_open = not @knows_weights_at(@height()) and weights.size >= @voters().weights.size
  @height() < Int.max_value() and (weights == @voters().weights or (is_good and is_open))
}

spec fn Node.is_in_order(self, message: Message<V>) -> Bool {
  message.sender() < @voters().weights.size
    and message.sender() != @me()
    and (message.height(), message.round()) <= (@height(), @round())
    and if message is :proposal(proposal) {
      not @knows_is_out_of_turn(Slot.of(proposal))
        and if proposal.quorum_round is some(round) { round < proposal.round }
    }
}

spec fn Node.can_decide(self, decision: Decision<V>) -> Bool {
  @is_started and decision.height == @height() and decision.has_support(@voters())
}

spec fn Options.has_no_negative_duration(self) -> Bool {
  @proposal_timeout >= 0s and @vote_timeout >= 0s and @timeout_growth >= 0s
}

spec fn Output.has_no_alarm(self) -> Bool { @rival_decision is none and @unremembered_vote is none }

// It has nothing in it but evidence, and the alarms that a late decision can raise.
spec fn Output.is_idle(self) -> Bool {
  identical(self, Output {
    evidence: @evidence,
    unremembered_vote: @unremembered_vote,
    rival_decision: @rival_decision,
  })
}

// Every value that it proposes, votes for or decides passes the test, and one that it raises the
// alarm about doesn't.
internal spec fn Output.passes(self, is_valid: fn(V) -> Bool) -> Bool {
  if @invalid_decision is some(invalid) and is_valid(invalid.value) { return false }

  (if @decision is some(decision) { is_valid(decision.value) }) and every message in @send {
    match message {
      :proposal(proposal) => is_valid(proposal.value)
      :vote(vote) => if vote.value is some(value) { is_valid(value) }
    }
  }
}

spec fn Output.asks_for_no_signature(self) -> Bool {
  @save.is_empty() and @send.is_empty() and @value_wanted is none
}

spec fn Output.rests_on(self, vote: Vote<V>) -> Bool {
  (@decision is some(decision) and decision.votes.has(vote))
    or (@invalid_decision is some(invalid) and invalid.votes.has(vote))
}

spec fn Output.lists_voters_once(self) -> Bool {
  (if @decision is some(decision) { decision.lists_voters_once() })
    and if @invalid_decision is some(invalid) { invalid.lists_voters_once() }
}

spec fn Output.has_no_negative_delay(self) -> Bool {
  every timer in @timers { timer.delay >= 0s }
}

spec fn Output.only_adds_votes_for(self, value: V?, before: Output<V>) -> Bool {
  every message in @send {
    before.send.has(message) or (message is :vote(vote) and vote.value == value)
  }
}

// Nothing in the event is forged.
internal spec fn Event.is_authentic(self, history: History<V>) -> Bool {
  match self {
    :message(message) => history.messages.has(message)
    :decision(decision) => every vote in decision.votes { history.has(vote) }
    :start | :start_with(_) | :timeout(_) | :value(_, _) => true
  }
}

// The saved messages are real, and include all of this voter's own from that height on.
internal spec fn is_complete<V: Key + Copy + Owned>(
  saved: [Message<V>],
  history: History<V>,
  me: Voter,
  height: Height,
) -> Bool {
  every message: Message<V> {
    if saved.has(message) {
      history.messages.has(message)
    } else {
      not (history.messages.has(message) and message.sender() == me and message.height() >= height)
    }
  }
}
