// Taking in the other voters' messages and decisions, with the evidence and alarms that they bring.

part of node

fn Node.receive(edit self, message: Message<V>, edit output: Output<V>) fails Rejection {
  claim if fails { identical(self, old self) }
  claim @adds_nothing_stale_to(old self)
  claim identical(output, Output { ..old output, evidence: output.evidence })
  claim every history: History<V> {
    if (old self).is_faithful(history, old output) and history.messages.has(message) {
      @is_faithful(history, output)
    }
  }

  if @malformed(message) is some(rejection) { fail rejection }
  if @holds(message) { return }
  if @is_unremembered(message) { fail :not_sent_by_me }
  @make_room_if_early(message)
  @hear(message, edit output)
}

// Takes in a message, whether it came by itself or in a decision.
fn Node.hear(edit self, message: Message<V>, edit output: Output<V>) {
  proved require @malformed(message) is none
  claim if message is :proposal(second) { (old self).has_exposed(second, output) }
  claim @adds_nothing_stale_to(old self)
  claim identical(output, Output { ..old output, evidence: output.evidence })
  claim every history: History<V> {
    if (old self).is_faithful(history, old output) and history.messages.has(message) {
      @is_faithful(history, output)
    }
  }

  @note_progress(message)  // Even a message that isn't kept counts for height_of.
  if @is_stale(message) or @is_from_before_joining(message) { return }

  found = match message {
    :proposal(proposal) => @add_proposal(proposal)
    :vote(vote) => @safety.hear(vote)
  }

  if found is some(evidence) { output.evidence.push(evidence) }
}

fn Node.malformed(self, message: Message<V>) -> Rejection? {
  if not @safety.knows(message.sender()) { return :unknown_voter(message.sender()) }
  :proposal(proposal) = message else return none
  if @voters_at(proposal.height) is some(voters) and not Slot.of(proposal).is_in_turn(voters) {
    return :not_the_proposer
  }

  if proposal.quorum_round is some(round) and round >= proposal.round {
    return :quorum_round_not_earlier
  }

  none
}

// Of the heights that are over, only the last is kept, and only for the sake of evidence.
fn Node.is_stale(self, message: Message<V>) -> Bool {
  if message.height() >= @safety.height { return false }
  previous = @previous else return true
  message.height() < previous.height or message.round() > previous.round
}

// Its sender is known, but wasn't listed until this height.
fn Node.is_from_before_joining(self, message: Message<V>) -> Bool {
  voters = @previous?.old_voters else return false
  message.height() < @safety.height and not voters.has(message.sender())
}

// It's in this voter's name, and the node would still hold it if it had sent it.
fn Node.is_unremembered(self, message: Message<V>) -> Bool {
  message.sender() == @safety.me and not @holds(message) and not @is_stale(message)
}

fn Node.make_room_if_early(edit self, message: Message<V>) fails Rejection {
  due = Place.of(message)
  if not @turn().is_before(due) { return }

  var waiting = @early_places(message.sender())
  if waiting.size >= @options.max_early_messages { fail :too_early }
  waiting.push(due)
  @early[message.sender()] = waiting
}

// When each of the voter's messages that's still early is due.
fn Node.early_places(self, voter: Voter) -> List<Place> {
  now = @turn()
  (@early.get(voter) else []).filter(place => now.is_before(place))
}

fn Node.note_progress(edit self, message: Message<V>) {
  // A proposal that may be out of turn mustn't count toward a skip or a timer.
  var place = Place.of(message)
  if message is :proposal(_) and @voters_at(place.height) is none { place.round = 0 }
  @progress.note(@safety.tally.voters, message.sender(), place)
}

fn Node.add_proposal(edit self, proposal: Proposal<V>) -> Evidence<V>? {
  proved require not @knows_is_out_of_turn(Slot.of(proposal))
  claim every slot: Slot {
    @offers.get(slot)?.proposal
      == ((old @offers).get(slot)?.proposal
        else if slot == Slot.of(proposal) { some(proposal) } else { none })
  }

  claim if result is some(evidence) {
    evidence.is_conflict()
      and evidence is :double_proposal(first, second)
      and (old @offers).get(Slot.of(proposal))?.proposal == first
      and second == proposal
  }

  edit offer = @offers.get_or_insert(Slot.of(proposal), Offer { proposal })
  if offer.is_exposed or offer.proposal == proposal { return none }
  offer.is_exposed = true
  :double_proposal(offer.proposal, proposal)
}

fn Node.catch_up(edit self, decision: Decision<V>, is_valid: fn(V) -> Bool, edit output: Output<V>)
    fails Rejection {
  claim if fails { identical(self, old self) }
  claim if (old output).passes(is_valid) { output.passes(is_valid) }
  claim if (old output).decision is none { @has_stepped_from((old self).height(), output) }
  claim if succeeds and (old output).has_no_alarm() {
    (old self).has_warned_of(:decision(decision), output)
  }

  claim if (old output).lists_voters_once() { output.lists_voters_once() }
  claim @adds_nothing_stale_to(old self)
  claim every history: History<V> {
    if (old self).is_faithful(history, old output)
        and decision.votes.all(vote => history.has(vote)) {
      @is_faithful(history, output)
    }
  }

  // A decision for a height that's over is never rejected, and may still expose a double vote.
  is_late = decision.height < @safety.height
  is_awaited = decision.height == @safety.height and @is_started
  if not is_late and not is_awaited { fail :height_not_started }
  voters = @voters_at(decision.height) else return
  if not decision.is_supported(voters) {
    if is_late { return }
    fail :unsupported_decision
  }

  @raise_alarms(decision, edit output)
  @hear_others(decision.votes, edit output)
  prove every history: History<V> {
    if (old self).is_faithful(history, old output)
        and decision.votes.all(vote => history.has(vote)) {
      @is_faithful(history, output)
    }
  }

  if is_awaited { @conclude(decision.without_repeats(), is_valid, edit output) }
}

fn Node.raise_alarms(self, decision: Decision<V>, edit output: Output<V>) {
  proved require @sees_support_for(decision)
  claim if (old output).has_no_alarm() { @has_warned_of(:decision(decision), output) }

  output.unremembered_vote = decision.votes.first_where(vote => @is_unremembered(:vote(vote)))
  if @previous is some(ended)
      and decision.height == ended.height
      and decision.value != ended.value {
    output.rival_decision = decision.without_repeats()
  }
}

fn Node.hear_others(edit self, votes: [Vote<V>], edit output: Output<V>) {
  proved require every vote in votes { @voters().has(vote.voter) }
  claim identical(output, Output { ..old output, evidence: output.evidence })
  claim @adds_nothing_stale_to(old self)
  claim every history: History<V> {
    if (old self).is_faithful(history, old output) and votes.all(vote => history.has(vote)) {
      @is_faithful(history, output)
    }
  }

  for vote in votes {
    if vote.voter != @safety.me { @hear(:vote(vote), edit output) }
  }
}
