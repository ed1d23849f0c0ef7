// The steps of a round: entering it, proposing, the preliminary vote, the final vote and the
// decision, and then the timers that end a step which is stuck. Read from `advance`, which runs
// after each event.

part of node

// Does all that has become possible. No step makes an earlier one possible, apart from a decision.
fn Node.advance(edit self, is_valid: fn(V) -> Bool, edit output: Output<V>) {
  proved require @is_started
  claim if (old output).decision is none { @has_stepped_from((old self).height(), output) }
  claim if (old output).decision is none { @has_noted_ending(old @previous, output) }
  claim if (old output).lists_voters_once() { output.lists_voters_once() }
  claim if (old output).passes(is_valid) { output.passes(is_valid) }
  claim if (old output).has_no_negative_delay() { output.has_no_negative_delay() }
  claim @adds_nothing_past_to(old self)
  claim every history: History<V> {
    if (old self).is_faithful(history, old output) { @is_faithful(history, output) }
  }

  @decide(is_valid, edit output)
  if not @is_started { return }

  if @progress.round_to_join(@safety.tally.voters, @safety.height, @safety.round) is some(round) {
    @enter_round(round)
  }

  @take_part(is_valid, edit output)
  if not output.send.is_empty() { @decide(is_valid, edit output) }
  if @is_started { @wait_for_votes(edit output) }
}

// Proposes and votes as far as this round allows.
fn Node.take_part(edit self, is_valid: fn(V) -> Bool, edit output: Output<V>) {
  proved require @is_started
  claim @adds_nothing_past_to(old self)
  claim if (old output).passes(is_valid) { output.passes(is_valid) }
  claim if (old output).has_no_negative_delay() { output.has_no_negative_delay() }
  claim every history: History<V> {
    if (old self).is_faithful(history, old output) { @is_faithful(history, output) }
  }

  if not @is_signing() { return }

  if not @checklist.has_opened_round { @open_round(is_valid, edit output) }
  if @safety.voted is none { @answer_proposal(is_valid, edit output) }
  if @safety.voted == :preliminary { @answer_quorum(is_valid, edit output) }
}

fn Node.enter_round(edit self, round: Round) {
  require round > @safety.round

  @safety.enter_round(round)
  @proposer = @safety.tally.voters.proposer(@safety.height, round)
  @checklist = Checklist {}
}

fn Node.open_round(edit self, is_valid: fn(V) -> Bool, edit output: Output<V>) {
  claim @adds_nothing_past_to(old self)
  claim if (old output).passes(is_valid) { output.passes(is_valid) }
  claim every history: History<V> {
    if (old self).is_faithful(history, old output) { @is_faithful(history, output) }
  }

  @checklist.has_opened_round = true
  @set_timer(:proposal, edit output)
  if not @owes_proposal() { return }

  // Some voters may be locked, and the value with the newest quorum is one that they can all back.
  newest = @safety.tally.newest_quorum(@safety.height, :preliminary)
  if newest is some(backed) and backed.round < @safety.round and is_valid(backed.value) {
    @propose(backed.value, backed.round, edit output)
  } else {
    output.value_wanted = @turn()
  }
}

fn Node.owes_proposal(self) -> Bool {
  @is_started and @is_signing() and @proposer == @safety.me and not @offers.has(@proposer_slot())
}

fn Node.proposer_slot(self) -> Slot {
  Slot { voter: @proposer, height: @safety.height, round: @safety.round }
}

fn Node.propose(edit self, value: V, quorum_round: Round?, edit output: Output<V>) {
  proved require @owes_proposal()
  claim every history: History<V> {
    if (old self).is_faithful(history, old output) { @is_faithful(history, output) }
  } by {
    if (old self).is_faithful(history, old output) {
      (old @safety).still_fits(history.then((old output).send), history.then(output.send))
      prove @offers_fit(history.then(output.send))
      prove @owns_its_votes(history.then(output.send))
    }
  }

  proposal = Proposal {
    voter: @safety.me,
    height: @safety.height,
    round: @safety.round,
    value,
    quorum_round,
  }

  @offers[Slot.of(proposal)] = Offer { proposal }
  @send(:proposal(proposal), edit output)
}

fn Node.answer_proposal(edit self, is_valid: fn(V) -> Bool, edit output: Output<V>) {
  proved require @is_started
  require @safety.voted is none
  claim @adds_nothing_past_to(old self)
  claim if (old output).passes(is_valid) { output.passes(is_valid) }
  claim every history: History<V> {
    if (old self).is_faithful(history, old output) { @is_faithful(history, output) }
  }

  offer = @offers.get(@proposer_slot()) else return
  value = offer.proposal.value
  quorum_round = offer.proposal.quorum_round
  if @safety.may_back(value, quorum_round) {
    @cast_preliminary(if is_valid(value) { some(value) } else { none }, quorum_round, edit output)
    return
  }

  // The votes that would free the lock may still be on their way.
  if @safety.lock is some(lock) and quorum_round is some(round) and round > lock.round { return }
  @cast_preliminary(none, none, edit output)
}

fn Node.answer_quorum(edit self, is_valid: fn(V) -> Bool, edit output: Output<V>) {
  proved require @is_started
  require @safety.voted == :preliminary
  claim @adds_nothing_past_to(old self)
  claim if (old output).passes(is_valid) { output.passes(is_valid) }
  claim every history: History<V> {
    if (old self).is_faithful(history, old output) { @is_faithful(history, output) }
  }

  newest = @safety.tally.newest_quorum(@safety.height, :preliminary)
  if newest is some(backed) and backed.round == @safety.round {
    prove @safety.has_seen_quorum(@safety.round, some(backed.value))
    @cast_final(if is_valid(backed.value) { some(backed.value) } else { none }, edit output)
  } else if @safety.has_seen_quorum(@safety.round, none) {
    @cast_final(none, edit output)
  }
}

fn Node.cast_preliminary(edit self, value: V?, quorum_round: Round?, edit output: Output<V>) {
  proved require @is_started
  require @safety.voted is none
  proved require if value is some(backed) { @safety.may_back(backed, quorum_round) }
  claim output.only_adds_votes_for(value, old output)
  claim @adds_nothing_past_to(old self)
  claim every history: History<V> {
    if (old self).is_faithful(history, old output) { @is_faithful(history, output) }
  }

  vote = @safety.cast_preliminary(value, quorum_round)
  @send(:vote(vote), edit output)
}

fn Node.cast_final(edit self, value: V?, edit output: Output<V>) {
  proved require @is_started
  require @safety.voted == :preliminary
  proved require value is none or @safety.has_seen_quorum(@safety.round, value)
  claim output.only_adds_votes_for(value, old output)
  claim @adds_nothing_past_to(old self)
  claim every history: History<V> {
    if (old self).is_faithful(history, old output) { @is_faithful(history, output) }
  }

  // The quorum behind a lock is saved too. After a restart it may be the only copy that's left, and
  // voters with older locks need to see it.
  if value is not none {
    quorum = Choice { height: @safety.height, round: @safety.round, step: :preliminary, value }
    for backer in @safety.tally.votes_for(quorum) {
      invariant every history: History<V> {
        if @is_faithful(history, old output) { @is_faithful(history, output) }
      }

      if backer.voter != @safety.me { output.save.push(:vote(backer)) }
    }
  }

  vote = @safety.cast_final(value)
  @send(:vote(vote), edit output)
}

fn Node.send(edit self, message: Message<V>, edit output: Output<V>) {
  proved require message.sender() == @safety.me

  @note_progress(message)
  output.save.push(message)
  output.send.push(message)
}

// The quorum may be from any round of this height.
fn Node.decide(edit self, is_valid: fn(V) -> Bool, edit output: Output<V>) {
  proved require @is_started
  claim @adds_nothing_past_to(old self)
  claim if (old output).passes(is_valid) { output.passes(is_valid) }
  claim every history: History<V> {
    if (old self).is_faithful(history, old output) { @is_faithful(history, output) }
  }

  var decision = @safety.tally.decision(@safety.height) else return

  // It may have cast or saved a vote that its host never signed.
  if not @is_signing() {
    decision = decision.without_voter(@safety.me, @voters()) else return
  }

  @conclude(decision, is_valid, edit output)
}

fn Node.conclude(
  edit self,
  take decision: Decision<V>,
  is_valid: fn(V) -> Bool,
  edit output: Output<V>,
) {
  proved require @is_started
  claim every history: History<V> {
    if (old self).is_faithful(history, old output)
        and history.then((old output).send).supports(old decision) {
      @is_faithful(history, output)
    }
  }

  if not is_valid(decision.value) {
    output.invalid_decision = decision
    return
  }

  height = @safety.height
  @previous = Ending { height, round: max(@safety.round, decision.round), value: decision.value }
  @safety.enter_next_height()
  @offers.retain((slot, _) => slot.height >= height)
  @checklist = Checklist {}
  @is_started = false
  output.decision = decision
}

// A step's timer waits for a quorum, so that a voter who's cut off doesn't run ahead by itself.
fn Node.wait_for_votes(edit self, edit output: Output<V>) {
  claim if (old output).has_no_negative_delay() { output.has_no_negative_delay() }

  if @safety.voted == :preliminary
      and not @checklist.has_preliminary_timer
      and @has_quorum_reached(:preliminary) {
    @checklist.has_preliminary_timer = true
    @set_timer(:preliminary, edit output)
  }

  if not @checklist.has_final_timer and @has_quorum_reached(:final) {
    @checklist.has_final_timer = true
    @set_timer(:final, edit output)
  }
}

fn Node.has_quorum_reached(self, stage: Stage) -> Bool {
  place = Place { height: @safety.height, round: @safety.round, stage }
  @progress.has_quorum_reached(@safety.tally.voters, place)
}

fn Node.set_timer(self, stage: Stage, edit output: Output<V>) {
  claim if (old output).has_no_negative_delay() { output.has_no_negative_delay() }

  base = if stage == :proposal { @options.proposal_timeout } else { @options.vote_timeout }
  delay = base + @options.timeout_growth * @safety.round
  output.timers.push(Timer { height: @safety.height, round: @safety.round, stage, delay })
}

fn Node.time_out(edit self, timer: Timer, edit output: Output<V>) {
  claim output.only_adds_votes_for(none, old output)
  claim @adds_nothing_past_to(old self)
  claim every history: History<V> {
    if (old self).is_faithful(history, old output) { @is_faithful(history, output) }
  }

  if not @is_started or timer.height != @safety.height or timer.round != @safety.round { return }
  if timer.stage != :final and not @is_signing() { return }

  match timer.stage {
    :proposal => if @safety.voted is none { @cast_preliminary(none, none, edit output) }
    :preliminary => if @safety.voted == :preliminary { @cast_final(none, edit output) }
    // Only a faulty third could bring a node to the last round, which then lasts until a decision.
    :final => if timer.round.checked_add(1) is some(next) { @enter_round(next) }
  }
}
