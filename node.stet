// One voter's side of the protocol. It does no input or output, and never reads the clock.

part node/types, node/restarting, node/repeats, node/terms

import ./conduct { History, Schedule, locks }
import ./messages { Decision, Evidence, Message, Proposal, Vote }
import ./progress { Place, Progress, Stage }
import ./safety { Safety }
import ./tally { Backed, Choice }
import ./voters { BadWeights, Height, Round, Voter, Voters }

// One voter's one chance to propose in a round, should the turn be its own.
data Slot { voter: Voter, height: Height, round: Round }

fn Slot.of<V: Key + Copy + Owned>(proposal: Proposal<V>) -> Slot {
  Slot { voter: proposal.voter, height: proposal.height, round: proposal.round }
}

fn Slot.is_in_turn(self, voters: Voters) -> Bool { @voter == voters.proposer(@height, @round) }

// A voter's first proposal in a round, which is the only one that this voter considers.
data Offer<V: Key + Copy + Owned> { proposal: Proposal<V>, is_exposed: Bool = false }

// How a height ended: the last round that the node knew it to reach, and the value decided.
data Ending<V: Key + Copy + Owned> { height: Height, round: Round, value: V }

pub type Node<V: Key + Copy + Owned> {
  safety: Safety<V>,
  options: Options,
  progress: Progress = Progress(),
  // Until a height's weights are fixed, any voter may turn out to be a round's proposer.
  offers: Map<Slot, Offer<V>> = Map(),
  // When each voter's early messages are due. Some may have come due since.
  early: Map<Voter, List<Place>> = Map(),
  is_started: Bool = false,
  // Whose turn this round is, once the height has started.
  proposer: Voter = 0,
  // The stages of this round whose timers have been set.
  timed: Set<Stage> = Set(),
  // The height before this one, if this node decided that.
  previous: Ending<V>? = none,
  // That height's weights, if this one's start replaced them.
  replaced_voters: Voters? = none,
  // Below this height, it only follows along.
  signs_from: Height = 0,
}
  claim @options.has_no_negative_duration()
  claim @progress.adds_up(@safety.tally.voters)
  claim if @previous is some(ended) { ended.height == @safety.height - 1 }
  claim if @replaced_voters is some(voters) {
    @is_started and voters.weights.size <= @safety.tally.voters.weights.size
  }
  claim not @is_started or @safety.height < Int.max_value()
  claim not @is_started or @proposer == @safety.tally.voters.proposer(@safety.height, @safety.round)
  claim every slot, offer in @offers { Slot.of(offer.proposal) == slot }
  claim every slot, _ in @offers { not @knows_is_out_of_turn(slot) }

// Tells the node that its host signs nothing below this height, which is Int.max_value() to stop
// until further notice. There it neither proposes nor votes, and decides only on the others' votes
// or decisions. A new node signs from 0, so after a restart, call this again before the :start.
// A node acts only on events, so after lowering the height, repeat its start.
pub fn Node.sign_from(edit self, height: Height) {
  claim identical(self, Node { ..old self, signs_from: height, timed: @timed })

  // It ignored any timeouts that would have had it vote, so it needs those timers again.
  if height <= @safety.height < @signs_from { @timed.clear() }
  @signs_from = height
}

// Whether it proposes and votes at its present height.
pub fn Node.is_signing(self) -> Bool { @safety.height >= @signs_from }

// The latest weights that it was given.
pub fn Node.voters(self) -> read Voters { @safety.tally.voters }

pub fn Node.me(self) -> Voter { @safety.me }

pub fn Node.height(self) -> Height { @safety.height }

pub fn Node.round(self) -> Round { @safety.round }

pub fn Node.lock(self) -> Backed<V>? { @safety.lock }

// The latest height at which that voter has been heard. It may be further on without signing, or
// have gone back to a backup, so send it decisions by the height that its host tells you.
pub fn Node.height_of(self, voter: Voter) -> Height? { @progress.height_of(voter) }

// Whether the node has kept the message, and so may pass it on later. Only those messages'
// signatures need keeping. A node accepts any number of others, and lets go of some at each
// start and decision.
pub fn Node.holds(self, message: Message<V>) -> Bool {
  // It can't hold what never reached it, however like a kept message that is.
  claim every history: History<V> {
    if result and @safety.knows_only(history) and @offers_are_within(history) {
      history.messages.has(message)
    }
  }

  match message {
    :proposal(proposal) =>
      @offers.get(Slot.of(proposal)) is some(offer) and offer.proposal == proposal
    :vote(vote) => @safety.tally.has(vote)
  }
}

fn Node.turn(self) -> Turn { Turn { height: @safety.height, round: @safety.round } }

fn Node.proposer_slot(self) -> Slot {
  Slot { voter: @proposer, height: @safety.height, round: @safety.round }
}

// A height's weights are fixed when a node is made at it, or else by its first start.
fn Node.has_fixed_weights(self) -> Bool { @is_started or @previous is none }

// It knows the weights of the height that it decided last, and of its own once they're fixed.
fn Node.voters_at(self, height: Height) -> read Voters? {
  if height == @safety.height and @has_fixed_weights() { return @voters() }
  if @previous?.height != height { return none }
  @replaced_voters else @voters()
}

// Takes in one event, and returns what to do about it. A rejected event changes nothing.
//
// is_valid says whether a value may be decided at the node's height. It's only asked between a
// :start and the next decision, and may be asked about the same value several times.
pub fn Node.handle(edit self, event: Event<V>, is_valid: fn(V) -> Bool) -> Output<V>
    fails Rejection {
  claim if fails { identical(self, old self) }
  claim if succeeds { result.passes(is_valid) }
  claim @me() == (old self).me()
  claim if succeeds {
    @voters().weights
      == if event is :start_with(weights) { weights } else { (old self).voters().weights }
  }

  // The list never shrinks, and a height's weights never change once they're fixed.
  claim if event is :start_with(weights) { succeeds == (old self).can_start_with(weights) }

  // It moves on by one height when it reports that height's decision, and at no other time.
  claim if succeeds { @has_stepped_from((old self).height(), result) }

  // A proposal is out of turn only by its own height's weights.
  claim if event is :message(:proposal(proposal))
      and proposal.voter < (old self).voters().weights.size {
    (fails :not_the_proposer) == (old self).knows_is_out_of_turn(Slot.of(proposal))
  }

  // Nobody can swell the record, or be counted twice in it.
  claim if succeeds { result.lists_voters_once() }

  // A liar can't fill its memory with messages for heights that are over.
  claim @adds_nothing_stale_to(old self)

  // A second proposal for a round is evidence, however little it differs from the first.
  claim if succeeds and event is :message(:proposal(second)) {
    (old self).has_exposed(second, result)
  }

  // No timer runs backward.
  claim if succeeds { result.has_no_negative_delay() }

  // Until its :start, it only listens.
  claim if succeeds and not (old self).is_started and event is not (:start | :start_with(_)) {
    not @is_started and result.is_idle()
  }

  // Where its host doesn't sign, it needs no signature of its host's.
  claim @signs_from == old @signs_from
  claim if succeeds and not @signs_at((old self).height()) {
    result.asks_for_no_signature() and every vote: Vote<V> {
      if vote.voter == @me() and result.rests_on(vote) {
        event is :decision(given) and given.votes.has(vote)
      }
    }
  }

  // Refusing or ignoring everything would keep those rules too.
  claim if (old self).has_to_accept(event, is_valid) { succeeds }
  claim if event is :decision(decision)
      and (old self).can_decide(decision)
      and is_valid(decision.value) {
    succeeds and result.decision is some(adopted) and adopted.says_the_same_as(decision)
  }

  // Each alarm is raised just when it's due, and by the event that causes it.
  claim if succeeds { (old self).has_warned_of(event, result) }
  claim if event is :message(:vote(vote)) { (fails :not_sent_by_me) == (old self).disowns(vote) }

  // It knows its last decision until it makes the next.
  claim if succeeds { @has_noted_ending(old @previous, result) }

  claim every history: History<V> {
    if succeeds
        and (old self).fits(history)
        and event.is_authentic(history)
        and (old self).is_on_schedule(event, history.schedule) {
      @is_faithful(history, result)
    }
  }

  var output = Output<V> {}
  match event {
    :start | :start_with(_) => {
      if @safety.height == Int.max_value() { fail :out_of_heights }
      change = if event is :start_with(weights) { @change_to(weights) } else { none }
      if not @is_started { @start(change) }
    }
    :message(message) => @receive(message, edit output)
    :decision(decision) => @catch_up(decision, is_valid, edit output)
    :timeout(timer) => @time_out(timer, edit output)
    :value(turn, value) => if turn == @turn() and @owes_proposal() {
      if not is_valid(value) { fail :invalid_value }
      @propose(value, none, edit output)
    }
  }

  prove @adds_nothing_stale_to(old self)
  if @is_started { @advance(is_valid, edit output) }
  output
}

// The voters for a start with these weights, or none if that changes nothing.
fn Node.change_to(self, weights: [Int]) -> Voters? fails Rejection {
  if weights == @voters().weights { return none }
  if weights.size < @voters().weights.size { fail :too_few_voters }
  if @has_fixed_weights() { fail :weights_already_fixed }
  Voters(weights) catch problem { fail :bad_weights(problem) }
}

// Fixes the height's weights, and judges the messages that came early by them.
fn Node.start(edit self, change: Voters?) {
  proved require not @is_started and @safety.height < Int.max_value()
  proved require if change is some(voters) {
    not @has_fixed_weights() and voters.weights.size >= @voters().weights.size
  }

  claim @is_started and identical(@voters(), change else (old self).voters())

  // It drops the proposals that turn out to be out of turn, and nothing else.
  claim every message: Message<V> {
    is_stray = message is :proposal(proposal) and @knows_is_out_of_turn(Slot.of(proposal))
    @holds(message) == ((old self).holds(message) and not is_stray)
  }

  claim every history: History<V> {
    if (old self).fits(history) and @safety.has_weights_of(history) { @fits(history) }
  }

  if change is some(changed) {
    @replaced_voters = @safety.tally.voters
    @safety.reweigh(changed)
    @progress = @progress.reweighed(changed)
  }

  height = @safety.height
  voters = @safety.tally.voters
  var strays = Set<Slot>()
  for slot, _ in @offers {
    invariant @progress.adds_up(voters)
    invariant every done: Slot {
      strays.has(done)
        == (@offers.has(done)
          and not _rest.has(done)
          and done.height == height
          and not done.is_in_turn(voters))
    }

    if slot.height != height { continue }
    place = Place { height, round: slot.round, stage: :proposal }
    if slot.is_in_turn(voters) {
      @progress.note(voters, slot.voter, place)
    } else {
      strays.add(slot)
      if edit @early.get(slot.voter) is some(waiting) { waiting.retain(due => due != place) }
    }
  }

  if not strays.is_empty() { @offers.retain((slot, _) => not strays.has(slot)) }
  @proposer = voters.proposer(height, @safety.round)
  @is_started = true
}

fn Node.receive(edit self, message: Message<V>, edit output: Output<V>) fails Rejection {
  claim if fails { identical(self, old self) }
  claim @adds_nothing_stale_to(old self)
  claim identical(output, Output { ..old output, evidence: output.evidence })
  claim every history: History<V> {
    if (old self).is_faithful(history, old output) and history.messages.has(message) {
      @is_faithful(history, output)
    }
  }

  if @malformed(message) is some(rejection) { fail rejection }
  if @holds(message) { return }
  if @is_unremembered(message) { fail :not_sent_by_me }
  @make_room_if_early(message)
  @hear(message, edit output)
}

// Takes in a message, whether it came by itself or in a decision.
fn Node.hear(edit self, message: Message<V>, edit output: Output<V>) {
  proved require @malformed(message) is none
  claim if message is :proposal(second) { (old self).has_exposed(second, output) }
  claim @adds_nothing_stale_to(old self)
  claim identical(output, Output { ..old output, evidence: output.evidence })
  claim every history: History<V> {
    if (old self).is_faithful(history, old output) and history.messages.has(message) {
      @is_faithful(history, output)
    }
  }

  @note_progress(message)  // A stale message is how a voter that's behind gets noticed.
  if @is_stale(message) or @is_from_before_joining(message) { return }

  found = match message {
    :proposal(proposal) => @add_proposal(proposal)
    :vote(vote) => @safety.hear(vote)
  }

  if found is some(evidence) { output.evidence.push(evidence) }
}

fn Node.malformed(self, message: Message<V>) -> Rejection? {
  if not @safety.knows(message.sender()) { return :unknown_voter(message.sender()) }
  :proposal(proposal) = message else return none
  if @voters_at(proposal.height) is some(voters) and not Slot.of(proposal).is_in_turn(voters) {
    return :not_the_proposer
  }

  if proposal.quorum_round is some(round) and round >= proposal.round {
    return :quorum_round_not_earlier
  }

  none
}

// Of the heights that are over, only the last is kept, and only for the sake of evidence.
fn Node.is_stale(self, message: Message<V>) -> Bool {
  if message.height() >= @safety.height { return false }
  previous = @previous else return true
  message.height() < previous.height or message.round() > previous.round
}

// Its sender is known, but wasn't listed until this height.
fn Node.is_from_before_joining(self, message: Message<V>) -> Bool {
  voters = @replaced_voters else return false
  message.height() < @safety.height and not voters.has(message.sender())
}

// It's in this voter's name, and the node would still hold it if it had sent it.
fn Node.is_unremembered(self, message: Message<V>) -> Bool {
  message.sender() == @safety.me and not @holds(message) and not @is_stale(message)
}

fn Node.make_room_if_early(edit self, message: Message<V>) fails Rejection {
  due = Place.of(message)
  if not @turn().is_before(due) { return }

  var waiting = @early_places(message.sender())
  if waiting.size >= @options.max_early_messages { fail :too_early }
  waiting.push(due)
  @early[message.sender()] = waiting
}

// When each of the voter's messages that's still early is due.
fn Node.early_places(self, voter: Voter) -> List<Place> {
  now = @turn()
  (@early.get(voter) else []).filter(place => now.is_before(place))
}

fn Node.note_progress(edit self, message: Message<V>) {
  // A proposal that may be out of turn mustn't count toward a skip or a timer.
  var place = Place.of(message)
  if message is :proposal(_) and @voters_at(place.height) is none { place.round = 0 }
  @progress.note(@safety.tally.voters, message.sender(), place)
}

fn Node.add_proposal(edit self, proposal: Proposal<V>) -> Evidence<V>? {
  proved require not @knows_is_out_of_turn(Slot.of(proposal))
  claim every slot: Slot {
    @offers.get(slot)?.proposal
      == ((old @offers).get(slot)?.proposal
        else if slot == Slot.of(proposal) { some(proposal) } else { none })
  }

  claim if result is some(evidence) {
    evidence.is_conflict()
      and evidence is :double_proposal(first, second)
      and (old @offers).get(Slot.of(proposal))?.proposal == first
      and second == proposal
  }

  edit offer = @offers.get_or_insert(Slot.of(proposal), Offer { proposal })
  if offer.is_exposed or offer.proposal == proposal { return none }
  offer.is_exposed = true
  :double_proposal(offer.proposal, proposal)
}

fn Node.catch_up(edit self, decision: Decision<V>, is_valid: fn(V) -> Bool, edit output: Output<V>)
    fails Rejection {
  claim if fails { identical(self, old self) }
  claim if (old output).passes(is_valid) { output.passes(is_valid) }
  claim if (old output).decision is none { @has_stepped_from((old self).height(), output) }
  claim if succeeds and (old output).has_no_alarm() {
    (old self).has_warned_of(:decision(decision), output)
  }

  claim if (old output).lists_voters_once() { output.lists_voters_once() }
  claim @adds_nothing_stale_to(old self)
  claim every history: History<V> {
    if (old self).is_faithful(history, old output)
        and decision.votes.all(vote => history.has(vote)) {
      @is_faithful(history, output)
    }
  }

  // A decision for a height that's over is never rejected, and may still expose a double vote.
  is_late = decision.height < @safety.height
  is_awaited = decision.height == @safety.height and @is_started
  if not is_late and not is_awaited { fail :height_not_started }
  voters = @voters_at(decision.height) else return
  if not decision.is_supported(voters) {
    if is_late { return }
    fail :unsupported_decision
  }

  @raise_alarms(decision, edit output)
  @hear_others(decision.votes, edit output)
  prove every history: History<V> {
    if (old self).is_faithful(history, old output)
        and decision.votes.all(vote => history.has(vote)) {
      @is_faithful(history, output)
    }
  }

  if is_awaited { @conclude(decision.without_repeats(), is_valid, edit output) }
}

fn Node.raise_alarms(self, decision: Decision<V>, edit output: Output<V>) {
  proved require @sees_support_for(decision)
  claim if (old output).has_no_alarm() { @has_warned_of(:decision(decision), output) }

  output.unremembered_vote = decision.votes.first_where(vote => @is_unremembered(:vote(vote)))
  if @previous is some(ended)
      and decision.height == ended.height
      and decision.value != ended.value {
    output.rival_decision = decision.without_repeats()
  }
}

fn Node.hear_others(edit self, votes: [Vote<V>], edit output: Output<V>) {
  proved require every vote in votes { @voters().has(vote.voter) }
  claim identical(output, Output { ..old output, evidence: output.evidence })
  claim @adds_nothing_stale_to(old self)
  claim every history: History<V> {
    if (old self).is_faithful(history, old output) and votes.all(vote => history.has(vote)) {
      @is_faithful(history, output)
    }
  }

  for vote in votes {
    if vote.voter != @safety.me { @hear(:vote(vote), edit output) }
  }
}

fn Node.time_out(edit self, timer: Timer, edit output: Output<V>) {
  claim output.only_adds_votes_for(none, old output)
  claim @adds_nothing_past_to(old self)
  claim every history: History<V> {
    if (old self).is_faithful(history, old output) { @is_faithful(history, output) }
  }

  if not @is_started or timer.height != @safety.height or timer.round != @safety.round { return }
  if timer.stage != :final and not @is_signing() { return }

  match timer.stage {
    :proposal => if @safety.voted is none { @cast_preliminary(none, none, edit output) }
    :preliminary => if @safety.voted == :preliminary { @cast_final(none, edit output) }
    // Only a faulty third could bring a node to the last round, which then lasts until a decision.
    :final => if timer.round.checked_add(1) is some(next) { @enter_round(next) }
  }
}

// Does all that has become possible. No step makes an earlier one possible, apart from a decision.
fn Node.advance(edit self, is_valid: fn(V) -> Bool, edit output: Output<V>) {
  proved require @is_started
  claim if (old output).decision is none { @has_stepped_from((old self).height(), output) }
  claim if (old output).decision is none { @has_noted_ending(old @previous, output) }
  claim if (old output).lists_voters_once() { output.lists_voters_once() }
  claim if (old output).passes(is_valid) { output.passes(is_valid) }
  claim if (old output).has_no_negative_delay() { output.has_no_negative_delay() }
  claim @adds_nothing_past_to(old self)
  claim every history: History<V> {
    if (old self).is_faithful(history, old output) { @is_faithful(history, output) }
  }

  @decide(is_valid, edit output)
  if not @is_started { return }

  if @progress.round_to_join(@safety.tally.voters, @safety.height, @safety.round) is some(round) {
    @enter_round(round)
  }

  @take_part(is_valid, edit output)
  if not output.send.is_empty() { @decide(is_valid, edit output) }
  if @is_started { @wait_for_votes(edit output) }
}

// Proposes and votes as far as this round allows.
fn Node.take_part(edit self, is_valid: fn(V) -> Bool, edit output: Output<V>) {
  proved require @is_started
  claim @adds_nothing_past_to(old self)
  claim if (old output).passes(is_valid) { output.passes(is_valid) }
  claim if (old output).has_no_negative_delay() { output.has_no_negative_delay() }
  claim every history: History<V> {
    if (old self).is_faithful(history, old output) { @is_faithful(history, output) }
  }

  if not @is_signing() { return }

  if not @timed.has(:proposal) { @open_round(is_valid, edit output) }
  if @safety.voted is none { @answer_proposal(is_valid, edit output) }
  if @safety.voted == :preliminary { @answer_quorum(is_valid, edit output) }
}

fn Node.enter_round(edit self, round: Round) {
  require round > @safety.round

  @safety.enter_round(round)
  @proposer = @safety.tally.voters.proposer(@safety.height, round)
  @timed.clear()
}

fn Node.open_round(edit self, is_valid: fn(V) -> Bool, edit output: Output<V>) {
  claim @adds_nothing_past_to(old self)
  claim if (old output).passes(is_valid) { output.passes(is_valid) }
  claim every history: History<V> {
    if (old self).is_faithful(history, old output) { @is_faithful(history, output) }
  }

  @set_timer(:proposal, edit output)
  if not @owes_proposal() { return }

  // Some voters may be locked, and the value with the newest quorum is one that they can all back.
  newest = @safety.tally.newest_quorum(@safety.height, :preliminary)
  if newest is some(backed) and backed.round < @safety.round and is_valid(backed.value) {
    @propose(backed.value, backed.round, edit output)
  } else {
    output.value_wanted = @turn()
  }
}

fn Node.owes_proposal(self) -> Bool {
  @is_started and @is_signing() and @proposer == @safety.me and not @offers.has(@proposer_slot())
}

fn Node.propose(edit self, value: V, quorum_round: Round?, edit output: Output<V>) {
  proved require @owes_proposal()
  claim every history: History<V> {
    if (old self).is_faithful(history, old output) { @is_faithful(history, output) }
  } by {
    if (old self).is_faithful(history, old output) {
      (old @safety).still_fits(history.then((old output).send), history.then(output.send))
      prove @offers_fit(history.then(output.send))
      prove @owns_its_votes(history.then(output.send))
    }
  }

  proposal = Proposal {
    voter: @safety.me,
    height: @safety.height,
    round: @safety.round,
    value,
    quorum_round,
  }

  @offers[Slot.of(proposal)] = Offer { proposal }
  @send(:proposal(proposal), edit output)
}

fn Node.answer_proposal(edit self, is_valid: fn(V) -> Bool, edit output: Output<V>) {
  proved require @is_started
  require @safety.voted is none
  claim @adds_nothing_past_to(old self)
  claim if (old output).passes(is_valid) { output.passes(is_valid) }
  claim every history: History<V> {
    if (old self).is_faithful(history, old output) { @is_faithful(history, output) }
  }

  offer = @offers.get(@proposer_slot()) else return
  value = offer.proposal.value
  quorum_round = offer.proposal.quorum_round
  if @safety.may_back(value, quorum_round) {
    @cast_preliminary(if is_valid(value) { some(value) } else { none }, quorum_round, edit output)
    return
  }

  // The votes that would free the lock may still be on their way.
  if @safety.lock is some(lock) and quorum_round is some(round) and round > lock.round { return }
  @cast_preliminary(none, none, edit output)
}

fn Node.answer_quorum(edit self, is_valid: fn(V) -> Bool, edit output: Output<V>) {
  proved require @is_started
  require @safety.voted == :preliminary
  claim @adds_nothing_past_to(old self)
  claim if (old output).passes(is_valid) { output.passes(is_valid) }
  claim every history: History<V> {
    if (old self).is_faithful(history, old output) { @is_faithful(history, output) }
  }

  newest = @safety.tally.newest_quorum(@safety.height, :preliminary)
  if newest is some(backed) and backed.round == @safety.round {
    prove @safety.has_seen_quorum(@safety.round, some(backed.value))
    @cast_final(if is_valid(backed.value) { some(backed.value) } else { none }, edit output)
  } else if @safety.has_seen_quorum(@safety.round, none) {
    @cast_final(none, edit output)
  }
}

fn Node.cast_preliminary(edit self, value: V?, quorum_round: Round?, edit output: Output<V>) {
  proved require @is_started
  require @safety.voted is none
  proved require if value is some(backed) { @safety.may_back(backed, quorum_round) }
  claim output.only_adds_votes_for(value, old output)
  claim @adds_nothing_past_to(old self)
  claim every history: History<V> {
    if (old self).is_faithful(history, old output) { @is_faithful(history, output) }
  }

  vote = @safety.cast_preliminary(value, quorum_round)
  @send(:vote(vote), edit output)
}

fn Node.cast_final(edit self, value: V?, edit output: Output<V>) {
  proved require @is_started
  require @safety.voted == :preliminary
  proved require value is none or @safety.has_seen_quorum(@safety.round, value)
  claim output.only_adds_votes_for(value, old output)
  claim @adds_nothing_past_to(old self)
  claim every history: History<V> {
    if (old self).is_faithful(history, old output) { @is_faithful(history, output) }
  }

  // The quorum behind a lock is saved too. After a restart it may be the only copy that's left, and
  // voters with older locks need to see it.
  if value is not none {
    quorum = Choice { height: @safety.height, round: @safety.round, step: :preliminary, value }
    for backer in @safety.tally.votes_for(quorum) {
      invariant every history: History<V> {
        if @is_faithful(history, old output) { @is_faithful(history, output) }
      }

      if backer.voter != @safety.me { output.save.push(:vote(backer)) }
    }
  }

  vote = @safety.cast_final(value)
  @send(:vote(vote), edit output)
}

fn Node.send(edit self, message: Message<V>, edit output: Output<V>) {
  proved require message.sender() == @safety.me

  @note_progress(message)
  output.save.push(message)
  output.send.push(message)
}

// The quorum may be from any round of this height.
fn Node.decide(edit self, is_valid: fn(V) -> Bool, edit output: Output<V>) {
  proved require @is_started
  claim @adds_nothing_past_to(old self)
  claim if (old output).passes(is_valid) { output.passes(is_valid) }
  claim every history: History<V> {
    if (old self).is_faithful(history, old output) { @is_faithful(history, output) }
  }

  var decision = @safety.tally.decision(@safety.height) else return

  // It may have cast or saved a vote that its host never signed.
  if not @is_signing() {
    decision = decision.without_voter(@safety.me, @voters()) else return
  }

  @conclude(decision, is_valid, edit output)
}

fn Node.conclude(
  edit self,
  take decision: Decision<V>,
  is_valid: fn(V) -> Bool,
  edit output: Output<V>,
) {
  proved require @is_started
  claim every history: History<V> {
    if (old self).is_faithful(history, old output)
        and history.then((old output).send).supports(old decision) {
      @is_faithful(history, output)
    }
  }

  if not is_valid(decision.value) {
    output.invalid_decision = decision
    return
  }

  height = @safety.height
  @previous = Ending { height, round: max(@safety.round, decision.round), value: decision.value }
  @replaced_voters = none
  @safety.enter_next_height()
  @offers.retain((turn, _) => turn.height >= height)
  @timed.clear()
  @is_started = false
  output.decision = decision
}

// A step's timer waits for a quorum, so that a voter who's cut off doesn't run ahead by itself.
fn Node.wait_for_votes(edit self, edit output: Output<V>) {
  claim if (old output).has_no_negative_delay() { output.has_no_negative_delay() }

  if @safety.voted == :preliminary { @time_after_quorum(:preliminary, edit output) }
  @time_after_quorum(:final, edit output)
}

fn Node.time_after_quorum(edit self, stage: Stage, edit output: Output<V>) {
  place = Place { height: @safety.height, round: @safety.round, stage }
  if not @timed.has(stage) and @progress.has_quorum_reached(@safety.tally.voters, place) {
    @set_timer(stage, edit output)
  }
}

fn Node.set_timer(edit self, stage: Stage, edit output: Output<V>) {
  claim if (old output).has_no_negative_delay() { output.has_no_negative_delay() }

  base = if stage == :proposal { @options.proposal_timeout } else { @options.vote_timeout }
  delay = base + @options.timeout_growth * @safety.round
  @timed.add(stage)
  output.timers.push(Timer { height: @safety.height, round: @safety.round, stage, delay })
}
