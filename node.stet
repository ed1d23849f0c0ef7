// One voter's side of the protocol. It does no input or output, and never reads the clock.
//
// This file has the node's state, and `handle`, which hands each event to one of the parts.

part node/types, node/restarting, node/weights, node/receiving, node/round, node/repeats, node/terms

import ./conduct { History, Schedule, locks }
import ./messages { Decision, Evidence, Message, Proposal, Vote }
import ./progress { Place, Progress, Stage }
import ./safety { Safety }
import ./tally { Backed, Choice }
import ./voters { BadWeights, Height, Round, Voter, Voters }

// One voter's one chance to propose in a round, should the turn be its own.
data Slot { voter: Voter, height: Height, round: Round }

fn Slot.of<V: Key + Copy + Owned>(proposal: Proposal<V>) -> Slot {
  Slot { voter: proposal.voter, height: proposal.height, round: proposal.round }
}

fn Slot.is_in_turn(self, voters: Voters) -> Bool { @voter == voters.proposer(@height, @round) }

// A voter's first proposal in a round, which is the only one that this voter considers.
data Offer<V: Key + Copy + Owned> { proposal: Proposal<V>, is_exposed: Bool = false }

// How a height ended: the last round that the node knew it to reach, and the value decided.
data Ending<V: Key + Copy + Owned> {
  height: Height,
  round: Round,
  value: V,
  // Its weights, once the next height's start has replaced them. Until then they're the node's own,
  // which saves a copy at each decision.
  old_voters: Voters? = none,
}

// What a node does once in each round.
data Checklist {
  // It has set the proposal's timer, and proposed or asked for a value if it owed a proposal.
  has_opened_round: Bool = false,
  has_preliminary_timer: Bool = false,
  has_final_timer: Bool = false,
}

pub type Node<V: Key + Copy + Owned> {
  safety: Safety<V>,
  options: Options,
  progress: Progress = Progress(),
  // Until a height's weights are fixed, any voter may turn out to be a round's proposer.
  offers: Map<Slot, Offer<V>> = Map(),
  // When each voter's early messages are due. Some may have come due since.
  early: Map<Voter, List<Place>> = Map(),
  is_started: Bool = false,
  // Whose turn this round is, once the height has started.
  proposer: Voter = 0,
  checklist: Checklist = Checklist {},
  // The height before this one, if this node decided that.
  previous: Ending<V>? = none,
  // Below this height, it only follows along.
  signs_from: Height = 0,
}
  claim @options.has_no_negative_duration()
  claim @progress.adds_up(@safety.tally.voters)
  claim if @previous is some(ended) { ended.height == @safety.height - 1 }
  claim if @previous?.old_voters is some(voters) {
    @is_started and voters.weights.size <= @safety.tally.voters.weights.size
  }
  claim not @is_started or @safety.height < Int.max_value()
  claim not @is_started or @proposer == @safety.tally.voters.proposer(@safety.height, @safety.round)
  claim every slot, offer in @offers { Slot.of(offer.proposal) == slot }
  claim every slot, _ in @offers { not @knows_is_out_of_turn(slot) }

// Tells the node that its host signs nothing below this height, which is Int.max_value() to stop
// until further notice. There it neither proposes nor votes, and decides only on the others' votes
// or decisions. A new node signs from 0, so after a restart, call this again before the :start.
// A node acts only on events, so after lowering the height, repeat its start.
pub fn Node.sign_from(edit self, height: Height) {
  claim identical(self, Node { ..old self, signs_from: height, checklist: @checklist })

  // It ignored any timeout or value that would have had it sign, so it has to ask for those again.
  if height <= @safety.height < @signs_from { @checklist = Checklist {} }
  @signs_from = height
}

// Whether it proposes and votes at its present height.
pub fn Node.is_signing(self) -> Bool { @safety.height >= @signs_from }

// The latest weights that it was given.
pub fn Node.voters(self) -> read Voters { @safety.tally.voters }

pub fn Node.me(self) -> Voter { @safety.me }

pub fn Node.height(self) -> Height { @safety.height }

pub fn Node.round(self) -> Round { @safety.round }

pub fn Node.lock(self) -> Backed<V>? { @safety.lock }

// The latest height at which that voter has been heard. It may be further on without signing, or
// have gone back to a backup, so send it decisions by the height that its host tells you.
pub fn Node.height_of(self, voter: Voter) -> Height? { @progress.height_of(voter) }

// Whether the node has kept the message, and so may pass it on later. Only those messages'
// signatures need keeping. A node accepts any number of others, and lets go of some at each
// start and decision.
pub fn Node.holds(self, message: Message<V>) -> Bool {
  // It can't hold what never reached it, however like a kept message that is.
  claim every history: History<V> {
    if result and @safety.knows_only(history) and @offers_are_within(history) {
      history.messages.has(message)
    }
  }

  match message {
    :proposal(proposal) =>
      @offers.get(Slot.of(proposal)) is some(offer) and offer.proposal == proposal
    :vote(vote) => @safety.tally.has(vote)
  }
}

fn Node.turn(self) -> Turn { Turn { height: @safety.height, round: @safety.round } }

// Takes in one event, and returns what to do about it. A rejected event changes nothing.
//
// is_valid says whether a value may be decided at the node's height. It's only asked between a
// :start and the next decision, and may be asked about the same value several times.
pub fn Node.handle(edit self, event: Event<V>, is_valid: fn(V) -> Bool) -> Output<V>
    fails Rejection {
  claim if fails { identical(self, old self) }
  claim if succeeds { result.passes(is_valid) }
  claim @me() == (old self).me()
  claim if succeeds {
    @voters().weights
      == if event is :start_with(weights) { weights } else { (old self).voters().weights }
  }

  // The list never shrinks, and a height's weights never change once they're fixed.
  claim if event is :start_with(weights) { succeeds == (old self).can_start_with(weights) }

  // It moves on by one height when it reports that height's decision, and at no other time.
  claim if succeeds { @has_stepped_from((old self).height(), result) }

  // A proposal is out of turn only by its own height's weights.
  claim if event is :message(:proposal(proposal))
      and proposal.voter < (old self).voters().weights.size {
    (fails :not_the_proposer) == (old self).knows_is_out_of_turn(Slot.of(proposal))
  }

  // Nobody can swell the record, or be counted twice in it.
  claim if succeeds { result.lists_voters_once() }

  // A liar can't fill its memory with messages for heights that are over.
  claim @adds_nothing_stale_to(old self)

  // A second proposal for a round is evidence, however little it differs from the first.
  claim if succeeds and event is :message(:proposal(second)) {
    (old self).has_exposed(second, result)
  }

  // No timer runs backward.
  claim if succeeds { result.has_no_negative_delay() }

  // Until its :start, it only listens.
  claim if succeeds and not (old self).is_started and event is not (:start | :start_with(_)) {
    not @is_started and result.is_idle()
  }

  // Where its host doesn't sign, it needs no signature of its host's.
  claim @signs_from == old @signs_from
  claim if succeeds and not @signs_at((old self).height()) {
    result.asks_for_no_signature() and every vote: Vote<V> {
      if vote.voter == @me() and result.rests_on(vote) {
        event is :decision(given) and given.votes.has(vote)
      }
    }
  }

  // Refusing or ignoring everything would keep those rules too.
  claim if (old self).has_to_accept(event, is_valid) { succeeds }
  claim if event is :decision(decision)
      and (old self).can_decide(decision)
      and is_valid(decision.value) {
    succeeds and result.decision is some(adopted) and adopted.says_the_same_as(decision)
  }

  // Each alarm is raised just when it's due, and by the event that causes it.
  claim if succeeds { (old self).has_warned_of(event, result) }
  claim if event is :message(:vote(vote)) { (fails :not_sent_by_me) == (old self).disowns(vote) }

  // It knows its last decision until it makes the next.
  claim if succeeds { @has_noted_ending(old @previous, result) }

  claim every history: History<V> {
    if succeeds
        and (old self).fits(history)
        and event.is_authentic(history)
        and (old self).is_on_schedule(event, history.schedule) {
      @is_faithful(history, result)
    }
  }

  var output = Output<V> {}
  match event {
    :start | :start_with(_) => {
      if @safety.height == Int.max_value() { fail :out_of_heights }
      change = if event is :start_with(weights) { @change_to(weights) } else { none }
      if not @is_started { @start(change) }
    }
    :message(message) => @receive(message, edit output)
    :decision(decision) => @catch_up(decision, is_valid, edit output)
    :timeout(timer) => @time_out(timer, edit output)
    :value(turn, value) => if turn == @turn() and @owes_proposal() {
      if not is_valid(value) { fail :invalid_value }
      @propose(value, none, edit output)
    }
  }

  prove @adds_nothing_stale_to(old self)
  if @is_started { @advance(is_valid, edit output) }
  output
}
