// Simulates a network of hosts, one tick at a time. In a storm it loses and delays messages, fires
// timers early and crashes hosts. In the calm, every message gets through.

import random
import rounds {
  Decision, Event, Evidence, Message, Node, Options, Output, Rejection, Voter, Voters,
}
import ./liars

const tick = 100ms

// The one value that fails the validity test.
pub const invalid = 0

const options = Options {
  proposal_timeout: 3 * tick,
  vote_timeout: tick,
  timeout_growth: tick,
  max_early_messages: 4,
}

// What an honest voter has on its disk outlasts its node.
pub data Host {
  node: Node<Int>,
  saved: List<Message<Int>> = [],
  decisions: List<Decision<Int>> = [],
  signatures: Set<Message<Int>> = Set(),
  restarted_at: Int = 0,
}

// A host can sign its own messages again, but needs the signature of any other that it passes on.
fn Host.can_pass_on(self, message: Message<Int>) -> Bool {
  message.sender() == @node.me() or @signatures.has(message)
}

// Keeps the signatures that README.md says to, and checks that they're enough for the output.
fn Host.keep_signatures(edit self, event: Event<Int>, output: Output<Int>) {
  arrived: List<Message<Int>> = match event {
    :message(message) => [message]
    :decision(decision) => messages_of(decision)
    else => []
  }

  var needed = copy output.save
  if output.decision is some(decision) { needed += messages_of(decision) }
  for evidence in output.evidence { needed.extend(both_of(evidence)) }
  for message in needed { expect arrived.has(message) or @can_pass_on(message) }

  @signatures.extend(arrived.filter(message => @node.holds(message)))
  if output.decision is not none { @signatures.retain(message => @node.holds(message)) }
}

fn messages_of(decision: Decision<Int>) -> List<Message<Int>> {
  decision.votes.map(vote => Message.vote(vote))
}

fn both_of(evidence: Evidence<Int>) -> [Message<Int>; 2] {
  match evidence {
    :double_vote(a, b) => [:vote(a), :vote(b)]
    :double_proposal(a, b) => [:proposal(a), :proposal(b)]
  }
}

data Delivery { due: Int, to: Voter, event: Event<Int> }

pub type Network {
  // The weights at each height. The last list is for all the later heights too.
  pub lists: List<Voters>,
  pub hosts: Map<Voter, Host>,
  pub readonly faulty: List<Voter>,
  pub rng: random.Rng,
  pub readonly now: Int = 0,
  pub is_stormy: Bool = true,
  pub liars_speak: Bool = true,
  // Whether the hosts repeat the full list to everyone, in place of each voter's own.
  sends_full_lists: Bool,
  // The most ticks that a message takes in the calm.
  pub calm_delay: Int = 2,
  // The honest voter that the others can't reach or hear for now.
  cut_off: Voter? = none,
  queue: List<Delivery> = [],
  // Every message that has been saved or sent.
  pub cast: Set<Message<Int>> = Set(),
  pub rivals: List<Decision<Int>> = [],
}

pub fn Network.new(weights: [Int], faulty: [Voter], seed: Int, sends_full_lists: Bool) -> Network {
  rng = random.new(seed)
  var network = Network { lists: [Voters(weights)], hosts: Map(), faulty, rng, sends_full_lists }
  for me in 0..weights.size { network.join(me) }
  network
}

pub fn Network.voters_at(self, height: Int) -> read Voters { @lists[min(height, @lists.size - 1)] }

pub fn Network.join(edit self, me: Voter) {
  if @faulty.has(me) { return }
  @hosts[me] = Host { node: Node.newcomer(@voters_at(0), me, 0, [], options) }
  @schedule(me, :start, 0)
}

pub fn Network.stop(edit self, me: Voter) {
  @hosts.swap_remove(me)
  @queue.retain(delivery => delivery.to != me)
}

fn Network.schedule(edit self, to: Voter, take event: Event<Int>, ticks: Int) {
  @queue.push(Delivery { due: @now + ticks, to, event })
}

fn Network.transmit(edit self, from: Voter, to: Voter, take event: Event<Int>) {
  if not @is_stormy {
    @schedule(to, event, 1 + @rng.below(@calm_delay))
  } else if @cut_off != from and @cut_off != to and @rng.chance(0.85) {
    @schedule(to, event, 1 + @rng.below(if @rng.chance(0.1) { 30 } else { 2 }))
  }
}

pub fn Network.step(edit self) {
  now = @now
  if @rng.chance(0.2) { @cut_off = @rng.below(@voters_at(@lists.size).weights.size) }

  var due = @queue.filter(delivery => delivery.due <= now)
  @queue.retain(delivery => delivery.due > now)
  @rng.shuffle(edit due)
  for delivery in take due { @deliver(delivery.to, delivery.event) }

  if now % 10 == 9 {
    for me in @hosts.keys() { @send_again(me) }
  }

  @now += 1
}

pub fn Network.deliver(edit self, me: Voter, event: Event<Int>) {
  output = @hosts[me].node.handle(event, value => value != invalid) catch rejection {
    expect @may_reject(me, event, rejection)
    return
  }

  expect output.unremembered_vote is none
  if output.rival_decision is some(rival) { @rivals.push(rival) }
  @hosts[me].keep_signatures(event, output)

  // A crash may come partway through the save, or between that and the rest.
  if @is_stormy and not output.save.is_empty() and @rng.chance(0.08) {
    @save(me, output.save[..@rng.below(output.save.size + 1)])
    @restart(me)
    return
  }

  @save(me, output.save)
  @carry_out(me, output)
}

fn Network.may_reject(self, me: Voter, event: Event<Int>, rejection: Rejection) -> Bool {
  match rejection {
    :too_early | :height_not_started => true
    :unknown_voter(voter) => voter != me and voter >= @hosts[me].node.voters().weights.size
    :not_the_proposer => event is :message(:proposal(proposal))
      and proposal.voter != @voters_at(proposal.height).proposer(proposal.height, proposal.round)
      and @faulty.has(proposal.voter)
    else => false
  }
}

fn Network.save(edit self, me: Voter, messages: [Message<Int>]) {
  @hosts[me].saved.extend(messages)
  @cast.extend(messages)
}

pub fn Network.restart(edit self, me: Voter) {
  height = @hosts[me].decisions.size
  node = Node<Int>.newcomer(@voters_at(height), me, height, @hosts[me].saved, options)
  edit host = @hosts[me]
  host.node = node
  host.restarted_at = height
  host.signatures = Set.of(host.saved)
  @queue.retain(delivery => delivery.to != me)
  @schedule(me, :start, 1)
}

fn Network.carry_out(edit self, me: Voter, output: Output<Int>) {
  for message in output.send {
    @broadcast(me, message)
    if @liars_speak and message is :vote(vote) {
      for lie in liars.answers_to(vote, @faulty, edit @rng) { @whisper(me, lie) }
    }
  }

  for timer in output.timers {
    ticks = timer.delay.ms() / tick.ms()
    @schedule(me, :timeout(timer), if @is_stormy { 1 + @rng.below(6) } else { ticks })
    if @liars_speak and timer.stage == :proposal {
      @let_liar_propose(me, timer.height, timer.round)
    }
  }

  if output.value_wanted is some(turn) { @schedule(me, :value(turn, 1 + @rng.below(1000)), 0) }

  for evidence in output.evidence {
    [first, second] = both_of(evidence)
    expect @faulty.has(first.sender())
      and @cast.has(first)
      and @cast.has(second)
      and evidence.is_conflict()
  }

  expect output.invalid_decision is none
  if output.decision is some(decision) {
    expect decision.height == @hosts[me].decisions.size
    @hosts[me].decisions.push(decision)
    @hosts[me].saved.clear()
    start: Event<Int> = match @lists.get(decision.height + 1) {
      some(voters) => :start_with(voters.weights)
      none => :start
    }

    @schedule(me, start, 1)
  }
}

fn Network.broadcast(edit self, me: Voter, message: Message<Int>) {
  @cast.add(message)
  for peer in @hosts.keys() {
    if peer != me { @transmit(me, peer, :message(message)) }
  }
}

// These hosts choose which decision to send by height_of, so don't copy them. README.md once told
// hosts to, and the package still has to work for those, which is why a voter's list can have the
// node's own furthest message. It does here, since no host loses its saves or stops signing for
// good. The hosts in tests/hosts.tests follow today's advice.
fn Network.send_again(edit self, me: Voter) {
  for message in @hosts[me].node.recent_messages() {
    expect @hosts[me].can_pass_on(message)
    if @sends_full_lists { @broadcast(me, message) }
  }

  for peer in @hosts.keys() {
    if peer != me and not @sends_full_lists {
      for message in @hosts[me].node.recent_messages_for(peer) {
        @transmit(me, peer, :message(message))
      }
    }

    height = @hosts[me].node.height_of(peer) else continue
    decision = @hosts[me].decisions.get(height) else continue
    @transmit(me, peer, :decision(decision))
  }
}

fn Network.let_liar_propose(edit self, victim: Voter, height: Int, round: Int) {
  voter = @voters_at(height).proposer(height, round)
  if @faulty.has(voter) {
    @whisper(victim, liars.proposal(voter, height, round, edit @rng))
  }
}

// A lie goes to just one voter, and is never lost.
fn Network.whisper(edit self, victim: Voter, message: Message<Int>) {
  @cast.add(message)
  @schedule(victim, :message(message), 1)
}
