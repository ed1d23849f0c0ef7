// Runs whole networks through a storm of lies, lost messages, early timers and crashes, and then
// through calm weather. The rules are checked against all that was cast, by code of this file's
// own.

import random
import rounds {
  Decision, Event, Evidence, Message, Node, Options, Output, Proposal, Rejection, Stage, Step,
  Timer, Turn, Vote, Voter, Voters,
}

const tick = 100ms
const invalid = 0

const options = Options {
  proposal_timeout: 3 * tick,
  vote_timeout: tick,
  timeout_growth: tick,
  max_early_messages: 4,
}

// What an honest voter has on its disk outlasts its node.
data Host {
  node: Node<Int>,
  saved: List<Message<Int>> = [],
  decisions: List<Decision<Int>> = [],
  signatures: Set<Message<Int>> = Set(),
  restarted_at: Int = 0,
}

// A host can sign its own messages again, but needs the signature of any other that it passes on.
fn Host.can_pass_on(self, message: Message<Int>) -> Bool {
  message.sender() == @node.me() or @signatures.has(message)
}

// Keeps the signatures that README.md says to, and checks that they're enough for the output.
fn Host.keep_signatures(edit self, event: Event<Int>, output: Output<Int>) {
  arrived: List<Message<Int>> = match event {
    :message(message) => [message]
    :decision(decision) => messages_of(decision)
    else => []
  }

  var needed = copy output.save
  if output.decision is some(decision) { needed += messages_of(decision) }
  for evidence in output.evidence { needed.extend(both_of(evidence)) }
  for message in needed { expect arrived.has(message) or @can_pass_on(message) }

  @signatures.extend(arrived.filter(message => @node.holds(message)))
  if output.decision is not none { @signatures.retain(message => @node.holds(message)) }
}

fn messages_of(decision: Decision<Int>) -> List<Message<Int>> {
  decision.votes.map(vote => Message.vote(vote))
}

fn both_of(evidence: Evidence<Int>) -> [Message<Int>; 2] {
  match evidence {
    :double_vote(a, b) => [:vote(a), :vote(b)]
    :double_proposal(a, b) => [:proposal(a), :proposal(b)]
  }
}

data Delivery { due: Int, to: Voter, event: Event<Int> }

type Network {
  // The weights at each height. The last list is for all the later heights too.
  lists: List<Voters>,
  hosts: Map<Voter, Host>,
  faulty: List<Voter>,
  rng: random.Rng,
  now: Int = 0,
  is_stormy: Bool = true,
  liars_speak: Bool = true,
  // Whether the hosts repeat the full list to everyone, in place of each voter's own.
  sends_full_lists: Bool,
  // The most ticks that a message takes in the calm.
  calm_delay: Int = 2,
  // The honest voter that the others can't reach or hear for now.
  cut_off: Voter? = none,
  queue: List<Delivery> = [],
  // Every message that has been saved or sent.
  cast: Set<Message<Int>> = Set(),
  rivals: List<Decision<Int>> = [],
}

fn Network.new(weights: [Int], faulty: [Voter], seed: Int, sends_full_lists: Bool) -> Network {
  rng = random.new(seed)
  var network = Network { lists: [Voters(weights)], hosts: Map(), faulty, rng, sends_full_lists }
  for me in 0..weights.size { network.join(me) }
  network
}

fn Network.voters_at(self, height: Int) -> read Voters { @lists[min(height, @lists.size - 1)] }

fn Network.join(edit self, me: Voter) {
  if @faulty.has(me) { return }
  @hosts[me] = Host { node: make_node(@voters_at(0), me, 0, []) }
  @schedule(me, :start, 0)
}

fn Network.stop(edit self, me: Voter) {
  @hosts.swap_remove(me)
  @queue.retain(delivery => delivery.to != me)
}

fn make_node(voters: Voters, me: Voter, height: Int, saved: [Message<Int>]) -> Node<Int> {
  if voters.has(me) { return Node.new(voters, me, height, saved, options) }
  Node.newcomer(voters, me, height, saved, options)
}

fn Network.schedule(edit self, to: Voter, take event: Event<Int>, ticks: Int) {
  @queue.push(Delivery { due: @now + ticks, to, event })
}

fn Network.transmit(edit self, from: Voter, to: Voter, take event: Event<Int>) {
  if not @is_stormy {
    @schedule(to, event, 1 + @rng.below(@calm_delay))
  } else if @cut_off != from and @cut_off != to and @rng.chance(0.85) {
    @schedule(to, event, 1 + @rng.below(if @rng.chance(0.1) { 30 } else { 2 }))
  }
}

fn Network.step(edit self) {
  now = @now
  if @rng.chance(0.2) { @cut_off = @rng.below(@voters_at(@lists.size).weights.size) }

  var due = @queue.filter(delivery => delivery.due <= now)
  @queue.retain(delivery => delivery.due > now)
  @rng.shuffle(edit due)
  for delivery in take due { @deliver(delivery.to, delivery.event) }

  if now % 10 == 9 {
    for me in @hosts.keys() { @send_again(me) }
  }

  @now += 1
}

fn Network.deliver(edit self, me: Voter, event: Event<Int>) {
  output = @hosts[me].node.handle(event, value => value != invalid) catch rejection {
    expect @may_reject(me, event, rejection)
    return
  }

  expect output.unremembered_vote is none
  if output.rival_decision is some(rival) { @rivals.push(rival) }
  @hosts[me].keep_signatures(event, output)

  // A crash may come partway through the save, or between that and the rest.
  if @is_stormy and not output.save.is_empty() and @rng.chance(0.08) {
    @save(me, output.save[..@rng.below(output.save.size + 1)])
    @restart(me)
    return
  }

  @save(me, output.save)
  @carry_out(me, output)
}

fn Network.may_reject(self, me: Voter, event: Event<Int>, rejection: Rejection) -> Bool {
  match rejection {
    :too_early | :height_not_started => true
    :unknown_voter(voter) => voter != me and voter >= @hosts[me].node.voters().weights.size
    :not_the_proposer => event is :message(:proposal(proposal))
      and proposal.voter != @voters_at(proposal.height).proposer(proposal.height, proposal.round)
      and @faulty.has(proposal.voter)
    else => false
  }
}

fn Network.save(edit self, me: Voter, messages: [Message<Int>]) {
  @hosts[me].saved.extend(messages)
  @cast.extend(messages)
}

fn Network.restart(edit self, me: Voter) {
  height = @hosts[me].decisions.size
  node = make_node(@voters_at(height), me, height, @hosts[me].saved)
  edit host = @hosts[me]
  host.node = node
  host.restarted_at = height
  host.signatures = Set.of(host.saved)
  @queue.retain(delivery => delivery.to != me)
  @schedule(me, :start, 1)
}

fn Network.carry_out(edit self, me: Voter, output: Output<Int>) {
  for message in output.send {
    @broadcast(me, message)
    if @liars_speak { @lie_to(me, message) }
  }

  for timer in output.timers {
    ticks = timer.delay.ms() / tick.ms()
    @schedule(me, :timeout(timer), if @is_stormy { 1 + @rng.below(6) } else { ticks })
    if @liars_speak and timer.stage == :proposal { @propose_falsely(me, timer.height, timer.round) }
  }

  if output.value_wanted is some(turn) { @schedule(me, :value(turn, 1 + @rng.below(1000)), 0) }

  for evidence in output.evidence {
    [first, second] = both_of(evidence)
    expect @faulty.has(first.sender())
      and @cast.has(first)
      and @cast.has(second)
      and evidence.is_conflict()
  }

  expect output.invalid_decision is none
  if output.decision is some(decision) {
    expect decision.height == @hosts[me].decisions.size
    @hosts[me].decisions.push(decision)
    @hosts[me].saved.clear()
    start: Event<Int> = match @lists.get(decision.height + 1) {
      some(voters) => :start_with(voters.weights)
      none => :start
    }

    @schedule(me, start, 1)
  }
}

fn Network.broadcast(edit self, me: Voter, message: Message<Int>) {
  @cast.add(message)
  for peer in @hosts.keys() {
    if peer != me { @transmit(me, peer, :message(message)) }
  }
}

fn Network.send_again(edit self, me: Voter) {
  for message in @hosts[me].node.recent_messages() {
    expect @hosts[me].can_pass_on(message)
    if @sends_full_lists { @broadcast(me, message) }
  }

  for peer in @hosts.keys() {
    if peer != me and not @sends_full_lists {
      for message in @hosts[me].node.recent_messages_for(peer) {
        @transmit(me, peer, :message(message))
      }
    }

    height = @hosts[me].node.height_of(peer) else continue
    decision = @hosts[me].decisions.get(height) else continue
    @transmit(me, peer, :decision(decision))
  }
}

// The liars mostly tell each voter that they agree with it, which is the surest way to split them.
fn Network.lie_to(edit self, victim: Voter, message: Message<Int>) {
  :vote(vote) = message else return
  for liar in copy @faulty {
    echo = Vote { ..vote, voter: liar }
    if @rng.chance(0.85) { @whisper(victim, :vote(echo)) }
    if @rng.chance(0.2) {
      @whisper(victim, :vote(Vote { ..echo, value: @rng.below(3) }))
    }

    if @rng.chance(0.05) {
      @whisper(victim, :vote(Vote { ..echo, round: vote.round + @rng.below(50) }))
    }

    if @rng.chance(0.02) {
      @whisper(victim, :vote(Vote { ..echo, height: vote.height + 1 + @rng.below(3) }))
    }

    if @rng.chance(0.05) {
      (height, round, value) = (vote.height + 1, @rng.below(3), @rng.below(3))
      @whisper(victim, :proposal(Proposal { voter: liar, height, round, value }))
    }
  }
}

fn Network.propose_falsely(edit self, victim: Voter, height: Int, round: Int) {
  voter = @voters_at(height).proposer(height, round)
  if not @faulty.has(voter) { return }

  quorum_round = if round > 0 and @rng.chance(0.5) { some(@rng.below(round)) } else { none }
  @whisper(victim, :proposal(Proposal { voter, height, round, value: @rng.below(3), quorum_round }))
}

fn Network.whisper(edit self, victim: Voter, message: Message<Int>) {
  @cast.add(message)
  @schedule(victim, :message(message), 1)
}

fn Network.has_quorum(
  self,
  votes: [Vote<Int>],
  height: Int,
  round: Int,
  step: Step,
  value: Int,
) -> Bool {
  weights = @voters_at(height).weights
  var weight = 0
  for voter, own in weights {
    if votes.has(Vote { voter, height, round, step, value }) { weight += own }
  }

  3 * weight > 2 * weights.sum()
}

fn Network.is_split(self) -> Bool {
  var values = Map<Int, Int>()
  for _, host in @hosts {
    for decision in host.decisions {
      if values.get_or_insert(decision.height, decision.value) != decision.value { return true }
    }
  }

  false
}

fn Network.check_rules(self) {
  expect not @is_split() and @rivals.is_empty()
  for _, host in @hosts {
    for decision in host.decisions {
      expect decision.value != invalid and decision.is_supported(@voters_at(decision.height))
      expect @has_quorum(decision.votes, decision.height, decision.round, :final, decision.value)
    }
  }

  var votes = List<Vote<Int>>(), turns = Set<(Int, Int)>()
  for message in @cast {
    match message {
      :vote(vote) => votes.push(vote)
      :proposal(proposal) => if not @faulty.has(proposal.voter) {
        expect turns.add((proposal.height, proposal.round))
        expect proposal.voter
          == @voters_at(proposal.height).proposer(proposal.height, proposal.round)
      }
    }
  }

  for _, at_height in votes.group_by(vote => vote.height) {
    for vote in at_height {
      if not @faulty.has(vote.voter) { @check_vote(vote, at_height) }
    }
  }
}

fn Network.check_vote(self, vote: Vote<Int>, votes: [Vote<Int>]) {
  own = votes.filter(other => other.voter == vote.voter)
  expect own.count(other => other.round == vote.round and other.step == vote.step) == 1

  value = vote.value else return
  expect value != invalid
  if vote.step == :final {
    expect @has_quorum(votes, vote.height, vote.round, :preliminary, value)
    return
  }

  for lock in own {
    if lock.step == :final
        and lock.round < vote.round
        and lock.value is some(locked)
        and locked != value {
      newer = List.filled_by(vote.round - lock.round - 1, i => lock.round + 1 + i)
      expect newer.any(round => @has_quorum(votes, vote.height, round, :preliminary, value))
    }
  }
}

// In the calm the liars fall silent, so the honest voters have to manage without their weight.
fn weather_the_storm(weights: [Int], faulty: [Voter], seed: Int) {
  var network = Network(weights, faulty, seed, sends_full_lists: each(true, false))
  for _ in 0..150 { network.step() }

  network.liars_speak = false
  network.recover_by(1000)
}

// Ends the storm, and expects every honest voter to decide two new heights before that tick.
fn Network.recover_by(edit self, deadline: Int) {
  @is_stormy = false
  goal = (@hosts.values().map(host => host.decisions.size).max() else panic("no hosts")) + 2
  while @hosts.any((_, host) => host.decisions.size < goal) {
    expect @now < deadline
    @step()
  }

  @check_rules()
}

test "four equal voters with one liar keep every rule, and go on deciding" (seed: Int) {
  set_time_limit(120s)
  weather_the_storm([1, 1, 1, 1], [seed.floor_mod(4)], seed)
}

test "so do unequal voters, with liars just under a third" (seed: Int) {
  set_time_limit(120s)
  weather_the_storm([30, 20, 25, 13, 12, 0], [1, 3], seed)
}

test "so does an honest voter that's a quorum by itself" (seed: Int) {
  set_time_limit(120s)
  weather_the_storm([7, 2, 1], [1], seed)
}

test "so do voters of any weights, on a slow network whose liars never stop" (seed: Int) {
  set_time_limit(120s)
  var rng = random.new(seed)
  weights = List.filled_by(2 + rng.below(6), _ => rng.below(7)) + [1]
  var faulty = List<Voter>()
  for voter, weight in weights {
    if 3 * (weight + faulty.sum(liar => weights[liar])) < weights.sum() { faulty.push(voter) }
  }

  var network = Network(weights, faulty, seed, sends_full_lists: each(true, false))
  for _ in 0..rng.below(150) { network.step() }

  network.calm_delay = 1 + rng.below(8)
  network.recover_by(4000)
}

// Some voters have no weight, and the liars have as much as they may, or else none.
fn random_weights(edit rng: random.Rng, size: Int, faulty: [Voter]) -> List<Int> {
  var weights =
    List.filled_by(size, voter => if faulty.has(voter) { 0 } else { rng.below(3) * rng.below(7) })
  weights[size - 1] += 1
  liar = rng.choice(faulty) else panic("no liars")
  if liar < size { weights[liar] = (weights.sum() - 1) / 2 }
  weights
}

test "so do voters whose weights change at every height, while newcomers join" (seed: Int) {
  set_time_limit(120s)
  var rng = random.new(seed)
  faulty: List<Voter> = [1, 3]
  var network =
    Network(random_weights(edit rng, 3, faulty), faulty, seed, sends_full_lists: each(true, false))
  for size in [3, 5, 5, 6, 7] + List.filled(20, 7) {
    network.lists.push(Voters(random_weights(edit rng, size, faulty)))
  }

  for newcomer in 4..7 {
    network.join(newcomer)
    for _ in 0..rng.below(80) { network.step() }
  }

  network.liars_speak = rng.chance(0.5)
  network.recover_by(2000)
}

fn sign_on_and_off(seed: Int) {
  var network = Network([1, 1, 1, 1], [3], seed, sends_full_lists: each(true, false))
  for _ in 0..150 {
    me = network.rng.below(3)
    height = network.hosts[me].node.height() + if network.rng.chance(0.25) { 1 } else { 0 }
    network.hosts[me].node.sign_from(height)
    network.step()
  }

  for me in 0..3 {
    network.hosts[me].node.sign_from(0)
    network.deliver(me, :start)
  }

  network.liars_speak = false
  network.recover_by(1000)
}

test "so do voters that stop signing and start again, at any point in a round" (seed: Int) {
  set_time_limit(120s)
  sign_on_and_off(seed)
}

test "so do three that all ignored their first timers, and have nothing to repeat" {
  sign_on_and_off(-148_908)
}

test "the voters go on deciding when every member is replaced at once" (seed: Int) {
  set_time_limit(120s)
  var network = Network([1, 1, 1, 1], [], seed, sends_full_lists: each(true, false))
  network.lists += [Voters([1, 1, 1, 1]), Voters([0, 0, 0, 0, 1, 1, 1, 1])]
  network.recover_by(100)
  expect network.hosts.all((_, host) => host.decisions.size == 2)

  for newcomer in 4..8 { network.join(newcomer) }
  while network.hosts.any((_, host) => host.decisions.size < 5) {
    expect network.now < 500
    network.step()
  }

  network.check_rules()
}

// README.md says that this is long enough.
test "the leavers can stop once they've decided the first height without them" (seed: Int) {
  set_time_limit(120s)
  var network = Network([1, 1], [], seed, sends_full_lists: each(true, false))
  network.lists.push(Voters([0, 0, 1, 1, 1, 1]))
  for newcomer in 2..5 { network.join(newcomer) }

  network.is_stormy = false
  while network.hosts.has(0) or network.hosts.has(1) {
    expect network.now < 2000
    network.step()
    for leaver in 0..2 {
      if network.hosts.get(leaver)?.decisions.size == 2 { network.stop(leaver) }
    }
  }

  // Without voter 2 the others need voter 5, who has the whole record to catch up on.
  network.stop(2)
  network.join(5)
  network.recover_by(3000)
}

// This shows that the storm is harsh enough to matter.
test "liars with half the weight can split the honest voters" {
  sends_full_lists = each(true, false)
  var splits = 0
  for seed in 0..40 {
    var network = Network([1, 1, 1, 1], [0, 3], seed, sends_full_lists)
    while network.now < 150 and not network.is_split() { network.step() }
    if network.is_split() { splits += 1 }
  }

  expect splits > 0
}

test "once they have, each side's decision is a rival to the other, unless that has restarted" {
  sends_full_lists = each(true, false)
  var told = 0
  for seed in 0..40 {
    var network = Network([1, 1, 1, 1], [0, 3], seed, sends_full_lists)
    while network.now < 150 and not network.is_split() { network.step() }
    for (me, peer) in [(1, 2), (2, 1)] {
      own = copy network.hosts[me].decisions.last() else continue
      other = copy network.hosts[peer].decisions.get(own.height) else continue
      network.rivals.clear()
      network.deliver(me, :decision(other))
      is_known = own.height >= network.hosts[me].restarted_at
      expect network.rivals == if is_known and other.value != own.value { [other] } else { [] }
      told += network.rivals.size
    }
  }

  expect told > 0
}

test "a liar can't fill a host's memory with signatures" {
  var network = Network([1, 1, 1, 1], [3], 0, sends_full_lists: true)
  for value in 0..1000 {
    lie = Message<Int>.vote(Vote { voter: 3, height: 0, round: 0, step: :final, value })
    network.cast.add(lie)
    network.deliver(0, :message(lie))
  }

  expect network.hosts[0].signatures.size == 2
}

// Four equal voters in the calm, whose liar says only what the test has it say.
fn calm_network(faulty: [Voter]) -> Network {
  var network = Network([1, 1, 1, 1], faulty, 0, sends_full_lists: each(true, false))
  network.is_stormy = false
  network.liars_speak = false
  for me in network.hosts.keys() { network.deliver(me, :start) }
  network
}

fn Network.time_out(edit self, me: Voter, stage: Stage) {
  (height, round) = (@hosts[me].node.height(), @hosts[me].node.round())
  @deliver(me, :timeout(Timer { height, round, stage, delay: 0s }))
}

// Every host gets all that the others have cast at their heights.
fn Network.exchange(edit self) {
  for from in @hosts.keys() {
    for message in @hosts[from].saved.filter(saved => saved.sender() == from) {
      for to in @hosts.keys() { @deliver(to, :message(message)) }
    }
  }
}

// Two honest voters have backed the value. Voter 3 completes the quorum, but only for one of them.
fn Network.end_round_with_one_lock(edit self, locker: Voter, round: Int, value: Int) {
  lie = Message<Int>.vote(Vote { voter: 3, height: 0, round, step: :preliminary, value })
  @cast.add(lie)
  @deliver(locker, :message(lie))
  for stage in Stage.all {
    for me in @hosts.keys() { @time_out(me, stage) }
    @exchange()
  }
}

test "voters with different locks go on deciding, though only one saw the newer quorum" {
  var network = calm_network([3])
  network.deliver(0, :value(Turn { height: 0, round: 0 }, 5))
  network.time_out(2, :proposal)
  network.exchange()
  network.end_round_with_one_lock(0, round: 0, value: 5)

  for me in [1, 2] {
    network.deliver(me, :message(:proposal(Proposal { voter: 3, height: 0, round: 1, value: 6 })))
  }

  network.end_round_with_one_lock(1, round: 1, value: 6)
  expect network.hosts[0].node.lock()?.value == 5 and network.hosts[1].node.lock()?.value == 6
  if each(false, true) {
    for me in 0..3 { network.restart(me) }
  }

  network.recover_by(1000)
}

// Voter 1 is cut off while the others decide height 0.
fn Network.decide_without_voter_1(edit self) {
  @stop(1)
  while @hosts.any((_, host) => host.decisions.is_empty()) { @step() }
  @join(1)
  @deliver(1, :start)
}

test "a voter that's behind is noticed by restarted voters, though it has heard them move on" {
  var network = calm_network([])
  network.decide_without_voter_1()
  for me in [0, 2, 3] {
    network.deliver(me, :start)
    network.time_out(me, :proposal)
  }

  network.exchange()
  network.time_out(1, :proposal)
  network.stop(3)
  for me in [0, 2] {
    network.restart(me)
    expect network.hosts[1].node.height_of(me) == 1 and network.hosts[me].node.height_of(1) is none
  }

  network.recover_by(1000)
}

test "so is one that has no room to hear that they've moved on" {
  var network = calm_network([])
  network.lists.push(Voters([1, 1, 0, 0]))
  network.stop(1)
  for _ in 0..3 {
    for stage in Stage.all {
      for me in [0, 2, 3] { network.time_out(me, stage) }
      network.exchange()
    }
  }

  failed_rounds = copy network.hosts[0].saved
  network.decide_without_voter_1()
  for message in failed_rounds { network.deliver(1, :message(message)) }
  network.time_out(1, :proposal)
  for leaver in [2, 3] { network.stop(leaver) }
  network.restart(0)
  network.recover_by(1000)
}
