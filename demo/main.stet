// Four organizations agree on the entries of a shared record. The smallest one lies: it proposes
// nothing, and votes both ways. The others expel it, and admit a newcomer in its place. Then one of
// them is restored from a backup. The network, the disks and the clock are simulated, and nothing
// is signed.

import rounds { Decision, Event, Evidence, Height, Message, Node, Output, Vote, Voter, Voters }

const names: List<Text> = ["Bank", "Port", "Customs", "Insurer", "Carrier"]
const first_weights: List<Int> = [4, 3, 2, 1]
const restored = 2
const liar = 3
const newcomer = 4
const network_delay = 50ms
const repeat_interval = 2s

// The most decisions to send a member at a time. It has to be more than the network can decide in
// two repeats and a round trip. With no limit, one that stays behind would get the whole record.
const catch_up_batch = 1000

type Entry =
  | shipment(Int, Voter)
  // It carries its evidence, so that every member judges it alike, whatever it saw itself.
  | expulsion(Evidence<Entry>)
  | admission(Voter)

fn Entry.describe(self) -> Text {
  match self {
    :shipment(number, voter) => "shipment {number}, entered by {names[voter]}"
    :expulsion(evidence) => "expulsion of {names[culprit(evidence)]}"
    :admission(voter) => "admission of {names[voter]}"
  }
}

// One honest organization. A real one keeps `saved`, `record` and `signs_from` on its disk, and
// restarts from `saved`, the record's size, `weights` and `signs_from`.
data Member {
  node: Node<Entry>,
  saved: List<Message<Entry>> = [],
  record: List<Decision<Entry>> = [],
  // The weights that the record leads to. The node has older ones until its next start.
  weights: List<Int> = first_weights,
  // It signs nothing below this height.
  signs_from: Height = 0,
  evidence: Evidence<Entry>? = none,
  // Since its last repeat, the hosts that have told it a greater height, and those that it has sent
  // decisions.
  ahead: Set<Voter> = Set(),
  helped: Set<Voter> = Set(),
}

type Task = handle(Event<Entry>) | repeat_messages | hear_height(Voter, Height)

data Appointment { time: Duration, voter: Voter, task: Task }

type World {
  members: Map<Voter, Member> = Map(),
  now: Duration = 0s,
  diary: List<Appointment> = [],
}

fn culprit(evidence: Evidence<Entry>) -> Voter {
  match evidence {
    :double_vote(vote, _) => vote.voter
    :double_proposal(proposal, _) => proposal.voter
  }
}

// A real member would check the signatures in an expulsion's evidence too.
fn is_valid(entry: Entry, weights: [Int]) -> Bool {
  match entry {
    :shipment(_, voter) => voter < weights.size
    :expulsion(evidence) =>
      evidence.is_conflict() and weights.get(culprit(evidence)) is some(weight) and weight > 0
    :admission(voter) => voter == newcomer and voter == weights.size and weights.has(0)
  }
}

// This goes by the record alone, so every member gets the same weights.
fn Member.apply(edit self, entry: Entry) {
  match entry {
    :shipment(_, _) => {}
    :expulsion(evidence) => @weights[culprit(evidence)] = 0
    :admission(_) => @weights.push(1)
  }
}

// The others in its latest list.
fn Member.peers(self) -> List<Voter> {
  List.filled_by(@weights.size, peer => Voter(peer)).filter(peer => peer != @node.me())
}

fn Member.sign_from(edit self, height: Height) {
  @signs_from = height
  @node.sign_from(height)
}

fn Member.next_entry(self, height: Height) -> Entry {
  if @evidence is some(evidence) and is_valid(:expulsion(evidence), @weights) {
    return :expulsion(evidence)
  }

  if is_valid(:admission(newcomer), @weights) { return :admission(newcomer) }
  :shipment(height + 1, @node.me())
}

fn World.add_member(edit self, me: Voter) {
  @members[me] = Member { node: Node.newcomer(Voters(first_weights), me, 0, []) }
  @schedule(0s, me, :handle(:start))
  @schedule(repeat_interval, me, :repeat_messages)
}

fn World.restart(edit self, me: Voter) {
  edit member = @members[me]
  member.node = Node.newcomer(Voters(member.weights), me, member.record.size, member.saved)
  member.node.sign_from(member.signs_from)
  @diary.retain(appointment => appointment.voter != me)
  @schedule(0s, me, :handle(:start))
  @schedule(repeat_interval, me, :repeat_messages)
}

// The operator does this once the lost copy has stopped, which may have been a height ahead of all
// the others.
fn World.sign_again(edit self, me: Voter) {
  answers = @members[me].peers().filter_map(peer => @members.get(peer)?.record.size)
  @members[me].sign_from((answers.max() else panic("the others are running")) + 2)
  @schedule(0s, me, :handle(:start))
}

// The member may have voted since the backup, so it mustn't sign when it starts.
fn World.restore(edit self, me: Voter, take backup: Member) {
  @members[me] = Member { ..backup, signs_from: Int.max_value() }
  @restart(me)
}

fn World.step(edit self) {
  soonest = @diary.find_min_by(each => each.time) else panic("the repeats never end")
  Appointment { time, voter, task } = @diary.remove(soonest)
  @now = time
  if not @members.has(voter) { return }

  match task {
    :handle(event) => @handle(voter, event)
    :repeat_messages => @repeat_messages(voter)
    :hear_height(peer, height) => @hear_height(voter, peer, height)
  }
}

fn World.handle(edit self, me: Voter, event: Event<Entry>) {
  weights = @members[me].weights

  // Anyone can send a bad message, so a rejection mustn't stop the program.
  output = @members[me].node.handle(event, entry => is_valid(entry, weights)) catch rejection {
    Log.line("{names[me]} rejected an event: {rejection}")
    return
  }

  for evidence in output.evidence { @members[me].evidence = evidence }

  if output.invalid_decision is some(decision) {
    Log.line("a quorum chose an invalid entry at height {decision.height}")
  }

  // README.md says what a real member does about this.
  if output.rival_decision is some(rival) {
    Log.line("the record has split at height {rival.height}")
  }

  if output.unremembered_vote is some(vote) and vote.height >= @members[me].signs_from {
    Log.line("{names[me]} doesn't remember its vote at height {vote.height}, and stops signing")
    @members[me].sign_from(Int.max_value())

    // The rest of the output may count on votes that will now never be signed.
    if not output.send.is_empty() {
      @restart(me)
      return
    }
  }

  // This has to reach the disk before anything is sent.
  @members[me].saved.extend(output.save)
  for message in output.send { @send(@members[me].peers(), message) }
  for timer in output.timers { @schedule(timer.delay, me, :handle(:timeout(timer))) }

  if output.value_wanted is some(turn) {
    @schedule(0s, me, :handle(:value(turn, @members[me].next_entry(turn.height))))
  }

  if me == 0 { @report(output) }

  if output.decision is some(decision) {
    @members[me].record.push(decision)
    @members[me].apply(decision.value)
    @members[me].saved.clear()  // That's safe once the decision is on the disk.

    // This goes first, since the node would reject the rest of a batch until it has started.
    start = Event<Entry>.start_with(@members[me].weights)
    @diary.insert(0, Appointment { time: @now, voter: me, task: :handle(start) })
  }
}

// Makes up for lost messages, and asks for any decisions that it has missed.
fn World.repeat_messages(edit self, me: Voter) {
  peers = @members[me].peers()
  for peer in peers { @send_recent_messages(me, peer) }

  // A host that's ahead may have joined since, and so not be in its list.
  for peer in Set.of(peers).union(@members[me].ahead) {
    @schedule(network_delay, peer, :hear_height(me, @members[me].node.height()))
  }

  @members[me].ahead.clear()
  @members[me].helped.clear()
  @schedule(repeat_interval, me, :repeat_messages)
}

fn World.hear_height(edit self, me: Voter, peer: Voter, height: Height) {
  edit member = @members[me]
  if height > member.record.size { member.ahead.add(peer) }
  if height >= member.record.size or not member.helped.add(peer) { return }

  for decision in copy member.record[height..].first_items(catch_up_batch) {
    @schedule(network_delay, peer, :handle(:decision(decision)))
  }

  // While it was behind, it may have had no room for these.
  @send_recent_messages(me, peer)
}

fn World.send_recent_messages(edit self, me: Voter, peer: Voter) {
  for message in @members[me].node.recent_messages_for(peer) {
    @schedule(network_delay, peer, :handle(:message(message)))
  }
}

fn World.send(edit self, peers: [Voter], message: Message<Entry>) {
  for peer in peers { @schedule(network_delay, peer, :handle(:message(message))) }
}

fn World.schedule(edit self, delay: Duration, voter: Voter, take task: Task) {
  @diary.push(Appointment { time: @now + delay, voter, task })
}

fn World.report(self, output: Output<Entry>) {
  for evidence in output.evidence {
    if evidence is :double_vote(vote, _) {
      Console.print("{@now}: {names[vote.voter]} voted twice")
    }
  }

  decision = output.decision else return
  backers = decision.votes.map(vote => copy names[vote.voter]).join(", ")
  Console.print(
    "{@now}: \"{decision.value.describe()}\" in round {decision.round}, backed by {backers}"
  )
}

// Runs until every member has such an entry.
fn World.run_until(edit self, is_awaited: fn(Entry) -> Bool) {
  while not @members.all((_, member) => member.record.any(each => is_awaited(each.value))) {
    @step()
  }
}

fn main() {
  var world = World {}
  for voter in 0..liar { world.add_member(voter) }

  for value in [Entry.shipment(1, liar), Entry.shipment(2, liar)] {
    lie = Vote<Entry> { voter: liar, height: 0, round: 0, step: :preliminary, value }
    world.send(world.members.keys(), :vote(lie))
  }

  world.run_until(entry => entry is :admission(_))
  backup = copy world.members[restored]
  world.add_member(newcomer)
  world.run_until(entry => entry is :shipment(_, voter) and voter == newcomer)

  lost_at = world.members[restored].record.size
  Console.print("{world.now}: {names[restored]} is restored from a backup")
  world.restore(restored, backup)
  world.sign_again(restored)
  world.run_until(
    entry => entry is :shipment(number, voter) and voter == restored and number > lost_at + 1
  )
}
