// One honest organization's host, which is the part of the demo to copy. A real one also writes its
// Disk durably, and makes, checks and keeps signatures as README.md says.

import rounds { Decision, Event, Evidence, Height, Message, Node, Output, Voter, Voters }
import ./entries { Entry, first_weights, is_valid, names, newcomer }

const repeat_interval = 2s

// The most decisions to send a member at a time. It has to be more than the network can decide in
// two repeats and a round trip. With no limit, one that stays behind would get the whole record.
const catch_up_batch = 1000

// What one host sends another.
pub type Packet = message(Message<Entry>) | decision(Decision<Entry>) | height(Height)

pub type Task = receive(sender: Voter, packet: Packet) | handle(Event<Entry>) | repeat

pub port Peers {
  send(peer: Voter, take packet: Packet)
}

pub port Agenda {
  // Has the member run the task once the delay has passed.
  schedule(delay: Duration, take task: Task)
  cancel_all()
}

// Whoever follows the member's record.
pub port Observer {
  see_evidence(evidence: Evidence<Entry>)
  see_decision(decision: Decision<Entry>)
}

// All that a member restarts from.
pub data Disk {
  saved: List<Message<Entry>> = [],
  record: List<Decision<Entry>> = [],
  // The weights that the record leads to. The node has older ones until its next start.
  weights: List<Int> = first_weights,
  // It signs nothing below this height.
  signs_from: Height = 0,
}

pub type Member {
  pub readonly node: Node<Entry>,
  pub readonly disk: Disk,
  evidence: Evidence<Entry>? = none,
  // Since its last repeat, the hosts that have told it a greater height, and those that it has sent
  // decisions.
  ahead: Set<Voter> = Set(),
  helped: Set<Voter> = Set(),
}

pub fn Member.boot(me: Voter, take disk: Disk) -> Member {
  Member { node: boot_node(me, disk), disk }
}

fn boot_node(me: Voter, disk: Disk) -> Node<Entry> {
  // Node.newcomer serves whether or not the member is listed yet.
  var node = Node<Entry>.newcomer(Voters(disk.weights), me, disk.record.size, disk.saved)
  node.sign_from(disk.signs_from)
  Agenda.schedule(0s, :handle(:start))
  Agenda.schedule(repeat_interval, :repeat)
  node
}

pub fn Member.run(edit self, take task: Task) {
  match take task {
    :receive(_, :message(message)) => @handle(:message(message))
    :receive(_, :decision(decision)) => @handle(:decision(decision))
    :receive(peer, :height(height)) => @hear_height(peer, height)
    :handle(event) => @handle(event)
    :repeat => @repeat()
  }
}

fn Member.handle(edit self, event: Event<Entry>) {
  me = @node.me()
  weights = @disk.weights

  // Anyone can send a bad message, so a rejection mustn't stop the program.
  output = @node.handle(event, entry => is_valid(entry, weights)) catch rejection {
    Log.line("{names[me]} rejected an event: {rejection}")
    return
  }

  @report_faults(output)
  if output.unremembered_vote is some(vote) and vote.height >= @disk.signs_from {
    Log.line("{names[me]} doesn't remember its vote at height {vote.height}, and stops signing")
    @sign_from(Int.max_value())

    // The rest of the output may count on votes that will now never be signed.
    if not output.send.is_empty() {
      Agenda.cancel_all()
      @node = boot_node(me, @disk)
      return
    }
  }

  @carry_out(output)

  // allow(may-not-terminate): a start decides only on early votes, and a node holds few of those.
  if output.decision is some(decision) { @finish_height(decision) }
}

fn Member.report_faults(edit self, output: Output<Entry>) {
  for evidence in output.evidence {
    @evidence = evidence
    Observer.see_evidence(evidence)
  }

  if output.invalid_decision is some(decision) {
    Log.line("a quorum chose an invalid entry at height {decision.height}")
  }

  // README.md says what a real member does about this.
  if output.rival_decision is some(rival) {
    Log.line("the record has split at height {rival.height}")
  }
}

fn Member.carry_out(edit self, output: Output<Entry>) {
  // This has to reach the disk before anything is sent.
  @disk.saved.extend(output.save)
  for message in output.send {
    for peer in @peers() { Peers.send(peer, :message(message)) }
  }

  for timer in output.timers { Agenda.schedule(timer.delay, :handle(:timeout(timer))) }

  if output.value_wanted is some(turn) {
    Agenda.schedule(0s, :handle(:value(turn, @next_entry(turn.height))))
  }
}

fn Member.next_entry(self, height: Height) -> Entry {
  if @evidence is some(evidence) and is_valid(:expulsion(evidence), @disk.weights) {
    return :expulsion(evidence)
  }

  if is_valid(:admission(newcomer), @disk.weights) { return :admission(newcomer) }
  :shipment(height + 1, @node.me())
}

fn Member.finish_height(edit self, decision: Decision<Entry>) {
  @disk.record.push(decision)
  decision.value.apply_to(edit @disk.weights)
  @disk.saved.clear()  // That's safe once the decision is on the disk.
  Observer.see_decision(decision)

  // This can't wait its turn, since the node would reject the rest of a batch until it has started.
  @handle(:start_with(@disk.weights))
}

// Makes up for lost messages, and asks for any decisions that it has missed.
fn Member.repeat(edit self) {
  peers = @peers()
  for peer in peers { @send_recent_messages(peer) }

  // A host that's ahead may have joined since, and so not be in its list.
  for peer in Set.of(peers).union(@ahead) { Peers.send(peer, :height(@node.height())) }

  @ahead.clear()
  @helped.clear()
  Agenda.schedule(repeat_interval, :repeat)
}

fn Member.hear_height(edit self, peer: Voter, height: Height) {
  if height > @disk.record.size { @ahead.add(peer) }
  if height >= @disk.record.size or not @helped.add(peer) { return }

  for decision in @disk.record[height..].first_items(catch_up_batch) {
    Peers.send(peer, :decision(decision))
  }

  // While it was behind, it may have had no room for these.
  @send_recent_messages(peer)
}

fn Member.send_recent_messages(self, peer: Voter) {
  for message in @node.recent_messages_for(peer) { Peers.send(peer, :message(message)) }
}

// The others in its latest list.
pub fn Member.peers(self) -> List<Voter> {
  List.filled_by(@disk.weights.size, peer => Voter(peer)).filter(peer => peer != @node.me())
}

// The operator asks the others for their heights once the lost copy has stopped. That copy may have
// been a height ahead of them all.
pub fn Member.sign_again(edit self, highest_answer: Height) {
  @sign_from(highest_answer + 2)
  Agenda.schedule(0s, :handle(:start))
}

fn Member.sign_from(edit self, height: Height) {
  @disk.signs_from = height
  @node.sign_from(height)
}
