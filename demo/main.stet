// Four organizations agree on the entries of a shared record. The smallest one lies: it proposes
// nothing, and votes both ways. The others expel it, and admit a newcomer in its place. The
// network, the disks and the clock are simulated, and nothing is signed.

import json
import rounds { Decision, Event, Evidence, Height, Message, Node, Output, Vote, Voter, Voters }

const names: List<Text> = ["Bank", "Port", "Customs", "Insurer", "Carrier"]
const first_weights: List<Int> = [4, 3, 2, 1]
const liar = 3
const newcomer = 4
const admission = "admission of Carrier"
const network_delay = 50ms
const repeat_interval = 2s

// The most decisions to send a member in one repeat. It has to be more than the network can decide
// in that time. With no limit, a member that stays behind would be sent the whole record each time.
const catch_up_batch = 1000

// One honest organization. A real one keeps `saved` and `record` on its disk, and restarts from
// `saved`, the record's size and `weights`.
data Member {
  node: Node<Text>,
  saved: List<Message<Text>> = [],
  record: List<Decision<Text>> = [],
  // The weights that the record leads to. The node has older ones until its next start.
  weights: List<Int> = first_weights,
  evidence: Evidence<Text>? = none,
}

type Task = handle(Event<Text>) | repeat_messages

data Appointment { time: Duration, voter: Voter, task: Task }

type World {
  members: Map<Voter, Member> = Map(),
  now: Duration = 0s,
  diary: List<Appointment> = [],
}

// An expulsion carries its evidence, so that every member judges it alike, whatever it saw itself.
// A real member would check the two signatures too.
fn expelled_by(entry: Str) -> Voter? {
  evidence = try json.try_decode<Evidence<Text>>(try entry.strip_prefix("expulsion for "))
  if not evidence.is_conflict() { return none }
  match evidence {
    :double_vote(vote, _) => vote.voter
    :double_proposal(proposal, _) => proposal.voter
  }
}

fn is_valid(entry: Str, weights: [Int]) -> Bool {
  if expelled_by(entry) is some(voter) { return weights.get(voter) is some(weight) and weight > 0 }
  if entry == admission { return weights.size == newcomer and weights.has(0) }
  entry.starts_with("shipment")
}

// This goes by the record alone, so every member gets the same weights.
fn weights_after(entry: Str, weights: [Int]) -> List<Int> {
  var next = copy weights
  if expelled_by(entry) is some(voter) { next[voter] = 0 }
  if entry == admission { next.push(1) }
  next
}

fn Member.next_entry(self, height: Height) -> Text {
  if @evidence is some(evidence) {
    expulsion = "expulsion for {json.encode(evidence)}"
    if is_valid(expulsion, @weights) { return expulsion }
  }

  if is_valid(admission, @weights) { return admission }
  "shipment {height + 1}, entered by {names[@node.me()]}"
}

// A newcomer begins where the others did, with a list that it isn't in.
fn World.add_member(edit self, me: Voter) {
  voters = Voters(first_weights)
  node: Node<Text> = if me == newcomer {
    Node.newcomer(voters, me, height: 0, saved: [])
  } else {
    Node.new(voters, me, height: 0, saved: [])
  }

  @members[me] = Member { node }
  @schedule(0s, me, :handle(:start))
  @schedule(repeat_interval, me, :repeat_messages)
}

fn World.step(edit self) {
  soonest = @diary.find_min_by(each => each.time) else panic("the repeats never end")
  Appointment { time, voter, task } = @diary.remove(soonest)
  @now = time
  match task {
    :handle(event) => @handle(voter, event)
    :repeat_messages => @repeat_messages(voter)
  }
}

fn World.handle(edit self, me: Voter, event: Event<Text>) {
  weights = @members[me].weights

  // Anyone can send a bad message, so a rejection mustn't stop the program.
  output = @members[me].node.handle(event, entry => is_valid(entry, weights)) catch rejection {
    Log.line("{names[me]} rejected an event: {rejection}")
    return
  }

  // This has to reach the disk before anything is sent.
  @members[me].saved.extend(output.save)
  for message in output.send { @broadcast(me, :message(message)) }
  for timer in output.timers { @schedule(timer.delay, me, :handle(:timeout(timer))) }

  if output.value_wanted is some(turn) {
    @schedule(0s, me, :handle(:value(turn, @members[me].next_entry(turn.height))))
  }

  for evidence in output.evidence { @members[me].evidence = evidence }

  if output.invalid_decision is some(decision) {
    Log.line("a quorum chose {decision.value}, which is invalid")
  }

  // README.md says what a real member does about these two.
  if output.unremembered_vote is some(vote) {
    Log.line("{names[me]} doesn't remember its vote at height {vote.height}")
  }

  if output.rival_decision is some(rival) {
    Log.line("the record has split at height {rival.height}")
  }

  if me == 0 { @report(output) }

  if output.decision is some(decision) {
    @members[me].record.push(decision)
    @members[me].weights = weights_after(decision.value, weights)
    @members[me].saved.clear()  // That's safe once the decision is on the disk.

    // This goes first, since the node would reject the rest of a batch until it has started.
    start = Event<Text>.start_with(@members[me].weights)
    @diary.insert(0, Appointment { time: @now, voter: me, task: :handle(start) })
  }
}

// Makes up for lost messages, and helps whoever has fallen behind.
fn World.repeat_messages(edit self, me: Voter) {
  for message in @members[me].node.recent_messages() { @broadcast(me, :message(message)) }

  for peer in @members.keys() {
    height = @members[me].node.height_of(peer) else continue
    if height >= @members[me].record.size { continue }
    for decision in copy @members[me].record[height..].first_items(catch_up_batch) {
      @schedule(network_delay, peer, :handle(:decision(decision)))
    }
  }

  @schedule(repeat_interval, me, :repeat_messages)
}

fn World.broadcast(edit self, from: Voter, event: Event<Text>) {
  for peer in @members.keys() {
    if peer != from { @schedule(network_delay, peer, :handle(event)) }
  }
}

fn World.schedule(edit self, delay: Duration, voter: Voter, take task: Task) {
  @diary.push(Appointment { time: @now + delay, voter, task })
}

fn World.report(self, output: Output<Text>) {
  for evidence in output.evidence {
    if evidence is :double_vote(vote, _) {
      Console.print("{@now}: {names[vote.voter]} voted twice")
    }
  }

  decision = output.decision else return
  entry: Text = match expelled_by(decision.value) {
    some(voter) => "expulsion of {names[voter]}"
    none => decision.value
  }

  backers = decision.votes.map(vote => copy names[vote.voter]).join(", ")
  Console.print("{@now}: \"{entry}\" in round {decision.round}, backed by {backers}")
}

// Runs until every member has an entry that ends with these words.
fn World.run_until(edit self, words: Str) {
  while not @members.all((_, member) => member.record.any(each => each.value.ends_with(words))) {
    @step()
  }
}

fn main() {
  var world = World {}
  for voter in 0..liar { world.add_member(voter) }

  for value in ["shipment of gold", "shipment of lead"] {
    lie = Vote<Text> { voter: liar, height: 0, round: 0, step: :preliminary, value }
    world.broadcast(liar, :message(:vote(lie)))
  }

  world.run_until(admission)
  world.add_member(newcomer)
  world.run_until("entered by {names[newcomer]}")
}
