// Four organizations agree on the entries of a shared record. The smallest one lies: it proposes
// nothing, and votes both ways. The network, the disks and the clock are simulated, and nothing is
// signed.

import rounds { Decision, Event, Message, Node, Output, Vote, Voter, Voters }

const names: List<Text> = ["Bank", "Port", "Customs", "Insurer"]
const weights: List<Int> = [4, 3, 2, 1]
const liar = 3
const entries_wanted = 8
const network_delay = 50ms
const repeat_interval = 2s

// The most decisions to send a member in one repeat. It has to be more than the network can decide
// in that time. With no limit, a member that stays behind would be sent the whole record each time.
const catch_up_batch = 1000

// One honest organization. A real one keeps `saved` and `record` on its disk, and passes `saved`
// and the record's size to Node.new when it restarts.
data Member { node: Node<Text>, saved: List<Message<Text>> = [], record: List<Decision<Text>> = [] }

type Task = handle(Event<Text>) | repeat_messages

data Appointment { time: Duration, voter: Voter, task: Task }

type World { members: List<Member> = [], now: Duration = 0s, diary: List<Appointment> = [] }

fn is_valid(entry: Text) -> Bool { entry.starts_with("shipment") }

fn World.add_member(edit self) {
  me = @members.size
  @members.push(Member { node: Node.new(Voters(weights), me, height: 0, saved: []) })
  @schedule(0s, me, :handle(:start))
  @schedule(repeat_interval, me, :repeat_messages)
}

fn World.step(edit self) {
  soonest = @diary.find_min_by(each => each.time) else panic("the repeats never end")
  Appointment { time, voter, task } = @diary.remove(soonest)
  @now = time
  match task {
    :handle(event) => @handle(voter, event)
    :repeat_messages => @repeat_messages(voter)
  }
}

fn World.handle(edit self, me: Voter, event: Event<Text>) {
  // Anyone can send a bad message, so a rejection mustn't stop the program.
  output = @members[me].node.handle(event, is_valid) catch rejection {
    Log.line("{names[me]} rejected an event: {rejection}")
    return
  }

  // This has to reach the disk before anything is sent.
  @members[me].saved.extend(output.save)
  for message in output.send { @broadcast(me, :message(message)) }
  for timer in output.timers { @schedule(timer.delay, me, :handle(:timeout(timer))) }

  if output.value_wanted is some(turn) {
    @schedule(0s, me, :handle(:value(turn, "shipment {turn.height + 1}, entered by {names[me]}")))
  }

  if output.invalid_decision is some(decision) {
    Log.line("a quorum chose {decision.value}, which is invalid")
  }

  // README.md says what a real member does about these two.
  if output.unremembered_vote is some(vote) {
    Log.line("{names[me]} doesn't remember its vote at height {vote.height}")
  }

  if output.rival_decision is some(rival) {
    Log.line("the record has split at height {rival.height}")
  }

  if me == 0 { @report(output) }

  if output.decision is some(decision) {
    @members[me].record.push(decision)
    @members[me].saved.clear()  // That's safe once the decision is on the disk.

    // This goes first, since the node would reject the rest of a batch until it has started.
    @diary.insert(0, Appointment { time: @now, voter: me, task: :handle(:start) })
  }
}

// Makes up for lost messages, and helps whoever has fallen behind.
fn World.repeat_messages(edit self, me: Voter) {
  for message in @members[me].node.recent_messages() { @broadcast(me, :message(message)) }

  for peer in 0..@members.size {
    height = @members[me].node.height_of(peer) else continue
    if height >= @members[me].record.size { continue }
    for decision in copy @members[me].record[height..].first_items(catch_up_batch) {
      @schedule(network_delay, peer, :handle(:decision(decision)))
    }
  }

  @schedule(repeat_interval, me, :repeat_messages)
}

fn World.broadcast(edit self, from: Voter, event: Event<Text>) {
  for peer in 0..@members.size {
    if peer != from { @schedule(network_delay, peer, :handle(event)) }
  }
}

fn World.schedule(edit self, delay: Duration, voter: Voter, take task: Task) {
  @diary.push(Appointment { time: @now + delay, voter, task })
}

fn World.report(self, output: Output<Text>) {
  for evidence in output.evidence {
    if evidence is :double_vote(vote, _) {
      Console.print("{@now}: {names[vote.voter]} voted twice")
    }
  }

  decision = output.decision else return
  backers = decision.votes.map(vote => copy names[vote.voter]).join(", ")
  Console.print("{@now}: \"{decision.value}\" in round {decision.round}, backed by {backers}")
}

fn main() {
  var world = World {}
  for _ in 0..liar { world.add_member() }

  for value in ["shipment of gold", "shipment of lead"] {
    lie = Vote<Text> { voter: liar, height: 0, round: 0, step: :preliminary, value }
    world.broadcast(liar, :message(:vote(lie)))
  }

  while world.members.any(member => member.record.size < entries_wanted) { world.step() }
}
