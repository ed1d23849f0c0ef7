// The simulated network and clock on which the members run, and what the demo prints.

import rounds { Decision, Evidence, Message, Voter }
import ./entries { Entry, names }
import ./member { Agenda, Disk, Member, Observer, Packet, Peers, Task }

const network_delay = 50ms

data Appointment { time: Duration, voter: Voter, task: Task }

type Diary {
  now: Duration = 0s,
  appointments: List<Appointment> = [],
  // The member whose calls it's answering.
  caller: Voter = 0,
}

fn Diary.add(edit self, delay: Duration, voter: Voter, take task: Task) {
  @appointments.push(Appointment { time: @now + delay, voter, task })
}

fn Diary.cancel_for(edit self, voter: Voter) {
  @appointments.retain(appointment => appointment.voter != voter)
}

Diary is Peers {
  fn send(edit self, peer: Voter, take packet: Packet) {
    @add(network_delay, peer, :receive(@caller, packet))
  }
}

Diary is Agenda {
  fn schedule(edit self, delay: Duration, take task: Task) { @add(delay, @caller, task) }

  fn cancel_all(edit self) { @cancel_for(@caller) }
}

// Tells the story as the first member sees it.
type Narrator { now: Duration, caller: Voter }

Narrator is Observer {
  fn see_evidence(self, evidence: Evidence<Entry>) {
    if @caller == 0 and evidence is :double_vote(vote, _) {
      Console.print("{@now}: {names[vote.voter]} voted twice")
    }
  }

  fn see_decision(self, decision: Decision<Entry>) {
    if @caller != 0 { return }

    backers = decision.votes.map(vote => copy names[vote.voter]).join(", ")
    Console.print(
      "{@now}: \"{decision.value.describe()}\" in round {decision.round}, backed by {backers}"
    )
  }
}

pub type World { pub readonly members: Map<Voter, Member>, diary: Diary }

pub fn World.new() -> World { World { members: Map(), diary: Diary {} } }

pub fn World.now(self) -> Duration { @diary.now }

pub fn World.add_member(edit self, me: Voter, take disk: Disk = Disk {}) {
  @diary.caller = me
  with Agenda = edit @diary { @members[me] = Member.boot(me, disk) }
}

// Stops the member, and boots it from another disk.
pub fn World.replace_disk(edit self, me: Voter, take disk: Disk) {
  @diary.cancel_for(me)
  @add_member(me, disk)
}

pub fn World.sign_again(edit self, me: Voter) {
  answers = @members[me].peers().filter_map(peer => @members.get(peer)?.disk.record.size)
  highest = answers.max() else panic("the others are running")
  @diary.caller = me
  with Agenda = edit @diary { @members[me].sign_again(highest) }
}

pub fn World.tell_everyone(edit self, message: Message<Entry>) {
  for voter in @members.keys() {
    @diary.add(network_delay, voter, :receive(message.sender(), :message(message)))
  }
}

pub fn World.step(edit self) {
  soonest = @diary.appointments.find_min_by(each => each.time) else panic("the repeats never end")
  Appointment { time, voter, task } = @diary.appointments.remove(soonest)
  @diary.now = time
  if not @members.has(voter) { return }

  @diary.caller = voter
  with Peers, Agenda = edit @diary, Observer = Narrator { now: time, caller: voter } {
    @members[voter].run(task)
  }
}

// Runs until every member has such an entry.
pub fn World.run_until(edit self, is_awaited: fn(Entry) -> Bool) {
  while not @members.all((_, member) => member.disk.record.any(each => is_awaited(each.value))) {
    @step()
  }
}
