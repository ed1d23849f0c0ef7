// Hosts that do just what README.md says, with the default options, on a network that loses
// nothing. Each decision that one saves is checked against what has really been signed.

import rounds { Decision, Event, Evidence, Height, Message, Node, Output, Voter, Voters }

pub const repeat_interval = 2s

pub data Disk {
  saved: List<Message<Int>> = [],
  record: List<Decision<Int>> = [],
  signs_from: Height = 0,
}

pub data Host {
  node: Node<Int>,
  disk: Disk,
  // Since its last repeat, the hosts that have told it a greater height, and those that it has sent
  // decisions.
  ahead: Set<Voter> = Set(),
  helped: Set<Voter> = Set(),
}

type Task = handle(Event<Int>) | repeat | hear_height(Voter, Height)

// Those for the same time are kept in the order in which they were made.
data Appointment { time: Duration, number: Int, voter: Voter, task: Task }

fn is_sooner(a: Appointment, b: Appointment) -> Bool { (a.time, a.number) < (b.time, b.number) }

pub type World {
  // The weights at each height. The last list is for all the later heights too.
  lists: List<List<Int>>,
  // The most decisions that a host sends another at a time.
  limit: Size,
  delay: Duration,
  pub readonly hosts: Map<Voter, Host> = Map(),
  pub readonly signed: Set<Message<Int>> = Set(),
  pub readonly evidence: List<Evidence<Int>> = [],
  decided: Map<Height, Int> = Map(),
  now: Duration = 0s,
  diary: Heap<Appointment> = Heap(),
  appointments_made: Int = 0,
}

pub fn World.new(take lists: List<List<Int>>, limit: Size = 1000, delay: Duration = 50ms) -> World {
  World { lists, limit, delay }
}

fn World.weights_at(self, height: Height) -> [Int] { @lists[min(height, @lists.size - 1)] }

pub fn World.boot(edit self, me: Voter, take disk: Disk = Disk {}) {
  height = disk.record.size
  var node = Node<Int>.newcomer(Voters(@weights_at(height)), me, height, disk.saved)
  node.sign_from(disk.signs_from)
  @hosts[me] = Host { node, disk }
  @schedule(0s, me, :handle(:start))
  @schedule(repeat_interval, me, :repeat)
}

pub fn World.stop(edit self, me: Voter) -> ignorable Disk {
  @diary.retain(appointment => appointment.voter != me, is_sooner)
  host = @hosts.swap_remove(me) else panic("it isn't running")
  host.disk
}

pub fn World.restart(edit self, me: Voter) {
  disk = @stop(me)
  @boot(me, disk)
}

fn World.sign_from(edit self, me: Voter, height: Height) {
  @hosts[me].disk.signs_from = height
  @hosts[me].node.sign_from(height)
}

// The operator asks all the others, and must end up past all that its voter has ever signed.
pub fn World.sign_again(edit self, me: Voter) {
  answers = @hosts.keys().filter(peer => peer != me).map(peer => @real_height(peer))
  height = (answers.max() else panic("there's nobody to ask")) + 2
  expect @signed.all(message => message.sender() != me or message.height() < height)
  @sign_from(me, height)
  @handle(me, :start)
}

// Where the host is, whatever the others have heard from it.
pub fn World.real_height(self, me: Voter) -> Height { @hosts[me].node.height() }

// The first height that nobody has decided.
pub fn World.height(self) -> Height { @decided.size }

pub fn World.has_caught_up(self, me: Voter) -> Bool { @height() - @real_height(me) <= 2 }

pub fn World.run_for(edit self, span: Duration) {
  end = @now + span
  while @diary.peek() is some(next) and next.time <= end { @step() }
  @now = end
}

pub fn World.expect_within(edit self, span: Duration, is_done: fn(World) -> Bool) {
  deadline = @now + span
  while @now <= deadline and not is_done(self) { @step() }
  expect @now <= deadline
}

pub fn World.expect_to_go_on_deciding(edit self) {
  goal = @height() + 8
  @expect_within(1m, world => world.hosts.all((_, host) => host.node.height() >= goal))
}

fn World.schedule(edit self, delay: Duration, voter: Voter, take task: Task) {
  @appointments_made += 1
  @diary.push(
    Appointment { time: @now + delay, number: @appointments_made, voter, task },
    is_sooner,
  )
}

fn World.step(edit self) {
  next = @diary.pop(is_sooner) else panic("the repeats never end")
  @now = next.time
  if not @hosts.has(next.voter) { return }

  match next.task {
    :handle(event) => @handle(next.voter, event)
    :repeat => @repeat(next.voter)
    :hear_height(peer, height) => @hear_height(next.voter, peer, height)
  }
}

// The start after a decision comes before any other event.
fn World.handle(edit self, me: Voter, event: Event<Int>) {
  output = @hosts[me].node.handle(event, _ => true) catch _ { return }
  @evidence.extend(output.evidence)
  if output.unremembered_vote is some(vote) and vote.height >= @hosts[me].disk.signs_from {
    @sign_from(me, Int.max_value())
    if not output.send.is_empty() {
      @restart(me)
      return
    }
  }

  @carry_out(me, output)
  if output.decision is some(decision) {
    @record(me, decision)
    @handle(me, :start_with(copy @weights_at(decision.height + 1)))
  }
}

fn World.carry_out(edit self, me: Voter, output: Output<Int>) {
  @hosts[me].disk.saved.extend(output.save)
  for message in output.send {
    for peer in @peers_of(me) { @send(me, peer, message) }
  }

  for timer in output.timers { @schedule(timer.delay, me, :handle(:timeout(timer))) }

  // No value comes twice, so a voter that proposes again after losing its saves is caught.
  if output.value_wanted is some(turn) {
    @schedule(0s, me, :handle(:value(turn, @appointments_made)))
  }
}

fn World.record(edit self, me: Voter, decision: Decision<Int>) {
  expect decision.is_supported(Voters(@weights_at(decision.height)))
  expect decision.votes.all(vote => @signed.has(:vote(vote)))
  expect @decided.get_or_insert(decision.height, decision.value) == decision.value
  @hosts[me].disk.record.push(decision)
  @hosts[me].disk.saved.clear()
}

// Those in its latest list. A newcomer has been told of the present members too.
fn World.peers_of(self, me: Voter) -> List<Voter> {
  voters = @hosts[me].node.voters()
  count = if voters.has(me) { voters.weights.size } else { @weights_at(@height()).size }
  List.filled_by(count, peer => Voter(peer)).filter(peer => peer != me)
}

fn World.send(edit self, me: Voter, peer: Voter, message: Message<Int>) {
  if message.sender() == me {
    expect message.height() >= @hosts[me].disk.signs_from
    @signed.add(message)
  }

  @schedule(@delay, peer, :handle(:message(message)))
}

fn World.send_recent_messages(edit self, me: Voter, peer: Voter) {
  for message in @hosts[me].node.recent_messages_for(peer) { @send(me, peer, message) }
}

fn World.repeat(edit self, me: Voter) {
  peers = @peers_of(me)
  for peer in peers { @send_recent_messages(me, peer) }
  for peer in Set.of(peers).union(@hosts[me].ahead) {
    @schedule(@delay, peer, :hear_height(me, @real_height(me)))
  }

  @hosts[me].ahead.clear()
  @hosts[me].helped.clear()
  @schedule(repeat_interval, me, :repeat)
}

fn World.hear_height(edit self, me: Voter, peer: Voter, height: Height) {
  if height > @real_height(me) { @hosts[me].ahead.add(peer) }
  if height >= @real_height(me) or not @hosts[me].helped.add(peer) { return }

  for decision in copy @hosts[me].disk.record[height..].first_items(@limit) {
    @schedule(@delay, peer, :handle(:decision(decision)))
  }

  @send_recent_messages(me, peer)
}
