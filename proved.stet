// Real nodes on a network that an enemy controls. This file is only here for its proofs, and the
// package's users can't import it.
//
// The enemy calls the methods below, as often and in whatever order it likes. So it loses, repeats
// and reorders messages, fires any timer, picks the values and each answer of the validity test,
// crashes nodes, has hosts stop signing and start again, and signs anything for the faulty voters.
// It can't forge an honest voter's signature, or lose what has been saved.
//
// The weights may change in any way from one height to the next. The hosts all work out the same
// ones, which the schedule stands for.

// This covers the whole package. In rounds.stet, it would have each importer prove it all again.
must not panic

import ./conduct { History, Schedule, decisions_agree, departs_from }
import ./messages { Decision, Evidence, Message, Vote }
import ./node { Event, Node, is_complete }
import ./voters { Height, Round, Voter, Voters }

data Host {
  node: Node<Int>? = none,
  disk: List<Message<Int>> = [],
  // The messages that it has accepted or sent, in all of its lives.
  seen: List<Message<Int>> = [],
  // Its decisions, as they came, since it was last started anywhere but where it had left off.
  record: List<Decision<Int>> = [],
  first_height: Height = 0,
  // It signs nothing while its node is below this height.
  signs_from: Height = 0,
}

pub type Network {
  schedule: Schedule,
  faulty: List<Voter>,
  hosts: List<Host>,
  signed: List<Message<Int>>,
  // Every decision that an honest voter has made.
  decisions: List<Decision<Int>>,
  // All the evidence that an honest voter has reported.
  evidence: List<Evidence<Int>>,
  // Every rival decision that an honest voter has reported.
  rivals: List<Decision<Int>>,
  // Every vote that an honest voter has been told that it doesn't remember.
  unremembered: List<Vote<Int>>,
}
  claim every voter, host in @hosts { @faulty.has(voter) or host.is_sound(@history(), voter) }
  claim every voter, host in @hosts {
    @faulty.has(voter) or host.goes_by_what_it_saw(@history(), voter)
  }
  claim every host in @hosts { host.is_in_sequence() }
  claim every host in @hosts { host.has_told_its_node() }
  claim every decision in @decisions { @history().supports(decision) }
  claim every each in @evidence { @history().shows(each) }
  claim every host in @hosts {
    if host.node is some(running) { running.recalls_only(@decisions) }
  }
  claim every rival in @rivals {
    @history().supports(rival) and contradicts(rival, @decisions)
  }
  // No honest voter is ever told so, however much of the weight is faulty.
  claim @unremembered.is_empty()

spec fn Network.history(self) -> History<Int> { History { messages: @signed, schedule: @schedule } }

spec fn Host.is_sound(self, history: History<Int>, me: Voter) -> Bool {
  history.is_honest(me)
    and history.proposes_once(me)
    and is_complete(@disk, history, me, 0)
    and if @node is some(running) { running.me() == me and running.fits(history) }
}

spec fn Host.view(self, schedule: Schedule) -> History<Int> {
  History { messages: @seen, schedule }
}

// It would be just as sound if nothing had been signed but what it has seen. So each quorum that
// it has acted on is one that it had seen by then.
spec fn Host.goes_by_what_it_saw(self, history: History<Int>, me: Voter) -> Bool {
  @is_sound(@view(history.schedule), me)
    and every message in history.messages { message.sender() != me or @seen.has(message) }
}

// It has one decision for each height, in order and with no gap, and its node is at the next.
spec fn Host.is_in_sequence(self) -> Bool {
  (every at, decision in @record { decision.height == @first_height + at })
    and if @node is some(running) { running.height() == @first_height + @record.size }
}

spec fn Host.has_told_its_node(self) -> Bool {
  every height: Height {
    if @node is some(running) { running.signs_at(height) == (height >= @signs_from) }
  }
}

spec fn contradicts(rival: Decision<Int>, decisions: [Decision<Int>]) -> Bool {
  any decision in decisions {
    decision.height == rival.height and decision.value != rival.value
  }
}

// Each of that height's voters has a host, and the faulty ones have under a third of its weight.
spec fn Network.is_mostly_honest(self, height: Height) -> Bool {
  voters = @schedule.at(height)
  voters.weights.size <= @hosts.size
    and 3 * voters.weight_where(voter => @faulty.has(voter)) < voters.weights.sum()
}

// With under a third of a height's weight faulty, honest voters never decide it differently.
pub proof fn Network.never_splits(self, a: Decision<Int>, b: Decision<Int>) {
  require @is_mostly_honest(a.height)
  require @decisions.has(a), @decisions.has(b), a.height == b.height
  claim a.value == b.value

  decisions_agree(@history(), @faulty, a, b)
}

// With under a third of a height's weight faulty, no node ever reports a rival decision for it.
pub proof fn Network.never_reports_a_rival(self, height: Height) {
  require @is_mostly_honest(height)
  claim every rival in @rivals { rival.height != height }

  if @rivals.first_where(each => each.height == height) is some(rival) {
    prove every decision in @decisions {
      if decision.height == rival.height { decision.value == rival.value }
    } by {
      decisions_agree(@history(), @faulty, decision, rival)
    }
  }
}

// A locked voter backs another value only after seeing a newer quorum for it. This holds as soon as
// the vote has been sent, so the quorum can't have reached the voter later.
pub proof fn Network.unlocks_only_on_sight(self, me: Voter, lock: Vote<Int>, vote: Vote<Int>) {
  require me < @hosts.size, not @faulty.has(me)
  require @history().has(lock), @history().has(vote), lock.voter == me, departs_from(vote, lock)
  claim any round: Round {
    lock.round < round < vote.round
      and @hosts[me].view(@schedule).has_quorum(vote.height, round, :preliminary, vote.value)
  }
}

// No honest voter is ever accused, however much of the weight is faulty.
pub proof fn Network.never_blames_the_honest(self, evidence: Evidence<Int>, honest: Voter) {
  require @evidence.has(evidence), honest < @hosts.size, not @faulty.has(honest)
  claim match evidence {
    :double_vote(a, b) => a.voter != honest and b.voter != honest
    :double_proposal(a, b) => a.voter != honest and b.voter != honest
  }
}

// The lists only grow, so the last has a position for every voter.
pub fn Network.new(take schedule: Schedule, faulty: [Voter]) -> Network {
  hosts = List.filled(schedule.later.weights.size, Host {})
  Network {
    schedule,
    faulty,
    hosts,
    signed: [],
    decisions: [],
    evidence: [],
    rivals: [],
    unremembered: [],
  }
}

// Boots a node, or crashes and reboots it. It may start at any height, and is given only what it
// saved from there on. A crash before an output is saved is a restart without that event.
pub fn Network.restart(edit self, me: Voter, height: Height) {
  if me >= @hosts.size or @faulty.has(me) { return }

  saved = @hosts[me].disk.filter(message => message.height() >= height)
  prove @hosts[me].is_sound(@history(), me)
  prove is_complete(saved, @history(), me, height)
  prove @hosts[me].goes_by_what_it_saw(@history(), me)
  prove is_complete(saved, @hosts[me].view(@schedule), me, height)
  voters = @schedule.at(height)
  var rebooted = (if voters.has(me) {
    Node.new(voters, me, height, saved)
  } else {
    Node.newcomer(voters, me, height, saved)
  }) catch _ {
    return
  }

  edit host = @hosts[me]
  if height - host.record.size != host.first_height {
    host.record = []
    host.first_height = height
  }

  rebooted.sign_from(host.signs_from)
  host.node = rebooted
}

pub fn Network.sign_from(edit self, me: Voter, height: Height) {
  if me >= @hosts.size or @faulty.has(me) { return }

  edit host = @hosts[me]
  host.signs_from = height
  if edit host.node is some(running) { running.sign_from(height) }
}

pub fn Network.sign_for_faulty(edit self, message: Message<Int>) {
  if not @faulty.has(message.sender()) { return }

  spec before = @history()
  spec later = before.then([message])
  prove every voter, host in @hosts { @faulty.has(voter) or host.is_sound(later, voter) } by {
    if not @faulty.has(voter) { host.stays_sound(before, later, voter) }
  }

  @signed.push(message)
}

pub fn Network.deliver(edit self, me: Voter, event: Event<Int>, valid_values: [Int]) {
  if me >= @hosts.size or @faulty.has(me) or is_forged(event, @signed) { return }

  spec before = @history()
  prove @hosts[me].is_sound(before, me) and event.is_authentic(before)
  received = messages_in(event)
  spec view = @hosts[me].view(@schedule).then(received)
  prove @hosts[me].goes_by_what_it_saw(before, me)
  proof @hosts[me].stays_sound(@hosts[me].view(@schedule), view, me)
  prove event.is_authentic(view)

  var running = copy @hosts[me].node else return
  if not is_on_schedule(event, running, @schedule) { return }
  is_signing = running.height() >= @hosts[me].signs_from
  output = running.handle(event, value => valid_values.has(value)) catch _ { return }

  spec later = before.then(output.send)
  spec later_view = view.then(output.send)
  prove running.is_faithful(before, output)
  prove running.is_faithful(view, output)
  prove every voter, host in @hosts {
    voter == me or @faulty.has(voter) or host.is_sound(later, voter)
  } by {
    if voter != me and not @faulty.has(voter) { host.stays_sound(before, later, voter) }
  }

  var host = Host { ..@hosts[me], node: running, disk: @hosts[me].disk + output.save }
  host.seen = host.seen + received + output.send
  prove identical(host.view(@schedule), later_view)
  prove is_complete(host.disk, host.view(@schedule), me, 0)
  prove host.goes_by_what_it_saw(later, me)
  if output.decision is some(decision) { host.record.push(decision) }
  prove host.is_in_sequence()
  prove is_complete(host.disk, later, me, 0)
  prove host.is_sound(later, me)
  @hosts[me] = host
  if is_signing { @signed.extend(output.send) }
  @evidence.extend(output.evidence)
  if output.decision is some(decision) { @decisions.push(decision) }
  if output.rival_decision is some(rival) { @rivals.push(rival) }
  if output.unremembered_vote is some(vote) { @unremembered.push(vote) }
}

fn messages_in(event: Event<Int>) -> List<Message<Int>> {
  match event {
    :message(message) => [message]
    :decision(decision) => decision.votes.map(vote => Message.vote(vote))
    :start | :start_with(_) | :timeout(_) | :value(_, _) => []
  }
}

fn is_forged(event: Event<Int>, signed: [Message<Int>]) -> Bool {
  claim every history: History<Int> {
    if history.messages == signed { result == not event.is_authentic(history) }
  }

  match event {
    :message(message) => not signed.has(message)
    :decision(decision) => decision.votes.any(vote => not signed.has(:vote(vote)))
    :start | :start_with(_) | :timeout(_) | :value(_, _) => false
  }
}

fn is_on_schedule(event: Event<Int>, running: Node<Int>, schedule: Schedule) -> Bool {
  claim result == running.is_on_schedule(event, schedule)

  due = schedule.at(running.height()).weights
  match event {
    :start => running.voters().weights == due
    :start_with(weights) => weights == due
    :message(_) | :decision(_) | :timeout(_) | :value(_, _) => true
  }
}

proof fn Host.stays_sound(self, history: History<Int>, later: History<Int>, me: Voter) {
  require @is_sound(history, me), history.grows_without(me, later)
  require history.grows_without_proposing(me, later)
  claim @is_sound(later, me)

  history.stays_honest(later, me)
}
