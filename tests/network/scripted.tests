// Steers a network, event by event, into states that a random storm is unlikely to reach.

import rounds { Message, Proposal, Stage, Timer, Turn, Vote, Voter, Voters }
import ./rules { expect_recovery }
import ./simulator { Network }

test "a liar can't fill a host's memory with signatures" {
  var network = Network([1, 1, 1, 1], [3], 0, sends_full_lists: true)
  for value in 0..1000 {
    lie = Message<Int>.vote(Vote { voter: 3, height: 0, round: 0, step: :final, value })
    network.cast.add(lie)
    network.deliver(0, :message(lie))
  }

  expect network.hosts[0].signatures.size == 2
}

// Four equal voters in the calm, whose liar says only what the test has it say.
fn calm_network(faulty: [Voter]) -> Network {
  var network = Network([1, 1, 1, 1], faulty, 0, sends_full_lists: each(true, false))
  network.is_stormy = false
  network.liars_speak = false
  for me in network.hosts.keys() { network.deliver(me, :start) }
  network
}

fn Network.time_out(edit self, me: Voter, stage: Stage) {
  (height, round) = (@hosts[me].node.height(), @hosts[me].node.round())
  @deliver(me, :timeout(Timer { height, round, stage, delay: 0s }))
}

// Every host gets all that the others have cast at their heights.
fn Network.exchange(edit self) {
  for from in @hosts.keys() {
    for message in @hosts[from].saved.filter(saved => saved.sender() == from) {
      for to in @hosts.keys() { @deliver(to, :message(message)) }
    }
  }
}

// Two honest voters have backed the value. Voter 3 completes the quorum, but only for one of them.
fn Network.end_round_with_one_lock(edit self, locker: Voter, round: Int, value: Int) {
  lie = Message<Int>.vote(Vote { voter: 3, height: 0, round, step: :preliminary, value })
  @cast.add(lie)
  @deliver(locker, :message(lie))
  for stage in Stage.all {
    for me in @hosts.keys() { @time_out(me, stage) }
    @exchange()
  }
}

test "voters with different locks go on deciding, though only one saw the newer quorum" {
  var network = calm_network([3])
  network.deliver(0, :value(Turn { height: 0, round: 0 }, 5))
  network.time_out(2, :proposal)
  network.exchange()
  network.end_round_with_one_lock(0, round: 0, value: 5)

  for me in [1, 2] {
    network.deliver(me, :message(:proposal(Proposal { voter: 3, height: 0, round: 1, value: 6 })))
  }

  network.end_round_with_one_lock(1, round: 1, value: 6)
  expect network.hosts[0].node.lock()?.value == 5 and network.hosts[1].node.lock()?.value == 6
  if each(false, true) {
    for me in 0..3 { network.restart(me) }
  }

  expect_recovery(edit network, deadline: 1000)
}

// Voter 1 is cut off while the others decide height 0.
fn Network.decide_without_voter_1(edit self) {
  @stop(1)
  while @hosts.any((_, host) => host.decisions.is_empty()) { @step() }
  @join(1)
  @deliver(1, :start)
}

test "a voter that's behind is noticed by restarted voters, though it has heard them move on" {
  var network = calm_network([])
  network.decide_without_voter_1()
  for me in [0, 2, 3] {
    network.deliver(me, :start)
    network.time_out(me, :proposal)
  }

  network.exchange()
  network.time_out(1, :proposal)
  network.stop(3)
  for me in [0, 2] {
    network.restart(me)
    expect network.hosts[1].node.height_of(me) == 1 and network.hosts[me].node.height_of(1) is none
  }

  expect_recovery(edit network, deadline: 1000)
}

test "a voter that's behind is noticed, though it has no room to hear that the others moved on" {
  var network = calm_network([])
  network.lists.push(Voters([1, 1, 0, 0]))
  network.stop(1)
  for _ in 0..3 {
    for stage in Stage.all {
      for me in [0, 2, 3] { network.time_out(me, stage) }
      network.exchange()
    }
  }

  failed_rounds = copy network.hosts[0].saved
  network.decide_without_voter_1()
  for message in failed_rounds { network.deliver(1, :message(message)) }
  network.time_out(1, :proposal)
  for leaver in [2, 3] { network.stop(leaver) }
  network.restart(0)
  expect_recovery(edit network, deadline: 1000)
}
