// Runs whole networks through random storms, and then through calm weather. To weather a storm, or
// to recover, is to keep every rule and go on deciding.

import random
import rounds { Voter, Voters }
import ./rules { check_rules, expect_recovery, is_split }
import ./simulator { Network }

// In the calm the liars fall silent, so the honest voters have to manage without their weight.
fn weather_the_storm(weights: [Int], faulty: [Voter], seed: Int) {
  var network = Network(weights, faulty, seed, sends_full_lists: each(true, false))
  for _ in 0..150 { network.step() }

  network.liars_speak = false
  expect_recovery(edit network, deadline: 1000)
}

test "four equal voters with one liar keep every rule, and go on deciding" (seed: Int) {
  set_time_limit(120s)
  weather_the_storm([1, 1, 1, 1], [seed.floor_mod(4)], seed)
}

test "unequal voters weather a storm, with liars just under a third" (seed: Int) {
  set_time_limit(120s)
  weather_the_storm([30, 20, 25, 13, 12, 0], [1, 3], seed)
}

test "an honest voter that's a quorum by itself weathers a storm" (seed: Int) {
  set_time_limit(120s)
  weather_the_storm([7, 2, 1], [1], seed)
}

test "voters of any weights recover on a slow network whose liars never stop" (seed: Int) {
  set_time_limit(120s)
  var rng = random.new(seed)
  weights = List.filled_by(2 + rng.below(6), _ => rng.below(7)) + [1]
  var faulty = List<Voter>()
  for voter, weight in weights {
    if 3 * (weight + faulty.sum(liar => weights[liar])) < weights.sum() { faulty.push(voter) }
  }

  var network = Network(weights, faulty, seed, sends_full_lists: each(true, false))
  for _ in 0..rng.below(150) { network.step() }

  network.calm_delay = 1 + rng.below(8)
  expect_recovery(edit network, deadline: 4000)
}

// Some voters have no weight, and the liars have as much as they may, or else none.
fn random_weights(edit rng: random.Rng, size: Int, faulty: [Voter]) -> List<Int> {
  var weights =
    List.filled_by(size, voter => if faulty.has(voter) { 0 } else { rng.below(3) * rng.below(7) })
  weights[size - 1] += 1
  liar = rng.choice(faulty) else panic("no liars")
  if liar < size { weights[liar] = (weights.sum() - 1) / 2 }
  weights
}

test "voters weather a storm while newcomers join and the weights keep changing" (seed: Int) {
  set_time_limit(120s)
  var rng = random.new(seed)
  faulty: List<Voter> = [1, 3]
  var network =
    Network(random_weights(edit rng, 3, faulty), faulty, seed, sends_full_lists: each(true, false))
  for size in [3, 5, 5, 6, 7] + List.filled(20, 7) {
    network.lists.push(Voters(random_weights(edit rng, size, faulty)))
  }

  for newcomer in 4..7 {
    network.join(newcomer)
    for _ in 0..rng.below(80) { network.step() }
  }

  network.liars_speak = rng.chance(0.5)
  expect_recovery(edit network, deadline: 2000)
}

fn sign_on_and_off(seed: Int) {
  var network = Network([1, 1, 1, 1], [3], seed, sends_full_lists: each(true, false))
  for _ in 0..150 {
    me = network.rng.below(3)
    height = network.hosts[me].node.height() + if network.rng.chance(0.25) { 1 } else { 0 }
    network.hosts[me].node.sign_from(height)
    network.step()
  }

  for me in 0..3 {
    network.hosts[me].node.sign_from(0)
    network.deliver(me, :start)
  }

  network.liars_speak = false
  expect_recovery(edit network, deadline: 1000)
}

test "voters weather a storm though they pause their signing at any point in a round" (seed: Int) {
  set_time_limit(120s)
  sign_on_and_off(seed)
}

test "three voters recover though they all ignored their first timers, and have nothing to repeat" {
  sign_on_and_off(-148_908)
}

test "the voters go on deciding when every member is replaced at once" (seed: Int) {
  set_time_limit(120s)
  var network = Network([1, 1, 1, 1], [], seed, sends_full_lists: each(true, false))
  network.lists += [Voters([1, 1, 1, 1]), Voters([0, 0, 0, 0, 1, 1, 1, 1])]
  expect_recovery(edit network, deadline: 100)
  expect network.hosts.all((_, host) => host.decisions.size == 2)

  for newcomer in 4..8 { network.join(newcomer) }
  while network.hosts.any((_, host) => host.decisions.size < 5) {
    expect network.now < 500
    network.step()
  }

  check_rules(network)
}

// README.md says that this is long enough.
test "the leavers can stop once they've decided the first height without them" (seed: Int) {
  set_time_limit(120s)
  var network = Network([1, 1], [], seed, sends_full_lists: each(true, false))
  network.lists.push(Voters([0, 0, 1, 1, 1, 1]))
  for newcomer in 2..5 { network.join(newcomer) }

  network.is_stormy = false
  while network.hosts.has(0) or network.hosts.has(1) {
    expect network.now < 2000
    network.step()
    for leaver in 0..2 {
      if network.hosts.get(leaver)?.decisions.size == 2 { network.stop(leaver) }
    }
  }

  // Without voter 2 the others need voter 5, who has the whole record to catch up on.
  network.stop(2)
  network.join(5)
  expect_recovery(edit network, deadline: 3000)
}

// This shows that the storm is harsh enough to matter.
test "liars with half the weight can split the honest voters" {
  sends_full_lists = each(true, false)
  var splits = 0
  for seed in 0..40 {
    var network = Network([1, 1, 1, 1], [0, 3], seed, sends_full_lists)
    while network.now < 150 and not is_split(network) { network.step() }
    if is_split(network) { splits += 1 }
  }

  expect splits > 0
}

test "after a split, each side's decision is a rival to the other, unless that has restarted" {
  sends_full_lists = each(true, false)
  var told = 0
  for seed in 0..40 {
    var network = Network([1, 1, 1, 1], [0, 3], seed, sends_full_lists)
    while network.now < 150 and not is_split(network) { network.step() }
    for (me, peer) in [(1, 2), (2, 1)] {
      own = copy network.hosts[me].decisions.last() else continue
      other = copy network.hosts[peer].decisions.get(own.height) else continue
      network.rivals.clear()
      network.deliver(me, :decision(other))
      is_known = own.height >= network.hosts[me].restarted_at
      expect network.rivals == if is_known and other.value != own.value { [other] } else { [] }
      told += network.rivals.size
    }
  }

  expect told > 0
}
