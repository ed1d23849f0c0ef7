import random
import ./hosts { Disk, World, repeat_interval }

test "a member that was away while the others were replaced catches up" {
  var world = World([[1, 1, 1, 1], [1, 0, 0, 0, 1, 1, 1]])
  for voter in 1..7 { world.boot(voter) }
  world.run_for(60s)
  for leaver in 1..4 { world.stop(leaver) }

  world.boot(0)
  world.expect_within(1m, now => now.has_caught_up(0))
  world.stop(6)
  world.expect_to_go_on_deciding()
}

fn four_equal_voters() -> World {
  var world = World([[1, 1, 1, 1]])
  for voter in 0..4 { world.boot(voter) }
  world
}

test "a voter that's put back to an older disk, or an empty one, catches up and signs again" {
  (backed_up_at, lost_at) = each((66, 133), (0, 300))
  var world = four_equal_voters()
  world.expect_within(1m, now => now.real_height(3) == backed_up_at)
  backup = copy world.hosts[3].disk
  world.expect_within(1m, now => now.height() == lost_at)

  world.stop(3)
  world.boot(3, Disk { ..backup, signs_from: Int.max_value() })
  is_asked_at_once = each(true, false)
  if is_asked_at_once { world.sign_again(3) }
  world.expect_within(1m, now => now.has_caught_up(3))
  if not is_asked_at_once { world.sign_again(3) }

  world.expect_within(1m, now => now.hosts[3].node.is_signing())
  world.stop(0)
  world.expect_to_go_on_deciding()
  expect world.evidence.is_empty()
}

test "a host that's far behind catches up and keeps up, though it has stopped signing" {
  set_time_limit(120s)
  var world = four_equal_voters()
  world.expect_within(10m, now => now.height() == 3000)
  world.stop(1)
  world.run_for(1s)
  for voter in [0, 2, 3] { world.restart(voter) }

  world.boot(1)
  world.expect_within(10s, now => not now.hosts[1].node.is_signing())
  signatures = world.signed.count(message => message.sender() == 1)
  world.expect_within(50s, now => now.has_caught_up(1))
  for _ in 0..300 {
    world.run_for(1s)
    expect world.has_caught_up(1)
  }

  expect world.height() > 3100
  expect world.signed.count(message => message.sender() == 1) == signatures
}

test "a voter signs again only past its lost height, even if it was ahead of all the others" {
  var world = World([[5, 3, 1, 1]])
  for voter in 0..4 { world.boot(voter) }
  world.expect_within(
    1m,
    now => [0, 2, 3].all(other => now.real_height(other) < now.real_height(1)),
  )

  lost = world.stop(1)
  world.boot(1, Disk { signs_from: Int.max_value() })
  world.sign_again(1)
  expect world.hosts[1].disk.signs_from == lost.record.size + 1
  world.expect_to_go_on_deciding()
}

// Between two repeats, the others send more than it has room to hold.
test "a voter rejoins a very fast network, and doesn't just trail it" {
  var world = World([[0, 1, 1, 1]], delay: 5ms)
  for voter in 1..4 { world.boot(voter) }
  world.run_for(1s + each(2ms, 7ms, 12ms))

  world.boot(0)
  world.expect_within(10s, now => now.has_caught_up(0))
  for _ in 0..10 {
    world.run_for(300ms)
    expect world.has_caught_up(0)
  }
}

// The least that README.md allows. A height takes three delays, and a round trip takes two.
fn least_limit(delay: Duration) -> Size {
  (2 * repeat_interval + 2 * delay).ms() / (3 * delay).ms() + 1
}

// Voter 0 stays throughout. The other members are always the last three, and may be replaced.
fn random_lists(edit rng: random.Rng, heights: Int) -> List<List<Int>> {
  var lists: List<List<Int>> = [[[1, 100][rng.below(2)], 100, 100, 100]]
  replacements = List.filled_by(rng.below(3), _ => rng.below(heights))
  for height in 0..heights {
    last = lists[height]
    replaced = [last[0]] + List.filled(last.size - 1, 0) + [100, 100, 100]
    lists.push(if replacements.has(height) { replaced } else { last })
  }

  lists
}

type Mishap = absence | restored_backup | unnoticed_loss

test "a voter catches up however it fell behind, signing or not, at the least limit" (seed: Int) {
  set_time_limit(120s)
  var rng = random.new(seed)
  delay = [10ms, 50ms, 50ms, 300ms, 700ms][rng.below(5)]
  (limit, mishap) = (least_limit(delay), Mishap.all[rng.below(3)])
  lists = random_lists(edit rng, limit)
  size = lists[limit].size
  var world = World(lists, limit, delay)
  for voter in 0..size {
    world.boot(voter)
    world.run_for(Duration.from_ms(rng.below(500)))
  }

  backup = if rng.chance(0.5) { copy world.hosts[0].disk } else { Disk {} }
  world.run_for(Duration.from_ms(rng.below(10_000)))
  var disk = world.stop(0)
  if mishap != :absence { disk = backup }
  if mishap == :restored_backup or rng.chance(0.2) { disk.signs_from = Int.max_value() }

  back_at = world.height() + limit + 5 + rng.below(limit)
  world.expect_within(10m, now => now.height() >= back_at)
  for voter in 1..size {
    if voter < size - 3 { world.stop(voter) } else if rng.chance(0.5) { world.restart(voter) }
  }

  world.boot(0, disk)
  world.expect_within(1m, now => now.has_caught_up(0))
  world.expect_to_go_on_deciding()
  if not world.hosts[0].node.is_signing() { world.sign_again(0) }
  world.expect_within(1m, now => now.hosts[0].node.is_signing())

  // It has to keep up between the sendings too.
  for _ in 0..10 {
    world.run_for(300ms)
    expect world.has_caught_up(0)
  }

  world.stop(size - 1)
  world.expect_to_go_on_deciding()
  expect mishap == :unnoticed_loss or world.evidence.is_empty()
}
