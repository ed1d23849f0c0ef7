import ./hosts { Disk, World }

test "a member that was away while the others were replaced catches up" {
  var world = World([[1, 1, 1, 1], [1, 0, 0, 0, 1, 1, 1]])
  for voter in 1..7 { world.boot(voter) }
  world.run_for(60s)
  for leaver in 1..4 { world.stop(leaver) }

  world.boot(0)
  world.expect_within(1m, now => now.has_caught_up(0))
  world.stop(6)
  world.expect_to_go_on_deciding()
}

fn four_equal_voters() -> World {
  var world = World([[1, 1, 1, 1]])
  for voter in 0..4 { world.boot(voter) }
  world
}

test "a voter that's put back to an older disk, or an empty one, catches up and signs again" {
  (backed_up_at, lost_at) = each((66, 133), (0, 300))
  var world = four_equal_voters()
  world.expect_within(1m, now => now.height_of(3) == backed_up_at)
  backup = copy world.hosts[3].disk
  world.expect_within(1m, now => now.height() == lost_at)

  world.stop(3)
  world.boot(3, Disk { ..backup, signs_from: Int.max_value() })
  is_asked_at_once = each(true, false)
  if is_asked_at_once { world.sign_again(3) }
  world.expect_within(1m, now => now.has_caught_up(3))
  if not is_asked_at_once { world.sign_again(3) }

  world.expect_within(1m, now => now.hosts[3].node.is_signing())
  world.stop(0)
  world.expect_to_go_on_deciding()
  expect world.evidence.is_empty()
}

test "a host that's far behind catches up and keeps up, though it has stopped signing" {
  set_time_limit(120s)
  var world = four_equal_voters()
  world.expect_within(10m, now => now.height() == 3000)
  world.stop(1)
  world.run_for(1s)
  for voter in [0, 2, 3] { world.restart(voter) }

  world.boot(1)
  world.expect_within(10s, now => not now.hosts[1].node.is_signing())
  signatures = world.signed.count(message => message.sender() == 1)
  world.expect_within(50s, now => now.has_caught_up(1))
  for _ in 0..300 {
    world.run_for(1s)
    expect world.has_caught_up(1)
  }

  expect world.height() > 3100
  expect world.signed.count(message => message.sender() == 1) == signatures
}
