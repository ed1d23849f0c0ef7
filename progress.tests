fn place(round: Round, stage: Stage = :preliminary) -> Place { Place { height: 1, round, stage } }

test "a voter that has moved on counts for the steps before, but not for an earlier height" {
  voters = Voters([1, 1, 1, 1])
  var progress = Progress()
  progress.note(voters, 0, place(0, :final))
  progress.note(voters, 1, place(3, :proposal))
  progress.note(voters, 2, place(0))
  progress.note(voters, 3, Place { ..place(0, :final), height: 2 })
  expect progress.has_quorum_reached(voters, place(0))
  expect not progress.has_quorum_reached(voters, place(0, :final))
}

test "a late message doesn't move its voter back" {
  voters = Voters([1])
  var progress = Progress()
  for round in [1, 4, 2] { progress.note(voters, 0, place(round)) }
  expect progress.weight_at == Map.of_pairs([(place(4), 1)])
}

test "the round to join is the latest that over a third has reached" {
  voters = Voters([1, 1, 1, 3])
  var progress = Progress()
  progress.note(voters, 0, place(Int.max_value()))
  progress.note(voters, 1, place(4))
  expect progress.round_to_join(voters, 1, 0) is none

  progress.note(voters, 2, place(6))
  expect progress.round_to_join(voters, 1, 0) == 4
  expect progress.round_to_join(voters, 1, 4) is none
    and progress.round_to_join(voters, 0, 0) is none
}
