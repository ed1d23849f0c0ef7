fn Safety.hear_quorum(edit self, round: Round, value: V) {
  for voter in 1..4 {
    _ = @hear(Vote { voter, height: @height, round, step: :preliminary, value: some(value) })
  }
}

// It locked onto 5 in round 2, and is now in round 4.
fn locked_voter() -> Safety<Int> {
  var safety = Safety<Int>.new(Voters([1, 1, 1, 1]), 0, 1)
  safety.enter_round(2)
  _ = safety.cast_preliminary(5, none)
  safety.hear_quorum(2, 5)
  _ = safety.cast_final(5)
  safety.enter_round(4)
  safety
}

test "a lock carries across rounds, and a vote for nothing leaves it" {
  var safety = locked_voter()
  expect safety.may_back(5, none) and not safety.may_back(6, none)

  _ = safety.cast_preliminary(none, none)
  _ = safety.cast_final(none)
  expect safety.lock == Backed { round: 2, value: 5 }
}

test "only a quorum that's newer than the lock, and has been seen, frees it" {
  var safety = locked_voter()
  round = each(0..6)
  expect not safety.may_back(6, round)

  safety.hear_quorum(round, 6)
  expect safety.may_back(6, round) == (round == 3)
  expect not safety.may_back(7, round)
}

test "a lock ends with its height" {
  var safety = locked_voter()
  safety.enter_next_height()
  expect safety.height == 2 and safety.round == 0 and safety.may_back(6, none)
}
