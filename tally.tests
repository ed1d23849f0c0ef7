fn choice(value: Int?, round: Round = 0) -> Choice<Int> {
  Choice { height: 1, round, step: :preliminary, value }
}

test "a quorum is counted by weight, and a repeated vote adds nothing" {
  var tally = Tally<Int>.new(Voters([4, 2, 2, 1]))
  for voter in [0, 1, 1] { expect tally.add(choice(5).cast_by(voter)) is none }
  expect not tally.has_quorum(choice(5))

  _ = tally.add(choice(5).cast_by(3))
  expect tally.has_quorum(choice(5))
  expect tally.votes_for(choice(5)).map(vote => vote.voter) == [0, 1, 3]
}

test "the newest quorum is that of the latest round, whenever it arrives, and isn't for nothing" {
  var tally = Tally<Int>.new(Voters([1]))
  for each in [choice(5, round: 2), choice(6, round: 1), choice(none, round: 3)] {
    _ = tally.add(each.cast_by(0))
  }

  expect tally.newest_quorum(1, :preliminary) == Backed { round: 2, value: 5 }
  expect tally.newest_quorum(1, :final) is none
}

test "a double vote is reported once, and counts toward both values" {
  var tally = Tally<Int>.new(Voters([1, 1, 1, 1]))
  first = choice(none).cast_by(3)
  second = choice(5).cast_by(3)
  expect tally.add(first) is none
  expect tally.add(second) == :double_vote(first, second)
  expect tally.add(second) is none and tally.add(first) is none
  expect tally.has(first) and tally.has(second)
}

test "a liar can't make the tally grow, but still counts toward a real quorum" {
  var tally = Tally<Int>.new(Voters([1, 1, 1, 1]))
  for value in 100..1000 { _ = tally.add(choice(value).cast_by(3)) }
  expect tally.backers.size == 2

  for voter in [0, 1, 3] { _ = tally.add(choice(5).cast_by(voter)) }
  expect tally.has_quorum(choice(5))
}

test "old heights are forgotten" {
  var tally = Tally<Int>.new(Voters([1]))
  _ = tally.add(choice(5).cast_by(0))
  tally.forget_before(1)
  expect tally.has_quorum(choice(5))

  tally.forget_before(2)
  expect tally.backers.is_empty() and tally.ballots.is_empty() and tally.newest.is_empty()
}
