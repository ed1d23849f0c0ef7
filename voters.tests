test "weights that can't reach a quorum are refused" {
  expect Voters([]) fails :no_weight
  expect Voters([0, 0]) fails :no_weight
  expect Voters([3, -1]) fails :negative(1)
  expect Voters([Int.max_value(), 1]) fails :total_too_large
}

test "exactly two thirds isn't a quorum, and exactly a third isn't over a third" {
  voters = Voters([3, 3, 3])
  expect not voters.is_quorum(6) and voters.is_quorum(7)
  expect not voters.is_over_a_third(3) and voters.is_over_a_third(4)
}

test "the largest weights, heights and rounds don't overflow" {
  most = Int.max_value()
  voters = Voters([most - 1, 1])
  expect voters.is_quorum(most) and not voters.is_quorum(most / 3 * 2)
  expect voters.proposer(most, most) == 0
}

test "equal weights take strict turns" {
  count = each(1..12)
  voters = Voters(List.filled(count, each(1, 1000)))
  cycle = List.filled_by(count, round => voters.proposer(5, round))
  expect Set.of(cycle).size == count
  expect List.filled_by(count, round => voters.proposer(5, count + round)) == cycle
}

test "each voter proposes in proportion to its weight" (small: List<u8>, start: u32) {
  weights = small.map(weight => Int(weight)) + [1]
  voters = Voters(weights)

  var by_round = List.filled(weights.size, 0), by_height = List.filled(weights.size, 0)
  for turn in 0..voters.total {
    by_round[voters.proposer(Int(start), turn)] += 1
    by_height[voters.proposer(Int(start) + turn, 0)] += 1
  }

  expect by_round == weights and by_height == weights
}

test "a voter with under a third never proposes three rounds running" (a: u32, b: u32, start: u32) {
  faulty = Int(a) + 1
  voters = Voters([Int(b), faulty, 2 * faulty + 1])
  for round in 0..200 {
    expect [0, 1, 2].any(later => voters.proposer(Int(start), round + later) != 1)
  }
}
