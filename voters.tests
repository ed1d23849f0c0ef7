test "weights that can't reach a quorum are refused" {
  expect Voters([]) fails :no_weight
  expect Voters([0, 0]) fails :no_weight
  expect Voters([3, -1]) fails :negative(1)
  expect Voters([Int.max_value(), 1]) fails :total_too_large
}

test "exactly two thirds isn't a quorum, and exactly a third isn't over a third" {
  voters = Voters([3, 3, 3])
  expect not voters.is_quorum(6) and voters.is_quorum(7)
  expect not voters.is_over_a_third(3) and voters.is_over_a_third(4)
}

test "the largest weights, heights and rounds don't overflow" {
  most = Int.max_value()
  voters = Voters([most - 1, 1])
  expect voters.is_quorum(most) and not voters.is_quorum(most / 3 * 2)
  expect voters.proposer(most, most) == 0
}

test "equal weights take strict turns" {
  count = each(1..12)
  voters = Voters(List.filled(count, each(1, 1000)))
  cycle = List.filled_by(count, round => voters.proposer(5, round))
  expect Set.of(cycle).size == count
  expect List.filled_by(count, round => voters.proposer(5, count + round)) == cycle
}

test "each voter proposes in proportion to its weight" (small: List<u8>, start: u32) {
  weights = small.map(weight => Int(weight)) + [1]
  voters = Voters(weights)

  var by_round = List.filled(weights.size, 0), by_height = List.filled(weights.size, 0)
  for turn in 0..voters.total {
    by_round[voters.proposer(Int(start), turn)] += 1
    by_height[voters.proposer(Int(start) + turn, 0)] += 1
  }

  expect by_round == by_height
  for voter, weight in weights { expect (by_round[voter] - weight).abs() <= 10 }
}

test "the shares are still within a few turns of exact after many rounds" {
  voters = Voters([4, 3, 2, 1])
  var turns = List.filled(4, 0)
  for round in 0..20_000 { turns[voters.proposer(0, round)] += 1 }
  for voter, due in [8000, 6000, 4000, 2000] { expect (turns[voter] - due).abs() <= 10 }
}

test "of three voters, one with under a third never proposes three rounds running" (
  a: u32,
  b: u32,
  start: u32,
) {
  faulty = Int(a) + 1
  voters = Voters([Int(b), faulty, 2 * faulty + 1])
  for round in 0..200 {
    expect [0, 1, 2].any(later => voters.proposer(Int(start), round + later) != 1)
  }
}

fn first_proposers(weights: [Int], height: Height) -> List<Voter> {
  voters = Voters(weights)
  List.filled_by(12, round => voters.proposer(height, round))
}

// Nodes that disagree on the order reject each other's proposals, so these must never change. The
// last depends on every digit of lap_step.
test "the proposers come in the order that running networks rely on" {
  expect first_proposers([1, 1, 1, 1], 0) == [0, 3, 2, 1, 0, 3, 2, 1, 0, 3, 2, 1]
  expect first_proposers([7, 7, 0, 7, 7], 0) == [0, 4, 3, 1, 0, 4, 3, 1, 0, 4, 3, 1]
  expect first_proposers([1, 1, 1, 1, 1, 1], 0) == [0, 5, 4, 3, 2, 1, 0, 5, 4, 3, 2, 1]
  expect first_proposers([40, 30, 0, 20, 10], 0) == [0, 0, 0, 1, 0, 4, 3, 1, 0, 0, 3, 1]
  expect first_proposers(List.filled(1000, 1), 0)
    == [0, 619, 238, 857, 476, 95, 714, 333, 952, 571, 190, 809]

  unit = 1_000_000_000_000_000_000
  expect first_proposers([3 * unit, 2 * unit + 1, 4 * unit], 1_234_567_890_123_456_789)
    == [0, 2, 2, 0, 1, 2, 0, 1, 2, 0, 1, 2]
}
