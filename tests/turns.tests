// Who gets round 0 while the weights change from one height to the next.

import rounds { Height, Voter, Voters }

fn first_proposer(weights: [Int], height: Height) -> Voter { Voters(weights).proposer(height, 0) }

test "four voters who are rewarded in turn each get a quarter of the turns" {
  (first_weight, reward) = each((25, 1), (25_000_000, 1_000_000), (1000, 10))
  first_height = each(0, 150)
  var weights = List.filled(4, first_weight), turns = List.filled(4, 0)
  for height in 0..20_000 {
    turns[first_proposer(weights, first_height + height)] += 1
    weights[height % 4] += reward
  }

  for count in turns { expect 4700 <= count <= 5300 }
}

test "a voter can't seize the turns by nudging its own weight" {
  choices = List.filled_by(10, nudge => Voters([1000 + nudge, 1000, 1000, 1000]))
  var turns = 0
  for height in 0..20_000 {
    if choices.any(voters => voters.proposer(height, 0) == 0) { turns += 1 }
  }

  expect turns <= 5300
}
