// Who gets round 0 while the weights change from one height to the next.

import random
import rounds { Height, Voter, Voters }

fn first_proposer(weights: [Int], height: Height) -> Voter { Voters(weights).proposer(height, 0) }

test "four voters who are rewarded in turn each get a quarter of the turns" {
  (first_weight, reward) = each((25, 1), (25_000_000, 1_000_000), (1000, 10))
  first_height = each(0, 150)
  var weights = List.filled(4, first_weight), turns = List.filled(4, 0)
  for height in 0..20_000 {
    turns[first_proposer(weights, first_height + height)] += 1
    weights[height % 4] += reward
  }

  for count in turns { expect 4700 <= count <= 5300 }
}

test "a voter can't seize the turns by nudging its own weight" {
  choices = List.filled_by(10, nudge => Voters([1000 + nudge, 1000, 1000, 1000]))
  var turns = 0
  for height in 0..20_000 {
    if choices.any(voters => voters.proposer(height, 0) == 0) { turns += 1 }
  }

  expect turns <= 5300
}

// They're equal, nearly equal or far apart, and some may be 0.
fn random_weights(edit rng: random.Rng) -> List<Int> {
  (unit, spread) = (10.pow(rng.below(12)), [1, 5, 1000, 100_000][rng.below(4)])
  var weights = List.filled_by(2 + rng.below(11), _ => unit * (1000 + rng.below(spread)))
  for _ in 0..rng.below(3) { weights.insert(rng.below(weights.size), 0) }
  weights
}

// Each weight may grow by up to a hundredth.
fn nudged(edit rng: random.Rng, weights: [Int]) -> List<Int> {
  weights.map(weight => weight + rng.below(2) * rng.below(weight / 100 + 1))
}

// The lists are those of successive heights.
fn expect_fair_shares(lists: [Voters], first_height: Height) {
  var excess = List.filled(lists[0].weights.size, 0.0)
  for later, voters in lists {
    excess[voters.proposer(first_height + later, 0)] += 1.0
    for voter, weight in voters.weights { excess[voter] -= F64(weight) / F64(voters.total) }
  }

  for turns in excess { expect turns.abs() <= 0.015 * F64(lists.size) }
}

test "the turns follow any weights that drift steadily" (seed: Int, first_height: u32) {
  var rng = random.new(seed), lists = List<Voters>()
  var weights = random_weights(edit rng)
  (change, is_in_rotation) = (rng.between(-1, 10), rng.chance(0.7))
  for height in 0..1500 {
    lists.push(Voters(weights))
    voter = if is_in_rotation { height % weights.size } else { rng.below(weights.size) }
    if weights[voter] > 0 { weights[voter] += change }
  }

  expect_fair_shares(lists, first_height)
}

test "the turns follow weights that an enemy nudges" (seed: Int, first_height: u32) {
  var rng = random.new(seed)
  weights = random_weights(edit rng)
  choices = [Voters(weights)] + List.filled_by(9, _ => Voters(nudged(edit rng, weights)))
  (target, is_favored) = (rng.below(weights.size), rng.chance(0.5))
  lists = List.filled_by(1500, later => {
    height = Int(first_height) + later
    best = choices.find_where(voters => (voters.proposer(height, 0) == target) == is_favored)
    copy choices[best else 0]
  })

  expect_fair_shares(lists, first_height)
}
