// Who votes, how much each vote weighs, and whose turn it is to propose.

// A voter is known by its position in the list of weights.
pub type Voter = Size

// A position in the sequence of values.
pub type Height = Int where it >= 0

// One attempt to agree on a height's value. Each height starts at round 0.
pub type Round = Int where it >= 0

pub type BadWeights = negative(Voter) | no_weight | total_too_large

BadWeights is Shown {
  fn text(self) -> Text {
    match self {
      :negative(voter) => "voter {voter} has a negative weight"
      :no_weight => "no voter has any weight"
      :total_too_large => "the total weight doesn't fit in an Int"
    }
  }
}

pub type Voters { pub readonly weights: List<Int>, pub readonly total: Int, rota: Rota }
  claim every weight in @weights { weight >= 0 }
  claim @total == @weights.sum() and @total > 0
  claim @rota.is_for(@weights)

// At each height, every voter has to be given the same weights in the same order. A voter of weight
// 0 follows along, but never counts or proposes.
pub fn Voters.new(weights: [Int]) -> Voters fails BadWeights {
  claim succeeds == (weights.all(weight => weight >= 0) and 0 < weights.sum() <= Int.max_value())
  claim if succeeds { result.weights == weights }

  if weights.find_where(weight => weight < 0) is some(voter) { fail :negative(voter) }

  var total = 0
  for weight in weights { total = total.checked_add(weight) else fail :total_too_large }
  if total == 0 { fail :no_weight }

  Voters { weights: copy weights, total, rota: Rota.new(weights) }
}

pub fn Voters.has(self, voter: Voter) -> Bool { voter < @weights.size }

// A newcomer has no weight until it's listed.
internal fn Voters.weight_of(self, voter: Voter) -> Int { @weights.get(voter) else 0 }

// Any two quorums share more than a third of the weight, and so an honest voter.
pub fn Voters.is_quorum(self, weight: Int) -> Bool {
  claim result == (3 * weight > 2 * @weights.sum())

  3 * i128(weight) > 2 * i128(@total)
}

// That much weight can't all be faulty.
pub fn Voters.is_over_a_third(self, weight: Int) -> Bool {
  claim result == (3 * weight > @weights.sum())

  3 * i128(weight) > i128(@total)
}

// The weight of the voters that pass a test.
pub spec fn Voters.weight_where(self, passes: fn(Voter) -> Bool) -> Int {
  range_list(0, @weights.size).sum(voter => if passes(voter) { @weights[voter] } else { 0 })
}

// The turn passes on with each height and each round, and comes to each voter in proportion to its
// weight.
pub fn Voters.proposer(self, height: Height, round: Round) -> Voter {
  claim result < @weights.size and @weights[result] > 0

  @rota.voter_at(i128(height) + i128(round))
}

// Some of the voters, with a running total of their weight.
pub type Group { pub readonly members: Set<Voter> = Set(), pub readonly weight: Int = 0 }

pub fn Group.new() -> Group {
  claim result.members.is_empty()
  claim every voters: Voters { result.adds_up(voters) }

  Group {}
}

pub spec fn Group.adds_up(self, voters: Voters) -> Bool {
  @weight == voters.weight_where(voter => @members.has(voter))
}

// A voter that's added again still counts once.
internal fn Group.add(edit self, voters: Voters, voter: Voter) {
  proved require @adds_up(voters)
  claim every other: Voter {
    @members.has(other) == (other == voter or (old @members).has(other))
  }

  claim @adds_up(voters)
  claim @weight >= old @weight

  spec before = @members
  if not @members.add(voter) { return }

  proof one_more_voter(voters, voter, each => before.has(each), each => @members.has(each))
  proof weight_is_bounded(voters, each => @members.has(each))
  @weight += voters.weight_of(voter)
}

pub proof fn one_more_voter(
  voters: Voters,
  voter: Voter,
  others: fn(Voter) -> Bool,
  all: fn(Voter) -> Bool,
) {
  require not others(voter)
  require every each in 0..voters.weights.size { all(each) == (each == voter or others(each)) }
  claim voters.weight_where(all) == voters.weight_where(others) + voters.weight_of(voter)

  if not voters.has(voter) { return }
  sum_differs_at(
    range_list(0, voters.weights.size),
    voter,
    each => if others(each) { voters.weights[each] } else { 0 },
    each => if all(each) { voters.weights[each] } else { 0 },
  )
}

pub proof fn weight_is_bounded(voters: Voters, passes: fn(Voter) -> Bool) {
  claim 0 <= voters.weight_where(passes) <= voters.total
}

pub proof fn more_weight(voters: Voters, few: fn(Voter) -> Bool, many: fn(Voter) -> Bool) {
  require every voter in 0..voters.weights.size {
    if few(voter) { many(voter) }
  }

  claim voters.weight_where(few) <= voters.weight_where(many)
}

// The voters own stretches of a circle, as long as their weights, and each turn moves a fixed
// stride around it. That needs no history, so a voter that skips ahead finds the proposer at once.
type Rota { stretch_ends: List<Int>, length: Int, stride: Int }
  claim @length > 0 and @stride >= 0 and @stretch_ends.last() == @length

// Each voter has a stretch, which is empty if it has no weight.
spec fn Rota.is_for(self, weights: [Int]) -> Bool {
  @stretch_ends.size == weights.size and every voter, weight in weights {
    weight > 0 or @stretch_ends[voter] == if voter == 0 { 0 } else { @stretch_ends[voter - 1] }
  }
}

fn Rota.new(weights: [Int]) -> Rota {
  proved require every weight in weights { weight >= 0 }
  proved require 0 < weights.sum() <= Int.max_value()
  claim result.is_for(weights)

  // Without their common factor, equal weights of any size take strict turns.
  var factor = 0
  for at, weight in weights {
    invariant every done in weights[..at] { done == 0 or 0 < factor <= done }

    factor = factor.gcd(weight)
  }

  var stretch_ends = List<Int>(), length = 0
  for at, weight in weights {
    invariant 0 <= length <= weights[..at].sum() and (length == 0) == (weights[..at].sum() == 0)
    invariant stretch_ends.size == at and (stretch_ends.last() else 0) == length

    length += weight / factor
    stretch_ends.push(length)
  }

  // The golden ratio spreads the turns evenly, so that a heavy voter doesn't get its own in one
  // long run. A stride that shares no factor with the length visits every point once in each cycle.
  var stride = Int(i128(length) * 618_033_988_749_894_848 / 1_000_000_000_000_000_000)
  while stride < length - 1 and stride.gcd(length) != 1 { stride += 1 }  // length - 1 never does.

  Rota { stretch_ends, length, stride }
}

fn Rota.voter_at(self, turn: i128) -> Voter {
  require turn >= 0
  claim result < @stretch_ends.size
  claim @stretch_ends[result] > if result == 0 { 0 } else { @stretch_ends[result - 1] }

  point = Int(turn % i128(@length) * i128(@stride) % i128(@length))
  @stretch_ends.partition_point(end => end <= point)
}
