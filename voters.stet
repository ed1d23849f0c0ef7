// Who votes, how much each vote weighs, and whose turn it is to propose.

// A voter is known by its position in the list of weights.
pub type Voter = Size

// A position in the sequence of values.
pub type Height = Int where it >= 0

// One attempt to agree on a height's value. Each height starts at round 0.
pub type Round = Int where it >= 0

pub type BadWeights = negative(Voter) | no_weight | total_too_large

BadWeights is Shown {
  fn text(self) -> Text {
    match self {
      :negative(voter) => "voter {voter} has a negative weight"
      :no_weight => "no voter has any weight"
      :total_too_large => "the total weight doesn't fit in an Int"
    }
  }
}

pub type Voters { pub readonly weights: List<Int>, pub readonly total: Int, rota: Rota }
  claim every weight in @weights { weight >= 0 }
  claim @total == @weights.sum() and @total > 0
  claim @rota.is_for(@weights)

// At each height, every voter has to be given the same weights in the same order. A voter of weight
// 0 follows along, but never counts or proposes.
pub fn Voters.new(weights: [Int]) -> Voters fails BadWeights {
  claim succeeds == (weights.all(weight => weight >= 0) and 0 < weights.sum() <= Int.max_value())
  claim if succeeds { result.weights == weights }

  if weights.find_where(weight => weight < 0) is some(voter) { fail :negative(voter) }

  var total = 0
  for weight in weights { total = total.checked_add(weight) else fail :total_too_large }
  if total == 0 { fail :no_weight }

  Voters { weights: copy weights, total, rota: Rota.new(weights, total) }
}

pub fn Voters.has(self, voter: Voter) -> Bool { voter < @weights.size }

// A newcomer has no weight until it's listed.
internal fn Voters.weight_of(self, voter: Voter) -> Int { @weights.get(voter) else 0 }

// Any two quorums share more than a third of the weight, and so an honest voter.
pub fn Voters.is_quorum(self, weight: Int) -> Bool {
  claim result == (3 * weight > 2 * @weights.sum())

  3 * i128(weight) > 2 * i128(@total)
}

// That much weight can't all be faulty.
pub fn Voters.is_over_a_third(self, weight: Int) -> Bool {
  claim result == (3 * weight > @weights.sum())

  3 * i128(weight) > i128(@total)
}

// The weight of the voters that pass a test.
pub spec fn Voters.weight_where(self, passes: fn(Voter) -> Bool) -> Int {
  range_list(0, @weights.size).sum(voter => if passes(voter) { @weights[voter] } else { 0 })
}

// The turn passes on with each height and each round, and comes to each voter in proportion to its
// weight, even while the weights drift.
pub fn Voters.proposer(self, height: Height, round: Round) -> Voter {
  claim result < @weights.size and @weights[result] > 0

  @rota.voter_at(i128(height) + i128(round))
}

// Some of the voters, with a running total of their weight.
pub type Group { pub readonly members: Set<Voter> = Set(), pub readonly weight: Int = 0 }

pub fn Group.new() -> Group {
  claim result.members.is_empty()
  claim every voters: Voters { result.adds_up(voters) }

  Group {}
}

pub spec fn Group.adds_up(self, voters: Voters) -> Bool {
  @weight == voters.weight_where(voter => @members.has(voter))
}

// A voter that's added again still counts once.
internal fn Group.add(edit self, voters: Voters, voter: Voter) {
  proved require @adds_up(voters)
  claim every other: Voter {
    @members.has(other) == (other == voter or (old @members).has(other))
  }

  claim @adds_up(voters)
  claim @weight >= old @weight

  spec before = @members
  if not @members.add(voter) { return }

  proof one_more_voter(voters, voter, each => before.has(each), each => @members.has(each))
  proof weight_is_bounded(voters, each => @members.has(each))
  @weight += voters.weight_of(voter)
}

pub proof fn one_more_voter(
  voters: Voters,
  voter: Voter,
  others: fn(Voter) -> Bool,
  all: fn(Voter) -> Bool,
) {
  require not others(voter)
  require every each in 0..voters.weights.size { all(each) == (each == voter or others(each)) }
  claim voters.weight_where(all) == voters.weight_where(others) + voters.weight_of(voter)

  if not voters.has(voter) { return }
  sum_differs_at(
    range_list(0, voters.weights.size),
    voter,
    each => if others(each) { voters.weights[each] } else { 0 },
    each => if all(each) { voters.weights[each] } else { 0 },
  )
}

pub proof fn weight_is_bounded(voters: Voters, passes: fn(Voter) -> Bool) {
  claim 0 <= voters.weight_where(passes) <= voters.total
}

pub proof fn more_weight(voters: Voters, few: fn(Voter) -> Bool, many: fn(Voter) -> Bool) {
  require every voter in 0..voters.weights.size {
    if few(voter) { many(voter) }
  }

  claim voters.weight_where(few) <= voters.weight_where(many)
}

// Each voter with any weight has a seat, and the turns go round the seats in an order that depends
// only on how many there are. A voter of under the average weight spares some of its seat's turns,
// and those go to the voters of over the average. So a small change of weights moves only a few
// turns. None of this needs any history, so a voter that skips ahead finds the proposer at once.
type Rota { seats: List<Seat>, stride: Int, seat_size: Int }
  claim @seats.size > 0 and @stride >= 0 and @seat_size > 0

// A seat's turns are spread over `seat_size` points, and its voter is due `share` points in all.
// The points that are spared make one line, from which the heavy voters take a stretch each.
data Seat { voter: Voter, share: Points, spared_before: Points, taken_before: Points }

type Points = i128 where 0 <= it < 1 << 120

spec fn Rota.is_for(self, weights: [Int]) -> Bool {
  every seat in @seats { seat.voter < weights.size and weights[seat.voter] > 0 }
}

// The fractional part of the golden ratio, out of `golden_scale`. Each turn moves about that far
// round the seats, which spreads out the turns of voters who are next to each other in the list.
// Running networks rely on the order, so don't round it differently.
const golden_fraction = 618_033_988_749_894_848
const golden_scale = 1_000_000_000_000_000_000

fn Rota.new(weights: [Int], total: Int) -> Rota {
  proved require every weight in weights { weight >= 0 }
  proved require total == weights.sum() and total > 0
  claim result.is_for(weights)

  count = weights.count(weight => weight > 0)
  var seats = List<Seat>(), spared = i128(0), taken = i128(0)
  for voter, weight in weights {
    invariant 0 <= spared <= voter * Int.max_value()
    invariant 0 <= taken <= count * weights[..voter].sum()
    invariant seats.size > 0 or weights[..voter].sum() == 0

    if weight == 0 { continue }
    share = i128(count) * i128(weight)
    seats.push(Seat { voter, share, spared_before: spared, taken_before: taken })
    if share < total { spared += total - share } else { taken += share - total }
  }

  // A stride that shares no factor with the count visits every seat once in each lap.
  var stride = Int(i128(count) * golden_fraction / golden_scale)
  while stride < count - 1 and stride.gcd(count) != 1 { stride += 1 }  // count - 1 never does.

  Rota { seats, stride, seat_size: total }
}

// The fractional parts of the golden ratio and of the square root of 2, out of 2^64. Steps of such
// a size spread out evenly, however few are taken.
const lap_step: u64 = 0x9E37_79B9_7F4A_7C15
const seat_step: u64 = 0x6A09_E667_F3BC_C908

fn Rota.voter_at(self, turn: i128) -> Voter {
  require turn >= 0
  claim any seat in @seats { seat.voter == result }

  count = i128(@seats.size)
  (lap, place) = (turn / count, turn % count)
  seat = @seats[Int(place * i128(@stride) % count)]

  // The fraction mustn't depend on the weights, or a small change could move any turn.
  fraction = u64.wrap(lap) *% lap_step +% u64.wrap(place) *% seat_step
  point = (i128(fraction) * i128(@seat_size)) >> 64
  if point < seat.share { return seat.voter }

  // It goes to the last seat whose stretch starts at or before it. The first one's starts at 0.
  spared = seat.spared_before + point - seat.share
  @seats[@seats[1..].partition_point(later => later.taken_before <= spared)].voter
}
