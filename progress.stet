// How far each voter has got, going by the furthest message that it has sent.
//
// A voter that has moved on counts as having been through the steps before. So nobody waits for a
// vote that was skipped, and will never be cast.

part proofs/progress

import ./messages { Message }
import ./voters { Height, Round, Voter, Voters, more_weight, one_more_voter, weight_is_bounded }

// The three parts of a round, in order.
pub type Stage = proposal | preliminary | final

pub data Place { height: Height, round: Round, stage: Stage }

pub fn Place.of<V: Key + Copy + Owned>(message: Message<V>) -> Place {
  stage: Stage = match message {
    :proposal(_) => :proposal
    :vote(vote) => match vote.step {
      :preliminary => :preliminary
      :final => :final
    }
  }

  Place { height: message.height(), round: message.round(), stage }
}

fn Place.is_before(self, other: Place) -> Bool {
  (@height, @round, Int(@stage)) < (other.height, other.round, Int(other.stage))
}

// It's at the other place, or further on in the same height.
spec fn Place.has_reached(self, other: Place) -> Bool {
  @height == other.height
    and (@round > other.round or (@round == other.round and Int(@stage) >= Int(other.stage)))
}

spec fn Place.is_from(self, height: Height, round: Round) -> Bool {
  @height == height and @round >= round
}

// Voters bunch up in a few places, so a question about weight_at takes far less than one step for
// each.
pub type Progress { furthest: Map<Voter, Place>, weight_at: Map<Place, Int> }

pub fn Progress.new() -> Progress {
  claim every voters: Voters { result.adds_up(voters) }

  Progress { furthest: Map(), weight_at: Map() }
}

// Each place has the weight of the voters who are there.
pub spec fn Progress.adds_up(self, voters: Voters) -> Bool {
  every place: Place {
    (@weight_at.get(place) else 0) == voters.weight_where(voter => @furthest.get(voter) == place)
  }
}

// The weight of the voters whose furthest place passes a test.
spec fn Progress.weight_where(self, voters: Voters, passes: fn(Place) -> Bool) -> Int {
  voters.weight_where(voter => @furthest.get(voter) is some(place) and passes(place))
}

// The weight of the voters who are in that round of the height, or a later one.
spec fn Progress.weight_from(self, voters: Voters, height: Height, round: Round) -> Int {
  @weight_where(voters, place => place.is_from(height, round))
}

internal fn Progress.note(edit self, voters: Voters, voter: Voter, place: Place) {
  proved require @adds_up(voters)
  claim @adds_up(voters)

  spec before = self
  weight = voters.weight_of(voter)
  if @furthest.get(voter) is some(previous) {
    if not previous.is_before(place) { return }
    proof weight_is_bounded(voters, each => before.furthest.get(each) == previous)
    @shift_weight(previous, -weight)
  }

  @furthest[voter] = place
  spec moved = self
  prove every other: Place { moved.has_moved_weight(before, voters, voter, other) } by {
    moved.weight_moves(before, voters, voter, other)
  }

  proof weight_is_bounded(voters, each => moved.furthest.get(each) == place)
  @shift_weight(place, weight)
}

// The same voters in the same places, by new weights.
internal fn Progress.reweighed(self, voters: Voters) -> Progress {
  claim result.adds_up(voters)
  claim every voter: Voter { result.furthest.get(voter) == @furthest.get(voter) }

  var recount = Progress()
  for voter, place in @furthest { recount.note(voters, voter, place) }
  recount
}

fn Progress.shift_weight(edit self, place: Place, change: Int) {
  proved require Int.min_value() <= (@weight_at.get(place) else 0) + change <= Int.max_value()
  claim every other: Place {
    (@weight_at.get(other) else 0)
      == ((old @weight_at).get(other) else 0) + if other == place { change } else { 0 }
  }

  weight = (@weight_at.get(place) else 0) + change
  if weight == 0 { @weight_at.swap_remove(place) } else { @weight_at[place] = weight }
}

// Whether a quorum is at this place, or further on in the same height.
internal fn Progress.has_quorum_reached(self, voters: Voters, place: Place) -> Bool {
  proved require @adds_up(voters)
  spec reached = @weight_where(voters, other => other.has_reached(place))
  claim result == (3 * reached > 2 * voters.weights.sum())

  proof @places_add_up(voters, other => other.has_reached(place))
  var total = 0
  for other, weight in @weight_at {
    invariant total + weight_in(_rest.entry_list(), each => each.has_reached(place)) == reached

    if other.height == place.height and not other.is_before(place) { total += weight }
  }

  voters.is_quorum(total)
}

// The latest round after this one that over a third of the weight has reached. An honest voter is
// among them, so the faulty ones can't drag anyone ahead by themselves.
internal fn Progress.round_to_join(self, voters: Voters, height: Height, round: Round) -> Round? {
  proved require @adds_up(voters)
  claim if result is some(joined) {
    joined > round and 3 * @weight_from(voters, height, joined) > voters.weights.sum()
  }

  claim every later: Round {
    if later > (result else round) {
      3 * @weight_from(voters, height, later) <= voters.weights.sum()
    }
  }

  proof @rounds_add_up(voters, height)
  ahead = @rounds_after(height, round)
  var total = 0
  for at, (later_round, weight) in reverse ahead {
    invariant total == ahead[at..].sum(pair => pair.1) and 3 * total <= voters.weights.sum()

    proof sorted_rounds_split(ahead, at)
    total += weight
    if voters.is_over_a_third(total) { return later_round }
  }

  none
}

// The round and the weight of each place in a later round of this height, earliest first.
fn Progress.rounds_after(self, height: Height, round: Round) -> List<(Round, Int)> {
  proved require every _, weight in @weight_at { weight >= 0 }
  claim is_rising(result) and every pair in result { pair.0 > round and pair.1 >= 0 }
  claim every later: Round {
    if later > round {
      weight_ahead(result, later)
        == weight_in(@weight_at.entry_list(), place => place.is_from(height, later))
    }
  }

  var ahead = List<(Round, Int)>()
  for place, weight in @weight_at {
    if place.height == height and place.round > round { ahead.push((place.round, weight)) }
  }

  ahead.sort()
  ahead
}

pub fn Progress.height_of(self, voter: Voter) -> Height? { @furthest.get(voter)?.height }

// Whether the voter has been heard beyond that place.
internal fn Progress.has_passed(self, voter: Voter, place: Place) -> Bool {
  @furthest.get(voter) is some(furthest) and place.is_before(furthest)
}

// The voter's furthest message shows that it has been through this message's step.
internal spec fn Progress.has_been_through<V: Key + Copy + Owned>(
  self,
  voter: Voter,
  message: Message<V>,
) -> Bool {
  heard = @furthest.get(voter) else return false
  if heard.height != message.height() { return heard.height > message.height() }
  if heard.round != message.round() { return heard.round > message.round() }
  match message {
    :proposal(_) => heard.stage != :proposal
    :vote(vote) => vote.step == :preliminary and heard.stage == :final
  }
}
