// How far each voter has got, going by the furthest message that it has sent.
//
// A voter that has moved on counts as having been through the steps before. So nobody waits for a
// vote that was skipped, and will never be cast.

import ./messages { Message }
import ./voters { Height, Round, Voter, Voters }

// The three parts of a round, in order.
pub type Stage = proposal | preliminary | final

pub data Place { height: Height, round: Round, stage: Stage }

pub fn Place.of<V: Key + Copy + Owned>(message: Message<V>) -> Place {
  stage: Stage = match message {
    :proposal(_) => :proposal
    :vote(vote) => match vote.step {
      :preliminary => :preliminary
      :final => :final
    }
  }

  Place { height: message.height(), round: message.round(), stage }
}

fn Place.is_before(self, other: Place) -> Bool {
  (@height, @round, Int(@stage)) < (other.height, other.round, Int(other.stage))
}

// Voters bunch up in a few places, so a question about weight_at takes far less than one step for
// each.
pub type Progress { furthest: Map<Voter, Place>, weight_at: Map<Place, Int> }

pub fn Progress.new() -> Progress { Progress { furthest: Map(), weight_at: Map() } }

pub fn Progress.note(edit self, voters: Voters, voter: Voter, place: Place) {
  require voters.has(voter)

  weight = voters.weights[voter]
  if @furthest.get(voter) is some(previous) {
    if not previous.is_before(place) { return }
    @shift_weight(previous, -weight)
  }

  @furthest[voter] = place
  @shift_weight(place, weight)
}

fn Progress.shift_weight(edit self, place: Place, change: Int) {
  weight = (@weight_at.get(place) else 0) + change
  if weight == 0 { @weight_at.swap_remove(place) } else { @weight_at[place] = weight }
}

// Whether a quorum is at this place, or further on in the same height.
pub fn Progress.has_quorum_reached(self, voters: Voters, place: Place) -> Bool {
  var total = 0
  for other, weight in @weight_at {
    if other.height == place.height and not other.is_before(place) { total += weight }
  }

  voters.is_quorum(total)
}

// The latest round after this one that over a third of the weight has reached. An honest voter is
// among them, so the faulty ones can't drag anyone ahead by themselves.
pub fn Progress.round_to_join(self, voters: Voters, height: Height, round: Round) -> Round? {
  var ahead = @weight_at.filter_map((place, weight) => {
    if place.height == height and place.round > round { some((place.round, weight)) } else { none }
  })

  ahead.sort()
  var total = 0
  for (later_round, weight) in reverse ahead {
    total += weight
    if voters.is_over_a_third(total) { return later_round }
  }

  none
}

pub fn Progress.height_of(self, voter: Voter) -> Height? { @furthest.get(voter)?.height }
