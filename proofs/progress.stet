part of progress

// A place's weight has changed just by whether the voter has come or gone.
spec fn Progress.has_moved_weight(
  self,
  before: Progress,
  voters: Voters,
  voter: Voter,
  place: Place,
) -> Bool {
  weight = voters.weights.get(voter) else 0
  voters.weight_where(each => @furthest.get(each) == place)
    == voters.weight_where(each => before.furthest.get(each) == place)
      + (if @furthest.get(voter) == place { weight } else { 0 })
      - (if before.furthest.get(voter) == place { weight } else { 0 })
}

proof fn Progress.weight_moves(self, before: Progress, voters: Voters, voter: Voter, place: Place) {
  require every each: Voter {
    each == voter or @furthest.get(each) == before.furthest.get(each)
  }

  claim @has_moved_weight(before, voters, voter, place)

  if not voters.has(voter) { return }
  sum_differs_at(
    range_list(0, voters.weights.size),
    voter,
    each => if before.furthest.get(each) == place { voters.weights[each] } else { 0 },
    each => if @furthest.get(each) == place { voters.weights[each] } else { 0 },
  )
}

spec fn weight_in(entries: [MapEntry<Place, Int>], passes: fn(Place) -> Bool) -> Int {
  entries.sum(entry => if passes(entry.key) { entry.value } else { 0 })
}

// Adding up by place gives what adding up by voter would.
proof fn Progress.places_add_up(self, voters: Voters, passes: fn(Place) -> Bool) {
  require @adds_up(voters)
  claim every _, weight in @weight_at { weight >= 0 }
  claim weight_in(@weight_at.entry_list(), passes) == @weight_where(voters, passes)
  claim @weight_where(voters, passes) <= voters.total

  @first_places_add_up(voters, passes, @weight_at.size)
  weight_is_bounded(voters, voter => @furthest.get(voter) is some(place) and passes(place))
  prove every voter in 0..voters.weights.size {
    if @furthest.get(voter) is some(place) and not @weight_at.has(place) {
      voters.weights[voter] == 0
    }
  } by {
    if @furthest.get(voter) is some(place) {
      one_more_voter(
        voters,
        voter,
        each => each != voter and @furthest.get(each) == place,
        each => @furthest.get(each) == place,
      )
      weight_is_bounded(voters, each => each != voter and @furthest.get(each) == place)
    }
  }
}

proof fn Progress.first_places_add_up(self, voters: Voters, passes: fn(Place) -> Bool, count: Int) {
  require @adds_up(voters), 0 <= count <= @weight_at.size
  claim weight_in(@weight_at.entry_list()[..count], passes) == @weight_where(
    voters,
    place => passes(place) and any entry in @weight_at.entry_list()[..count] { entry.key == place },
  )
  decreases count

  if count == 0 { return }
  entries = @weight_at.entry_list()
  last = entries[count - 1]
  @first_places_add_up(voters, passes, count - 1)
  prove @weight_at.get(last.key) == last.value
  prove every entry in entries[..count - 1] { entry.key != last.key }
  prove @weight_where(
    voters,
    place => passes(place) and any entry in entries[..count] { entry.key == place },
  )
    == @weight_where(
      voters,
      place => passes(place) and any entry in entries[..count - 1] { entry.key == place },
    )
      + if passes(last.key) {
        voters.weight_where(voter => @furthest.get(voter) == last.key)
      } else {
        0
      }
}

// The weight in a list of rounds and their weights, from one round on.
spec fn weight_ahead(ahead: [(Round, Int)], round: Round) -> Int {
  ahead.sum(pair => if pair.0 >= round { pair.1 } else { 0 })
}

spec fn is_rising(ahead: [(Round, Int)]) -> Bool {
  every j in 0..ahead.size {
    every i in 0..j { ahead[i].0 <= ahead[j].0 }
  }
}

proof fn sorted_rounds_split(ahead: [(Round, Int)], at: Int) {
  require 0 <= at < ahead.size, is_rising(ahead), every pair in ahead { pair.1 >= 0 }
  claim ahead[at..].sum(pair => pair.1) <= weight_ahead(ahead, ahead[at].0)
  claim every later: Round {
    if later > ahead[at].0 {
      weight_ahead(ahead, later) <= ahead[at + 1..].sum(pair => pair.1)
    }
  }
}

proof fn Progress.rounds_add_up(self, voters: Voters, height: Height) {
  require @adds_up(voters)
  claim every _, weight in @weight_at { weight >= 0 }
  claim every round: Round {
    weight_in(@weight_at.entry_list(), place => place.is_from(height, round))
        == @weight_from(voters, height, round)
      and @weight_from(voters, height, round) <= voters.total
  } by {
    @places_add_up(voters, place => place.is_from(height, round))
  }
}
