// Which weights a node knows, and how a start fixes those of its height.

part of node

// A height's weights are fixed when a node is made at it, or else by its first start.
fn Node.has_fixed_weights(self) -> Bool { @is_started or @previous is none }

// It knows the weights of the height that it decided last, and of its own once they're fixed.
fn Node.voters_at(self, height: Height) -> read Voters? {
  if height == @safety.height and @has_fixed_weights() { return @voters() }
  ended = try @previous
  if ended.height != height { return none }
  ended.old_voters else @voters()
}

// The voters for a start with these weights, or none if that changes nothing.
fn Node.change_to(self, weights: [Int]) -> Voters? fails Rejection {
  if weights == @voters().weights { return none }
  if weights.size < @voters().weights.size { fail :too_few_voters }
  if @has_fixed_weights() { fail :weights_already_fixed }
  Voters(weights) catch problem { fail :bad_weights(problem) }
}

// Fixes the height's weights, and judges the messages that came early by them.
fn Node.start(edit self, change: Voters?) {
  proved require not @is_started and @safety.height < Int.max_value()
  proved require if change is some(voters) {
    not @has_fixed_weights() and voters.weights.size >= @voters().weights.size
  }

  claim @is_started and identical(@voters(), change else (old self).voters())
  claim @has_same_ending_as(old @previous)

  // It drops the proposals that turn out to be out of turn, and nothing else.
  claim every message: Message<V> {
    is_stray = message is :proposal(proposal) and @knows_is_out_of_turn(Slot.of(proposal))
    @holds(message) == ((old self).holds(message) and not is_stray)
  }

  claim every history: History<V> {
    if (old self).fits(history) and @safety.has_weights_of(history) { @fits(history) }
  }

  if change is some(changed) {
    if edit @previous is some(ended) { ended.old_voters = @safety.tally.voters }
    @safety.reweigh(changed)
    @progress = @progress.reweighed(changed)
  }

  height = @safety.height
  voters = @safety.tally.voters
  var strays = Set<Slot>()
  for slot, _ in @offers {
    invariant @progress.adds_up(voters)
    invariant every done: Slot {
      strays.has(done)
        == (@offers.has(done)
          and not _rest.has(done)
          and done.height == height
          and not done.is_in_turn(voters))
    }

    if slot.height != height { continue }
    place = Place { height, round: slot.round, stage: :proposal }
    if slot.is_in_turn(voters) {
      @progress.note(voters, slot.voter, place)
    } else {
      strays.add(slot)
      if edit @early.get(slot.voter) is some(waiting) { waiting.retain(due => due != place) }
    }
  }

  if not strays.is_empty() { @offers.retain((slot, _) => not strays.has(slot)) }
  @proposer = voters.proposer(height, @safety.round)
  @is_started = true
}
