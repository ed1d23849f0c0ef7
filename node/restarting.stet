// Making a node, for the first time or from the messages that it saved.

part of node

// Makes the node of voter `me`, whose next value to decide is the one at `height`. `voters` has
// that height's weights.
//
// `saved` is all that its Outputs ever said to save, in any order, and so is empty only the first
// time. Messages from heights whose decisions have been saved may be left out.
pub fn Node.new(
  take voters: Voters,
  me: Voter,
  height: Height,
  saved: [Message<V>],
  options: Options = Options {},
) -> Node<V> fails BadStart {
  claim if saved.is_empty() and me < (old voters).weights.size {
    succeeds == options.has_no_negative_duration()
  }

  claim if me >= (old voters).weights.size { fails :unknown_voter(_) }
  claim if succeeds { result.is_made_from(old voters, me, height, saved) }

  if not voters.has(me) { fail :unknown_voter(me) }
  Node.newcomer(voters, me, height, saved, options)
}

// The same, for a position that needn't be in the list yet. Until it is, the node acts as a voter
// of weight 0 does.
pub fn Node.newcomer(
  take voters: Voters,
  me: Voter,
  height: Height,
  saved: [Message<V>],
  options: Options = Options {},
) -> Node<V> fails BadStart {
  claim if saved.is_empty() { succeeds == options.has_no_negative_duration() }
  claim if succeeds { result.is_made_from(old voters, me, height, saved) }

  if options.proposal_timeout < 0s { fail :negative_duration(:proposal_timeout) }
  if options.vote_timeout < 0s { fail :negative_duration(:vote_timeout) }
  if options.timeout_growth < 0s { fail :negative_duration(:timeout_growth) }

  var node = Node<V> { safety: Safety.new(voters, me, height), options }
  for at, message in saved {
    invariant every history: History<V> {
      if is_complete(saved, history, me, height) {
        node.safety.knows_only(history) and node.offers_are_within(history)
      }
    }

    invariant every proposal: Proposal<V> {
      if saved[..at].has(:proposal(proposal)) and proposal.height >= height {
        node.offers.has(Slot.of(proposal)) and proposal.height == height
      }
    }

    invariant every vote: Vote<V> {
      if saved[..at].has(:vote(vote)) and vote.voter == me { node.safety.is_bound_by(vote) }
    }

    invariant every history: History<V> {
      if is_complete(saved, history, me, height) and history.votes_once(me) {
        node.owns_its_votes(History { ..history, messages: saved[..at] })
      }
    }

    // Going on would have it vote at that height again, with no memory of the first time.
    if message.height() > height { fail :saved_at_later_height(message.height()) }
    if message.height() == height { node.restore(message) }
  }

  node
}

fn Node.restore(edit self, message: Message<V>) fails BadStart {
  proved require message.height() == @safety.height and not @is_started

  if @malformed(message) is not none { fail :saved_under_other_weights }

  @note_progress(message)
  match message {
    :proposal(proposal) => _ = @add_proposal(proposal)
    :vote(vote) => @safety.restore(vote)
  }
}
