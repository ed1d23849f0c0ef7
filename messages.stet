// What voters say to each other. None of it is trusted, apart from who said it.

import bytes { Bytes }
import json { Json }
import ./voters { Group, Height, Round, Voter, Voters, more_weight }

// A round has a proposal and then two votes, which Tendermint calls prevote and precommit.
pub type Step = preliminary | final

// A value of none is a vote for nothing, which helps to end a round that has failed.
pub data Vote<V: Key + Copy + Owned> {
  voter: Voter,
  height: Height,
  round: Round,
  step: Step,
  value: V?,
}

// If the value is being proposed again, quorum_round is the earlier round in which a quorum of
// preliminary votes backed it.
pub data Proposal<V: Key + Copy + Owned> {
  voter: Voter,
  height: Height,
  round: Round,
  value: V,
  quorum_round: Round? = none,
}

pub type Message<V: Key + Copy + Owned> = proposal(Proposal<V>) | vote(Vote<V>)

// A height's value, with the final votes that decided it.
pub data Decision<V: Key + Copy + Owned> {
  height: Height,
  round: Round,
  value: V,
  votes: List<Vote<V>>,
}

// Two messages that no honest voter would both send.
pub type Evidence<V: Key + Copy + Owned> =
  | double_vote(Vote<V>, Vote<V>)
  | double_proposal(Proposal<V>, Proposal<V>)

pub Message<V: Key + Copy + Owned + Bytes<For>> is Bytes
pub Message<V: Key + Copy + Owned + Json> is Json
pub Decision<V: Key + Copy + Owned + Bytes<For>> is Bytes
pub Decision<V: Key + Copy + Owned + Json> is Json
pub Evidence<V: Key + Copy + Owned + Bytes<For>> is Bytes
pub Evidence<V: Key + Copy + Owned + Json> is Json

// The voter whose signature the message needs.
pub fn Message.sender(self) -> Voter {
  match self {
    :proposal(proposal) => proposal.voter
    :vote(vote) => vote.voter
  }
}

pub fn Message.height(self) -> Height {
  match self {
    :proposal(proposal) => proposal.height
    :vote(vote) => vote.height
  }
}

pub fn Message.round(self) -> Round {
  match self {
    :proposal(proposal) => proposal.round
    :vote(vote) => vote.round
  }
}

// Whether the two messages really conflict. The caller checks their signatures.
pub fn Evidence.is_conflict(self) -> Bool {
  claim result == match self {
    :double_vote(a, b) => (a.voter, a.height, a.round, a.step)
        == (b.voter, b.height, b.round, b.step)
      and a.value != b.value
    :double_proposal(a, b) => (a.voter, a.height, a.round) == (b.voter, b.height, b.round)
      and (a.value != b.value or a.quorum_round != b.quorum_round)
  }

  match self {
    :double_vote(a, b) => a != b and Vote { ..a, value: b.value } == b
    :double_proposal(a, b) =>
      a != b and a.voter == b.voter and a.height == b.height and a.round == b.round
  }
}

// Whether the votes are all final votes for this value in this round, and come from more than two
// thirds of the weight. A voter that's listed twice counts once. The caller checks their
// signatures.
pub fn Decision.is_supported(self, voters: Voters) -> Bool {
  claim result == @has_support(voters)

  if not @votes.all(vote => voters.has(vote.voter) and @is_backed_by(vote)) { return false }

  var backers = Group()
  for at, vote in @votes {
    invariant every voter: Voter {
      backers.members.has(voter) == any done in @votes[..at] { done.voter == voter }
    }

    backers.add(voters, vote.voter)
  }

  voters.is_quorum(backers.weight)
}

fn Decision.is_backed_by(self, vote: Vote<V>) -> Bool {
  vote.height == @height
    and vote.round == @round
    and vote.step == :final
    and vote.value == some(@value)
}

// Copies of a vote prove nothing more, and anyone who passes a decision on can add them.
internal fn Decision.without_repeats(self) -> Decision<V> {
  claim result.says_the_same_as(self)
  claim every voters: Voters {
    if @has_support(voters) { result.has_support(voters) and result.lists_voters_once() }
  } by {
    more_weight(
      voters,
      voter => any vote in @votes { vote.voter == voter },
      voter => any vote in result.votes { vote.voter == voter },
    )
  }

  Decision { height: @height, round: @round, value: @value, votes: Set.of(@votes).keys() }
}

// The decision with only the other voters' votes, if they're still a quorum.
internal fn Decision.without_voter(take self, voter: Voter, voters: Voters) -> Decision<V>? {
  spec whole = old self
  claim if result is some(rest) {
    (rest.height, rest.round, rest.value) == (whole.height, whole.round, whole.value)
      and rest.has_support(voters)
      and (if whole.lists_voters_once() { rest.lists_voters_once() })
      and every vote in rest.votes { whole.votes.has(vote) and vote.voter != voter }
  }

  @votes.retain(vote => vote.voter != voter)
  if @is_supported(voters) { self } else { none }
}

pub spec fn Decision.has_support(self, voters: Voters) -> Bool {
  (every vote in @votes {
    vote.voter < voters.weights.size
      and vote.height == @height
      and vote.round == @round
      and vote.step == :final
      and vote.value == some(@value)
  })
    and 3 * voters.weight_where(voter => any vote in @votes { vote.voter == voter })
      > 2 * voters.weights.sum()
}

pub spec fn Decision.lists_voters_once(self) -> Bool { @votes.all_distinct(vote => vote.voter) }

pub spec fn Decision.says_the_same_as(self, other: Decision<V>) -> Bool {
  @height == other.height
    and @round == other.round
    and @value == other.value
    and every vote: Vote<V> { @votes.has(vote) == other.votes.has(vote) }
}
