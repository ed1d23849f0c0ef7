// What the faulty voters say. Their values are 0, which is invalid, 1 and 2, or else their
// victim's.

import random
import rounds { Height, Message, Proposal, Round, Vote, Voter }

// The liars mostly tell each voter that they agree with it, which is the surest way to split them.
pub fn answers_to(vote: Vote<Int>, faulty: [Voter], edit rng: random.Rng) -> List<Message<Int>> {
  var lies = List<Message<Int>>()
  for liar in faulty {
    echo = Vote { ..vote, voter: liar }
    if rng.chance(0.85) { lies.push(:vote(echo)) }
    if rng.chance(0.2) { lies.push(:vote(Vote { ..echo, value: rng.below(3) })) }
    if rng.chance(0.05) {
      lies.push(:vote(Vote { ..echo, round: vote.round + rng.below(50) }))
    }

    if rng.chance(0.02) {
      lies.push(:vote(Vote { ..echo, height: vote.height + 1 + rng.below(3) }))
    }

    if rng.chance(0.05) {
      (height, round, value) = (vote.height + 1, rng.below(3), rng.below(3))
      lies.push(:proposal(Proposal { voter: liar, height, round, value }))
    }
  }

  lies
}

// In its own turn, a liar makes one of these for each voter, and may cite a quorum that never was.
pub fn proposal(liar: Voter, height: Height, round: Round, edit rng: random.Rng) -> Message<Int> {
  quorum_round = if round > 0 and rng.chance(0.5) { some(rng.below(round)) } else { none }
  :proposal(Proposal { voter: liar, height, round, value: rng.below(3), quorum_round })
}
