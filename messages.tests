import bytes
import json

fn final_vote(voter: Voter) -> Vote<Text> {
  Vote { voter, height: 7, round: 2, step: :final, value: "tea" }
}

fn decision_by(voters: [Voter]) -> Decision<Text> {
  Decision { height: 7, round: 2, value: "tea", votes: voters.map(final_vote) }
}

test "a decision needs more than two thirds of the weight, and each voter counts once" {
  voters = Voters([4, 2, 2, 1])
  expect decision_by([3, 0, 1]).is_supported(voters)
  expect not decision_by([0, 1]).is_supported(voters)
  expect not decision_by([0, 1, 1, 0]).is_supported(voters)
  expect not decision_by([]).is_supported(voters)
}

test "a decision can't borrow a vote for something else" {
  vote = final_vote(2)
  var decision = decision_by([0, 1])
  decision.votes.push(
    each(
      Vote { ..vote, voter: 4 },
      Vote { ..vote, height: 8 },
      Vote { ..vote, round: 1 },
      Vote { ..vote, step: :preliminary },
      Vote { ..vote, value: "coffee" },
      Vote { ..vote, value: none },
    )
  )

  expect not decision.is_supported(Voters([1, 1, 1, 1]))
}

test "two votes conflict only if they differ in their value alone" {
  vote = final_vote(2)
  other = Vote { ..vote, value: none }
  expect Evidence.double_vote(vote, other).is_conflict()
  innocent = each(
    vote,
    Vote { ..other, voter: 1 },
    Vote { ..other, height: 8 },
    Vote { ..other, round: 1 },
    Vote { ..other, step: :preliminary },
  )

  expect not Evidence.double_vote(vote, innocent).is_conflict()
  expect not Evidence.double_vote(innocent, vote).is_conflict()
}

test "two proposals conflict only if they're for the same turn" {
  first = Proposal<Text> { voter: 1, height: 7, round: 2, value: "tea" }
  other = Proposal { ..first, value: "coffee" }
  expect Evidence.double_proposal(first, other).is_conflict()
  innocent = each(
    first,
    Proposal { ..other, voter: 0 },
    Proposal { ..other, height: 8 },
    Proposal { ..other, round: 3 },
  )
  expect not Evidence.double_proposal(first, innocent).is_conflict()
  expect not Evidence.double_proposal(innocent, first).is_conflict()
}

test "messages and decisions read back as they were written" (
  message: Message<Text>,
  decision: Decision<Text>,
) {
  expect bytes.try_decode<Message<Text>>(bytes.encode(message)) == message
  expect json.try_decode<Message<Text>>(json.encode(message)) == message
  expect bytes.try_decode<Decision<Text>>(bytes.encode(decision)) == decision
  expect json.try_decode<Decision<Text>>(json.encode(decision)) == decision
}
