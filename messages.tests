import bytes
import codec
import json

fn final_vote(voter: Voter) -> Vote<Text> {
  Vote { voter, height: 7, round: 2, step: :final, value: "tea" }
}

fn decision_by(voters: [Voter]) -> Decision<Text> {
  Decision { height: 7, round: 2, value: "tea", votes: voters.map(final_vote) }
}

test "a decision needs more than two thirds of the weight, and each voter counts once" {
  voters = Voters([4, 2, 2, 1])
  expect decision_by([3, 0, 1]).is_supported(voters)
  expect not decision_by([0, 1]).is_supported(voters)
  expect not decision_by([0, 1, 1, 0]).is_supported(voters)
  expect not decision_by([]).is_supported(voters)
}

test "a decision can't borrow a vote for something else" {
  vote = final_vote(2)
  var decision = decision_by([0, 1])
  decision.votes.push(
    each(
      Vote { ..vote, voter: 4 },
      Vote { ..vote, height: 8 },
      Vote { ..vote, round: 1 },
      Vote { ..vote, step: :preliminary },
      Vote { ..vote, value: "coffee" },
      Vote { ..vote, value: none },
    )
  )

  expect not decision.is_supported(Voters([1, 1, 1, 1]))
}

test "two votes conflict only if they differ in their value alone" {
  vote = final_vote(2)
  other = Vote { ..vote, value: none }
  expect Evidence.double_vote(vote, other).is_conflict()
  innocent = each(
    vote,
    Vote { ..other, voter: 1 },
    Vote { ..other, height: 8 },
    Vote { ..other, round: 1 },
    Vote { ..other, step: :preliminary },
  )

  expect not Evidence.double_vote(vote, innocent).is_conflict()
  expect not Evidence.double_vote(innocent, vote).is_conflict()
}

test "two proposals conflict only if they're for the same turn" {
  first = Proposal<Text> { voter: 1, height: 7, round: 2, value: "tea" }
  other = Proposal { ..first, value: "coffee" }
  expect Evidence.double_proposal(first, other).is_conflict()
  innocent = each(
    first,
    Proposal { ..other, voter: 0 },
    Proposal { ..other, height: 8 },
    Proposal { ..other, round: 3 },
  )
  expect not Evidence.double_proposal(first, innocent).is_conflict()
  expect not Evidence.double_proposal(innocent, first).is_conflict()
}

test "messages and decisions read back as they were written" (
  message: Message<Text>,
  decision: Decision<Text>,
) {
  expect bytes.try_decode<Message<Text>>(bytes.encode(message)) == message
  expect json.try_decode<Message<Text>>(json.encode(message)) == message
  expect bytes.try_decode<Decision<Text>>(bytes.encode(decision)) == decision
  expect json.try_decode<Decision<Text>>(json.encode(decision)) == decision
}

test "evidence reads back as it was written" (evidence: Evidence<Text>) {
  expect bytes.try_decode<Evidence<Text>>(bytes.encode(evidence)) == evidence
  expect json.try_decode<Evidence<Text>>(json.encode(evidence)) == evidence
}

// If a vote's `value` were renamed, a saved lock would read back as a vote for nothing.
test "messages that hosts have already saved still mean the same" {
  proposal = Proposal<Text> { voter: 1, height: 7, round: 2, value: "tea", quorum_round: 0 }
  (message, text, hex) = each(
    (
      Message.vote(final_vote(1)),
      `{"vote":{"voter":1,"height":7,"round":2,"step":"final","value":"tea"}}`,
      "c194a5857248ff6e949130ad4bdd01074374656102c02dd7",
    ),
    (
      Message.vote(Vote { ..final_vote(1), step: :preliminary, value: none }),
      `{"vote":{"voter":1,"height":7,"round":2,"step":"preliminary"}}`,
      "c194a5857248ff6e949130ad4bdd0107e002c03727",
    ),
    (
      Message.proposal(proposal),
      `{"proposal":{"voter":1,"height":7,"round":2,"value":"tea","quorum_round":0}}`,
      "c194368572489b5dff6e949130ad0100074374656102",
    ),
  )

  expect json.try_decode<Message<Text>>(text) == message
  expect bytes.try_decode<Message<Text>>(codec.from_hex(hex) else panic("not hex")) == message
}

test "decisions that hosts have already saved still mean the same" {
  votes = `[{"voter":1,"height":7,"round":2,"step":"final","value":"tea"}]`
  text = `{"height":7,"round":2,"value":"tea","votes":` + votes + "}"
  hex = "84c549ff6e949130ada1057248ff6e949130ad4bdd01074374656102c02dd7074374656102"
  saved = codec.from_hex(hex) else panic("not hex")
  expect json.try_decode<Decision<Text>>(text) == decision_by([1])
  expect bytes.try_decode<Decision<Text>>(saved) == decision_by([1])
}
