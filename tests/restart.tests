import rounds { Backed, Message, Node, Output, Turn }
import ./helpers { feed, four, hear, proposal, started, tell, time_out, vote }

// Voter 1 locks onto tea in round 0, and then casts a preliminary vote for nothing in round 1.
fn saved_by_locked_voter() -> List<Message<Text>> {
  var node = started<Text>(me: 1)
  var saved = tell(edit node, proposal(by: 0, "tea")).save
  saved += hear(edit node, by: [0, 2], :preliminary, "tea").save
  time_out(edit node, :final)
  saved + time_out(edit node, :proposal).save
}

test "a voter saves its own votes, and the quorum behind a lock before the lock" {
  expect saved_by_locked_voter() == [
    vote(by: 1, :preliminary, "tea"),
    vote(by: 0, :preliminary, "tea"),
    vote(by: 2, :preliminary, "tea"),
    vote(by: 1, :final, "tea"),
    vote(by: 1, :preliminary, none, round: 1),
  ]
}

// Without that quorum it would back only its own value, which nobody would ever propose.
test "wherever a crash cuts a save short, a voter that restarts locked can show the quorum" {
  var before = started<Text>(me: 1)
  hear(edit before, by: [0, 2], :preliminary, "tea")
  save = tell(edit before, proposal(by: 0, "tea")).save

  written = each(0..=save.size)
  node = Node<Text>.new(four(), 1, 0, save[..written])
  expect (node.lock() is not none) == (written == save.size)
  if node.lock() is none { return }

  for voter in 0..3 {
    expect node.recent_messages().has(vote(by: voter, :preliminary, "tea"))
  }
}

test "a final vote for nothing is saved without the quorum behind it" {
  var node = started<Text>(me: 1)
  time_out(edit node, :proposal)
  expect hear(edit node, by: [0, 2], :preliminary, none).save == [vote(by: 1, :final, none)]
}

test "a voter that crashed before its lock was saved isn't bound by the others' votes" {
  var node = Node<Text>.new(four(), 1, 0, [vote(by: each(0, 2), :preliminary, "tea")])
  feed(edit node, :start)
  expect time_out(edit node, :proposal).send == [vote(by: 1, :preliminary, none)]
}

test "a restarted voter has its newest lock and its latest round, whichever was read last" {
  saved = [
    vote(by: 1, :final, "tea"),
    vote(by: 1, :final, "coffee", round: 2),
    vote<Text>(by: 1, :preliminary, none, round: 4),
  ]
  node = Node<Text>.new(four(), 1, 0, each(copy saved[..], saved.reversed()))
  expect node.round() == 4 and node.lock() == Backed<Text> { round: 2, value: "coffee" }
}

test "a restarted voter keeps its lock and doesn't vote again, however its messages are ordered" {
  saved = saved_by_locked_voter()
  var node = Node<Text>.new(four(), 1, 0, each(copy saved, saved.reversed(), saved + saved))
  expect node.round() == 1 and node.lock() == Backed<Text> { round: 0, value: "tea" }
  expect feed(edit node, :start).send.is_empty()
  expect tell(edit node, proposal(by: 3, "tea", round: 1)).send.is_empty()

  time_out(edit node, :final)
  expect tell(edit node, proposal(by: 2, "coffee", round: 2)).send
    == [vote(by: 1, :preliminary, none, round: 2)]
  expect time_out(edit node, :final).send.first()
    == proposal(by: 1, "tea", round: 3, quorum_round: 0)
}

test "a restarted proposer doesn't propose again, even if only its proposal was saved" {
  turn = Turn { height: 0, round: 0 }
  var before = started<Text>(me: 0)
  saved = feed(edit before, :value(turn, "tea")).save

  var node = Node<Text>.new(four(), 0, 0, saved[..each(1, 2)])
  expect feed(edit node, :start).value_wanted is none
  expect feed(edit node, :value(turn, "coffee")) == Output {}
}

test "saved messages of earlier heights are skipped, and those that don't fit are refused" {
  node = Node<Text>.new(four(), 1, 1, saved_by_locked_voter())
  expect node.round() == 0 and node.lock() is none
  expect Node<Text>.new(four(), 1, 0, [
    vote(by: 1, :final, none, height: 1),
  ]) fails :saved_at_later_height(1)
  expect Node<Text>.new(four(), 1, 0, [
    vote(by: 4, :preliminary, "tea"),
  ]) fails :saved_under_other_weights
}

test "a saved proposal that's out of turn is refused at its height, and skipped at the next" {
  saved = [proposal(by: 1, value: 5)]
  expect Node<Int>.new(four(), me: 1, height: 0, saved) fails :saved_under_other_weights
  expect Node<Int>.new(four(), me: 1, height: 1, saved) succeeds
}

test "a voter locks on a quorum that it wasn't part of, and saves all of it first" {
  var node = started<Int>(me: 1)
  expect tell(edit node, proposal(by: 0, value: 5)).send == [vote(by: 1, :preliminary, value: 5)]

  output = hear(edit node, by: [0, 2, 3], :preliminary, value: 6)
  lock = vote(by: 1, :final, value: 6)
  expect output.save == [0, 2, 3].map(voter => vote(by: voter, :preliminary, value: 6)) + [lock]
  expect output.send == [lock]
}
