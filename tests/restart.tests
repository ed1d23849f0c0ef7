import rounds { Backed, Message, Node, Output, Turn }
import ./helpers { feed, four, hear, proposal, started, time_out, vote }

// Voter 1 locks onto tea in round 0, and then casts a preliminary vote for nothing in round 1.
fn saved_by_locked_voter() -> List<Message<Text>> {
  var node = started(1)
  var saved = feed(edit node, :message(proposal(0, "tea"))).save
  saved += hear(edit node, [0, 2], 0, :preliminary, "tea").save
  time_out(edit node, :final)
  saved + time_out(edit node, :proposal).save
}

test "a voter saves its own votes, and the quorum behind a lock before the lock" {
  expect saved_by_locked_voter() == [
    vote(1, 0, :preliminary, "tea"),
    vote(0, 0, :preliminary, "tea"),
    vote(2, 0, :preliminary, "tea"),
    vote(1, 0, :final, "tea"),
    vote(1, 1, :preliminary, none),
  ]
}

// Without that quorum it would back only its own value, which nobody would ever propose.
test "wherever a crash cuts a save short, a voter that restarts locked can show the quorum" {
  var before = started(1)
  hear(edit before, [0, 2], 0, :preliminary, "tea")
  save = feed(edit before, :message(proposal(0, "tea"))).save

  written = each(0..=save.size)
  node = Node<Text>.new(four(), 1, 0, save[..written])
  expect (node.lock() is not none) == (written == save.size)
  if node.lock() is none { return }

  for voter in 0..3 {
    expect node.recent_messages().has(vote(voter, 0, :preliminary, "tea"))
  }
}

test "a final vote for nothing is saved without the quorum behind it" {
  var node = started(1)
  time_out(edit node, :proposal)
  expect hear(edit node, [0, 2], 0, :preliminary, none).save == [vote(1, 0, :final, none)]
}

test "a voter that crashed before its lock was saved isn't bound by the others' votes" {
  var node = Node<Text>.new(four(), 1, 0, [vote(each(0, 2), 0, :preliminary, "tea")])
  feed(edit node, :start)
  expect time_out(edit node, :proposal).send == [vote(1, 0, :preliminary, none)]
}

test "a restarted voter has its newest lock and its latest round, whichever was read last" {
  saved = [vote(1, 0, :final, "tea"), vote(1, 2, :final, "coffee"), vote(1, 4, :preliminary, none)]
  node = Node<Text>.new(four(), 1, 0, each(copy saved[..], saved.reversed()))
  expect node.round() == 4 and node.lock() == Backed<Text> { round: 2, value: "coffee" }
}

test "a restarted voter keeps its lock and doesn't vote again, however its messages are ordered" {
  saved = saved_by_locked_voter()
  var node = Node<Text>.new(four(), 1, 0, each(copy saved, saved.reversed(), saved + saved))
  expect node.round() == 1 and node.lock() == Backed<Text> { round: 0, value: "tea" }
  expect feed(edit node, :start).send.is_empty()
  expect feed(edit node, :message(proposal(1, "tea"))).send.is_empty()

  time_out(edit node, :final)
  expect feed(edit node, :message(proposal(2, "coffee"))).send == [vote(1, 2, :preliminary, none)]
  expect time_out(edit node, :final).send.first() == proposal(3, "tea", 0)
}

test "a restarted proposer doesn't propose again, even if only its proposal was saved" {
  turn = Turn { height: 0, round: 0 }
  var before = started(0)
  saved = feed(edit before, :value(turn, "tea")).save

  var node = Node<Text>.new(four(), 0, 0, saved[..each(1, 2)])
  expect feed(edit node, :start).value_wanted is none
  expect feed(edit node, :value(turn, "coffee")) == Output {}
}

test "saved messages of earlier heights are skipped, and those that don't fit are refused" {
  node = Node<Text>.new(four(), 1, 1, saved_by_locked_voter())
  expect node.round() == 0 and node.lock() is none
  expect Node<Text>.new(four(), 1, 0, [
    vote(1, 0, :final, none, height: 1),
  ]) fails :saved_at_later_height(1)
  expect Node<Text>.new(four(), 1, 0, [
    vote(4, 0, :preliminary, "tea"),
  ]) fails :saved_under_other_weights
}
