import rounds { Node, Options, Output }
import ./helpers { feed, four, hear, locked_on_tea, proposal, started, tell, time_out, vote }

test "a node joins a later round once over a third is there, and uses what was sent in it" {
  var node = started<Text>(me: 1)
  expect tell(edit node, proposal(by: 0, "tea", round: 400)) == Output {}
  expect hear(edit node, by: [0], :preliminary, "tea", round: 400) == Output {}
    and node.round() == 0

  output = hear(edit node, by: [2], :preliminary, "tea", round: 400)
  expect output.send
    == [vote(by: 1, :preliminary, "tea", round: 400), vote(by: 1, :final, "tea", round: 400)]
}

test "skipping ahead keeps the lock" {
  var node = locked_on_tea()
  hear(edit node, by: [2, 3], :preliminary, "coffee", round: 8)
  expect tell(edit node, proposal(by: 0, "coffee", round: 8)).send
    == [vote(by: 1, :preliminary, none, round: 8)]
}

test "the last round doesn't overflow" {
  var node = started<Text>(me: 1)
  last = Int.max_value()
  expect hear(edit node, by: [2, 3], :final, none, round: last).timers
    .all(timer => timer.delay > 24h)
  time_out(edit node, :final)
  expect node.round() == last
}

test "a voter that floods the future uses up only its own room, until the node gets there" {
  var node = Node<Text>.new(four(), 1, 0, [], options: Options { max_early_messages: 2 })
  feed(edit node, :start)
  for round in [1, 1, 9] { hear(edit node, by: [3], :final, none, round: round) }
  expect hear(edit node, by: [3], :final, none, round: 10) fails :too_early
  expect tell(edit node, vote(by: 3, :final, none, height: 1)) fails :too_early
  expect hear(edit node, by: [3], :final, none) succeeds

  hear(edit node, by: [2], :final, none, round: 1)
  expect node.round() == 1
  expect hear(edit node, by: [3], :final, none, round: 10) succeeds
}
