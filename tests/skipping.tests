import rounds { Node, Options, Output }
import ./helpers { feed, four, hear, locked_on_tea, proposal, started, time_out, vote }

test "a node joins a later round once over a third is there, and uses what was sent in it" {
  var node = started(1)
  expect feed(edit node, :message(proposal(400, "tea"))) == Output {}
  expect hear(edit node, [0], 400, :preliminary, "tea") == Output {} and node.round() == 0

  output = hear(edit node, [2], 400, :preliminary, "tea")
  expect output.send == [vote(1, 400, :preliminary, "tea"), vote(1, 400, :final, "tea")]
}

test "skipping ahead keeps the lock" {
  var node = locked_on_tea()
  hear(edit node, [2, 3], 8, :preliminary, "coffee")
  expect feed(edit node, :message(proposal(8, "coffee"))).send == [vote(1, 8, :preliminary, none)]
}

test "the last round doesn't overflow" {
  var node = started(1)
  last = Int.max_value()
  expect hear(edit node, [2, 3], last, :final, none).timers.all(timer => timer.delay > 24h)
  time_out(edit node, :final)
  expect node.round() == last
}

test "a voter that floods the future uses up only its own room, until the node gets there" {
  var node = Node<Text>.new(four(), 1, 0, [], options: Options { max_early_messages: 2 })
  feed(edit node, :start)
  for round in [1, 1, 9] { hear(edit node, [3], round, :final, none) }
  expect hear(edit node, [3], 10, :final, none) fails :too_early
  expect feed(edit node, :message(vote(3, 0, :final, none, height: 1))) fails :too_early
  expect hear(edit node, [3], 0, :final, none) succeeds

  hear(edit node, [2], 1, :final, none)
  expect node.round() == 1
  expect hear(edit node, [3], 10, :final, none) succeeds
}
