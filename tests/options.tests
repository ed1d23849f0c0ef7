import rounds { Node, Options }
import ./helpers { feed, four, time_out }

test "a negative growth doesn't make a node's timers run backward" {
  var node = Node<Text>.new(four(), 1, 0, [], Options { timeout_growth: -500ms }) catch _ { return }
  feed(edit node, :start)
  for _ in 0..9 { time_out(edit node, :final) }

  [timer] = time_out(edit node, :final).timers else panic("no timer")
  expect timer.round == 10 and timer.delay >= 0s
}
