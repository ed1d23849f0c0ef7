// The node is voter 1 of four equal voters, and its host has stopped signing.

import rounds { Node, Step }
import ./helpers { four }
import ./int_helpers { decision, feed, proposal, tell, vote }

test "after the alarm, a decision waits for a quorum of votes that were signed" {
  var node = Node<Int>.new(four(), 1, 0, [])
  feed(edit node, :start)
  expect feed(edit node, :decision(decision(5, 0, 0, [0, 1, 2]))).unremembered_vote is not none

  if each(false, true) { node = Node<Int>.new(four(), 1, 1, []) }
  feed(edit node, :start)
  tell(edit node, proposal(3, 7, 1, 0))
  for step in Step.all {
    for voter in [0, 2, 3] {
      is_last = step == :final and voter == 3
      expect tell(edit node, vote(voter, step, 7, 1, 0)).decision
        == if is_last { some(decision(7, 1, 0, [0, 2, 3])) } else { none }
    }
  }
}
