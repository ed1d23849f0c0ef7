# Notes

## Rules that must always hold
1. If the hosts work out the same weights from the same record, and under a third of each height's weight is faulty, honest voters never decide differently or report a rival decision, through any changes and restarts.
2. A decision, even an invalid one, needs final votes from a quorum in one round, and comes with those votes, each listed once, and none from outside its height's list. If a host follows README.md, each one that it saves has a quorum that was really signed, whether or not that host signs.
3. A voter gives a value its final vote only after seeing a quorum back it in that round, and then backs another only after seeing a newer quorum for that one. It has seen its own messages and those that it accepted, even before a restart.
4. An honest voter never votes twice in one step of a round, or proposes twice in a round, even after a crash.
5. A voter never proposes, votes for or decides a value that fails its validity test, or reports one that passes as invalid.
6. Evidence accuses only a voter who really sent two different votes in one step, or two different proposals in one round.
7. With under a third faulty, the voters go on deciding once messages get through, even if every member is replaced at once.
8. An honest voter that's behind catches up, however it fell behind and whether or not it signs, once hosts that have the record and follow README.md can exchange messages with it.
9. A node's decisions come one for each height, in order and with no gap.
10. No event makes a node panic, and a rejected one changes nothing.
11. No timer has a negative delay.
12. A voter that runs once, keeps its saves and restarts as README.md says is never told of a vote that it doesn't remember, whatever the others send.
13. Every quorum, skip, turn and alarm goes by the weights of its own height, whenever its messages arrived.
14. A node's memory doesn't grow with the number of changes.
15. A node holds only messages that it has seen, and its full list has only messages that it holds. A voter's list has only messages from the full list, in the same order, and none of that voter's own. Asking for one changes nothing.
16. Over a long run, each voter's share of the turns is close to its share of the weight, whatever small changes are made between heights.

## Other rules

### Weights and members
- Each height and each round passes the turn on, though not in the list's order. Changing the order would split a running network.
- A voter of weight 0 follows along and decides, but never counts or proposes. No weight may be negative, and the total has to be positive and fit in an Int.
- Weights are the same only if their lists are equal, so scaling or padding them is a change.
- A message from a voter outside the node's latest list is rejected as `:unknown_voter`, whatever its height. But a newcomer knows itself, so it takes its own votes back, though it leaves them out of its decisions until it's listed. `Node.newcomer` for a listed position makes an ordinary node.
- A node knows the weights of its own height once they're fixed, and those of the height that it decided last, unless it has restarted since. Only at those heights is a proposal that's out of turn rejected as `:not_the_proposer`.
- Until a height's weights are fixed, a node holds each known voter's first proposal for a round, and repeats only those that are in turn by the latest list. Such a proposal shows only which height its voter is at. At the start, the true proposer's counts toward skips, timers and its voter's list. The other proposals, and nothing else, are dropped, and no longer count toward `max_early_messages`.

### Starts and rounds
- Making a node fails as `:saved_at_later_height` below the height of a saved message, and as `:saved_under_other_weights` if one at its own height doesn't fit the weights. Older ones are skipped.
- The last height that can be decided is one below the largest Int. A node at the largest rejects any start as `:out_of_heights`.
- Until its start, a node takes in messages and late decisions, and reports evidence and those decisions' alarms, but does nothing else. It ignores a `:value` or a timer.
- A node skips to the latest round that more than a third of the weight has reached or passed. A voting step's timer starts once a quorum has reached or passed that step. A voter that has been heard at a later height counts toward neither. A round that decides nothing always ends by its timer or by a skip.
- A proposer offers the value with the newest quorum of preliminary votes again, if it has seen one that passes its validity test. Otherwise it asks for a value, and an answer that comes after the round has ended is ignored.
- Only a round's first proposal is considered. A quorum of votes is enough to lock or decide without it.
- A node that isn't signing saves and sends nothing, wants no value and ignores one, sets no timer for a proposal, and acts on no timer but the one that ends a round. It skips rounds, and reports evidence and alarms.
- Such a node keeps the messages that it cast or saved before, but doesn't repeat them. They raise no alarm, and bind it if it signs at that height again.

### Messages and evidence
- A node never rejects a timeout or a valid value. Nor does it reject another listed voter's message, unless that's too early, or is a proposal that's out of turn or cites a quorum that isn't from an earlier round.
- A message in the node's own name that it has no record of is rejected as `:not_sent_by_me`, unless it's too old to be kept.
- A voter is heard through any message that the node accepts or restarts from, whoever passed it on.
- Of the heights that are over, a node keeps only the last, up to the round in which it ended. An older message shows how far its voter has got, but is neither held nor evidence. The same goes for another voter's vote at the last height, if that height's list lacks the voter.
- A second vote in a step, or a second proposal in a round, is evidence if it differs from the first in any way. It's reported once for each voter and step, though it may be reported again after a restart.
- A double vote counts toward both values, and a third value counts only if it has a backer already.

### Decisions and alarms
- A decision is supported just when all its votes are listed voters' final votes for its value, height and round, and they're a quorum. A voter that's in it twice counts once.
- A node that has started adopts any supported decision for its height with a valid value. The other voters' votes in a supported decision count as if they had come by themselves, even at the height that the node decided last.
- A decision for a height that's over is ignored if it isn't supported, or the node doesn't know that height's weights. It then doesn't show how far its voters have got.
- If a quorum gives its final votes to a value that fails a node's validity test, the node says so in each Output for as long as that lasts. The exception is a quorum that came in a decision and needs a liar's vote: the liar's two earlier votes in that step can keep the alarm out of later Outputs until the decision is sent again.
- A decision can raise `unremembered_vote` even if its value is invalid, or its height is the one that the node decided last. So one decision can raise that and `rival_decision` together.
- A rival lists each voter once, and is reported whether or not the next height has started. Votes that come one by one give only evidence.
