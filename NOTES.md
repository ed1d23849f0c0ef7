# Notes

## Rules that must always hold
1. If the hosts work out the same weights from the same record, and under a third of each height's weight is faulty, honest voters never decide differently, through any changes and restarts.
2. A decision needs final votes from more than two thirds of its height's weight in one round, and comes with those votes, each listed once, and none from outside that height's list.
3. A locked voter backs another value only after seeing a newer quorum for it.
4. An honest voter never votes twice in one step of a round, or proposes twice in a round, even after a crash.
5. A voter never backs or decides a value that fails its validity test.
6. Evidence accuses only a voter who really sent two conflicting messages.
7. With under a third faulty, the voters go on deciding once messages get through, even if every member is replaced at once.
8. A node's decisions come one for each height, in order and with no gap.
9. No event makes a node panic.
10. No timer has a negative delay.
11. With under a third of each height's weight faulty, no node ever reports a rival decision.
12. A voter that runs once, keeps its saves and restarts as README.md says is never told of a vote that it doesn't remember, whatever the others send.
13. Every quorum, skip, turn and alarm goes by the weights of its own height, whenever its messages arrived.
14. A node's memory doesn't grow with the number of changes.
15. A voter's list of recent messages has only messages from the full list, in the same order, and none of that voter's own. Asking for one changes nothing.
16. Over a long run, each voter's share of the turns is close to its share of the weight, whatever small changes are made between heights.
17. Every decision that a host saves has a quorum of votes that were really signed, if the host follows README.md, and whether or not it signs.
18. An honest voter that's behind catches up, however it fell behind and whether or not it signs, once hosts that have the record and follow README.md can exchange messages with it.

## Other rules
- Each height and each round passes the turn on, and equal weights take strict turns, though not in the list's order. Changing the order would split a running network.
- A voter may have weight 0. It follows along and decides, but never counts or proposes. No weight may be negative, and the total has to be positive and fit in an Int.
- A height's weights are fixed when a node is made at it, or else by its first start. Weights are the same only if their lists are equal, so scaling or padding them is a change. A list that's too short is rejected as `:too_few_voters`, even if the weights are fixed too. A start with weights that `Voters.new` would refuse is rejected as `:bad_weights`, unless the list is too short or the weights are fixed.
- A voter is known once it's in the node's latest list. Any other's message is rejected as `:unknown_voter`, whatever its height.
- Until a height's weights are fixed, a node holds each known voter's first proposal for a round, and a second is evidence. Such a proposal shows only which height its voter is at, and so takes no round of that height out of the voter's list. At the start, the true proposer's counts toward skips and timers, and the others are dropped, and no longer count toward `max_early_messages`.
- Before a height's start, `recent_messages()` has only those proposals that are in turn by the latest list.
- For its list, a voter is heard through any message that the node accepts or restarts from, whoever passed it on. A rejected message doesn't count.
- The last height is judged by its own weights. Another voter's vote there, if that height's list lacks the voter, shows how far it has got, and is neither held nor evidence.
- A node doesn't know the weights of older heights, or those from before a restart. A proposal for such a height is never out of turn, and a decision for one is ignored, and doesn't show how far its voters have got.
- A newcomer acts as a voter of weight 0 until it's listed, but leaves its own vote out of its decisions. It knows itself, so it takes its own votes back, and rejects others in its name as `:not_sent_by_me`. `Node.newcomer` for a listed position makes an ordinary node.
- If a quorum gives its final votes to a value that fails a node's validity test, the node doesn't decide it, and says so in each Output for as long as that lasts. The exception is a quorum that came in a decision and needs a liar's vote: the liar's two earlier votes in that step can keep the alarm out of later Outputs until the decision is sent again.
- A node skips to the latest round that more than a third of the weight has reached or passed. For that and for the timers, a voter that has been heard at a later height doesn't count.
- A voting step's timer starts once more than two thirds of the weight has reached or passed that step. A round that decides nothing always ends by its timer or by a skip.
- A proposer offers the value with the newest quorum of preliminary votes again, if it has seen one that passes its validity test. Otherwise it asks for a value, and an answer that comes after the round has ended is ignored.
- Until its start, a node takes in messages and late decisions, and reports evidence and those decisions' alarms, but does nothing else. It ignores a `:value` or a timer.
- Only a round's first proposal is considered. A quorum of votes is enough to lock or decide without it.
- A double vote counts toward both values, and a third value counts only if it has a backer already. Evidence is reported once for each voter and step, though it may be reported again after a restart.
- A node holds up to `max_early_messages` (64 unless changed) from each voter for later rounds and heights, and rejects more as `:too_early`.
- Of the heights that are over, a node keeps only the last, up to the round in which it ended. Older messages are ignored, and so give no evidence.
- A message in the node's own name that it has no record of is rejected as `:not_sent_by_me`, unless it's old enough to be ignored. It means that saved messages were lost, or that the voter is running twice.
- Decisions from others are taken one height at a time, each after a `:start`. The other voters' votes in one count as if they had come by themselves, even if it's for the height that the node decided last. One for that height is ignored if it has no quorum.
- A decision may have a vote in the node's own name that would be rejected as `:not_sent_by_me` by itself. The node takes the decision, and doesn't adopt the vote. If the decision isn't rejected and its votes are a quorum, it hands the host that vote, even if the value is invalid or the height is the one that it decided last.
- A decision is a rival if its votes are a quorum, it's for the height that the node decided last, and its value differs from the one decided. The node hands it to the host with each voter listed once, whatever its round or validity, and whether or not the next height has started. Votes that come one by one give only evidence.
- Each of those two alarms is only in the Output of the `:decision` that causes it, and comes again if that's repeated. One decision can cause both. Neither changes what the node accepts, sends, saves or decides.
- A node that isn't signing sets no timer for a proposal, ignores a `:value`, and acts on no timer but the one that ends a round. It keeps the messages that it cast or saved before, so they raise no alarm, and bind it if it signs at that height again. It still reports evidence and alarms. If it's told to sign at its present height, it takes part from its next event on.
- A node refuses to start below the height of a message that it saved.
- The last height that can be decided is one below the largest Int. A node at the largest rejects any start as `:out_of_heights`.
- If the others aren't a quorum without a voter that has lost its saves, the network stalls, and the package offers no way out.
