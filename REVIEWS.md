# Reviews

These are as they were written. Since then, bugs 1 and 2 of the first review and its question about a backup have been dealt with, and so have bugs 1 to 3 of the second. The question about a voter's list is settled as built.

## 2027-01-08, of 4342309

### What I tried
All of it went through callers that aren't committed.

- 920,000 runs of 2 to 6 voters, in which an enemy chose each delivery, timer, lie and crash, some partway through a save. Weights changed, and `max_early_messages` was 1, 2, 3 or 64. Each run then had to recover on `recent_messages_for` and decisions alone. None split, stalled or raised a false alarm. The same runs do stall if either of the two kinds of message that stay in a list is taken out.
- Hosts that do just what README.md says, through absences, replaced members, newcomers and a restored disk.
- A lock on a value that's itself `none`, saved as JSON and read back. Proposers at the largest heights, rounds and weights. Floods of lies among 400 voters, and long catch-ups among 100 and 1,000.

In bugs 1 and 2, messages take 50 ms and none is lost, the options are the defaults, and hosts repeat every 2 s.

### Bugs
**1. A member that's away while the others are replaced never catches up, and the network can stall for good.**

- Input: the weights are [1, 1, 1, 1] at height 0, and [1, 0, 0, 0, 1, 1, 1] from height 1. Voter 0 is down from the start. Each host sends to everyone in its latest list, and the newcomers 4 to 6 also send to the present members. After 60 s the leavers 1 to 3 stop, long after README.md lets them, and voter 0 starts at height 0. After another 60 s, voter 6 stops.
- Right answer: voter 0 catches up, and 0, 4 and 5 go on deciding. They're honest, have three quarters of the weight and can reach each other (NOTES.md, rule 7).
- What happened: an hour later, voter 0 was still at height 0, and 4 and 5 were still at 96. Voter 0 rejected all that they sent as `:unknown_voter`, and their `height_of(0)` was none, so they sent it no decisions. No Output raised an alarm.
- It's the same with the full lists, and if voter 0 did vote at height 0 but the newcomers have restarted since. It doesn't happen if voter 0 also sends to members outside its list, which README.md asks only of a newcomer.

**2. With a limit on decisions that meets README.md's advice, a newcomer falls further behind for ever.**

- Input: the weights are [1, 1, 1, 1, 0], and the network decides 13 or 14 heights between two sendings. Hosts send at most 20 decisions at a time, which is "more than the network can decide between two sendings". Voter 4 starts at height 0 when the others are at 400.
- Right answer: it catches up, as README.md says that it will.
- What happened: it was 1,293 heights behind after 10 minutes, 2,219 after 20, and 3,186 after 30. With a limit of 25 it stayed about 400 behind, and with 30 it caught up. With a `proposal_timeout` of 10 s, a limit of 50 left it 4,653 behind after 30 minutes.
- It's the same with the full lists, and for a newcomer that's admitted at height 10 with weight 1 beside four of 100 (372 behind at first, and 2,419 after 30 minutes). The demo's limit of 1,000 is far enough above its rate to hide this.

**3. Catching up is 20 times slower once the node has heard the live network, if the weights keep changing.**

- Input: 100 voters of about 1,000 each, one of whose weights changes at each height. A follower at height 0 first accepts 64 votes from each voter for heights from 300,000 on, as it would from a running network. It then takes 300,000 decisions of 67 votes, each followed by `:start_with`.
- Right answer: about the 5 s that the same decisions take without those early votes.
- What happened: it took 104 s. With 1,000 voters and 1,000 heights, it took 5 s against 0.2 s. With no change of weights, it's 3 to 5 times slower. These times leave out a host's checks of signatures, which may cost more.

### For the owner to decide
- **A voter restored from an older backup never catches up, and gets no alarm.** Of four equal voters at height 133, I put voter 3 back to its disk of height 66. An hour later it was still there. The others' `height_of(3)` stayed at 133, so it rejected all their decisions as `:height_not_started`. The proofs assume that nothing saved is lost, but README.md gives no way back from this, and says that a voter which has lost its saves can catch up. Should there be one?
- **A voter that has lost its saves can vote twice with no warning.** Voter 1 backed 5 at 0/0, restarted with nothing saved, took a peer's list for it, timed out and voted for nothing. The peer reported it as evidence. README.md says that the lists won't tell a voter of lost saves. Is that acceptable, where evidence gets a voter punished?
- **Liars who work together can swell every list of repeats.** A third value counts if it has a backer, so each liar can vote for all the others' values. In one round, 33 liars among 100 equal voters put 4,356 votes in the full list, where honest voters would put 200. Among 400 voters it was 70,756, and one node's lists for the honest voters came to 18.8 million messages. Should that be bounded more tightly?
- **The open question in NOTES.md.** My runs agree that both kinds of message have to stay in a voter's list.

## 2027-01-08, again, of bd8122d

### What I tried
I looked where the review above didn't, through callers that aren't committed. I didn't run its cases again.

- Who gets the turns when the weights change at every height, in networks of 4 and 10 voters over 20,000 heights.
- Hosts that obey README.md after an alarm, a split that heals, and two days with nothing to propose.
- These showed nothing wrong: rejoining a fast network after a short outage, JSON and bytes that are empty, cut short, damaged or deeply nested, and an importer's `claim never panics` for Text, bytes, a digest and a variant.

In the networks below, messages take 50 ms and the options are the defaults. Hosts repeat every 2 s with at most 1,000 decisions, as the demo's do.

### Bugs
**1. When the weights grow steadily, a voter with a quarter of the weight gets every turn.**

- Input: four honest voters begin with [25, 25, 25, 25]. After each height h, every host adds 1 to the weight of voter h % 4, as a reward, and starts with that list. So the weights never differ by more than 1.
- Right answer: each proposes about 5,000 of the first 20,000 values, as with fixed weights. SPEC.md asks for rotating proposers, and NOTES.md says that each height passes the turn on.
- What happened: they proposed 19,488, 390, 51 and 71. Voter 0 proposed all 18,316 from height 1,684 on, so it alone chose what went in the record. With voter 0 down, voter 3 proposed 19,335, and the run took 23 hours of the network's time, against 6.5 with fixed weights.
- It's the same with the weights and the reward a million times larger. From 1,000 each with a reward of 10, the shares were 5,285, 189, 1,803 and 12,723. Of ten voters from 10 each with a reward of 1, two proposed 17,527 values.

**2. After an `unremembered_vote`, a host that obeys README.md saves decisions that it can't prove.**

- Input: voter 1 of [1, 1, 1, 1] has nothing saved, and takes a decision for 5 at 0/0 by 0, 1 and 2, which raises the alarm. Its host signs nothing more, and goes on "saving, applying decisions and passing in events". It starts height 1, and passes in voter 3's proposal of 7, and then the preliminary and the final votes of 0, 2 and 3.
- Right answer: a decision that the host can save with its signatures, as README.md asks, and that a peer or an outsider accepts. Voters 0, 2 and 3 signed a quorum.
- What happened: the node decided on voter 2's vote, with the votes of 1, 0 and 2. Voter 1's was never signed. With the two that were, a peer rejected the decision as `:unsupported_decision`. Nothing warns the host of this.
- In a network where voter 1 lost its saves at height 6, all 508 decisions that it recorded after the alarm, in ten minutes, lacked a signed quorum.

**3. Such a host also never catches up, if it's behind by more than one sending.**

- Input: of four equal voters at height 3,000, voter 1 loses its whole disk. The others restart while it's down. It comes back at height 0, gets the alarm at height 1, and signs nothing more.
- Right answer: it catches up, as README.md says that it will. It mustn't sign again until it's past 3,000.
- What happened: an hour later it was at height 1,000, and the others were at 6,167. Voter 0's `height_of(1)` was still 0, and it got the same 1,000 decisions each time. A host that ignored the alarm and went on signing did catch up.
- This differs from the restored backup above, which gets no alarm, and whose peers think that it's further on than it is.

**4. A liar can make `invalid_decision` go quiet while the node is still stuck.** This one is small.

- Input: voter 1 of [1, 1, 1, 1] has started height 0, and negative values are invalid. Voter 0 sends final votes for 7 and for 8 at 0/0. Then comes a decision for -1 at 0/0 by 0, 2 and 3, in that order, and then a `:start` and a vote.
- Right answer: the alarm is in all three Outputs. NOTES.md says "in each Output for as long as that lasts".
- What happened: it was only in the decision's own. It came back, and stayed, once the decision was sent again.

### For the owner to decide
- **A split can heal with nobody told.** Voters 2 and 3 of four equal ones were faulty, and each ran a copy on both sides of a 30 s partition between 0 and 1. The copies on 1's side then stopped. Ten minutes later, 0 and 1 were both at height 4,008, with different values at 12 heights. There was no `rival_decision` and no evidence, and no decision had arrived that README.md's `is_rival` would catch. That takes more faults than the guarantee allows, but it's the case that the alarm is for. Should hosts be told to compare records, or to put a digest of the last value in each one?
- **A quiet network is slow to wake.** After two days in which no host answered `value_wanted`, four voters were in round 584. Once hosts answered each new request, the first decision took 7 minutes. Should README.md tell a host with nothing to enter to propose an empty value?
- **A large `max_early_messages` lets one liar waste a node's time.** Filling its room took 0.08 s at a limit of 10,000, and 9 s at 100,000. The default of 64 is far below that. Should README.md warn against raising it so far?
