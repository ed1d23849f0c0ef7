# Reviews

## 2027-01-08, of 4342309

### What I tried
All of it went through callers that aren't committed.

- 920,000 runs of 2 to 6 voters, in which an enemy chose each delivery, timer, lie and crash, some partway through a save. Weights changed, and `max_early_messages` was 1, 2, 3 or 64. Each run then had to recover on `recent_messages_for` and decisions alone. None split, stalled or raised a false alarm. The same runs do stall if either of the two kinds of message that stay in a list is taken out.
- Hosts that do just what README.md says, through absences, replaced members, newcomers and a restored disk.
- A lock on a value that's itself `none`, saved as JSON and read back. Proposers at the largest heights, rounds and weights. Floods of lies among 400 voters, and long catch-ups among 100 and 1,000.

In bugs 1 and 2, messages take 50 ms and none is lost, the options are the defaults, and hosts repeat every 2 s.

### Bugs
**1. A member that's away while the others are replaced never catches up, and the network can stall for good.**

- Input: the weights are [1, 1, 1, 1] at height 0, and [1, 0, 0, 0, 1, 1, 1] from height 1. Voter 0 is down from the start. Each host sends to everyone in its latest list, and the newcomers 4 to 6 also send to the present members. After 60 s the leavers 1 to 3 stop, long after README.md lets them, and voter 0 starts at height 0. After another 60 s, voter 6 stops.
- Right answer: voter 0 catches up, and 0, 4 and 5 go on deciding. They're honest, have three quarters of the weight and can reach each other (NOTES.md, rule 7).
- What happened: an hour later, voter 0 was still at height 0, and 4 and 5 were still at 96. Voter 0 rejected all that they sent as `:unknown_voter`, and their `height_of(0)` was none, so they sent it no decisions. No Output raised an alarm.
- It's the same with the full lists, and if voter 0 did vote at height 0 but the newcomers have restarted since. It doesn't happen if voter 0 also sends to members outside its list, which README.md asks only of a newcomer.

**2. With a limit on decisions that meets README.md's advice, a newcomer falls further behind for ever.**

- Input: the weights are [1, 1, 1, 1, 0], and the network decides 13 or 14 heights between two sendings. Hosts send at most 20 decisions at a time, which is "more than the network can decide between two sendings". Voter 4 starts at height 0 when the others are at 400.
- Right answer: it catches up, as README.md says that it will.
- What happened: it was 1,293 heights behind after 10 minutes, 2,219 after 20, and 3,186 after 30. With a limit of 25 it stayed about 400 behind, and with 30 it caught up. With a `proposal_timeout` of 10 s, a limit of 50 left it 4,653 behind after 30 minutes.
- It's the same with the full lists, and for a newcomer that's admitted at height 10 with weight 1 beside four of 100 (372 behind at first, and 2,419 after 30 minutes). The demo's limit of 1,000 is far enough above its rate to hide this.

**3. Catching up is 20 times slower once the node has heard the live network, if the weights keep changing.**

- Input: 100 voters of about 1,000 each, one of whose weights changes at each height. A follower at height 0 first accepts 64 votes from each voter for heights from 300,000 on, as it would from a running network. It then takes 300,000 decisions of 67 votes, each followed by `:start_with`.
- Right answer: about the 5 s that the same decisions take without those early votes.
- What happened: it took 104 s. With 1,000 voters and 1,000 heights, it took 5 s against 0.2 s. With no change of weights, it's 3 to 5 times slower. These times leave out a host's checks of signatures, which may cost more.

### For the owner to decide
- **A voter restored from an older backup never catches up, and gets no alarm.** Of four equal voters at height 133, I put voter 3 back to its disk of height 66. An hour later it was still there. The others' `height_of(3)` stayed at 133, so it rejected all their decisions as `:height_not_started`. The proofs assume that nothing saved is lost, but README.md gives no way back from this, and says that a voter which has lost its saves can catch up. Should there be one?
- **A voter that has lost its saves can vote twice with no warning.** Voter 1 backed 5 at 0/0, restarted with nothing saved, took a peer's list for it, timed out and voted for nothing. The peer reported it as evidence. README.md says that the lists won't tell a voter of lost saves. Is that acceptable, where evidence gets a voter punished?
- **Liars who work together can swell every list of repeats.** A third value counts if it has a backer, so each liar can vote for all the others' values. In one round, 33 liars among 100 equal voters put 4,356 votes in the full list, where honest voters would put 200. Among 400 voters it was 70,756, and one node's lists for the honest voters came to 18.8 million messages. Should that be bounded more tightly?
- **The open question in NOTES.md.** My runs agree that both kinds of message have to stay in a voter's list.
