# rounds

This Stet package lets independent organizations keep one shared record, even if some of them crash or lie. They vote on each new value, and so long as the faulty ones have under a third of the voting weight, the honest ones all get the same values in the same order.

The package does no input or output. Your program, the *host*, tells a `Node` what has happened, and the node answers with what to save, what to send and what has been decided. You supply the network, the disk, the timers and the signatures.

## How the voters agree
Each organization is a *voter*, known by its position in a list of weights. A *quorum* is any set of voters that has more than two thirds of the total weight, such as three of four equal voters. Any two quorums share an honest voter, which is what keeps the record from splitting.

A *height* is a position in the record. The voters settle one height at a time, in *rounds* that follow the Tendermint algorithm:

1. The voter whose turn it is proposes a value.
2. Each voter casts a *preliminary vote*, which backs that value or is for nothing.
3. A voter that sees a quorum back a value casts a *final vote* for it. That *locks* the voter, so that it backs no other value at this height unless it sees a quorum back that one in a later round.
4. Final votes for a value from a quorum, all in one round, *decide* it. Otherwise a timer ends the round, and the turn passes on.

A value can be of any type that can be a Map's key. Every vote holds a copy, so agree on a digest of anything large. Messages, decisions and evidence can be written as JSON or bytes.

## A first example
In your own project, run `stet add DIR local/rounds`, where DIR is this folder. Save this program as src/main.stet, and run it with `stet run src/main.stet`. Its only voter has all the weight, and so is a quorum by itself.

```stet
import local/rounds { Node, Voters }

fn is_valid(entry: Text) -> Bool { not entry.is_blank() }

fn main() {
  var node = Node<Text>.new(Voters([1]), me: 0, height: 0, saved: [])
  turn = node.handle(:start, is_valid).value_wanted else panic("the only voter always proposes")
  output = node.handle(:value(turn, "first entry"), is_valid)
  if output.decision is some(decision) {
    Console.print("{decision.height}: {decision.value}")  // 0: first entry
  }
}
```

## Running a node
A host keeps one `Node`, and demo/member.stet is a whole host to copy. `stet run demo/main.stet` runs several of them on a simulated network.

Pass each event to `node.handle(event, is_valid)`, where `is_valid` is your test of whether a value may go in the record. The call fails with a `Rejection` for an event that it can't use. Faulty voters can cause those, so catch them and carry on. At each height, `is_valid` has to give every honest voter the same answers, and not change them with time, or the height can stall.

| Event | When |
|-|-|
| `:start` | At first, and after you've saved and applied each decision. Until then, the next `:decision` is rejected |
| `:start_with(weights)` | In place of `:start`, to change the weights. See [Changing the members](#changing-the-members) |
| `:message(message)` | A proposal or a vote has arrived, and you've checked that `message.sender()` signed it |
| `:decision(decision)` | Another voter has sent a decision, and you've checked the signature of each vote in it |
| `:timeout(timer)` | A timer's delay has passed |
| `:value(turn, value)` | You have the value that the node asked for |

| In the Output | What to do |
|-|-|
| `save` | **Save these durably before anything else,** either in order or all or none. If that fails, drop the node and restart it |
| `send` | Sign these, and send them to all the other voters |
| `timers` | Hand each back after its `delay`. `Options` sets the delays |
| `value_wanted` | Answer with a `:value` |
| `decision` | Save it, apply it, and `:start`. You can then drop that height's saved messages |
| `evidence` | Report or punish a voter that voted or proposed twice |
| `invalid_decision` | Raise an alarm: a quorum chose a value that fails your validity test |
| `unremembered_vote` | Raise an alarm, and [stop signing](#coming-back): this voter has lost its saves, or is running twice. See [Alarms](#alarms) |
| `rival_decision` | Raise an alarm, and stop relying on the record: it has split. See [Alarms](#alarms) |

- **The delays** are `proposal_timeout` or `vote_timeout`, plus `timeout_growth` for each round. `Node.new` fails with `:negative_duration(option)` if any of the three is negative. Zero is allowed, but with no growth, a network that's slower than the timeouts may never decide.
- **To restart,** give `Node.new` the first height whose decision you haven't saved, that height's weights, and all that you saved from it. Then call `sign_from`.
- **Every few seconds,** send each other voter `node.recent_messages_for(voter)` (see [What's sent again](#whats-sent-again)). Without this *repeat*, one lost message can stall a height for good. Every host also has to follow [Coming back](#coming-back).
- **Keep signatures,** since saves, decisions, evidence and recent messages all pass on other voters' votes. An event's own Output may need the signature of its message, or of each vote in its decision. Keep one for longer only if `node.holds(message)`, or a liar could fill your memory. Once you've acted on an Output with a decision, drop those that the node no longer holds. Save each message and decision with its signatures. Have signatures cover your network's name too, so that they can't be replayed in another.
- **Someone who doesn't vote** can check a decision with `decision.is_supported(voters)`, by the weights of its height, and evidence with `evidence.is_conflict()`. Neither call checks signatures.

## What's proved
proved.stet runs real nodes on a network that loses, repeats and reorders messages, fires any timer, crashes nodes, pauses their signing, and lets the faulty voters say anything. Newcomers join it, and the weights may change at every height. These hold for every such run:

- **The record doesn't split.** With under a third of a height's weight faulty, honest voters never decide that height differently, or report a `rival_decision` for it.
- **Every decision can be checked.** It comes with final votes that a quorum of its height really signed for its value, in one round. The value has passed your validity test.
- **The record has no gaps.** A voter decides each height once and in order, even across a restart, if you restart it at the height where it left off.
- **An honest voter keeps its word, even after a crash.** It never casts two different votes in one step, makes two different proposals in one round, or breaks its lock.
- **An honest voter is never blamed,** however many others are faulty. No evidence accuses it, and it's never told of an `unremembered_vote`.
- **Bad input can't crash a node.** Nothing in the package panics, whatever the events, weights or saved messages, and a rejected event changes nothing. That leaves out running out of memory, and a panic in your validity test.

Finer claims cover single calls, such as what `is_supported` and `is_conflict` accept, when an alarm is raised, and what a voter's list of repeats may leave out. `stet prove --list-claims` prints them.

### What the proofs assume
- Signatures can't be forged, only one copy of each honest voter runs at a time, and nothing saved is lost. Your host has to see to those.
- Each `save` is written all or none, before anything is sent.
- All honest hosts give a height the same weights, at each start and restart. Hosts that go by the record alone will, since they've agreed on every height before, but that last step isn't part of the proof.
- A voter is either honest or faulty for a whole run.
- The values are Ints, and the validity test accepts just those in a list, which may be any list. To rule out panics for your own type, put `claim never panics` on your function that calls the node, as test/importer.sh does.

Two of Stet's messages may seem to say otherwise. `stet add` says that some guards could panic, because it doesn't read the claims that rule those out. `stet prove` lists some loop invariants and steps as "Not proved, since this program doesn't build their code", but the same run does prove them, and fails if any one of them is made false.

## What's only tested
- **Nothing proves that the voters go on deciding** once messages get through, or even that a node ever proposes or votes. tests/network/ runs whole networks through changes of members, liars, partitions, pauses in signing and crashes, some of them partway through a save that's written in order.
- **Nothing proves that a voter that's behind catches up.** The hosts in tests/coming_back.tests follow [Coming back](#coming-back) through absences, replaced members, backups and lost disks, on networks that lose nothing. They catch up, save only decisions that were really signed, and sign again only past all their lost votes.
- The order of the proposers and their shares of the turns are only tested. So are what a proposer offers, when timers are set, how long they last, and when a node skips to a later round.
- It's only tested that a voter who votes or proposes twice is caught, and that messages which came early are acted on at the start.
- Some of the finer claims go by what a node has noted: how far each voter has got, which quorum is the newest, and the round in which the last height ended. That it notes those rightly is only tested, as are `height_of` and the exact contents of the repeats.
- The limits on a node's memory are mostly just tested, as is the advice on which signatures to keep.
- Only tests show that a restart accepts what the node saved, that JSON and bytes read back, and that your validity test is asked just between a `:start` and the next decision.

## Limits
- **A split can heal with no alarm.** If a third of the weight is faulty, voters can decide some heights differently and then carry on together. To catch that, put a digest of the last value in each one, and have your validity test check it.
- **A quiet network is slow to wake,** since each round waits longer than the last. After two days with nothing proposed, a decision took 7 minutes. A host with nothing to enter should propose an empty value.
- **A voter that loses its saves unnoticed can vote twice** before any alarm.
- **Liars can swell the repeats.** In one round, 33 liars among 100 voters put 4,356 votes in the full list, where honest voters would put 200.
- **A `max_early_messages` of 100,000 lets one liar waste seconds** of a node's time. That option is how many messages for later rounds and heights a node holds from each voter, before it rejects more as `:too_early`. It's 64 by default.
- **Catching up through many changes of weights is much slower** while the node holds early votes. It took 20 times as long among 100 voters.

## Coming back
These steps bring back a voter that has been away, lost its saves or stopped signing.

1. **At each repeat, tell the others your `node.height()`,** whether or not you sign. Tell everyone in your latest list, and any other host that has told you a greater height since your last repeat, even a stranger: the members may have been replaced. A height isn't a vote and doesn't go to the node, but use a channel on which nobody can tell one in a member's name.
2. **When a host tells you a lower height, answer at once,** though only once between two repeats. Send your decisions from that height on, in order, and then `recent_messages_for` it. Limit the decisions in one answer, but to **more than the network can decide, at its fastest, in two repeats plus the time to ask for, receive and apply them.** Allow several times that if answers get lost. When you get an answer, start after each decision before you pass in the next.
3. **Keep a height `signs_from` on your disk,** 0 at first. Call `node.sign_from(signs_from)` before each node's first start, and whenever you've saved a new one. Below that height the node neither proposes nor votes, and decides only on the others' votes or decisions. Run it just as usual.
4. **If saves may have been lost, stop signing** by setting it to `Int.max_value()`. An operator who restores a backup or replaces a disk does that **before starting the host,** since no alarm may come in time. The host does it on an `unremembered_vote` whose height is `signs_from` or more, before it acts on that Output. In the rare case that this Output has anything to `send`, act only on its alarms and evidence, and restart the node.
5. **To sign again,** the operator makes sure that no other copy is running, and only then asks the other members for their heights. Set `signs_from` to **the highest answer plus 2**, since the lost copy may have been one height ahead of them all. Then repeat the node's start, since it acts only on an event.

The answers in step 5 have to come from others who have kept their saves, and have over two thirds of the weight at the height after the highest answer. If the weights may change, wait until a record shows them. Any such answers will do, so you can leave out one that's absurdly high.

Until it signs again, a voter counts as down. If the others aren't a quorum without it, the network stalls, and the package offers no way out.

`node.height_of(voter)` is no substitute for steps 1 and 2. It goes by the furthest vote or proposal that the node has heard, so it's wrong about a voter that has gone back or doesn't sign.

## What's sent again
`node.recent_messages()` is the full list, which you can still send to everyone. `node.recent_messages_for(voter)` is that list, in the same order, less the voter's own messages and those from steps that it has been through. Going by the furthest message that the node has heard from it, a voter has been through:

- a round's proposal, once it has voted in that round;
- a round's preliminary votes, once it has cast its final vote there;
- a whole round, once it has been heard in a later round or height.

A voter that the node hasn't heard, or doesn't know, gets the full list. Two kinds of message stay in even from those steps, since a height could stall for good without them:

- **The newest quorum of preliminary votes for a value,** until the voter is heard to lock in that round or a later one, or is heard at a later height. It needs them to give up an older lock, or to propose that value.
- **The node's own furthest message,** if the voter has been heard at a later height, or has used up its `max_early_messages` so that it can't be. That's how a host that goes by `height_of` learns which decisions to send.

A voter isn't sent its own messages back, so these lists won't tell it that it has lost its saves. A double vote is also less likely to be noticed once the voters are past its step.

## Changing the members
After applying a decision, start the next height with `:start_with(weights)`. **Work the weights out from the record alone,** so that every host gets the same ones. They last until the next change, and a plain `:start` keeps them. Positions are permanent: a newcomer goes at the end, and a leaver gets weight 0.

Here the only member hands over to a newcomer, and then an outsider checks the whole record, each decision by the weights that the ones before it lead to:

```stet
import local/rounds { Decision, Event, Node, Voters }

const first_weights: List<Int> = [1]

fn is_valid(entry: Text) -> Bool { not entry.is_blank() }

fn weights_after(entry: Text, weights: [Int]) -> List<Int> {
  if entry == "hand over" { List.filled(weights.size, 0) + [1] } else { copy weights }
}

// An outsider needs only the first weights and the rule. It has to check the signatures too.
fn is_genuine(record: [Decision<Text>]) -> Bool {
  var voters = Voters(first_weights)
  for height, decision in record {
    if decision.height != height or not decision.is_supported(voters) { return false }
    voters = Voters(weights_after(decision.value, voters.weights))
  }

  true
}

// A voter with all the weight decides by itself.
fn enter(edit node: Node<Text>, start: Event<Text>, entry: Text) -> Decision<Text> {
  turn = node.handle(start, is_valid).value_wanted else panic("it always proposes")
  node.handle(:value(turn, entry), is_valid).decision else panic("it's a quorum")
}

fn main() {
  var founder = Node<Text>.new(Voters(first_weights), me: 0, height: 0, saved: [])
  handover = enter(edit founder, :start, "hand over")

  var newcomer = Node<Text>.newcomer(Voters(first_weights), me: 1, height: 0, saved: [])
  _ = newcomer.handle(:start, is_valid)
  _ = newcomer.handle(:decision(handover), is_valid)
  weights = weights_after(handover.value, first_weights)
  entry = enter(edit newcomer, :start_with(weights), "under new management")
  Console.print("{weights}: {is_genuine([handover, entry])}")  // [0, 1]: true

  // The founder goes on as if it had never left.
  forgery = enter(edit founder, :start, "still mine")
  Console.print("{is_genuine([handover, forgery])}")  // false
}
```

- **A height's weights are fixed** when a node is made at it, or else by its first start. The same weights again are a plain start. A start is rejected as `:too_few_voters` if its list is shorter than the last, or else as `:weights_already_fixed`, or as `:bad_weights(problem)` if `Voters.new` would refuse it. Have your validity test refuse a value that would lead to such a list.
- **A start can vote and decide at once,** on messages that came early. So keep the weights with the rest of your own state, for `is_valid` and for the next change. `node.voters()` has the old ones until that start.
- **A newcomer catches up** with `Node.newcomer`, which takes what `Node.new` does, and restarts it too. Make it at height 0 with the first weights, or check a copy of the record as an outsider does, and make it at the next height with that height's weights. Then run it as any other node, changing the weights as the record says. Until it's listed, it acts as a voter of weight 0. The others reject its votes as `:unknown_voter` until they start with a list that has it. From then on they tell it their heights, and it catches up as any other voter does. So send to everyone in your latest list, whatever their weight. To catch up sooner, a newcomer tells its height to the present members, who may not be in its own list yet. A height stalls while a third of its weight is still catching up.
- **A leaver keeps serving decisions** at least until it has decided the first height at which it has no weight. It starts that height with the new list, or it wouldn't know the newcomers. That decision shows that honest members of the new list have the record, and before it, the leavers may have the only copies. If those members may have begun from a later height, make sure that someone keeps the earlier decisions.
- **A leaver's key still counts at the heights where it had weight.** Whoever gathers the keys of over two thirds of an old height's weight can forge another record from there on, which an outsider or a newcomer would accept. So a leaver has to guard its key or destroy it, and one that leaks counts as faulty at those heights.

## Whose turn it is
`voters.proposer(height, round)` depends on nothing but those and the weights. Equal weights take strict turns. Other fixed weights get shares that are a few turns from exact, or at times a few dozen among a hundred voters or more, and even a voter with under a third of the weight may get a few turns in a row. The turns go on following the weights while those drift, since changes that add up to a hundredth of the total weight can gain or lose a voter only about a hundredth of all the turns.

**Whoever can make large changes, or add and drop voters, can still steer the turns.** That includes moving any weight to or from 0, however small it is. Your rule for the weights has to keep that power from any one member.

**Hosts must upgrade to this version together, between heights.** Earlier ones gave unequal weights another order, and hosts that disagree on it reject each other's proposals. Have every host stop once it has saved the same decision, before it starts the next height. Messages saved under the old order may be refused as `:saved_under_other_weights`, but the decisions are as good as ever.

## Alarms
Each of these two alarms is only in the Output of the `:decision` that causes it, and comes again if that event is repeated. The node carries on just as it would without it, so it's up to you to act.

**`unremembered_vote`** is a vote in this voter's name that the node has no record of, and would reject as `:not_sent_by_me` if it came by itself. It was in a decision whose votes are a quorum by its height's weights. The node takes the decision and doesn't adopt the vote, but it may go on to vote twice, and be punished.

- Stop signing as [Coming back](#coming-back) says, and tell an operator. While the node catches up, expect the alarm again for each lost vote below `signs_from`.
- If a second copy is running, stop it. If neither that nor lost saves explains the vote, someone else has the key.
- Silence doesn't show that the saves are whole, since a decision needn't include this voter's vote.

**`rival_decision`** has a quorum for another value at the height that this node decided last, in any round, and valid or not. It takes a third of the weight being faulty, so other voters may have a different record from that height on. There may be no `evidence` with it.

- Save the rival and your own decision for that height, with their signatures. Together they prove the split to anyone, so send both to the other organizations.
- Stop applying decisions and signing, and tell an operator. The package can't say which side is right, or mend the record.

A node doesn't know its decisions from older heights, or from before a restart, so it reports no rival to those. To catch them, check each decision that arrives against your own record, once you've checked its signatures:

```stet
import local/rounds { Decision, Voters }

// record has your decisions from height 0 on, and voters has the weights at the decision's height.
fn is_rival(decision: Decision<Text>, record: [Decision<Text>], voters: Voters) -> Bool {
  own = record.get(decision.height) else return false
  decision.value != own.value and decision.is_supported(voters)
}
```
