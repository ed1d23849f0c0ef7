// Each voter's list of recent messages. The node is voter 1. Among four equal voters, rounds 0 to 3
// of height 0 are proposed by voters 0, 3, 2 and 1.

import random
import rounds { Event, Message, Node, Options, Rejection, Round, Stage, Step, Timer, Voter, Voters }
import ./helpers {
  between_heights, feed, four, hear, proposal, start_with, started, tell, time_out, vote,
}

fn votes(by: [Voter], step: Step, value: Int?, round: Round = 0) -> List<Message<Int>> {
  by.map(voter => vote(by: voter, step, value, round: round))
}

fn after_proposal() -> Node<Int> {
  var node = started<Int>(me: 1)
  tell(edit node, proposal(by: 0, value: 5))
  node
}

test "a voter that's unheard or unknown gets the full list, and a proposer doesn't get its own" {
  node = after_proposal()
  mine = vote(by: 1, :preliminary, value: 5)
  expect node.recent_messages_for(each(2, 9)) == [proposal(by: 0, value: 5), mine]
  expect node.recent_messages_for(0) == [mine]
}

test "a voter's list loses each step that it has been through" {
  var node = after_proposal()
  offer = proposal(by: 0, value: 5)
  mine = vote(by: 1, :preliminary, value: 5)
  second = vote<Int>(by: 2, :preliminary, none)
  third = vote<Int>(by: 3, :preliminary, none)

  // Voter 2 is past the proposal.
  tell(edit node, second)
  expect node.recent_messages_for(2) == [mine]
  expect node.recent_messages_for(0) == [mine, second]
  expect node.recent_messages_for(3) == [offer, mine, second]

  // It's past the preliminary votes.
  finals = votes(by: [1, 2], :final, none)
  tell(edit node, third)
  time_out(edit node, :preliminary)
  tell(edit node, finals[1])
  expect node.recent_messages().size == 6
  expect node.recent_messages_for(2) == [finals[0]]
  expect node.recent_messages_for(3) == [mine, second] + finals
  expect node.recent_messages_for(0) == [mine, second, third] + finals

  // It's in the next round.
  next = votes(by: [1, 2], :preliminary, none, round: 1)
  tell(edit node, vote(by: 3, :final, none))
  time_out(edit node, :final)
  time_out(edit node, :proposal)
  tell(edit node, next[1])
  for _ in 0..2 {
    expect node.recent_messages().size == 9
    expect node.recent_messages_for(2) == [next[0]]
    expect node.recent_messages_for(3) == finals + next
  }
}

test "a voter that's behind gets the full list, even if it has left" {
  var node = between_heights()
  start_with(edit node, [1, 1, 1, 0, 1])
  offer = proposal(by: 4, value: 7, height: 1)
  tell(edit node, offer)
  mine = vote(by: 1, :preliminary, value: 7, height: 1)
  expect node.recent_messages_for(each(2, 3)) == [offer, mine]
  expect node.recent_messages_for(4) == [mine]
}

test "after two failed rounds, each of a hundred voters gets 99 messages in place of 400" {
  var node = Node<Int>.new(Voters(List.filled(100, 1)), 1, 0, [])
  feed(edit node, :start)
  others: List<Voter> = [0] + List.filled_by(98, at => Voter(at + 2))
  for round in 0..2 {
    if round > 0 { time_out(edit node, :final) }
    time_out(edit node, :proposal)
    for step in Step.all { hear(edit node, by: others, step, none, round) }
  }

  expect node.round() == 1 and node.recent_messages().size == 400
  expect node.recent_messages_for(2).size == 99
  expect node.recent_messages_for(2) == votes(by: [1, 0] + others[2..], :final, none, round: 1)
}

test "a voter that's ahead in the same height gets nothing, whatever it's heard to say later" {
  var node = after_proposal()
  tell(edit node, each(vote(by: 3, :final, none), proposal(by: 3, value: 6, round: 1)))
  tell(edit node, vote(by: 3, :preliminary, none))
  expect node.recent_messages_for(3).is_empty()
}

test "a rejected message takes nothing out of its voter's list" {
  var node = after_proposal()
  expect tell(edit node, proposal(by: 2, value: 6, round: 1)) fails :not_the_proposer
  expect node.recent_messages_for(2) == node.recent_messages()
}

test "an early proposal takes a round out of its voter's list only once it's known to be in turn" {
  var node = between_heights()
  first = vote<Int>(by: 0, :final, none, height: 1)
  voter = each(2, 3)
  tell(edit node, first)
  tell(edit node, proposal(by: voter, value: 7, height: 1, round: 5))
  expect node.recent_messages_for(voter) == [first]

  feed(edit node, :start)
  expect node.recent_messages_for(voter).is_empty() == (voter == 2)
}

// It has locked onto 5 in round 0, with the backing of voters 0 and 3.
fn after_quorum() -> Node<Int> {
  var node = after_proposal()
  tell(edit node, vote(by: 2, :preliminary, none))
  hear(edit node, by: [0, 3], :preliminary, value: 5)
  node
}

test "a voter that went past the newest quorum without locking gets it, and no more of that step" {
  var node = after_quorum()
  tell(edit node, vote(by: 0, :final, none))
  quorum = votes(by: [1, 3], :preliminary, value: 5)
  expect node.recent_messages_for(0) == quorum + [vote(by: 1, :final, value: 5)]

  tell(edit node, vote(by: 0, :preliminary, value: 5, round: 1))
  for _ in 0..each(0..3) { time_out(edit node, :final) }
  expect node.recent_messages_for(0) == quorum
}

test "a voter that has locked in the newest quorum's round, or since, doesn't get it" {
  var node = after_quorum()
  round = each(0, 1)
  tell(edit node, vote(by: 0, :final, value: 5 + round, round: round))
  expect node.recent_messages_for(0)
    == if round == 0 { [vote(by: 1, :final, value: 5)] } else { [] }
}

test "a voter with an older lock gets the newest quorum, and nobody gets the older one" {
  var node = after_quorum()
  tell(edit node, vote(by: 0, :final, value: 5))
  hear(edit node, by: [0, 2, 3], :preliminary, value: 6, round: 1)
  (voter, other) = each((0, 2), (2, 0))
  tell(edit node, vote(by: voter, :preliminary, none, round: 2))
  expect node.recent_messages_for(voter) == votes(by: [other, 3], :preliminary, value: 6, round: 1)
}

test "a voter at a later height gets only the node's furthest message" {
  var node = after_quorum()
  tell(
    edit node,
    each(vote(by: 2, :preliminary, none, height: 1), proposal(by: 2, value: 7, height: 9)),
  )
  expect node.recent_messages_for(2) == [vote(by: 1, :final, value: 5)]

  for _ in 0..2 { time_out(edit node, :final) }
  time_out(edit node, :proposal)
  expect node.recent_messages_for(2) == [vote(by: 1, :preliminary, none, round: 2)]
}

test "a voter in a later round gets the node's furthest message while its early room is full" {
  var node = between_heights(Options { max_early_messages: 2 })
  feed(edit node, :start)
  time_out(edit node, :proposal)
  tell(edit node, vote(by: 2, :final, none, height: 1, round: 1))
  expect node.recent_messages_for(2).is_empty()

  tell(edit node, vote(by: 2, :final, none, height: 1, round: 2))
  expect node.recent_messages_for(2) == [vote(by: 1, :preliminary, none, height: 1)]

  time_out(edit node, :final)
  expect node.recent_messages_for(2).is_empty()
}

// A slow model of the list, which goes by the messages that the node has accepted or sent.

fn shows_it_was_through(said: Message<Int>, message: Message<Int>) -> Bool {
  said_at = (said.height(), said.round())
  sent_at = (message.height(), message.round())
  if said_at != sent_at { return said_at > sent_at }
  :vote(own) = said else return false
  :vote(other) = message else return true
  own.step == :final and other.step == :preliminary
}

fn newest_quorum(node: Node<Int>) -> List<Message<Int>> {
  for round in reverse 0..4 {
    for value in [5, 6] {
      held = List
        .filled_by(4, voter => vote(by: voter, :preliminary, value, height: node.height(), round))
        .filter(message => node.holds(message))
      if held.size >= 3 { return held }
    }
  }

  []
}

const room = 4

fn model_list(node: Node<Int>, heard: [Message<Int>], voter: Voter) -> List<Message<Int>> {
  full = node.recent_messages()
  said = heard.filter(message => message.sender() == voter)
  if said.is_empty() { return full }

  is_ahead = said.any(own => own.height() > node.height())
  early = said.count(own => (own.height(), own.round()) > (node.height(), node.round()))
  mine = full.filter(message => message.sender() == 1)
  quorum = newest_quorum(node)
  locks = said.filter(
    own => own is :vote(cast)
      and cast.height == node.height()
      and cast.step == :final
      and cast.value is not none
  )

  full.filter(message => {
    is_news = not said.any(own => shows_it_was_through(own, message))
    is_missed =
      quorum.has(message) and not is_ahead and locks.all(lock => lock.round() < message.round())
    is_my_last = mine.has(message) and not mine.any(own => shows_it_was_through(own, message))
    message.sender() != voter
      and (is_news or is_missed or (is_my_last and (is_ahead or early == room)))
  })
}

test "each voter's list matches the model, whatever the node has heard" (seed: Int) {
  var rng = random.new(seed), heard = List<Message<Int>>()
  var node = Node<Int>.new(four(), 1, 0, [], Options { max_early_messages: room })
  for _ in 0..80 {
    heard += feed(edit node, :start).send
    round = rng.below(4)
    value = 5 + round % 2
    event: Event<Int> = match rng.below(8) {
      0 => :timeout(Timer {
        height: node.height(),
        round,
        stage: Stage.all[rng.below(3)],
        delay: 0s,
      })
      1 => :message(
        proposal(by: four().proposer(node.height(), round), value, height: node.height(), round)
      )
      else => {
        height = node.height() + if rng.chance(0.02) { 1 } else { 0 }
        step: Step = if rng.chance(0.7) { :preliminary } else { :final }
        backed = if rng.chance(0.7) { some(value) } else { none }
        :message(vote(by: rng.below(4), step, backed, height, round))
      }
    }

    output = feed(edit node, event) catch Rejection(rejection) {
      expect rejection is :too_early | :not_sent_by_me
      continue
    }

    if event is :message(message) { heard.push_unique(message) }
    heard += output.send
    for voter in 0..5 {
      expect node.recent_messages_for(voter) == model_list(node, heard, voter)
    }
  }
}
