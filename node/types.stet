// What a host gives a node, and what it gets back.

part of node

pub type MessageCount = Int where it >= 1

// Node.new refuses a negative duration.
pub data Options {
  // How long round 0 waits for its proposal.
  proposal_timeout: Duration = 3s,
  // How long round 0 waits for the rest of a step's votes, once a quorum has voted without
  // agreeing.
  vote_timeout: Duration = 1s,
  // What each further round adds to both, so that they come to outlast a slow network's delays.
  timeout_growth: Duration = 500ms,
  // How many of each voter's messages to hold for later rounds and heights. Without a limit, one
  // faulty voter could fill the memory.
  max_early_messages: MessageCount = 64,
}

pub type DurationOption = proposal_timeout | vote_timeout | timeout_growth

// Hand it back as a :timeout once the delay has passed. It never needs to be canceled.
pub data Timer { height: Height, round: Round, stage: Stage, delay: Duration }

// A round in which this voter is the proposer.
pub data Turn { height: Height, round: Round }

fn Turn.is_before(self, place: Place) -> Bool { (@height, @round) < (place.height, place.round) }

pub type Event<V: Key + Copy + Owned> =
  // Starts work on the node's height. Every earlier decision has to be saved and applied by now.
  | start
  // The same, with the weights for this height and those after it. Work them out from the record
  // alone. A newcomer goes at the end of the list, and a leaver gets weight 0.
  | start_with(List<Int>)
  // A message whose signature has been checked.
  | message(Message<V>)
  // Another voter's decision, whose votes' signatures have all been checked.
  | decision(Decision<V>)
  | timeout(Timer)
  // The answer to an Output's value_wanted.
  | value(Turn, V)

pub data Output<V: Key + Copy + Owned> {
  // Save these durably before you do anything else with this Output. A voter that sent a vote and
  // then forgot it could vote twice, or break its lock. Write them in order, or all or none, since
  // a lock that survives a crash without the quorum before it can stall the height for good.
  save: List<Message<V>> = [],
  // Sign these, and send them to all the other voters.
  send: List<Message<V>> = [],
  timers: List<Timer> = [],
  // It's this voter's turn, so answer with a :value.
  value_wanted: Turn? = none,
  // Save it and apply it, and then :start the next height.
  decision: Decision<V>? = none,
  // A quorum decided this, but it fails the validity test, so the node stays at its height. Either
  // the test is wrong here, or a third of the weight is faulty.
  invalid_decision: Decision<V>? = none,
  evidence: List<Evidence<V>> = [],
  // The event's decision has this vote in this voter's name, and the node has no record of it. The
  // voter has lost saved messages or is running twice, so it may vote twice if it goes on signing.
  unremembered_vote: Vote<V>? = none,
  // The event's decision has a quorum for another value at the height that this node decided last.
  // The record has split, which takes a third of the weight being faulty.
  rival_decision: Decision<V>? = none,
}

pub type Rejection =
  | unknown_voter(Voter)
  | not_the_proposer
  | quorum_round_not_earlier
  | not_sent_by_me
  | too_early
  | unsupported_decision
  | height_not_started
  | invalid_value
  | out_of_heights
  | too_few_voters
  | weights_already_fixed
  | bad_weights(BadWeights)

Rejection is Shown {
  fn text(self) -> Text {
    match self {
      :unknown_voter(voter) => "there's no voter {voter}"
      :not_the_proposer => "the proposal is from a voter whose turn it isn't"
      :quorum_round_not_earlier => "the proposal cites a quorum that isn't from an earlier round"
      :not_sent_by_me => "this voter has no record of a message in its name, so it may have lost saved messages or be running twice"
      :too_early => "the sender already has max_early_messages waiting for later rounds"
      :unsupported_decision => "the decision's votes aren't a quorum of final votes for it"
      :height_not_started => "the decision is for a height that this node hasn't started"
      :invalid_value => "the value fails the validity test"
      :out_of_heights => "the node's height is the largest Int, so no height could follow it"
      :too_few_voters => "the list of weights is shorter than before, but a voter who leaves has to stay in it with weight 0"
      :weights_already_fixed => "this height already has other weights"
      :bad_weights(problem) => problem.text()
    }
  }
}

pub type BadStart =
  | unknown_voter(Voter)
  | saved_at_later_height(Height)
  | saved_under_other_weights
  | negative_duration(DurationOption)

BadStart is Shown {
  fn text(self) -> Text {
    match self {
      :unknown_voter(voter) => "there's no voter {voter}"
      :saved_at_later_height(height) =>
        "a saved message is from height {height}, which is after the one to start at"
      :saved_under_other_weights => "a saved message doesn't fit these voters"
      :negative_duration(option) => "the option {option.name} is negative"
    }
  }
}
