// Agrees on a sequence of values among weighted voters, some of whom may be dishonest.
//
// Make a Node for each voter, pass its events to `handle`, and act on each Output.

pub module

import ./messages
import ./node
import ./progress
import ./tally
import ./voters

pub type Voters = voters.Voters
pub type BadWeights = voters.BadWeights
pub type Voter = voters.Voter
pub type Height = voters.Height
pub type Round = voters.Round

pub type Step = messages.Step
pub type Vote<V: Key + Copy + Owned> = messages.Vote<V>
pub type Proposal<V: Key + Copy + Owned> = messages.Proposal<V>
pub type Message<V: Key + Copy + Owned> = messages.Message<V>
pub type Decision<V: Key + Copy + Owned> = messages.Decision<V>
pub type Evidence<V: Key + Copy + Owned> = messages.Evidence<V>

pub type Node<V: Key + Copy + Owned> = node.Node<V>
pub type Options = node.Options
pub type DurationOption = node.DurationOption
pub type MessageCount = node.MessageCount
pub type Event<V: Key + Copy + Owned> = node.Event<V>
pub type Output<V: Key + Copy + Owned> = node.Output<V>
pub type Timer = node.Timer
pub type Stage = progress.Stage
pub type Turn = node.Turn
pub type Backed<V: Key + Copy + Owned> = tally.Backed<V>
pub type Rejection = node.Rejection
pub type BadStart = node.BadStart
