// Agrees on a sequence of values among weighted voters, some of whom may be dishonest.

pub module

import ./messages
import ./voters

pub type Voters = voters.Voters
pub type BadWeights = voters.BadWeights
pub type Voter = voters.Voter
pub type Height = voters.Height
pub type Round = voters.Round

pub type Step = messages.Step
pub type Vote<V: Key + Copy + Owned> = messages.Vote<V>
pub type Proposal<V: Key + Copy + Owned> = messages.Proposal<V>
pub type Message<V: Key + Copy + Owned> = messages.Message<V>
pub type Decision<V: Key + Copy + Owned> = messages.Decision<V>
pub type Evidence<V: Key + Copy + Owned> = messages.Evidence<V>
