// Agrees on a sequence of values among weighted voters, some of whom may be dishonest.

pub module

import ./voters

pub type Voters = voters.Voters
pub type BadWeights = voters.BadWeights
pub type Voter = voters.Voter
pub type Height = voters.Height
pub type Round = voters.Round
