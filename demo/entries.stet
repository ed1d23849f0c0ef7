// What the organizations agree on, and how it changes their weights.

import rounds { Evidence, Voter }

pub const names: List<Text> = ["Bank", "Port", "Customs", "Insurer", "Carrier"]
pub const first_weights: List<Int> = [4, 3, 2, 1]
pub const newcomer = 4

pub type Entry =
  | shipment(Int, Voter)
  // It carries its evidence, so that every member judges it alike, whatever it saw itself.
  | expulsion(Evidence<Entry>)
  | admission(Voter)

pub fn Entry.describe(self) -> Text {
  match self {
    :shipment(number, voter) => "shipment {number}, entered by {names[voter]}"
    :expulsion(evidence) => "expulsion of {names[culprit(evidence)]}"
    :admission(voter) => "admission of {names[voter]}"
  }
}

fn culprit(evidence: Evidence<Entry>) -> Voter {
  match evidence {
    :double_vote(vote, _) => vote.voter
    :double_proposal(proposal, _) => proposal.voter
  }
}

// A real member would check the signatures in an expulsion's evidence too.
pub fn is_valid(entry: Entry, weights: [Int]) -> Bool {
  match entry {
    :shipment(_, voter) => voter < weights.size
    :expulsion(evidence) =>
      evidence.is_conflict() and weights.get(culprit(evidence)) is some(weight) and weight > 0
    :admission(voter) => voter == newcomer and voter == weights.size and weights.has(0)
  }
}

// This goes by the record alone, so every member gets the same weights.
pub fn Entry.apply_to(self, edit weights: List<Int>) {
  match self {
    :shipment(_, _) => {}
    :expulsion(evidence) => weights[culprit(evidence)] = 0
    :admission(_) => weights.push(1)
  }
}
