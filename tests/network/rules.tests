// Checks the rules against all that was cast on a network. It counts quorums by code of its own, so
// that it can't share a mistake with the package.

import rounds { Step, Vote }
import ./simulator { Network, invalid }

fn has_quorum(
  network: Network,
  votes: [Vote<Int>],
  height: Int,
  round: Int,
  step: Step,
  value: Int,
) -> Bool {
  weights = network.voters_at(height).weights
  var weight = 0
  for voter, own in weights {
    if votes.has(Vote { voter, height, round, step, value }) { weight += own }
  }

  3 * weight > 2 * weights.sum()
}

pub fn is_split(network: Network) -> Bool {
  var values = Map<Int, Int>()
  for _, host in network.hosts {
    for decision in host.decisions {
      if values.get_or_insert(decision.height, decision.value) != decision.value { return true }
    }
  }

  false
}

pub fn check_rules(network: Network) {
  expect not is_split(network) and network.rivals.is_empty()
  for _, host in network.hosts {
    for decision in host.decisions {
      expect decision.value != invalid and decision.is_supported(network.voters_at(decision.height))
      expect has_quorum(
        network, decision.votes, decision.height, decision.round, :final, decision.value,
      )
    }
  }

  var votes = List<Vote<Int>>(), turns = Set<(Int, Int)>()
  for message in network.cast {
    match message {
      :vote(vote) => votes.push(vote)
      :proposal(proposal) => if not network.faulty.has(proposal.voter) {
        expect turns.add((proposal.height, proposal.round))
        expect proposal.voter
          == network.voters_at(proposal.height).proposer(proposal.height, proposal.round)
      }
    }
  }

  for _, at_height in votes.group_by(vote => vote.height) {
    for vote in at_height {
      if not network.faulty.has(vote.voter) { check_vote(network, vote, at_height) }
    }
  }
}

fn check_vote(network: Network, vote: Vote<Int>, votes: [Vote<Int>]) {
  own = votes.filter(other => other.voter == vote.voter)
  expect own.count(other => other.round == vote.round and other.step == vote.step) == 1

  value = vote.value else return
  expect value != invalid
  if vote.step == :final {
    expect has_quorum(network, votes, vote.height, vote.round, :preliminary, value)
    return
  }

  for lock in own {
    if lock.step == :final
        and lock.round < vote.round
        and lock.value is some(locked)
        and locked != value {
      newer = List.filled_by(vote.round - lock.round - 1, i => lock.round + 1 + i)
      expect newer.any(round => has_quorum(network, votes, vote.height, round, :preliminary, value))
    }
  }
}

// Ends the storm, and expects every honest voter to decide two new heights before that tick.
pub fn expect_recovery(edit network: Network, deadline: Int) {
  network.is_stormy = false
  goal = (network.hosts.values().map(host => host.decisions.size).max() else panic("no hosts")) + 2
  while network.hosts.any((_, host) => host.decisions.size < goal) {
    expect network.now < deadline
    network.step()
  }

  check_rules(network)
}
