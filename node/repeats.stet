// The lists of messages that a host sends again.

part of node

// What to send to the others every so often, to make up for messages that were lost, or that a
// faulty voter sent only to some. It has other voters' messages too, which go out with their own
// signatures. Most voters need only the shorter list from recent_messages_for.
pub fn Node.recent_messages(self) -> List<Message<V>> {
  claim every message in result { @holds(message) }
  claim @signs_at(@height()) or every message in result { message.sender() != @me() }

  // Sending them again can't make up a message, in this voter's name or in another's.
  claim every history: History<V> {
    if @fits(history) {
      every message in result { history.messages.has(message) }
    }
  }

  height = @safety.height
  first_round = max(@safety.round - 1, 0)
  var votes = @safety.tally.votes_since(height, first_round)
  if @safety.tally.newest_quorum(height, :preliminary) is some(backed)
      and backed.round < first_round {
    votes += @safety.tally.votes_for(Choice.behind(backed, height, :preliminary))
  }

  var messages = List<Message<V>>()
  for slot, offer in @offers {
    if slot.height == height and slot.round >= first_round and slot.is_in_turn(@voters()) {
      messages.push(:proposal(offer.proposal))
    }
  }

  for vote in take votes { messages.push(:vote(vote)) }
  if not @is_signing() { messages.retain(message => message.sender() != @safety.me) }
  messages
}

// The recent messages to send to one voter: all but its own, and those that would only fill in
// steps that it has been through.
pub fn Node.recent_messages_for(self, voter: Voter) -> List<Message<V>> {
  spec full = @recent_messages()
  claim every message in result { full.has(message) and message.sender() != voter }
  claim result == full.filter(message => result.has(message))
  claim every message in full {
    if message.sender() != voter and not @progress.has_been_through(voter, message) {
      result.has(message)
    }
  }

  claim every message in result {
    if @progress.has_been_through(voter, message) {
      message.sender() == @me() or @is_in_newest_quorum(message)
    }
  }

  // No voter is left with an older lock for want of the newest quorum.
  claim every message in full {
    if message.sender() != voter
        and @is_in_newest_quorum(message)
        and @height_of(voter) == @height()
        and not @holds_lock_since(voter, message.round()) {
      result.has(message)
    }
  }

  // The node never falls silent toward a voter whose decisions it needs.
  claim if voter != @me() and @height_of(voter) is some(height) and height > @height() {
    result.any(message => message.sender() == @me())
      == full.any(message => message.sender() == @me())
  }

  quorum = @quorum_missed_by(voter)
  var messages = @recent_messages()

  // A host that goes by height_of sends its decisions only once it hears from this node.
  reminder = if @may_be_behind(voter) { furthest_from(@safety.me, messages) } else { none }
  messages.retain(message => {
    if message.sender() == voter { return false }
    if reminder == message { return true }
    if message is :vote(vote) and quorum == Choice.of(vote) { return true }
    not @progress.has_passed(voter, Place.of(message))
  })

  messages
}

// The newest quorum for a value, if the voter may have been through that step without seeing it. It
// needs those votes to give up an older lock, or to propose what the locked voters can back.
fn Node.quorum_missed_by(self, voter: Voter) -> Choice<V>? {
  height = @safety.height
  backed = try @safety.tally.newest_quorum(height, :preliminary)
  if @height_of(voter) != height { return none }

  // A lock is saved with its quorum, so even a restart doesn't lose that.
  if @safety.tally.has_lock_since(voter, height, backed.round) { return none }
  Choice.behind(backed, height, :preliminary)
}

// A voter with no room for early messages may have reached a later height without being heard.
fn Node.may_be_behind(self, voter: Voter) -> Bool {
  if @height_of(voter) is some(height) and height > @safety.height { return true }
  @early_places(voter).size >= @options.max_early_messages
}

// The messages are all from one height.
fn furthest_from<V: Key + Copy + Owned>(voter: Voter, messages: [Message<V>]) -> Message<V>? {
  messages
    .filter(message => message.sender() == voter)
    .max_by(message => (message.round(), Int(Place.of(message).stage)))
}
