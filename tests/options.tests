import rounds { DurationOption, Node, Options }
import ./helpers { feed, four, hear, time_out }

test "a negative duration is refused, and the failure names its option" {
  (options, option, name) = each(
    (Options { timeout_growth: -500ms }, DurationOption.timeout_growth, "timeout_growth"),
    (Options { proposal_timeout: -1ms }, DurationOption.proposal_timeout, "proposal_timeout"),
    (Options { vote_timeout: -1ms }, DurationOption.vote_timeout, "vote_timeout"),
  )

  _ = Node<Text>.new(four(), 1, 0, [], options) catch failure {
    expect failure == :negative_duration(option) and "{failure}" == "the option {name} is negative"
    return
  }

  panic("the options were accepted")
}

test "all three durations may be zero" {
  options = Options { proposal_timeout: 0s, vote_timeout: 0s, timeout_growth: 0s }
  var node = Node<Text>.new(four(), 1, 0, [], options)
  hear(edit node, by: [0, 2, 3], :final, none, round: 10)

  timers = feed(edit node, :start).timers + time_out(edit node, :proposal).timers
  expect timers.map(timer => timer.delay) == [0s, 0s, 0s]
}
