import system { FakeLog, FakeStdout }

test "the demo exposes the liar, and gets past its turn" {
  var stdout = FakeStdout.new()
  code = with Console = edit stdout, Log = FakeLog.new() { main() }
  expect code == 0
  expect stdout.out.utf8_lossy().lines() == [
    `50ms: Insurer voted twice`,
    `100ms: "shipment 1, entered by Bank" in round 0, backed by Bank, Port`,
    `300ms: "shipment 2, entered by Customs" in round 0, backed by Bank, Port`,
    `450ms: "shipment 3, entered by Port" in round 0, backed by Bank, Port`,
    `550ms: "shipment 4, entered by Bank" in round 0, backed by Bank, Port`,
    `750ms: "shipment 5, entered by Customs" in round 0, backed by Bank, Port`,
    `900ms: "shipment 6, entered by Port" in round 0, backed by Bank, Port`,
    `1s: "shipment 7, entered by Bank" in round 0, backed by Bank, Port`,
    `5.3s: "shipment 8, entered by Port" in round 1, backed by Bank, Port`,
  ]
}

// Bank and Port are a quorum, and go on deciding. This is how far behind them Customs is, ten
// seconds after it joins.
fn lag_after_missing(entries: Int) -> Int {
  var world = World {}
  with Console = FakeStdout.new(), Log = FakeLog.new() {
    for _ in 0..2 { world.add_member() }
    while world.members[0].record.size < entries { world.step() }

    world.add_member()
    deadline = world.now + 10s
    while world.now < deadline { world.step() }
  }

  world.members[0].record.size - world.members[2].record.size
}

test "a member that has missed 300 entries catches up" { expect lag_after_missing(300) <= 1 }

test "so does one that has missed any other number of them" (entries: u8) {
  expect lag_after_missing(entries) <= 1
}
