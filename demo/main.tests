import system { FakeLog, FakeStdout }
import ./entries { first_weights, is_valid }

test "the demo expels the liar, and a newcomer and a restored member catch up and propose" {
  var stdout = FakeStdout.new()
  code = with Console = edit stdout, Log = FakeLog.new() { main() }
  expect code == 0
  expect stdout.out.utf8_lossy().lines() == [
    `50ms: Insurer voted twice`,
    `100ms: "shipment 1, entered by Bank" in round 0, backed by Bank, Port`,
    `200ms: "expulsion of Insurer" in round 0, backed by Bank, Port`,
    `300ms: "admission of Carrier" in round 0, backed by Bank, Port`,
    `500ms: "shipment 4, entered by Port" in round 0, backed by Bank, Port`,
    `600ms: "shipment 5, entered by Bank" in round 0, backed by Bank, Port`,
    `2.6s: "shipment 6, entered by Carrier" in round 0, backed by Bank, Port`,
    `2.6s: Customs is restored from a backup`,
    `6.85s: "shipment 7, entered by Port" in round 1, backed by Bank, Port`,
    `6.95s: "shipment 8, entered by Port" in round 0, backed by Bank, Port`,
    `7.05s: "shipment 9, entered by Bank" in round 0, backed by Bank, Port`,
    `7.15s: "shipment 10, entered by Bank" in round 0, backed by Bank, Port`,
    `7.35s: "shipment 11, entered by Customs" in round 0, backed by Bank, Port`,
  ]
}

test "an expulsion is valid only with real evidence against a member" {
  lie = Vote<Entry> {
    voter: liar,
    height: 0,
    round: 0,
    step: :final,
    value: Entry.shipment(1, liar),
  }

  second = each(copy lie, Vote { ..lie, value: none })
  entry = Entry.expulsion(:double_vote(lie, second))
  expect is_valid(entry, first_weights) == (second != lie)
  expect not is_valid(entry, [4, 3, 2, 0]) and not is_valid(entry, [4, 3, 2])
}

// Bank and Port are a quorum, and go on deciding. This is how far behind them Customs is, ten
// seconds after it joins.
fn lag_after_missing(entries: Int) -> Int {
  var world = World()
  with Console = FakeStdout.new(), Log = FakeLog.new() {
    for voter in 0..2 { world.add_member(voter) }
    while world.members[0].disk.record.size < entries { world.step() }

    world.add_member(2)
    deadline = world.now() + 10s
    while world.now() < deadline { world.step() }
  }

  world.members[0].disk.record.size - world.members[2].disk.record.size
}

test "a member that has missed 300 entries catches up" { expect lag_after_missing(300) <= 1 }

test "a member that has missed any number of entries catches up" (entries: u8) {
  expect lag_after_missing(entries) <= 1
}

test "a member that loses its disk unawares stops signing, catches up, and can sign again" {
  var world = World()
  with Console = FakeStdout.new(), Log = FakeLog.new() {
    for voter in [0, 2, 3] { world.add_member(voter) }
    world.run_until(entry => entry is :shipment(3, _))
    world.add_member(1)
    world.replace_disk(2, Disk {})

    world.run_until(entry => entry is :shipment(10, _))
    expect not world.members[2].node.is_signing()
    world.sign_again(2)
    world.run_until(entry => entry is :shipment(number, 2) and number > 10)
  }
}
