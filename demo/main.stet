// Four organizations agree on the entries of a shared record. The smallest one lies: it proposes
// nothing, and votes both ways. The others expel it, and admit a newcomer in its place. Then one of
// them is restored from a backup. The network, the disks and the clock are simulated, and nothing
// is signed.
//
// A real host should copy member.stet. It has its own entries in place of entries.stet, and a real
// network and clock in place of world.stet.

import rounds { Vote }
import ./entries { Entry, names, newcomer }
import ./member { Disk }
import ./world { World }

const restored = 2
const liar = 3

fn main() {
  var world = World()
  for voter in 0..liar { world.add_member(voter) }

  for value in [Entry.shipment(1, liar), Entry.shipment(2, liar)] {
    lie = Vote<Entry> { voter: liar, height: 0, round: 0, step: :preliminary, value }
    world.tell_everyone(:vote(lie))
  }

  world.run_until(entry => entry is :admission(_))
  backup = copy world.members[restored].disk
  world.add_member(newcomer)
  world.run_until(entry => entry is :shipment(_, voter) and voter == newcomer)

  lost_at = world.members[restored].disk.record.size
  Console.print("{world.now()}: {names[restored]} is restored from a backup")

  // It may have voted since the backup, so it mustn't sign when it starts.
  world.replace_disk(restored, Disk { ..backup, signs_from: Int.max_value() })
  world.sign_again(restored)
  world.run_until(
    entry => entry is :shipment(number, voter) and voter == restored and number > lost_at + 1
  )
}
