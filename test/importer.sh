#!/bin/sh
# Releases a program that uses the package with a value type of its own, and then proves that
# the program never panics.
#
# A `proved require` on a `pub` function, or a `must` line in a module that users import, would have
# their releases prove the package again for that type. So such functions are `internal`.
set -eu

package=$PWD
folder=$(mktemp -d)
trap 'rm -rf "$folder"' EXIT

stet new "$folder/app" tool empty
cd "$folder/app"
rm -rf src/*.tests test
stet add "$package" local/rounds

cat > src/main.stet <<'END'
import local/rounds { Node, Voters }

data Entry { name: Text, amount: Int }

fn is_valid(entry: Entry) -> Bool { entry.amount > 0 }

fn main() {
  var node = Node<Entry>.new(Voters([1]), me: 0, height: 0, saved: [])
  turn = node.handle(:start, is_valid).value_wanted else return
  output = node.handle(:value(turn, Entry { name: "tea", amount: 3 }), is_valid)
  decision = output.decision else return
  Console.print("{decision.height}: {decision.value.name}")
}
END

stet release > report 2>&1 || { cat report; exit 1; }
if grep '^Proved' report; then echo "the release had to prove the package's claims"; exit 1; fi
test "$(out/main)" = "0: tea"

# README.md says that a user can ask for this proof.
awk '{ print } /^fn main/ { print "  claim never panics\n" }' src/main.stet > claimed
mv claimed src/main.stet
stet prove --thorough
