#!/bin/sh
# Runs each whole program in README.md, and expects it to print what its comments say.
set -eu

package=$PWD
folder=$(mktemp -d)
trap 'rm -rf "$folder"' EXIT

stet new "$folder/app" tool empty
cd "$folder/app"
rm -rf src/*.tests test
stet add "$package" local/rounds

awk '/^```$/ { file = "" } file { print > file } /^```stet$/ { file = "../example" ++count }' \
  "$package/README.md"

programs=$(grep -l '^fn main' ../example*)
for program in $programs; do
  cp "$program" src/main.stet
  sed -n 's|.*Console\.print(.*  // ||p' "$program" > ../expected
  stet run src/main.stet > ../printed
  diff ../expected ../printed
done
