#!/bin/sh
# Releases programs that must not panic, in a project that has added the package. A release refuses
# one that reaches any unproved guard, even in the standard library, where no test would see it.
set -eu

package=$PWD
project=$(mktemp -d)
trap 'rm -rf "$project"' EXIT
cd "$project"
stet new . tool empty
stet add "$package" local/defaultmap

# The release prints what the comments beside its prints show.
cat > joining.stet <<'END'
must not panic

import local/defaultmap { DefaultMap, KeySet, Layer, Stack }

fn main() {
  first = KeySet<Text>.of(["ann", "bob"])
  second = KeySet<Text>.everything_except(["bob", "cy"])
  Console.print("{first.union(second)}")  // everything except ["cy"]
  Console.print("{first.intersection(second)}")  // only ["ann"]
  Console.print("{first.difference(second)}")  // only ["bob"]
  Console.print("{second.within(["ann", "bob"])}")  // only ["ann"]

  var fees = Stack.new(DefaultMap<Text, Int>.new(4))
  fees.put("deals", Layer.new())
  fees.layer("deals").set("ann", 5)
  Console.print("{fees.decided_by("deals")}")  // only ["ann"]
  Console.print("{fees.decided_by_base()}")  // everything except ["ann"]
}
END

stet release joining.stet -o out/joining
out/joining > printed
sed -n 's,.*Console\.print.*  // ,,p' joining.stet | diff -u - printed
