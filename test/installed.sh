#!/bin/sh
# Uses the package from a project that has added it as the README says. An installed package may do
# less than the tests here see it do: its types that hold text don't print by their parts.
set -eu

package=$PWD
project=$(mktemp -d)
trap 'rm -rf "$project"' EXIT
cd "$project"
stet new . tool empty
stet add "$package" local/defaultmap

# Writes each of the README's examples to a file, numbered from 1.
awk '
  /^```stet/ { example = "example_" ++count; next }
  /^```/ { example = "" }
  example { print > (example ".stet") }
' "$package/README.md"

stet run example_2.stet > printed
diff -u - printed <<'END'
5 from layer("deals")
everything except ["bob"]
6 except Map { "ann": 5 }
END
