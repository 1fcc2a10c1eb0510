#!/bin/sh
# Uses the package from a project that has added it as the README says. An installed package may do
# less than the tests here see it do: its types that hold text don't print by their parts.
set -eu

package=$PWD
project=$(mktemp -d)
trap 'rm -rf "$project"' EXIT
cd "$project"
stet new . tool empty
stet add "$package" local/defaultmap

# Every example in the README prints what the comments beside its prints show.
awk '
  /^```stet/ { example = "example_" ++count; next }
  /^```/ { example = "" }
  example { print > (example ".stet") }
  example && sub(/.*Console\.print.*  \/\/ /, "") { print > (example ".shown") }
' "$package/README.md"

for example in example_*.stet; do
  stet run "$example" > printed
  diff -u "${example%.stet}.shown" printed
done

# Whatever the package's tests do, a user can do too.
mkdir tests
for file in "$package"/tests/*.tests; do
  sed 's,^import defaultmap,import local/defaultmap,' "$file" > "tests/${file##*/}"
done

stet test
