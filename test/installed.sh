#!/bin/sh
# Uses the package from a project that has added it as the README says. An installed package may do
# less than the tests here see it do: its types that hold text don't print by their parts.
. test/user_project.sh

# Every example in the README prints what the comments beside its prints show.
awk '
  /^```stet/ { example = "example_" ++count; next }
  /^```/ { example = "" }
  example { print > (example ".stet") }
' "$package/README.md"

for example in example_*.stet; do
  expect_shown "$example" stet run "$example"
done

# Every public type can be printed, apart from whole layers and stacks. That includes each failure,
# which would otherwise stop a program with nothing but its type's name.
echo 'import local/defaultmap' > printable.stet
awk '/^pub (type|data) / && $3 !~ /^(Layer|Stack)</ {
  type = $3
  if (sub(/<.*/, "", type)) { type = type ($0 ~ /, V:/ ? "<Text, Text>" : "<Text>") }
  print "pub fn show_" NR "(value: defaultmap." type ") -> Text { \"{value}\" }"
}' "$package/defaultmap.stet" "$package/map.stet" >> printable.stet
stet check printable.stet

# A missing layer that isn't handled stops the program, with a message that names it.
cat > unhandled.stet <<'END'
import local/defaultmap { DefaultMap, KeySet, Layer, Stack }

fn main() {
  var fees = Stack.new(DefaultMap<Text, Int>.of(6, [("cy", 8)]))
  fees.put("deals", Layer.new())
  fees.layer("deals").set("ann", 5)
  fees.layer("deals").set("bob", 4)
  fees.put("sale", Layer.new())
  fees.layer("sale").set_all(KeySet.everything_except(["bob", "cy"]), 3)
  fees.remove("promo")
}
END

stet build unhandled.stet --dev -o unhandled
./unhandled 2> errors && status=0 || status=$?
echo "$status $(head -n 1 errors)" > ending
echo "1 error: no such layer: promo" | diff -u - ending

# Whatever the package's tests do, a user can do too.
mkdir tests
for file in "$package"/tests/*.tests; do
  sed 's,^import defaultmap,import local/defaultmap,' "$file" > "tests/${file##*/}"
done

stet test
