# The setup that the scripts here share. It isn't run by itself, since it doesn't begin with #!.
#
# A script that sources it is then in a new project, which has added the package as the README says
# and is removed when the script ends. $package is the package's folder.
set -eu

package=$PWD
project=$(mktemp -d)
trap 'rm -rf "$project"' EXIT
cd "$project"
stet new . tool empty
stet add "$package" local/defaultmap

# `expect_shown SOURCE COMMAND...` checks that the command prints what the comments beside the
# prints in SOURCE show. There has to be at least one.
expect_shown() {
  sed -n 's,.*Console\.print.*  // ,,p' "$1" > shown
  test -s shown || { echo "$1 doesn't show what it prints"; exit 1; }
  shift
  "$@" > printed
  diff -u shown printed
}
