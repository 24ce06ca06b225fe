#!/bin/sh
# Tries the package in a separate program that has added it as README.md says. Such a program may do
# less with the package's types than code in this folder may, so no other test sees what a user does.
set -eu

package=$PWD
scratch=$(mktemp -d)
trap 'rm -rf "$scratch"' EXIT

stet new "$scratch/program" tool empty
cd "$scratch/program"
stet add "$package" net/odds

# README.md's first example is a program that ends with its main, and each later one carries on from
# there. A line that prints has what it prints in its comment.
awk '
  /^```/ { is_example = /^```stet/; if (is_example) examples++; next }
  is_example && !(examples == 1 && $0 == "}")
  END { print "}" }
' "$package/README.md" > src/main.stet
sed -n 's|.*Console\.print(.*)  // ||p' src/main.stet > "$scratch/shown"
test -s "$scratch/shown"
stet run > "$scratch/printed"
diff "$scratch/shown" "$scratch/printed"

sed 's|^import odds |import net/odds |' "$package/tests/caller.tests" > src/main.tests
stet test
