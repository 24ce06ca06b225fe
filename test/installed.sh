#!/bin/sh
# Tries the package in a separate program that has added it as README.md says. Such a program may do
# less with the package's types than code in this folder may, so no other test sees what a user does.
set -eu

package=$PWD
scratch=$(mktemp -d)
trap 'rm -rf "$scratch"' EXIT

stet new "$scratch/program" tool empty
cd "$scratch/program"
stet add "$package" net/odds

sed 's|^import odds |import net/odds |' "$package/tests/caller.tests" > src/main.tests
stet test
