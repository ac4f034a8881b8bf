#!/bin/sh
# Adds the package to a new program, as a user would, and releases it.
set -eu

package=$PWD
program=$(mktemp -d)
trap 'rm -rf "$program"' EXIT
cd "$program"
stet new . tool empty > /dev/null
stet add "$package" me/relations > /dev/null

# README.md's first example.
awk '/^```stet/ { count++; next } /^```/ { exit } count' "$package/README.md" > src/main.stet
stet release
