#!/bin/sh
# Builds and runs each of README.md's examples just as it's shown, in a program of its own.
set -eu

package=$(pwd)
work=$(mktemp -d)
trap 'rm -rf "$work"' EXIT
cd "$work"

awk '/^```stet$/ { file = "example" ++n ".txt"; next } /^```$/ { file = "" } file { print > file }' \
  "$package/README.md"
stet new app tool empty
cd app
stet add "$package" local/elites
for example in ../example*.txt; do
  cp "$example" src/main.stet
  stet build src/main.stet -o tmp/example
  STET_CORES=4 tmp/example > several.txt
  STET_CORES=1 tmp/example > one.txt
  cat several.txt
  grep -q '^coverage: 1$' several.txt
  cmp several.txt one.txt
done
