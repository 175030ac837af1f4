#!/bin/sh
# Builds each of README.md's examples in a program of its own, and checks that it prints just what's
# shown after it, on one core and on several.
set -eu

package=$(pwd)
work=$(mktemp -d)
trap 'rm -rf "$work"' EXIT
cd "$work"

awk '
  /^```stet$/ { file = "example" ++n ".code"; next }
  /^```text$/ { file = "example" n ".shown"; next }
  /^```$/ { file = "" }
  file { print > file }
' "$package/README.md"

stet new app tool empty
cd app
stet add "$package" local/elites
for example in ../example*.code; do
  cp "$example" src/main.stet
  stet build src/main.stet -o tmp/example
  for cores in 1 4; do
    STET_CORES=$cores tmp/example > printed.txt
    diff "${example%.code}.shown" printed.txt
  done
done
