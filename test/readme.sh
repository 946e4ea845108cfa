#!/bin/sh
# Runs each example in README.md in a new program, and expects the output that's shown below it.
set -eu
package=$PWD
program=$(mktemp -d)
trap 'rm -rf "$program"' EXIT
cd "$program"

stet new . tool empty > created.txt
stet add "$package" data/survivor > added.txt 2>&1 || { cat added.txt; exit 1; }

awk '
  /^```stet$/ { file = "example" ++count ".code"; next }
  /^```text$/ { file = "example" count ".shown"; next }
  /^```$/ { file = ""; next }
  file != "" { print > file }
' "$package/README.md"

for code in example*.code; do
  cp "$code" src/main.stet
  stet run > printed.txt
  diff "${code%.code}.shown" printed.txt
done
