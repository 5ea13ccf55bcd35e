#!/bin/sh
# Runs each program in README.md as a user would, and compares what it prints with the block that
# follows it there.
set -e

package=$(pwd)
user=$(mktemp -d)
trap 'rm -r "$user"' EXIT
cd "$user"

awk '
  /^```stet$/ { count++; file = "example" count ".stet"; fences = 0; next }
  /^```$/ { file = ++fences == 2 ? "example" count ".txt" : ""; next }
  file { print > file }
' "$package/README.md"

cp "$package/package.stet" .
stet add "$package" local/suffice
for source in example*.stet; do
  stet run "$source" > printed.txt
  diff "${source%.stet}.txt" printed.txt
done
