#!/bin/sh
# Builds and runs each program in timed/. As scripts of their own they wouldn't be optimized, and
# would take about four times as long as they do for a user.
set -e

built=$(mktemp -d)
trap 'rm -r "$built"' EXIT

for source in timed/*.stet; do
  stet build "$source" -o "$built/program"
  "$built/program"
done
