#!/bin/sh
# Runs tests/patterns.stet, which takes ten times as long unless it's optimized.
set -eu

folder=$(mktemp -d)
trap 'rm -rf "$folder"' EXIT
stet build tests/patterns.stet -o "$folder/patterns"
"$folder/patterns"
