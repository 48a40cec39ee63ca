#!/bin/sh
# Runs bench/patterns.stet, which takes ten times as long unless it's optimized.
set -eu

folder=$(mktemp -d)
trap 'rm -rf "$folder"' EXIT
stet build bench/patterns.stet -o "$folder/patterns"
"$folder/patterns"
