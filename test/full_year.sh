#!/bin/sh
# Runs the benchmark at its full size, which fails if it disagrees with the plain version.
set -e
folder=$(mktemp -d)
trap 'rm -r "$folder"' EXIT
stet build bench/main.stet -o "$folder/bench"
"$folder/bench"
