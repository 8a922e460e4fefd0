#!/bin/sh
# Follows eight motors through a minute of noisy replies, in an optimized build.
set -eu
folder=$(mktemp -d)
trap 'rm -rf "$folder"' EXIT
stet build tests/noisy_flight.stet -o "$folder/noisy_flight"
"$folder/noisy_flight"
