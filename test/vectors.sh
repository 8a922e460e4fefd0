#!/bin/sh
# Compares the real vector instructions with the plain versions, with and without AVX-512.
set -eu
folder=$(mktemp -d)
trap 'rm -rf "$folder"' EXIT
for option in "" --no-avx512; do
  stet build tests/stress.stet $option -o "$folder/stress"
  "$folder/stress"
done
