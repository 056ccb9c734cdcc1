#!/bin/sh
# Checks the generated painting in optimized builds, since the other tests run vector code a lane
# at a time, on one core.
set -e
folder=$(mktemp -d)
trap 'rm -r "$folder"' EXIT

stet build bench/verify.stet -o "$folder/widest"
"$folder/widest"

stet build bench/verify.stet --no-avx512 -o "$folder/narrower"
"$folder/narrower"
