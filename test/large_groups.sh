#!/bin/sh
# Checks that large groups that are clipped to each other stay quick, in an optimized build.
set -e
folder=$(mktemp -d)
trap 'rm -r "$folder"' EXIT

stet build bench/large_groups.stet -o "$folder/large_groups"
"$folder/large_groups"
