#!/bin/sh
# Releases the program on standard input in a project of its own, which adds the package as
# README.md says, and checks that it prints the argument. Run it from the package's folder.
#
# A caller's release proves the package's claims again, without proofs/found/, so it can fail where
# the package's own passes.
set -e
package=$PWD
source=$(cat)
folder=$(mktemp -d)
trap 'rm -rf "$folder"' EXIT

cd "$folder"
stet new caller tool empty
cd caller
stet add "$package" paint/layers
printf '%s\n' "$source" > src/main.stet
stet release -o out/caller
printed=$(out/caller)
[ "$printed" = "$1" ] || { echo "it printed $printed, and not $1"; exit 1; }
