#!/bin/sh
# Weaves stacks of misfits, and gives each ten seconds of processor time.
set -e
folder=$(mktemp -d)
trap 'rm -rf "$folder"' EXIT

stet build tests/wipes.stet -o "$folder/wipes"
scenes=$("$folder/wipes")
test -n "$scenes"
for scene in $scenes; do
  (ulimit -t 10; "$folder/wipes" "$scene") || { echo "$scene was wrong, or too slow"; exit 1; }
done
