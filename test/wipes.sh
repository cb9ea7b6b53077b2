#!/bin/sh
# Weaves stacks of misfits, and gives each ten seconds of processor time.
set -e
folder=$(mktemp -d)
trap 'rm -rf "$folder"' EXIT

stet build bench/wipes.stet -o "$folder/wipes"
named="wipe refused mirror wipe-on-tiles shaft-on-tiles shakes shakes-on-tiles diagonal"
for scene in $named $(seq 0 13); do
  (ulimit -t 10; "$folder/wipes" "$scene") || { echo "$scene was wrong, or too slow"; exit 1; }
done
