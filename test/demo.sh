#!/bin/sh
# Builds the demo, and checks its report and the picture that it saves.
set -e
folder=$(mktemp -d)
trap 'rm -rf "$folder"' EXIT

stet build demo/main.stet -o "$folder/demo"
cd "$folder"
./demo first.bmp > report
grep -q '^16 effects in ' report
grep -qx 'fog doesn.t fit on line 96: sky asks for another value in the same register' report
test "$(wc -c < first.bmp)" -eq $((54 + 320 * 240 * 4))

# The picture moves, and repeats after 120 frames.
./demo later.bmp --frame 30 > /dev/null
./demo again.bmp --frame 120 > /dev/null
if cmp -s first.bmp later.bmp; then exit 1; fi
cmp first.bmp again.bmp
