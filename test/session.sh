#!/bin/sh
set -e
# Runs the whole of an editor's session, with and without AVX-512. The checksum of its answers was
# recorded when every book was still scanned a block at a time.
expected="41432 keystrokes left a quotation open; checksum 09486f9078e375dc"
mkdir -p tmp
stet build bench/session.stet -o tmp/session
stet build bench/session.stet --no-avx512 -o tmp/session-narrow
for program in tmp/session tmp/session-narrow; do
  found=$($program | tail -n 1)
  [ "$found" = "$expected" ] || { echo "$program printed: $found" >&2; exit 1; }
done
