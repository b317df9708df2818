#!/bin/sh
set -e
# Other tests run vector code a lane at a time. This runs the real instructions at full size, both
# with and without AVX-512.
mkdir -p tmp
stet build bench/replay.stet -o tmp/replay
tmp/replay
stet build bench/replay.stet --no-avx512 -o tmp/replay-narrow
tmp/replay-narrow
