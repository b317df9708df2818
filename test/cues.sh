#!/bin/sh
set -e
# Times the questions about cues on half a megabyte, for a play and for the hardest books.
mkdir -p tmp
stet build bench/cues.stet -o tmp/cues
tmp/cues
