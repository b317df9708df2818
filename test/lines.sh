#!/bin/sh
set -e
# Times asking for every line of half a megabyte, for a play and for the hardest books.
mkdir -p tmp
stet build bench/lines.stet -o tmp/lines
tmp/lines
