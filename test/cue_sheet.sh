#!/bin/sh
set -e
# Half a megabyte, of which half is one speech and half is the cues that follow it. Its sheet takes
# a few hundredths of a second.
mkdir -p tmp
stet build demo/main.stet -o tmp/cue_sheet
awk 'BEGIN {
  printf "@MAUD \""
  for (n = 1; n <= 16000; n++) print "the lamp is out"
  print "tonight\""
  for (n = 1; n <= 26000; n++) print "*LX " n
}' > tmp/crowded.book
awk 'BEGIN {
  for (n = 1; n <= 26000; n++) {
    print 16001 + n "  LX " n
    print "         after \"... the lamp is out tonight\""
  }
}' > tmp/crowded.expected

timeout 5 tmp/cue_sheet tmp/crowded.book > tmp/crowded.sheet || {
  echo "the demo failed, or took over 5 seconds" >&2
  exit 1
}
cmp tmp/crowded.expected tmp/crowded.sheet

# The same with directions in place of the long speech.
awk 'BEGIN {
  print "@A \"Go.\""
  for (n = 1; n <= 16000; n++) print "the lamp is out"
  for (n = 1; n <= 26000; n++) print "*LX " n
}' > tmp/directed.book
awk 'BEGIN {
  for (n = 1; n <= 26000; n++) {
    print 16001 + n "  LX " n
    print "         after \"Go.\""
    print "         then the lamp is out"
  }
}' > tmp/directed.expected

timeout 1 tmp/cue_sheet tmp/directed.book > tmp/directed.sheet || {
  echo "the demo failed, or took over a second" >&2
  exit 1
}
cmp tmp/directed.expected tmp/directed.sheet

# Half a megabyte of one name, all of which is reported unless another department is asked for.
awk 'BEGIN { for (n = 1; n <= 131072; n++) print "*A1"; print "*B1" }' > tmp/repeats.book
awk 'BEGIN { for (n = 2; n <= 131072; n++) print "line " n ": A 1 repeats line 1" }' \
  > tmp/repeats.expected
status=0
timeout 10 tmp/cue_sheet tmp/repeats.book > /dev/null 2> tmp/repeats.reports || status=$?
[ "$status" = 1 ] || { echo "the demo should exit with 1 in 10 seconds, not $status" >&2; exit 1; }
cmp tmp/repeats.expected tmp/repeats.reports
[ "$(timeout 5 tmp/cue_sheet tmp/repeats.book b 2>&1)" = "131073  B1" ]
