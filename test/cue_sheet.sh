#!/bin/sh
set -e
# Runs the built demo on books of half a megabyte, and checks what it prints and how long it takes.
mkdir -p tmp
stet build demo/main.stet -o tmp/cue_sheet

# Half of this book is 16,000 lines of words, between an opening and a closing. The other half is
# the cues that follow them, which all have the same lead-in. Its sheet takes a few hundredths of a
# second. The last three arguments may have awk's escapes.
expect_sheet() {
  name=$1 seconds=$2 opening=$3 closing=$4 lead_in=$5
  awk -v opening="$opening" -v closing="$closing" 'BEGIN {
    printf "%s", opening
    for (n = 1; n <= 16000; n++) print "the lamp is out"
    printf "%s", closing
    for (n = 1; n <= 26000; n++) print "*LX " n
  }' > "tmp/$name.book"
  awk -v lead_in="$lead_in" 'BEGIN {
    for (n = 1; n <= 26000; n++) print 16001 + n "  LX " n "\n" lead_in
  }' > "tmp/$name.expected"

  timeout "$seconds" tmp/cue_sheet "tmp/$name.book" > "tmp/$name.sheet" || {
    echo "the demo failed on the $name book, or took over $seconds s" >&2
    exit 1
  }
  cmp "tmp/$name.expected" "tmp/$name.sheet"
}

# The words are one long speech, and then they're directions after a short one.
expect_sheet crowded 5 '@MAUD "' 'tonight"\n' '         after "... the lamp is out tonight"'
expect_sheet directed 1 '@A "Go."\n' '' '         after "Go."\n         then the lamp is out'

# Half a megabyte of one name, all of which is reported unless another department is asked for.
awk 'BEGIN { for (n = 1; n <= 131072; n++) print "*A1"; print "*B1" }' > tmp/repeats.book
awk 'BEGIN { for (n = 2; n <= 131072; n++) print "line " n ": A 1 repeats line 1" }' \
  > tmp/repeats.expected
status=0
timeout 10 tmp/cue_sheet tmp/repeats.book > /dev/null 2> tmp/repeats.reports || status=$?
[ "$status" = 1 ] || { echo "the demo should exit with 1 in 10 seconds, not $status" >&2; exit 1; }
cmp tmp/repeats.expected tmp/repeats.reports
[ "$(timeout 5 tmp/cue_sheet tmp/repeats.book b 2>&1)" = "131073  B1" ]
