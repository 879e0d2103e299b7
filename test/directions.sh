#!/bin/sh
# Runs the built program on many tracts with no angles, and on directions that are made to stall it.
set -eu
export LC_ALL=C
. "$(dirname "$0")/helpers.sh"

# Runs a command, which must be quick, and print the same with the other scanner on one core.
run() {
  timeout 60 "$PROGRAM" "$1" "$2" > out.csv 2> err
  STET_CORES=1 timeout 60 "$PROGRAM" "$1" --scanner table "$2" 2> /dev/null | cmp - out.csv
}

repeat 50000 "Beginning at a pin; thence North 33O feet to an oak, whence an elm bears due West \
15 links; th-|ence due East, to a post, a distance of 660 feet; thence due South along the road \
20 rods; thence West 660' to the " > many.txt
run scan many.txt
[ "$(grep -c ,bearing, out.csv)" = 250000 ]
run tracts many.txt
[ ! -s err ]
[ "$(grep -c ',4,0,1980.00,0.00,,5.000$' out.csv)" = 50000 ]

# A scan that read on to the end from each direction, or back to the start, would take hours.
for piece in 'due West ' 'due,East,1' 'due,East,1-1/2ft,' 'due West 1 ' 'due West lft1 ' 'due ' \
  'th-|ence East for ' ', ' 'for ' '1 ' "1'" 'West ' '!' "thence,North;l';"; do
  { printf 'thence North '; repeat 200000 "$piece"; printf ' West 1 feet'; } > hard.txt
  run scan hard.txt
  run courses hard.txt
done
