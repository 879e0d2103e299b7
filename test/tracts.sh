#!/bin/sh
# Runs `courses` and `tracts` on many tracts, on one very long one, and on texts made to stall them.
set -eu
export LC_ALL=C
. "$(dirname "$0")/helpers.sh"

# Runs both commands, which must be quick, warn as `scan` does, and print the same with either
# scanner, on one core and from a pipe.
survey() {
  "$PROGRAM" scan "$1" > /dev/null 2> scan.err
  for command in courses tracts; do
    timeout 60 "$PROGRAM" "$command" "$1" > "$command.csv" 2> err
    cmp err scan.err
    STET_CORES=1 timeout 60 "$PROGRAM" "$command" --scanner table "$1" 2> /dev/null |
      cmp - "$command.csv"
    cat "$1" | timeout 60 "$PROGRAM" "$command" 2> /dev/null | sed "s/^-,/$1,/" |
      cmp - "$command.csv"
  done
}

sides="thence N 3O* E parallel to the road 4 chains and 36 feet to a pin, whence an oak bears \
N 95 E 5 links; thence S 60 E 4OO feet; th-|ence S 30 W 300 feet; thence N 60 W 400 feet to the "

repeat 50000 "Beginning at a stone; $sides" > many.txt
survey many.txt
[ "$(wc -l < courses.csv)" = 200001 ]
[ "$(grep -c ',4,0,1400.00,0.00,,2.755$' tracts.csv)" = 50000 ]
[ "$(tail -n 1 tracts.csv | cut -d, -f2)" = 50000 ]

# Going round it 50,000 times in one tract builds up no error.
repeat 50000 "$sides" > long.txt
survey long.txt
[ "$(tail -n 1 tracts.csv)" = long.txt,1,7,200000,0,70000000.00,0.00,,137741.047 ]

# So does going as far as the longest courses can.
repeat 100000 'thence S 90 W 1,000,000 feet; ' > far.txt
survey far.txt
[ "$(tail -n 1 courses.csv | cut -d, -f6,7)" = 0.00,-100000000000.00 ]

for piece in 'thence ' 'from ' 'to-|' 'th-|' 'and ' 'for ' ' ' 'distance of ' 'bears N1E ' \
  '1 link ' '1 in-|ch ' '1S0ft ' 'to,1ft' 'two 1/2 ft '; do
  { printf 'N 1° E 1 mile '; repeat 200000 "$piece"; printf ' x!1 feet'; } > hard.txt
  survey hard.txt
done
