#!/bin/sh
# Runs the built program on about 10,000 pages of deeds, and on texts that are made to stall it.
set -eu
export LC_ALL=C
. "$(dirname "$0")/helpers.sh"

# Scans a file with both scanners, which must be quick and print the same.
scan_with_both() {
  for scanner in hand table; do
    timeout 60 "$PROGRAM" scan --scanner "$scanner" "$1" > "$scanner.csv" 2> "$scanner.err"
  done
  cmp hand.csv table.csv
  cmp hand.err table.err
}

call="N 4O*3O'l5\" E"
repeat 200000 "NOW, from an iron pin on the south line of the Old Mill lot, sold to John O Miles, \
thence $call l,32O.5 feet to a stake, with all rods and chains; " > deeds.txt
scan_with_both deeds.txt
[ ! -s hand.err ]
[ "$(grep -c ',NE,40,30,15,,,' hand.csv)" = 200000 ]
[ "$(grep -c ',1320.5,feet,' hand.csv)" = 200000 ]
[ "$(wc -l < hand.csv)" = 400001 ]

# The last bearing's offset and length lead back to its text.
row=$(grep ,bearing, hand.csv | tail -n 1)
offset=$(echo "$row" | cut -d, -f2)
length=$(echo "$row" | cut -d, -f3)
[ "$(tail -c "+$((offset + 1))" deeds.txt | head -c "$length")" = "$call" ]

# The list is the same on one core, from a pipe, and from a named one.
STET_CORES=1 "$PROGRAM" scan deeds.txt | cmp - hand.csv
sed 's/^deeds.txt,/-,/' hand.csv > piped.csv
cat deeds.txt | "$PROGRAM" scan | cmp - piped.csv
mkdir pipes
mkfifo pipes/deeds.txt
timeout 60 sh -c 'cat deeds.txt > pipes/deeds.txt' &
(cd pipes && "$PROGRAM" scan deeds.txt) | cmp - hand.csv
wait

# No-break spaces change only offsets and lengths.
sed "s/ /$(printf '\302\240')/g" deeds.txt | "$PROGRAM" scan | cut -d, -f4-11 > no_break.csv
cut -d, -f4-11 hand.csv | cmp - no_break.csv

# Each file's warnings come after all of its rows, and before the next file's.
{ printf 'N 95 E '; head -c 1000000 deeds.txt; } > large.txt
printf 'N 96 E, N 6 E' > small.txt
for file in large.txt small.txt small.txt large.txt; do
  "$PROGRAM" scan "$file" 2> one.err | tail -n +2
  cat one.err
done > expected.txt
"$PROGRAM" scan large.txt small.txt small.txt large.txt 2>&1 | tail -n +2 | cmp - expected.txt

"$PROGRAM" bench --rounds 3 deeds.txt > bench.txt
grep -q 'agree on 400,000 calls' bench.txt

# A scanner that went back over the text for each piece would take hours on these.
for piece in 1 1l 1,111 ' ' 'N 1 ' "½'" "1'" 1/2ft '½ft' '.-' 'and 1/2 ft' \
  '1 ch-|' 'N1de-|' '1fe-|et 1/2ft' 'fe-|et' '1, ' '½ ' '1 and 1/ 2 ft ' \
  'for ' '1for' '1a ' '1S0ft ' 'lft1 ' '1alft ' 'lch-|ain' 'S95W ' '1S 2 links; '; do
  { printf 'N 1° E N '; repeat 300000 "$piece"; printf ' feet'; } > hard.txt
  scan_with_both hard.txt
  { printf 'N 1° E '; repeat 300000 "$piece"; printf ' 1 feet'; } > hard.txt
  scan_with_both hard.txt
done

# The same goes for a reader that looks back from each amount, whatever joins them.
for amount in 1/2ft ½ft "1'"; do
  for mark in . 1 '!' - '&' ·; do
    for word in '' and of; do
      { printf 'N 1° E '; repeat 150000 "$amount$mark$word"; } > hard.txt
      scan_with_both hard.txt
    done
  done
done

# And for one that looks for a second side, an earlier N, or the "and" before a fraction in words.
for piece in "1' " 'deg ' '-' 'N1E1 ' 'S1E ' 'N S1E' 'one ' 'one half 1/2 ft ' 'hal-|f ' 'é1ft'; do
  { printf 'N 4E and '; repeat 300000 "$piece"; printf ' half 1/2 rod S1°E'; } > hard.txt
  scan_with_both hard.txt
done
