# deedscan

deedscan is for land surveyors and title abstractors who work from scanned deeds. A deed describes a
boundary by its calls, which are bearings such as `N 40°30' E` and distances such as `120 feet`.
Text recognition garbles them, with O for 0, l for 1 and stray marks for degree signs.

deedscan finds the calls in that text, repairs those misreads inside their numbers and nowhere else,
and lists them as CSV for plotting. It can also pair the calls into each tract's courses, and check
that the tract closes. It has two scanners, one table-driven and one written by hand, and can time
them on your own files.

## Listing the calls
Build the program with `stet release -o out/deedscan`, and then scan the sample deed:

    $ out/deedscan scan samples/deed.txt
    file,offset,length,kind,call,quadrant,degrees,minutes,seconds,distance,unit,repairs
    samples/deed.txt,120,13,bearing,"N 40°30'15"" E",NE,40,30,15,,,123:O>0 124:*>° 126:O>0 128:l>1
    samples/deed.txt,134,12,distance,1320.5 feet,,,,,1320.5,feet,134:l>1 138:O>0
    samples/deed.txt,166,33,bearing,"S 12°45'00"" E",SE,12,45,0,,,172:l>1
    samples/deed.txt,200,9,distance,12 chains,,,,,12,chains,
    samples/deed.txt,210,8,distance,50 links,,,,,50,links,211:O>0
    samples/deed.txt,237,11,bearing,"S 67°15'00"" W",SW,67,15,0,,,241:0>° 243:l>1
    samples/deed.txt,249,10,distance,20.5 poles,,,,,20.5,poles,250:O>0
    samples/deed.txt: byte 283: bearing out of range: N 95° W
    samples/deed.txt: byte 292: unclear distance: 1S0 feet

Each row is one call, with the place where it was found, its cleaned form and the repairs it took.
Name any number of files, or none to read standard input. Offsets and lengths are in bytes, from 0.
The repair `123:O>0` says that the O at byte 123 was read as 0. `--scanner table` uses the
table-driven scanner in place of the hand-written one.

The last two lines are warnings, on standard error. A call that is out of range, or could be read in
two ways, is left out of the list for you to check against the deed. One that's too damaged to have
the shape of a call gets no warning.

## Checking that a tract closes
`courses` pairs each bearing with its length in feet, and says where that course ends:

    $ out/deedscan courses samples/deed.txt 2> /dev/null
    file,tract,offset,bearing,feet,north,east,problem
    samples/deed.txt,1,120,"N 40°30'15"" E",1320.50,1004.05,857.67,
    samples/deed.txt,1,166,"S 12°45'00"" E",825.00,199.40,1039.74,
    samples/deed.txt,1,237,"S 67°15'00"" W",338.25,68.59,727.81,
    samples/deed.txt,1,283,,,,,unclear bearing

`tracts` adds up each tract's courses, and gives its area and the gap that they leave:

    $ echo 'N 0° E 20 chains; S 90° E 20 chains; S 45° W 28.25 chains' | out/deedscan tracts
    file,tract,offset,courses,problems,perimeter,gap,precision,acres
    -,1,0,3,0,4504.50,2.26,1993,20.000

Both commands have the options, inputs, warnings and exit codes of `scan`.

## Timing the scanners
`bench` checks that the two scanners agree on your files, and then times them:

    $ out/deedscan bench deeds.txt
    The scanners agree on 218,925 calls in 26,000,000 bytes.
    scanner       MB/s     ms/MB    spread
    hand        1172.5     0.853      2.0%
    table        962.7     1.039      3.1%
    The hand-written scanner is 1.23 times as fast.

That was 26 MB of generated deeds. Your figures will depend on your machine and your text. Each is
the median of up to 20 rounds (`--rounds N`) on one core, and covers finding, reading and repairing
the calls, but not reading files or printing. A megabyte is a million bytes.

## What you can rely on
These things are proved, for every input and with either scanner:
- No listed bearing is over 90°, or has 60 or more minutes or seconds.
- Each call lies within the text. The calls of each piece that's scanned are in order, and don't
  overlap.
- A call's angle or amount is what its figures spell, and its row in `scan` gives that value.
- A letter becomes a digit only inside one of a call's numbers, and is then listed as a repair.

These things are only tested:
- The calls are all found and told apart from words, and have the right quadrant and unit.
- The two scanners agree, and cutting a large input into pieces for the cores changes nothing.
- The figures of `courses` and `tracts` are right.
- No input crashes the program or makes it slow.

So a listed call is a true reading of some figures, but it may not be the call that the deed meant.
Some damage gives a wrong answer with no warning. The rest of this page is the fine print: the
[limits](#limits), the [rules for reading a deed](#how-a-deed-is-read), the [speed](#speed), and
[exactly what's proved and tested](#whats-proved).

## Limits
Here and below, ⏎ stands for a line break.

### Wrong answers with no warning
Only the last piece of a number may be listed:
- Where no distance is expected, a split number looks like two numbers. `along the road 1 320 feet`
  is 320 feet, just as `Lot 5, 120 feet` is 120 feet.
- Even after a bearing, a stray mark can hide the first piece. `3$ 1/2 poles` is 0.5 poles,
  `1$ 20 feet` is 20 feet, and `1,¬⏎320.5 ft.` is 320.5 feet. `$50 feet`, `1|0. 50 feet`,
  `120. | 50 feet` and `120 — 50 feet` are all 50 feet.
- So can a word or a bracket. `one hundred and 20 feet` is 20 feet, `12 (1/2) feet` is 0.5 feet, and
  `12 chains and 5 0 links` has 0 links.
- A broken word that touches a figure can too. After a bearing, `alo-⏎ng1 320 feet` is 320 feet,
  though unbroken it's refused.
- A fraction loses its whole number if the "and" is misread, or has other words after it.
  `12 ard 1/2 rods`, `12 land 1/2 rods` and `12 and about 1/2 rods` are 0.5 rods. So is
  `land 1/2 rods`, which could be 1 and 1/2.
- It also loses one that's misread as other letters, or is a broken word with no "and" after it.
  `S 1/2 rods` and `twel-⏎ve 1/2 rods` are 0.5 rods.
- A figure that's misread as a letter beyond ÿ is lost, so `ą20 feet` is 20 feet. So is the é of
  `12é 1/2 rods`, which doesn't touch the fraction.

A part of a length may be left out:
- `12. chains 50 links` is 50 links, `12 chains 50 lmks` is 12 chains, and `10 chains and a half` is
  10. Latin-1's ½ isn't read, so in such a file `12½ rods 5 links` is 5 links.
- `25 ft., 6"` is 25 feet, as `120 feet, 1/2" pipe` is 120. So is `25'. 6 in.`.

A damaged bearing may be listed with the wrong angle or quadrant:
- `N 50 30' E` is taken as written, 50°30', though it could be 5°30' with its degree sign read as 0.
- A figure that's misread as a letter can give a bearing if there's other damage too. `N S50 38' W`
  (55°38') is South, and `N 4e°30' Fast` is East. So it can in `N45DEGS5MIN W`, where the S looks
  like a plural, and in `N 45 S5/16° W`, which is listed from that S on.
- A badly damaged bearing can look like a direction and a distance. `thence North 30' Fast` is due
  North for 30 feet, and `thence North 45' 3S' West` for 45. `thence North 45 E100 feet` and
  `thence North 4SdegW 100 feet` are due North too, and only their distances get a warning.

Other text may be read as a call, or into one:
- A page's number is read into a call that runs over the page break. `N 45°⏎- 12 -⏎E` is 45°12'.
- `43,560 ft²`, `1997 ch. 45` and `Page 12⏎Miles Standish` are listed as distances.
- Bearings with no marks are listed, so `N 4 5 E` is 4°05', and `Township 5 North 12 West` and
  `the North 40 East` are bearings.
- A word is taken for degrees before marked minutes, as in `North Old 30' West`, or if it's all O
  and l, as in `North lO West Road`. In the same way, `N 45° E, Ol' Mill Road` has a length of 1
  foot.
- A general direction is taken as exact, as in `thence North 100 feet along the winding creek`.
- Any "due" counts, as in `rent due West to pay` and `the resi-⏎due East 7 feet`.

`courses` and `tracts` may give wrong figures, and name no problem. A wrong course will usually keep
its tract from closing, but a tract that closes can still be wrong:
- Any wrong call from the lists above goes into its course.
- Two tracts with no "beginning" or "commencing" between them are taken as one. That one closes if
  both do, with the wrong acres.
- A boundary that crosses itself has the area of one loop taken from that of the other.
- Any "beginning" or "commencing" starts a tract, even in `the beginning of a curve`. The lines from
  "commencing" to the point of beginning are a tract of their own.
- A curve is taken as a straight line, with any one length that counts, be it the arc or the radius.
- A tie that's worded another way, as in `an oak bearing N 20° E 15 links` or
  `a point due South 40 feet of the corner`, is a course.
- A tie stands in for a missing bearing if no "to" comes before it, or a "chord" does.
  `thence northerly 100 feet, an oak bears N 20° E 15 links` is N 20° E for 9.90 feet.
- A true course with a "from" and no "thence", as in `N 5° E 100 feet from the oak to a pin`, is
  left out as a tie. So "from thence" can drop the course before it.
- A course is lost if its bearing isn't found, and it has no "thence" that can be read, as with the
  West of `thence North 20 feet to a pin, and West 30 feet`.
- A size or an offset may be taken as a length, or added to one.
  `N 5° E along a 50 ft. road to a pin` is 50 feet, and `100 feet, 1/2 inch pin` is 100.04.
- A length that's given twice is added up if it's less than one of the first unit, so
  `1/4 mile, 80 rods` is 2,640 feet.
- The units have one size each, though varas and poles differed from place to place.
- Half a hundredth can be rounded two ways in one row. `thence North 10.25 links` has 6.77 for feet
  and 6.76 for north.

Two things can go wrong with a file, and the exit code is 0 for both:
- A large file that's rewritten during a scan gives rows of both texts.
- A file's name that isn't UTF-8 is changed in the CSV, so the rows name a file that doesn't exist.

### Calls that are missed with no warning
- UTF-16 with no byte-order mark gives no rows at all.
- A call that's too damaged to have the shape of one, such as `N 4S° E`, isn't found.
- `N lOE` and `N lOdeg E` are passed over, since their degrees look like a word. So is a bearing
  whose S comes after a letter and a stray apostrophe, as in `thence'S 45° W`.
- A true direction is lost, with its distance, where that looks like a damaged angle, as in
  `thence North 10' 6"` and `thence South 1 320'`.
- These have no bearing: `thence N. 330 feet`, `thence northerly 330 feet`,
  `thence running North 330 feet`, `thence North about 330 feet`, `thence North along the road`,
  `thence due North on the line` and `thence North one hundred (100) feet`. `courses` does name that
  problem.

### Sound text that you'll be asked to check
These look like damage, so they get a warning and no row:
- The first letter of `South N5°E`, `Lot N S5°E` or `U.S. N5°E` could begin the bearing.
- The E of `N45E 30' West of the fence`, `N45E W. Smith's line` or `N 45°30' E "West line"` could be
  a figure. The 30' is part of the warning.
- `thence North 10' east of the wall` is an unclear bearing.
- The fractions of `a stake and a 1/2 inch pin` and `by a wall and 1/2 mile post` could have lost a
  whole number.
- `×20 feet` is refused, since × is among the characters from À to ÿ.
- So is an amount that touches a refused bearing, as in `N 95° E.120 feet` or `N95°E;120'`.

`courses` and `tracts` name a problem in these, where the deed may have none:
- `thence northerly 100 feet` and `thence with the creek` have no bearing.
- Nor has a course whose own bearing comes after a "to" and is worded like a tie, as in
  `thence on a curve to the left, which bears N 5° E` and `thence to a pin N 5° E 9 feet from here`.
- A length before its bearing, as in `thence 100 feet N 5° E`, is no distance. So is one after a
  tie, or after another "to" (`next to the road 100 feet`, `in-⏎to the wood 100 feet`).
- A length that's given twice and isn't added up, as in `10 chains (660 feet)`, is several
  distances. So are a length and a width (`along a road 50 feet wide 100 feet`), and
  `1 chain 100 links`.

### Time and memory
- A stretch with no plain word such as "the" or "to" is held in memory whole, and if it's all calls,
  that takes up to 50 times its size. So is one with two spaces between all of its words.
- `bench` may run fewer rounds than it's asked for, and doesn't say so.

## How a deed is read
NOTES.md has the finer points of these rules.

### Bearings and distances
A bearing may be written as `N 45°30'15" E`, `South 12 degrees, 45 minutes East`, `N-45-30-15-W` or
`S 45½ E`, and a distance as `1,320.5 ft`, `12 1/2 rods` or `(100) feet`. The units are feet,
inches, yards, miles, chains, links, rods, poles, perches, varas and meters.

A word may be hyphenated at the end of a line, as in `de-⏎grees` or `perch-⏎es`, if it has one break
and at least two letters on each side of it. That goes for North, South, East and West, degrees,
minutes and seconds, the units, and the "distance" of "distance of", but not for abbreviations. The
call's length covers the whole word, and the break isn't listed as a repair.
`South 45 de grees West`, with no hyphen, is refused as an unclear bearing.

A no-break space (U+00A0) counts as a space. Offsets and lengths count both of its bytes.

A distance is expected after a bearing, listed or refused, and after "distance of". Spaces, line
breaks, the word "for" and any of `. , ; : ( - – —` may come between. Only there does a foot mark
count, as in `N 45° E (120.5')`. A split number is refused there, so `N 45° E 120. 50 feet` gives
the bearing, and a warning that quotes `120. 50 feet`. Split links or inches are also refused after
a listed distance, as in `12 chains 5 0 links`, but a foot mark doesn't count there.

These are refused too, since a letter or an "and" may hide part of a number:
- A bearing whose N or S could be the first figure of another's degrees, as in `N S5°38' W`.
- One whose E or W could be a figure or the end of a word, if a second side follows, as in
  `N 4e°30' W` and `North 55 degreeE 38 minutes West`.
- A fraction after "and" or "&", as in `twelve (12) and one-half (1/2) rods`, unless it's read with
  its whole number (`12 and 1/2 rods`) or the "and" follows a listed distance.
- An amount straight after a letter, or any character from À to ÿ, as in `é20.50 feet`.

`Smith's 45° W` and `North Old West Road` are just words, and get no row or warning.

### Directions with no angle
The word North, South, East or West is a bearing if both of these hold:
1. It follows "due" or "thence", with only spaces, line breaks or commas between.
2. A distance, listed or refused, or "a distance of" comes next, past whatever may come between a
   bearing and its distance. After "due", one of "along", "with", "parallel" or "to" will do too.

After "thence North" or "thence South", a distance with a foot mark won't do if it's refused, or if
a digit follows the mark before the next space or line break. It could be a damaged angle, as in
`thence North 45c30'15" East`.

These words match whole, in any case, and may be broken like a call's. Where the word begins a
bearing with an angle, listed or refused, it's read as that.

North is listed as `N 00°00'00" E`, South as `S 00°00'00" E`, East as `N 90°00'00" E` and West as
`N 90°00'00" W`, with no repairs. The offset and length cover the word and any "due", but never the
"thence". Otherwise it's a bearing like any other, so a foot mark counts in `thence West 660'`, and
`an oak bears due West 15 links` is a tie.

### Courses and tracts
In these rules, quoted words match whole, in any case, and may be broken like a call's.
1. Each file, and each "beginning" or "commencing", starts a tract. Those with courses are numbered
   from 1 in each file.
2. Each bearing, listed or refused, starts a course, which runs to the next bearing, "thence" or
   tract.
3. A course is a tie to a landmark, and is left out, if it comes straight after "bears", or has a
   "from" before any "to". The first bearing after a "thence" of its tract can only be a tie if a
   "to" and no "chord" comes between them.
4. A "thence" is a course with no bearing or length if it has no bearing before the next "thence" or
   tract, or if its first is a tie.
5. A distance is added to the one before it, as in `12 chains and 50 links`, if it's less than one
   of that one's unit, and only spaces, line breaks, periods, commas or "and" come between.
6. A course's length is its one distance that counts. One counts where a distance is expected. So
   does any other before the course's first "to", unless it's written with "foot" or "inch"
   (`a 50 foot road`). Here and in 3, the "to" of "parallel to" and "angles to" is ignored.
7. In feet, an inch is 1/12, a link 0.66, a vara 25/9, a yard 3, a meter 1/0.3048, a rod, pole or
   perch 16.5, a chain 66 and a mile 5,280.

In a row of `courses`, the offset is that of the bearing, its warning or a lone "thence". North and
east place the course's end from the tract's start, with south and west negative. They're empty from
the tract's first problem on. The problem is the first of these that applies, and the last three
leave feet empty:
- `no bearing`
- `unclear bearing`: it was refused. Feet are still given if known.
- `unclear distance`: a refused distance counts, or stands where it could be added to one that does.
  Or the length is over a million feet.
- `no distance`
- `several distances`

In a row of `tracts`, the offset is the first course's. The gap is the straight line from the last
course's end to the start. Precision is perimeter over gap, both as printed, rounded down, and is
empty if the gap is 0.00. Acres is the area with the gap closed. With any problem, these four
figures are empty. Figures are rounded only as they're printed.

### Exit codes
The exit code is 0 even if there were warnings, 1 if `bench` finds that the scanners disagree, 2 for
a wrong option, a file that can't be read or no text to time, and 3 if a row or a warning
was lost. An input that begins with UTF-16's byte-order mark, FF FE or FE FF, can't be read.

## Speed
`scan` uses up to eight cores. On four, with AVX-512, it lists the calls in 500 MB of generated
deeds in about these times. Without AVX-512 it's slower.

| Input        | Hand-written | Table-driven | Memory |
| ------------ | ------------ | ------------ | ------ |
| One file     | 0.17 s       | 0.20 s       | 6 MB   |
| 20,000 files | 0.29 s       | 0.31 s       | 20 MB  |

`python3 bench/make_deeds.py FOLDER` writes those deeds. They have no directions without an angle,
which are slower to read: 500 MB with 12 million of them takes about 2 s.

`courses` and `tracts` take about 2 s on the generated deeds, in much the same memory.

The scanners share a first pass that picks out the places where a call could be, and the code that
reads a call's numbers or a direction with no angle. They differ in how they recognize a call and
mark its fields.

## What's proved
The rules below hold for every input and either scanner: for the calls that `bench` times, and for
those that `scan` lists in each piece of its input. (It cuts a large input into pieces, and scans
each by itself.) src/rules.stet states most of them. They take each no-break space as two plain
ones.

They show that a call's numbers are read correctly, but not that it's the call that the deed meant.
Its quadrant, its unit, and that the scanner marked all of its numbers are only tested, except as
given below. The limits above have misread text that gives a wrong call.
- No bearing is over 90°, or has 60 or more minutes or seconds. The range check refuses no angle
  that is within those limits.
- Every call lies within the text, and every repair within its call. The calls are in the order of
  the text, and don't overlap.
- A bearing with no number is a whole North, South, East or West, after a whole "due" or "thence"
  and only spaces, line breaks or commas. It has that word's angle and quadrant, and no repairs, and
  covers just the word or runs from its "due". What has to come next is only tested.
- Any other bearing's angle is the value of the numbers that the scanner marked in it.
- A distance's amount is the value of its figures, with any fraction added to the nearest millionth.
- A repair to 0 is at an O, and a repair to 1 is at an l. Each is inside one of a call's numbers,
  and every O and l in those numbers has a repair.
- A degree sign is only repaired in a bearing, after its degrees and before any minutes. The repair
  covers one of ``* ^ ~ ? % # @ ' ` " o O 0``, or `''`, or bytes that aren't ASCII. Which bytes it
  covers is checked on every call, since the scanners aren't proved to mark them correctly.
- The last piece of a split number, such as the 50 of `E 120. 50 feet`, is never listed as the
  distance that comes next after a listed bearing or "distance of". Nor is it listed as the links or
  inches that come next after a listed distance. This is proved where the pieces are digits, O and
  l, parted by spaces, line breaks or any of `. , ; : / -`, and the amount isn't in brackets.
- No distance starts straight after an ASCII letter, a character from À to ÿ, a digit or one of
  `| ! ] ? � ·`, as the 0 of `1S0 feet` does, unless a listed bearing ends there or the amount is in
  brackets.

These are proved of the steps before and after that:
- The first pass, which the scanners share, misses no place where a bearing could start, a direction
  follow "due" or "thence", or a unit follow a number. It lists them in order.
- Each piece is the input's own text at that piece's offset, if the input doesn't change meanwhile.
  A large file is shared among the cores in ranges, and the pieces of neighboring ranges meet. In a
  stream, each piece starts where the last one ended. That the whole input is scanned, right to its
  end, is only tested.
- A piece gets one row for each of its calls, in order. Every cell after the file's name is as
  src/row_format.stet says, and the offsets count from the start of the file.
- Scanning a text with the hand-written scanner, as `bench` does, never crashes, and always ends.
  The same goes for finding where to cut a text, and for the full readers, which read the numbers of
  any unusual call for both scanners.

For `courses` and `tracts`, what's proved is the bookkeeping within each step. No figure that they
print is proved right. These are only tested: finding the quoted words, keeping the calls in order,
deciding what is a tie or a problem and which distances count, working out lengths, positions, gaps
and acres, passing results from step to step, and writing the rows.
- The input is cut and scanned as it is for `scan`. Each call that's found goes just once into the
  list that courses are made from, and no other bearing or distance does.
- Each "thence" that's found gives a course of its own, by the end of its tract.
- A course's bearing, and each part of its length, is a call that came while that course was being
  read. None is added twice, or used for another course.
- A tract has no position from its first problem on, and no perimeter, gap or area if it has any
  problem. Otherwise it has them all.
- The table of units has exactly the sizes that rule 7 gives.

## What's checked as it runs
These aren't proved, so the program checks them each time:
- That a scanner's numbers and marks are in order, and inside their phrase. A quick reader leaves a
  call that fails this to the full reader, and there it would stop the run.
- That the "due" of a direction isn't part of the call before it. If it were, the direction would be
  passed over.
- The indexes and sums that aren't proved: in the table-driven scanner, in writing rows and
  warnings, in courses and tracts, and in sharing the work among cores.

## What's only tested
A scan that listed nothing would keep the rules above, so finding the calls is only tested. The
tests check these things:
- That the two scanners agree. They're compared at every entry of the table, which is each byte
  after the shortest text that leads to each state, with the first pass and without it. They're also
  compared with a slow, plain scanner that has no first pass, on each step from one state to
  another, on random ways through the table, and on damaged text. `bench` compares them on your
  files.
- That a scanner is asked about each place that the first pass lists, and is given the right number
  there.
- That calls are found and told apart from words, that all of their numbers are marked, that the
  quadrant and the unit are right, and that each offset and length covers just the call. Generated
  deeds with planted misreads check these, and every spelling of a unit or a mark is tried.
- That a direction is a bearing just where the right thing comes next and no angle does, and that a
  text with no such bearing is read as if directions weren't. Scans are compared with a slow, plain
  version, on damaged deeds with directions and without.
- That the quick readers, which take the calls of a usual shape, accept nothing that the full ones
  would refuse, and give the same calls.
- That cutting the input changes nothing, with either scanner. Each piece is proved by itself, so
  that includes a split number across a cut. Dealing the ranges out to the cores, and printing the
  rows in order, are only tested too.
- That breaking words changes nothing but offsets and lengths. Each word is tried at every place
  where it can break, and damaged deeds are broken at random. The tests miss a word such as "along"
  that touches a figure, which the limits above give.
- That no-break spaces change nothing but offsets and lengths, which is that two spaces read as one
  does. Each space of many samples is tried, and those of damaged deeds at random.
- That a split number gets a warning with all of its pieces, and that it's also refused after a
  refused bearing, or when ½, "and" or a piece such as `1S0` is among them.
- That other damaged numbers, such as `10-20` and `12S 1/2`, are refused. So are misplaced commas,
  feet with inches after them, an amount after a loose period, and a fraction after a number in
  words.
- That a fraction after "and" is read whole or refused. Many kinds of whole number, "and" and
  fraction in words are tried together.
- That a split or misread word doesn't turn a bearing from West to East.
- That no bearing is listed if one figure of a bearing with all its marks is misread as N, S, E or
  W, apart from the limits above. Each figure of generated bearings is misread in turn.
- That a possessive's s starts no bearing, and that words such as "Old" aren't degrees. Every short
  word of the letters that could be taken for them is tried.
- The file's name in the CSV, the warnings, the timing report, and that UTF-16 is refused.
- That `courses` and `tracts` follow their rules, and that their figures are right. They're compared
  with a slow, plain version on generated deeds, with either scanner, whole and at every cut. Runs
  on one core and on several are compared too.
- That no input crashes `scan`, `courses`, `tracts` or the table-driven scanner, or makes them slow.
