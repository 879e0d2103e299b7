# Reviews
Bugs 1, 2, 6, 7 and 8 below have been fixed, and so has the gap in which a tie after a "to" hides a
missing bearing. Bugs 3, 4, 5, 9 and 10 are open.

## 2027-01-07, of 084194f

### What I tried
- About 150 phrases written by hand, most of them directions with no angle, ties and sums.
- Six sound courses, with each character in turn dropped or replaced by each of about 100 others.
- 120,000 random phrases: with both scanners, with words broken, and with no-break spaces. Those
  with no direction were also run on the build from before directions were read. Only breaking words
  changed an answer (bug 4).
- 18,000 more, each with the end of a 128 KB range inside it, and 32,000 repeated texts of 300 KB
  that were made to stall it. No cut changed an answer, and no text was slow or crashed it.
- A file of 480 MB and a pipe of 4.8 GB. A file that's cut short, replaced or rewritten during a
  scan. Links, odd names, a file given twice, a full disk, and the program's own output as input.

### Bugs, worst first
Each gives exit code 0. Bugs 1 to 3 are the same with either scanner, and README.md's limits don't
have them.

**1. A 5 misread as S turns a North bearing into a South one, with no warning.**

    $ echo "thence N S5°38'15\" W 120 feet" | deedscan courses
    -,1,9,"S 05°38'15"" W",120.00,-119.42,-11.79,

The deed says `N 55°38'15" W`. The bearing should be refused, or at least not listed, as
`N 5S°38'15" W` isn't. Rule 5 of NOTES.md says that a piece of a damaged word is never passed off as
the whole number, and S for 5 is its own example. Here the piece is listed as 5°, and the misread
figure as its quadrant. `North S5 degrees 38 minutes West` and `N. S0° E.` go the same way. After a
South only the angle is wrong: `S. S8° W.` is `S 08°00'00" W`. Any bearing from 50° to 59° is open
to this.

**2. A figure misread as E or e ends the bearing there and makes it East, with no warning.**

| Input                                   | Listed          |
| --------------------------------------- | --------------- |
| `N 4e°30' W`                            | `N 04°00'00" E` |
| `N 45°3E'15" W`                         | `N 45°03'00" E` |
| `N 45° 30' E5" W`                       | `N 45°30'00" E` |
| `North 55 degrees E8 minutes West`      | `N 55°00'00" E` |
| `North 55 degreeE 38 minutes West`      | `N 55°00'00" E` |

Each is a West bearing whose marks and true side are still there, so it should be refused or not
listed. The first two break rule 5. The last breaks README.md's rule that a misread word doesn't
turn West to East. `courses` plots such a bearing, and names no problem.

**3. A stray mark in a whole number leaves just the last piece of the distance, with no warning.**

`N 45° E 3$ 1/2 poles` (35½) and `N 45° E 12% 1/2 poles` list 0.5 poles, and `N 45° E 1$ 20 feet`
lists 20 feet. They should be refused, as `3S 1/2 poles`, `3| 1/2 poles` and `1$0 feet` are. A
distance is expected there, and the word before it has a true digit, so this breaks rules 5 and 8.
`courses` takes the piece as the length.

**4. Breaking a word that touches a figure changes the calls.** Rule 7 says that it can't.
- `thence N 5° E along1 320 feet` refuses the distance. With `alo-⏎ng1` it lists 320 feet, with no
  warning.
- `thence West along40 rods` lists a bearing. With `alo-⏎ng40` it lists none.

"with", "thence", "from" and other quoted words do the same. It takes a break and a lost space in
one word, so it will be rare.

**5. A file's name that isn't UTF-8 is changed in the CSV.** For `Peña.txt` in Latin-1, the byte F1
is printed as F4 8F BB B1, so the rows name a file that doesn't exist. They should have the name's
own bytes, or an escape that can be read, like the `\x{f1}` in the warnings.

### Known gaps that could hurt a user, for the owner to decide
README.md or NOTES.md gives each of these. I tried them, and none has a warning or names a problem.
- Two tracts with no "beginning" or "commencing" between them are one, and it does close if both
  do, though README.md says that a misjudged tract seldom will. Ten acres, and then one acre after
  `Less and except: starting at an oak`, are 11.000 acres with a gap of 0.00. Two ten-acre squares
  that run opposite ways round are 0.000 acres.
- An offset, a radius or a width becomes the length, or is added to it.
  `thence due North parallel with and 30 feet West of the section line to the road` is 30 feet, and
  `N 5° E 10 chains, 30 feet wide` is 690.
- A tie becomes a course: `an oak bearing N 20° E 15 links`, and the elm of
  `an oak bears due West 15 links and an elm due East 20 links`.
- A course with no "thence" is lost if its bearing isn't found, as in `to a pin; N 4S° E 50 feet`
  and `to a pin, and West 660 feet`.
- A damaged bearing is listed as a direction and a distance. `thence North 45' Fast` is plotted as
  due North for 45 feet, where it used to be `no bearing`.
- A piece is taken as the whole in `along the road 1 320 feet`, `E 120 — 50 feet` and
  `E one hundred and 20 feet`. So it is after a mark that NOTES.md doesn't list: `E $50 feet` is 50
  feet, though `E S50 feet` is refused.
- A part of a sum is left out: `12 chains 50 lmks` is 12 chains, and `10 chains and a half` is 10.
  Latin-1's ½ isn't read, so in such a file `E 12½ rods 5 links` is 5 links.
- `N 50 30' E` is 50°30', `N 4 5 E` is 4°05', and `S 45 DEGE W` is East.
- A large file that's rewritten during a scan gives rows of both texts. UTF-16 with no byte-order
  mark gives no rows. Both exit with 0.

One quibble: a length that ends in half a hundredth can be rounded two ways in one row.
`thence North 10.25 links` has 6.77 for feet and 6.76 for north.

## 2027-01-07, a second review, of d0a7045
The code is the same, so the bugs above still stand. These are numbered on from them.

### What I tried
- Prose that resembles a call: 14,000 words in three cases, after `Smith's`, `north` and `N.`, and
  with and without `West`. About 100 phrases by hand, most of them fractions, ties and page breaks.
- Five sound courses, with each of 58 marks, spaces and breaks inserted at each place.
- 20,000 random tracts in every unit, against my own arithmetic. Every length, position, gap,
  precision and area was right.
- `bench` on 1 byte to 2 GB, with few rounds and many.
- 500 MB of deeds with CR LF and with doubled spaces, and as 20,000 files with a limit of 20 open.
  Also 100 named pipes, streams that are closed or non-blocking, and a reader or writer that stalls
  for 100 s. No answer changed, nothing hung, and each failure had the right exit code.

### Bugs, worst first
Each gives exit code 0. Bugs 6 to 8 are the same with either scanner.

**6. The word "Old" is altered to 01°, and makes a bearing, with no warning.**

    $ echo "thence along Smith's Old West line 120 feet" | deedscan courses
    -,1,19,"S 01°00'00"" W",120.00,-119.98,-2.09,

The text has no bearing, so the row should say `no bearing`. SPEC.md and rule 2 of NOTES.md both
name "Old" as a word that's never altered, but `scan` lists the repairs `21:O>0 22:l>1`. These are
listed as bearings of 1° too: `North Old West Road`, `120 S. Old West Highway`, `King's Olde Road`
and `N. Ole Hanson`. In `thence N 5° E along Smith's Old West line 120 feet`, the false bearing
takes the true one's length. A possessive's s is also read as South in `Smith's 2d West line`.

**7. A fraction is listed without its whole number, with no warning.**

| After `thence N 45° E`            | The deed says | Listed   |
| --------------------------------- | ------------- | -------- |
| `one hundred (100) and 5/10 feet` | 100.5 feet    | 0.5 feet |
| `twelve (12) and ½ rods`          | 12.5 rods     | 0.5 rods |
| `12, and 1/2 rods`                | 12.5 rods     | 0.5 rods |
| `12 and a 1/2 rods`               | 12.5 rods     | 0.5 rods |
| `four-⏎teen and 1/2 rods`         | 14.5 rods     | 0.5 rods |
| `one hun-⏎dred and 5/10 feet`     | 100.5 feet    | 0.5 feet |

Each should be read whole, as `12 and 1/2 rods` is, or refused, as `fourteen and 1/2 rods` is.
NOTES.md says that a fraction after a number in words is refused, and rule 8 that a piece is never
listed as the whole. Unlike bug 3, nothing here is misread. README.md's limits have only
`12 (1/2) feet`, where it's the fraction that's in brackets. `courses` plots the half, and names no
problem.

**8. "low" and "lowest" are taken for a bearing, and a sound tract loses its gap and acres.**

    $ echo "thence North 660 feet to the river's low water mark; thence East 660 feet;
        thence South 660 feet; thence West 660 feet" | deedscan tracts
    -,1,7,5,1,,,,
    -: byte 29: unclear bearing: river's low

It should be 4 courses, no problem and 10.000 acres, as it is with `to low water mark`. These are
plain words with no figure in them, and README.md's limits don't have them. `the river's lowest
point`, `the south low water line` and `N. Olde Towne Road` each add a course in the same way.

**9. `bench` runs fewer rounds than it's asked for, and doesn't say so.** README.md says that each
figure is the median of 20 rounds, or of `--rounds N`, and the help says "time each scanner N
times". On 26 MB, `--rounds 10000` should take about 12 minutes at the speeds that it reports. It
ends in 2.4 s. On 500 MB, `--rounds 5`, `20` and `200` all take 14 s, which is time for about six
rounds. So a user who's told "These rounds don't show which scanner is faster" gains nothing by
asking for more. It should run them, or say how many it ran.

**10. A file with two spaces between its words is held whole in memory.** Some recognizers write
text that way. I ran the generated deeds through `sed 's/ /  /g; s/[^-]$/& /'`, which makes 593 MB.
`scan` then takes 818 MB and 4 s, and `tracts` 2.3 GB and 8 s. Before, they took at most 13 MB, and
0.3 s and 1.6 s. README.md and NOTES.md say that only a stretch with no plain word such as "the" is
held whole, and this text is full of them. The tracts' figures are the same.

### More known gaps that could hurt a user, for the owner to decide
Each follows from a rule or a limit in README.md or NOTES.md. None has a warning or names a problem.
- A tie hides a course that has no bearing, since the first bearing after a "thence" is never a tie.
  `thence northerly 100 feet to a stake from which an oak bears N 20° E 15 links` is plotted as
  N 20° E for 9.90 feet. README.md's limits say only that such a course has no bearing.
- A length that's given twice is doubled if it's less than one of the first unit.
  `thence North 1/4 mile, 80 rods` is 2,640 feet, though the limits call this `several distances`.
- "from thence" drops the course before it, if that has no "thence" or "to". So the first course of
  `Beginning at a stake and running N 5° E 100 poles, and from thence S 85° E 50 poles` has no row.
- A page's number is read into a call that runs over the page break. `N 45°⏎- 12 -⏎E` is 45°12', and
  `E 120⏎Book 41 Page 312⏎feet` is 312 feet.
- A period after a whole number loses it, so `12. chains 50 links` is 50 links.
- A number that's split by another kind of hyphen, or by a speck, lists its last piece.
  `distance of 1,¬⏎320.5 ft.` is 320.5 feet, as it is with U+00AD or U+2010 for the ¬.
  `W 120. | 50 feet` is 50.
- In text that was encoded twice, `Â°` is repaired, but `12 Â½ rods` is 0.5 rods.
- A foot mark counts after a word, so `N 45° E, Ol' Mill Road` has a length of 1 foot.
