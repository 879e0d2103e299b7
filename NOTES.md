# Notes
There are no open questions about the spec. ⏎ stands for a line break.

## Rules that must always hold
1. Every command gives me the same rows and warnings with either scanner, however the input is cut,
   and on any number of cores.
2. A letter becomes a digit only inside a number of a call, and is always listed as a repair. A
   degree sign is only repaired after a bearing's degrees, at a mark that can stand for one. Words
   such as "lot", "Old" and "NOW" are never altered. The exceptions are the words that README.md's
   limits say are taken for numbers, as in `North Old 30' West` and `N 45° E, Ol' Mill Road`.
3. No bearing in my list is past 90°00'00", or has 60 or more minutes or seconds. So 90°30' is
   refused, though SPEC.md's wording would let it through.
4. Each offset and length points back to the call's original text, unless the file is rewritten
   during the scan. The calls are in the order of the text, and don't overlap.
5. A piece of a number is never passed off as the whole. That goes for a damaged word anywhere
   (`1S0 feet` isn't 0 feet), and for a split number where a distance is expected. The exceptions
   are the pieces that README.md's limits list, such as those of `1$ 20 feet` and `ą20 feet`.
6. If one figure of a bearing with all its marks is misread as N, S, E or W, no bearing is listed
   for it. This holds even where it costs sound text, so `N 45°30' E "West line"` is refused. It has
   three exceptions: `N45DEGS5MIN W`, which is also a sound bearing, `N 45 S5/16° W` and
   `thence North 4SdegW 100 feet`.
7. A text gives the same bearings and distances with no-break spaces as with plain ones, and with
   its words broken, as README.md describes, as with them unbroken. The exceptions are a broken word
   that touches a figure (`alo-⏎ng1 320 feet`), and a broken number in words with no "and" before
   its fraction (`twel-⏎ve 1/2 rods`).
8. A direction with no angle is a bearing only in the places that README.md gives. Anywhere else
   it's a plain word, and changes no other answer.
9. Every "thence" gives a row in `courses`, unless its file fails before that course has ended.
10. Each bearing that `courses` prints, and each part of a length, is a call that `scan` lists, and
    serves one course at most.
11. No position, gap or area rests on a course with a problem.
12. No input crashes or stalls a scan.

## Other rules of text and files
- Text is UTF-8 or ASCII. Other bytes do no harm, and Latin-1's degree sign is understood. Its
  no-break space, the byte A0 by itself, isn't. A warning quotes U+00A0 as a plain space.
- Only O and l ever become digits. `12S feet` and `1oo feet` aren't found at all.
- Words match in any case, and a call may run over a line or page break. src/vocabulary.stet lists
  the spellings of the units, and the marks that may stand for a degree sign.
- A break is a hyphen, then at once LF or CR LF, then any spaces or tabs. Any other hyphen joins
  nothing, so `120 feet-⏎thence` is 120 feet and `12 perch-⏎established` is 12 perches.
- A word starts after a space, a dash (`—`, `–`, `--`), a byte-order mark or one of `( [ , ; : " “`.
- The words that README.md's rules for directions and courses quote are whole if no ASCII letter
  touches them, so `thence North330 feet` has a bearing. Only spaces and line breaks may part the
  words of "a distance of", "parallel to" and "angles to".
- A file that can't be read stops the run, after the rows of the files before it. If it fails or
  shrinks part of the way through, some of its own rows may have been printed too, but none for the
  course or tract that was being read.
- A file's warnings come after all of its rows, and are held in memory until then.
- `scan` holds a few pieces of 128 KB for each core. `bench` holds all its files, and times them as
  one batch.

## Other rules of bearings
- A quote counts as a degree sign only before marked minutes. So does a 0 or an O after two digits
  of degrees, as in `450 30'` and `45030'`. A lower-case o counts after two digits.
- A bearing is refused if a field has the wrong mark (`45°15"`), a decimal point, or a padded third
  digit (`045`). A fraction of a degree has to come to a whole number of seconds.
- A bearing is unclear if its lone N or S stands where degrees would after another N, S, North or
  South, and it touches degrees of one figure (`N S5° W`) or has only a fraction for degrees
  (`N S½° W`, `N S 1/2° W`). The warning starts at that earlier one, which can't be the end of a
  word such as "Smith's". `South S45°E` is read.
- A bearing is unclear if a mark's capital S is between a small letter and a number of one figure
  (`N 45degS5' W`).
- A bearing is unclear if its lone E or W could be a figure, and a second E, W, East or West
  follows. It could if it touches a figure or letter before it, or a figure or mark after it
  (`N 4e°30' W`), or if the next field's mark comes after it (`North 55 degrees E minutes West`).
  Only figures, marks, their words, spaces, line breaks and hyphens may come between the two, and
  commas after a mark. Words such as "Old" and "mine" are none of those. The warning runs to the
  second side. `N45°E 30' West` is read.
- A bearing is unclear if a `d` that doesn't touch its number has an `e` straight after it
  (`South 45 de grees West`), or if its lone E touches a word in the same case
  (`South 45 degreee West`). `N45dE` is read. So are `N45DE` and `N45DEGE`, which have a lone N or S
  in that case and a word of up to three letters, unless the next letter after `DE` is a g.
- Degrees that are all letters and touch the N or S need a true degree sign, or another mark and
  then marked minutes. A lone letter needs a mark or minutes, because of `N O W`.
- Degrees with no true digit that run straight on into another letter are a word, and get no
  warning, unless marked minutes follow. So `N lOo30' E` is a bearing.
- An s or S after a letter and ' or ’ never starts a bearing, even if it begins "South". That letter
  may be any character from À to ÿ, as in `José's`.
- A bearing with no marks is passed over if it looks like a road (`U. S. 40 East`) or part of a
  section (`N 1/2 E 1/2`, `N2 E2`). It also has to start a word, or follow a word's period or
  hyphen.

## Other rules of distances
- `scan` doesn't convert or add up units, so `25 feet 6 inches` is two rows. Any length is listed,
  even the size of a monument, as in `1/2 inch pin`.
- A range (`10-20 feet`), an improper fraction (`121/2`), misplaced commas (`0,500`), or an amount
  with more digits than 63 bits hold is refused. A fraction is rounded to six places.
- An amount that is all letters, as in `lO feet`, has to be a word of its own, and more than zero.
- An amount is refused straight after one of `| ! ] ? � ·`, as it is after a letter, or if its word
  has an earlier figure that's in no listed call (`12S-5`). A fraction is refused after a word that
  is made of those marks, figures and I (`I 1/2 rods`), and after a number that touches its "and"
  (`lOand 1/2 rods`), unless that's a single letter other than O, as in `said land 1/2 mile`.
- A number is split if other pieces stand before its amount, with only spaces, line breaks or any of
  `. , ; : / -` among them. A piece is made of digits, O, l and fractions such as ½, or is any run
  of letters and digits with a true digit in it, apart from a bearing or a listed distance.
  `12 and 1/ 2 rods` and `(1 320) feet` are split too. A whole number with its fraction isn't, and
  nor is an amount in brackets.
- Where a distance is expected, an amount with no point is refused straight after a period that has
  a space or a line break on each side (`E . 5 chains`). `E. 5 chains` is 5. A period that touches
  the amount is its point, so `E .120 feet` and `E..120 feet` are 0.120 feet, but `E.120` is 120.
- A foot mark that's followed by decimals (`120'.50`) or by a second mark is refused.
- Feet are refused before inches that are written with a mark, `in` or `ins` (`10' 6½"`,
  `25 ft. 6 in.`). A comma may come before inches with `in` or `ins`, but not those with a mark.
- Numbers in words aren't read. `one hundred (100) feet` is read by its figures. A fraction after a
  number in words (`twelve 1/2 rods`) is refused, apart from rule 7's exception.
- A fraction counts as coming after "and" or "&" even with "a" or a fraction in words between.
  Spaces, line breaks, hyphens, commas and "(" may part those words. The "and" follows a listed
  distance if only what may come between a bearing and its distance comes before it. An "and" that
  ends a word, as in "land", is none, unless it's after an O. The warning quotes the fraction and
  its unit.

## Other rules of directions with no angle
- A refused distance "comes next" even if it's only refused because the direction is a bearing. So
  `thence North 1 320 feet` gives a bearing and a warning, and not 320 feet.
- A refused distance that has to come next takes in the damaged start of its word, as in
  `thence North |20 feet`, but not two letters in a row that touch no figure. So
  `thence north-east,150 feet` has no bearing.
- What may come between a bearing and its distance may also come before "along", "with", "parallel"
  or "to".
- A direction also counts where it begins text that only has a bearing's shape, and is passed over,
  as in `thence North 1e0 feet`.
- A direction's distance isn't looked for past the next direction that follows "due" or "thence".

## Other rules of `courses` and `tracts`
- What may come between a bearing and its distance may follow "bears", so `an oak bears: N 20° E` is
  a tie.
- A tie ends the course before it, and its own problems aren't counted. It gets its warnings all the
  same.
- A quoted word counts even if it's half of some other broken word, so `in-⏎to` has a "to".
- Two distances that count are `several distances`, even if one is over a million feet.
- Each part of a sum is compared with the unit of the part just before it, so
  `5 chains 2 rods 30 links` is two distances. A sum counts if its first part does, so
  `25 feet 6 inch` is 25.5 feet.
- A refused distance may start anywhere in the word that its warning quotes first, so one is
  expected in `distance of |20 feet`. It could be added to a distance whatever its unit.
