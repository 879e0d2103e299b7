# Notes

## Open questions
- SPEC.md allows degrees of at most 90, which would let 90°30' through. No quadrant bearing is over
  a right angle, so anything past 90°00'00" is refused.

## Rules that must always hold
1. Both scanners give me the same calls, offsets and repairs, whatever the input.
2. A letter becomes a digit only inside a number of a call. Words such as "lot", "Old" and "NOW"
   are never altered.
3. No bearing in my list is over 90 degrees, or has 60 or more minutes or seconds.
4. Each offset and length points back to the call's original text.
5. A piece of a damaged number is never passed off as the whole: "1S0 feet" isn't 0 feet.
6. No input crashes or stalls a scan.
