# Reviews

## 2027-01-07, at f95cd19 (carried standings)
**No bug found.**

### What I tried, on the built program
- 1,000 random carpools with every kind of line, against a separate model in Python. Standings,
  `explain`'s running totals, whole plans with their notices, and exit codes all agreed. On each I
  also booked twice, recorded the week and carried the standings over: NOTES.md's rules 8, 9 and 12
  held.
- 65 odd `carried` lines: signs, decimals, zeros, other digits and spaces, and sums that nearly fit.
- Names that look like keywords or lines, or hold accents, emoji or invisible characters. Files that
  are empty, doubled, cut short, linked, piped, not UTF-8 or start with a byte order mark.
- README.md's weekly routine, the calendar's ends, time zones, and 36 weeks of following the plans.
- 200,000 trips (under 2 s), 1,500 families and a 50,000-digit fraction (each under 1 s).

### For the owner to decide
None of these breaks a written rule, and several were asked for, but each could hurt a user. Lines
are added to example.txt, and plans are for the week of 2027-01-11.

1. **Old trips left beside their `carried` lines count twice, without warning.** Add README.md's five
   `carried` lines, and Alvarez goes from 1 1/6 behind to 2 1/3 behind. Every standing doubles, so
   they still add up to zero.
2. **Booking a week shows nothing when a child has no ride.** `--as-bookings >> pool.txt` exits with
   1, and names Luis only in a comment that goes into the file.
3. **`--as-trips` can record trips that nobody drove.** Without `--week` it prints next week, not the
   one just driven. Run again for a recorded week, it brings back a trip that was deleted.
4. **A `trip` line is taken at its word.** One dated 2072 for 2027 counts today. One for next Monday
   with four children in Brown's three seats counts as their ride, even with `busy Brown: mon`. With
   `away Ben: mon`, Brown still pays for Ben's recorded Monday.
5. **A recorded car's spare seats aren't used.** With `trip 2027-01-15 pm Chen: Mei`, four children
   have no ride, since "no car is free", while Chen goes with three empty seats.
6. **A swap to a busy driver drops the first driver without notice.** With `booked 2027-01-14 am
   Alvarez: Ben` and then the same for Brown, who is busy, Ben rides with Diallo. Only Brown's booking
   is listed as cancelled, so Alvarez may still come for him.
7. **Following every plan can leave a family far behind.** After 36 weeks of example.txt, Evans is
   17 7/12 behind. Among five one-child families who always ride and are always free, a four-seat car
   among five-seat ones never drives, and ends 72 behind. When seats run short, it's the children of
   those furthest behind who go without.
8. **A family that leaves ahead or behind can't just be left out of the new file.** Every command
   then refuses it, as the carried standings don't add up. This is NOTES.md's open question.
9. **A file that's cut off after a name is read as whole.** Without its last six bytes, example.txt
   loses Tom from a trip, and Evans is 1/3 behind instead of 2/3.
