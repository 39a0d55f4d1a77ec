# Reviews

## 2027-01-07, at f95cd19 (carried standings)
**No bug found.**

### What I tried, on the built program
- 1,000 random carpools with every kind of line, against a separate model in Python. Standings,
  `explain`'s running totals, whole plans with their notices, and exit codes all agreed. On each I
  also booked twice, recorded the week and carried the standings over: NOTES.md's rules 8, 9 and 12
  held.
- 65 odd `carried` lines: signs, decimals, zeros, other digits and spaces, and sums that nearly fit.
- Names that look like keywords or lines, or hold accents, emoji or invisible characters. Files that
  are empty, doubled, cut short, linked, piped, not UTF-8 or start with a byte order mark.
- README.md's weekly routine, the calendar's ends, time zones, and 36 weeks of following the plans.
- 200,000 trips (under 2 s), 1,500 families and a 50,000-digit fraction (each under 1 s).

### For the owner to decide
None of these breaks a written rule, and several were asked for, but each could hurt a user. Lines
are added to example.txt, and plans are for the week of 2027-01-11.

1. **Old trips left beside their `carried` lines count twice, without warning.** Add README.md's five
   `carried` lines, and Alvarez goes from 1 1/6 behind to 2 1/3 behind. Every standing doubles, so
   they still add up to zero.
2. **Booking a week shows nothing when a child has no ride.** `--as-bookings >> pool.txt` exits with
   1, and names Luis only in a comment that goes into the file.
3. **`--as-trips` can record trips that nobody drove.** Without `--week` it prints next week, not the
   one just driven. Run again for a recorded week, it brings back a trip that was deleted.
4. **A `trip` line is taken at its word.** One dated 2072 for 2027 counts today. One for next Monday
   with four children in Brown's three seats counts as their ride, even with `busy Brown: mon`. With
   `away Ben: mon`, Brown still pays for Ben's recorded Monday.
5. **A recorded car's spare seats aren't used.** With `trip 2027-01-15 pm Chen: Mei`, four children
   have no ride, since "no car is free", while Chen goes with three empty seats.
6. **A swap to a busy driver drops the first driver without notice.** With `booked 2027-01-14 am
   Alvarez: Ben` and then the same for Brown, who is busy, Ben rides with Diallo. Only Brown's booking
   is listed as cancelled, so Alvarez may still come for him.
7. **Following every plan can leave a family far behind.** After 36 weeks of example.txt, Evans is
   17 7/12 behind. Among five one-child families who always ride and are always free, a four-seat car
   among five-seat ones never drives, and ends 72 behind. When seats run short, it's the children of
   those furthest behind who go without.
8. **A family that leaves ahead or behind can't just be left out of the new file.** Every command
   then refuses it, as the carried standings don't add up. This is NOTES.md's open question.
9. **A file that's cut off after a name is read as whole.** Without its last six bytes, example.txt
   loses Tom from a trip, and Evans is 1/3 behind instead of 2/3.

## 2027-01-07, at 6fb63b8 (a second look at the same code)
**No bug found.**

### What I tried, on the released program
- 5,000 damaged copies of example.txt, with lines dropped, doubled, moved, mistyped or contradicted,
  and three kinds of line break, against a separate checker in Python. They agreed on which files are
  refused, on the first mistake's line, and on the line that it contradicts.
- 200 booked weeks, each changed and booked again ten times, with changes undone and seats altered,
  and then recorded in two parts. No car was overfilled, no other day moved, each booking that
  changed was listed unless it was a swap, and the standings came out as foretold.
- The release moved, linked, on the PATH, with no environment, beside another fractions.py, and run
  20 times at once. If its Python is killed, it prints no report, says why, and exits with 101, which
  README.md doesn't list.
- Odd options and seat counts, a leap day, and a week across New Year.
- Trips, bookings and absences together: 5 families for 13 years, 50 for 5, and 300 for one (each
  under 3 s).

### For the owner to decide
These are in addition to the nine above, and break no written rule either. Lines are added to
example.txt, and plans are for the week of 2027-01-11, unless a case says otherwise.

10. **A child can be taken to school and not brought home.** In a file with three one-child families
    A, B and C, `seats A: 2`, `drives A: mon` and `needs a, b, c: mon`, the morning's share puts B
    behind C. So b rides to school and has no ride home, while c has no ride to school and gets the
    seat home. Both are named.
11. **Recording plans the week again, so it can charge for rides that never happened.** This is so
    even with the right `--week`, on a booked week that's recorded once.
    - Mei misses Monday, so enter `trip 2027-01-11 am Alvarez: Ana, Luis, Ben`. With no `away` line,
      `--as-trips` then prints `trip 2027-01-11 am Brown: Mei`, which credits Brown and charges Chen.
    - Add `needs Ben: mon to fri pm` for the coming week, and then record the last one. Ben is in four
      afternoon trips, and two of them are new drives for Brown.
12. **The "Changed" lines don't name everyone to call.** Only the table shows these two drivers.
    - Book, and add `busy Alvarez: 2027-01-11 am`. A line says that Alvarez's booking is cancelled,
      but none says that Chen now drives four children.
    - Book, add `away Tom: 2027-01-11`, tell Evans that the booking is cancelled, and book again. If
      that `away` line is deleted, Evans is `(booked)` again without notice, and may not come for Tom.
13. **A date in the wrong year does nothing, without warning.** With `busy Alvarez: 2026-01-11`,
    Alvarez still drives on Monday. With `needs Ben: 2026-01-19 pm`, the plan for the week of
    2027-01-18 leaves Ben out on Tuesday afternoon, and says "Every child has a ride."
14. **Two children can be read as one, and share a seat.** In a file with `family Alvarez: Ana and
    Luis` and `needs Ana and Luis, Ben: mon am`, all three go in two seats, shown as "2 of 2". A
    full-width comma, as in `Ana，Luis`, does the same.
15. **`am` or `pm` after a range applies to each of its days.** `away Ana: 2027-01-11 to 2027-01-13
    am` reads like "until Wednesday noon", but Ana is seated on Monday and Tuesday afternoon.
16. **Next week's plan ignores this week's bookings.** Book the week, and plan that of 2027-01-18
    before recording it. Alvarez starts 1 1/6 behind, and not 3/4, as if its four booked drives
    weren't happening. README.md's routine records a week only once it's over.
17. **A child in a recorded car doesn't count as riding,** though one in a booked car does. If A and B
    are level, and only A's child is on the run, in a recorded car, B drives if it's first in the file.
