# Notes

## Open questions
None.

## Rules that must always hold
1. Our credits and debts add up to exactly zero, so a file whose carried standings don't is refused.
   A family that leaves keeps its `family` and `carried` lines, or hands its standing over.
2. The families with a child on a run pay equally for all of its cars, and no other family pays.
3. No car is given more children than it has seats.
4. Nobody drives when they're busy, or drives two cars at once. Only a booking can have a family
   drive outside its `drives` times.
5. Every child who needs a ride gets one seat or is named, and is named only if every free car is
   full. No other child gets a seat.
6. Of the cars that aren't booked, those of the families furthest behind go first, and none goes
   that could stay home.
7. If we all start even, have equal seats, ride and are free on every run, and book nothing, our
   planned drives differ by one at most, however many children each of us has.
8. Adding a plan's trip lines gives exactly the standings that it foretold.
9. Adding a plan's booked lines, even twice, changes none of its cars, riders or final standings.
10. A booking that stands keeps its driver and remaining children, whatever happens on other runs.
11. A family's standing is exactly what it carried in, plus its drives, less its shares.
12. Replacing all of a file's trips and carried lines with the standings that they gave changes no
    plan for a week after the last trip.
13. Recording a booked week never puts a child in a car that they weren't booked in. It's refused
    instead, but always goes through straight after booking again. A week is booked if any `booked`
    line is dated in it, even a cancelled or ignored one.
14. Whenever a plan is printed as lines for the file, every child without a ride is also named on
    standard error.
15. In a booked week, every child who is given a seat that they weren't booked in is named, with the
    driver, in one of the plain plan's "Changed" lines.
16. Trip lines are only printed for a week that the organizer named with `--week`.

## Other rules
- `busy`, `away` and `closed` always win over `drives` and `needs`, whatever their order.
- A family pays one share of a run, however many of its children ride.
- A family may be asked to drive when its own children aren't riding, and then earns the whole trip.
- A third car may be added, or more, but never a needless one, even a small one far behind. So two
  small cars may go while a van that's ahead rests, and a lone small car among vans may never drive.
- There's no limit on a debt, so a family that offers too few runs keeps falling behind.
- Each planned run counts toward the standings that the next run is chosen by.
- Of families that are level, one whose child is riding drives first, and then the first in the file.
  A child in another family's booked car counts as riding.
- Children ride in their own family's car if it's going and has room. Brothers and sisters are kept
  together where that's easy, but are split up before a seat is left empty.
- Where several cars would do for a child, it's the one that's listed first in the plan. Larger
  families are seated first, and of those that are as large, the first in the file.
- If seats run short, booked children keep theirs, even if their driver's own child is left. The
  drivers' children get the rest first, even those who don't fit in their own car, and then those of
  the families furthest ahead. Booked drivers count as drivers. Ties go by the order of the file. So
  one child of a family may have a seat while another is named as having none. Those furthest behind
  go without, even if that's the same child every week.
- Every `trip` line counts, whatever its date. It isn't checked against `seats`, `drives` or `needs`,
  which may have changed since, but a child can't be in two trips on one run.
- If a line contradicts several above it, the message gives the first of them, and names every child
  that those two lines disagree about.
- A trip that's already recorded in the planned week stands. Its children and its driver are left
  out of that run's plan, and nobody is added to its car, even if it has room and a child has no
  ride. Any other drivers for that run are chosen by standings that count its recorded cars alone,
  and then all of its cars are divided together.
- A later booking for a run replaces its driver's earlier one, and takes its children out of any
  other, without notice. They don't go back if the later one is replaced, ignored or cancelled.
- A booking whose driver has a recorded trip on that run is ignored, without notice.
- A child who doesn't need the ride leaves a booking, and then the last listed leave until the rest
  fit. It's cancelled if nobody is left or a `busy` line covers the run, even by weekday. Its family
  is then like any other, so it may still be asked to drive. The cancellation is listed in every
  plan of that week, until the line is deleted, overridden or ignored.
- Any other booking goes, even out of turn or needlessly, and its spare seats count before a car is
  added. Booked children stay where they are, even if their own family's car is added.
- A booked car counts toward the standings like any planned car. So it has no say in who else drives
  on its own run or an earlier one, except by its seats.
- A run lists its recorded cars, then its booked ones in the order of their lines, and then the
  added ones. A car's booked riders come first, in the line's order.
- A run's "now takes" lines follow its other "Changed" lines, with cars and riders in the table's
  order. `--as-bookings` and `--as-trips` print no "Changed" lines.
- A booked car never causes a "Passed over" notice, and its driver isn't named in one for that run.
- `standings` counts cars in its heading and under Drove, and one share for each run under "Shares
  used". `explain` has a row for each run, with drivers and riders in the order of the trip lines.
- A carried amount may be zero, as in `0 behind`, which is even. Its numbers may be of any length.
- A week runs from Monday to Sunday, and "next week" goes by the computer's time zone.
- Names ignore case, and no two families or two children may share one. A name can't hold a comma,
  a colon or a control character.
- In a child's name, "and" is a word of its own unless a letter, an accent or a digit touches it. So
  `Ana (and Luis)` and `Ana-and-Luis` are refused too.
- A family has one car. With no `seats` line, or with 0 seats, it's never asked to drive.
- Any kind of line break ends a line and its comment, including a lone CR and Unicode's separators.
- The first mistake in the file stops the command, and is reported with its line. Carried standings
  that don't add up are reported at the last `carried` line, and only if there's no other mistake.
