# Notes

## Open questions
None.

## Rules that must always hold
1. A family's standing is exactly what it carried in, plus its drives, less its shares. The standings
   add up to exactly zero, so a file whose carried standings don't is refused.
2. The families with a child on a run pay equally for all of its cars, however many of their children
   ride, and no other family pays.
3. No car is given more children than it has seats.
4. Nobody drives when they're busy, or drives two cars at once. Only a booking can have a family
   drive outside its `drives` times.
5. Every child who needs a ride gets one seat or is named, and is named only if every free car is
   full. No other child gets a seat. If the plan is printed as lines for the file, each child without
   a ride is also named on standard error.
6. Of the cars that aren't booked, those of the families furthest behind go first, and none goes
   that could stay home.
7. If all the families start even, have equal seats, ride and are free on every run, and book
   nothing, their planned drives differ by one at most, however many children each has.
8. Adding a plan's trip lines gives exactly the standings that it foretold.
9. Adding a plan's booked lines, even twice, changes none of its cars, riders or final standings.
10. A booking that isn't replaced, ignored or cancelled keeps its driver and remaining children,
    whatever happens on other runs.
11. In a booked week, every child who is given a seat that they weren't booked in is named, with the
    driver, in one of the plain plan's "Changed" lines.
12. Recording a booked week never puts a child in a car that they weren't booked in. It's refused
    instead, but always goes through straight after booking again.
13. Trip lines are only printed for a week that the organizer named with `--week`.
14. Replacing all of a file's trips and carried lines with the standings that they gave changes no
    plan for a week after the last trip.

## Other rules
These are the ones that neither SPEC.md nor README.md gives.

### Drivers
- Of families that are level, one whose child is riding drives first, and then the first in the file.
  A child in another family's booked car counts as riding, but a child in a recorded car doesn't.
- A family may be asked to drive when its own children aren't riding, and then earns the whole trip.
- A family has one car. With no `seats` line, or with 0 seats, it's never asked to drive.
- Rule 6 can send two small cars while a van that's ahead rests, and a lone small car among vans may
  never drive. There's no limit on a debt, so that family keeps falling behind, as does one that
  offers too few runs.
- A driver who has a recorded trip on a run is left out of that run's plan. Any other drivers for it
  are chosen by standings that count its recorded cars alone, and then all of its cars are divided
  together.

### Seats
- Children ride in their own family's car if it's going and has room, unless they're booked in
  another. Brothers and sisters are kept together where that's easy, but are split up before a seat
  is left empty.
- Where several cars would do for a child, it's the one that's listed first in the plan. Larger
  families are seated first, and of those that are as large, the first in the file.
- If seats run short, booked drivers count as drivers, and ties go by the order of the file. So one
  child of a family may have a seat while another has none, and the same child may go without every
  week.

### Bookings
- Children whom a later booking takes don't go back if it's replaced, ignored or cancelled.
- Children who don't need the ride leave a booking before any leave for lack of seats.
- A `busy` line cancels a booking even by weekday.
- A family whose booking is cancelled may still be asked to drive on that run.
- A booked car has no say in who else drives on its own run or an earlier one, except by its seats.

### Reports
- A run lists its recorded cars, then its booked ones in the order of their lines, and then the
  added ones. A car's booked riders come first, in the line's order.
- A cancellation is listed in every plain plan of its week, until the line is deleted, replaced or
  ignored. A booking that's replaced or ignored gets no "Changed" line.
- A run's "now takes" lines follow its other "Changed" lines, with cars and riders in the table's
  order.
- A booked car never causes a "Passed over" notice, and its driver isn't named in one for that run.
- `standings` counts cars in its heading and under Drove, and one share for each run under "Shares
  used". `explain` has a row for each run, with drivers and riders in the order of the trip lines.

### The file
- `busy`, `away` and `closed` always win over `drives` and `needs`, whatever their order.
- A week runs from Monday to Sunday, and "next week" goes by the computer's time zone.
- Names ignore case, and no two families or two children may share one. A name can't hold a comma,
  a colon or a control character.
- In a child's name, "and" is a word of its own unless a letter, an accent or a digit touches it. So
  `Ana (and Luis)` and `Ana-and-Luis` are refused too.
- A `trip` line isn't checked against `drives` or `needs`, which may have changed since.
- A carried amount may be zero, as in `0 behind`, which is even. Its numbers may be of any length.
- Any kind of line break ends a line and its comment, including a lone CR and Unicode's separators.
- The first mistake in the file stops the command, and is reported with its line. Carried standings
  that don't add up are reported at the last `carried` line, and only if there's no other mistake.
- If a line contradicts several above it, the message gives the first of them, and names every child
  that those two lines disagree about.
