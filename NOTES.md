# Notes

## Open questions
- **Does a family with two children in a car pay twice?** The spec divides a trip "among the
  families who used it", so each family pays one equal share, however many of its children rode.
- **When is a second car "necessary"?** When the family furthest behind can't seat everyone. But a
  car stays home if the other chosen cars have room for its riders, since it would spare nobody a
  drive. So two small cars may go while a van that's ahead rests, and a lone small car among vans
  can stay behind until there's a run that it fits. If none fits, it never drives, and can end a year
  80 trips behind. The alternative is to send it along with a van. Nor is there any limit on the debt
  of a family that offers too few runs: a year of example.txt leaves Evans 23 trips behind.
- **May there be a third car?** Yes. No child is left without a ride while a free car stays home.
- **Should a recorded car's empty seats be used?** They aren't, so a child can be named as having no
  ride while that car has room. The alternative is to propose adding them to it.
- **Who goes without when seats run short?** The families furthest behind. One with no car is always
  behind, so it can be the same child every week. The alternative is to take turns.

## Rules that must always hold
1. Our credits and debts add up to exactly zero.
2. The families with a child on a run pay equally for all of its cars, and no other family pays.
3. No car is given more children than it has seats.
4. Nobody is asked to drive when they can't, or to drive two cars at once.
5. Every child who needs a ride gets one seat or is named, and is named only if every free car is
   full. No other child gets a seat.
6. The families furthest behind drive first, and no car goes that could stay home.
7. If we all start even, have equal seats, and ride and are free on every run, our planned drives
   differ by one at most, however many children each of us has.
8. Adding a plan's trip lines gives exactly the standings that it foretold.

## Other rules
- `busy`, `away` and `closed` always win over `drives` and `needs`, whatever their order.
- A family may be asked to drive when its own children aren't riding, and then earns the whole trip.
- Each planned run counts toward the standings that the next run is chosen by.
- Of families that are level, one whose child is riding drives first, and then the first in the file.
- Children ride in their own family's car if it's going and has room. Brothers and sisters are kept
  together where that's easy, but are split up before a seat is left empty.
- Where several cars would do for a child, it's the one that's listed first in the plan. Larger
  families are seated first, and of those that are as large, the first in the file.
- If seats run short, the drivers' children get them first, even those who don't fit in their own
  car, and then those of the families furthest ahead. Ties go by the order of the file. So one child
  of a family may have a seat while another is named as having none.
- Every `trip` line counts, whatever its date. It isn't checked against `seats`, `drives` or `needs`,
  which may have changed since, but a child can't be in two trips on one run.
- If a line contradicts several above it, the message gives the first of them, and names every child
  that those two lines disagree about.
- A trip that's already recorded in the planned week stands. Its children and its driver are left
  out of that run's plan, and nobody is added to its car. Any other drivers for that run are chosen
  by standings that count its recorded cars alone, and then all of its cars are divided together.
- `standings` counts cars in its heading and under Drove, and one share for each run under "Shares
  used". `explain` has a row for each run, with drivers and riders in the order of the trip lines.
- A week runs from Monday to Sunday, and "next week" goes by the computer's time zone.
- Names ignore case, and no two families or two children may share one. A name can't hold a comma,
  a colon or a control character.
- A family has one car. With no `seats` line, or with 0 seats, it's never asked to drive.
- Any kind of line break ends a line and its comment, including a lone CR and Unicode's separators.
- The first mistake in the file stops the command, and is reported with its line.
