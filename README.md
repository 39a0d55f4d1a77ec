# Whose Turn to Drive

Keeps a school carpool fair. You keep one text file of families, cars, needs and past trips, and
`carpool` says where each family stands and proposes next week's drivers.

A run is one date's journey to school or back, and each car's trip on it earns its driver 1. Python's
`fractions` module divides the run's cars equally among the families with a child in any of them, so
two cars and three families is 2/3 each. Those furthest behind drive next, and more cars are added
until every child has a seat.

## Running it
Build it with `stet release -o out/carpool`, which needs Python 3.11 or later and a C compiler. Keep
everything in out/ together.

    out/carpool standings example.txt               # who is behind, and by how much
    out/carpool explain example.txt Brown           # one family, run by run
    out/carpool plan example.txt                    # next week's drivers
    out/carpool plan example.txt --week 2027-01-11  # the week that has this date
    out/carpool plan example.txt --week 2027-01-11 --as-bookings
    out/carpool plan example.txt --week 2027-01-11 --as-trips

A plan starts like this, and goes on to name each child who has no ride:

    Run                Driver   Standing then  Seats   Riders
    mon 2027-01-11 am  Alvarez  1 1/6 behind   4 of 4  Ana, Luis, Ben, Mei
    mon 2027-01-11 pm  Brown    1 1/3 behind   3 of 3  Ana, Luis, Mei
    mon 2027-01-11 pm  Evans    2/3 behind     1 of 3  Tom

The program never changes your file. `--as-bookings` prints the plan as `booked` lines for you to
add, and `--as-trips` prints it as `trip` lines. Give only one of them. Both name each child with no
ride in a comment, and again on standard error, so you see it even if the lines go into your file.
`--as-trips` needs `--week`. Without that, a plain plan and `--as-bookings` are for next week.

It exits with 1 if a plan leaves a child without a ride, with 2 for a mistake in the file or the
command or a week that can't be recorded, and with 3 if the output couldn't be written or Python's
answer was wrong.

## The week's routine
These commands use a copy of example.txt named pool.txt.

**1. Book.** When you're happy with the plan, add it to the file. From then on, a change to one run
moves nobody on another run's booked cars. A week counts as booked if any `booked` line is dated in
it, even a cancelled or ignored one.

    out/carpool plan pool.txt --week 2027-01-11 --as-bookings >> pool.txt

**2. Change.** Add a line for each thing that comes up. To volunteer or swap, add a `booked` line: it
replaces that driver's earlier booking for the run, and takes its children out of any other.

    away Mei: 2027-01-11 pm
    busy Alvarez: 2027-01-11 am
    booked 2027-01-13 am Chen: Mei, Ana, Ben

Then plan again. Booked cars are marked `(booked)`, and lines below the table say whom to call:

    Changed on mon 2027-01-11 am: Alvarez's booking is cancelled.
    Changed on mon 2027-01-11 am: Chen now takes Mei, Ana, Luis, Ben.
    Changed on mon 2027-01-11 pm: Brown doesn't take Mei.

Every car that's added to a booked week gets a line, even on a run with no booking. A swap that you
wrote yourself, like Chen's for Brown on Wednesday, isn't listed. Once you've called, book again, so
that added cars and riders stay put too, and can be recorded.

A child who no longer needs the ride leaves the booking, as do the last listed if there are too many
for the seats. It's cancelled if no child is left, or if a `busy` line covers the run. Otherwise the
car goes, even out of turn or outside its `drives` times, and its children keep their seats. Other
children get its spare seats before a car is added.

**3. Record.** Once the week is over, add its trips, and correct any that went differently. Bookings
don't count in `standings` and `explain`, and can stay in the file.

    out/carpool plan pool.txt --week 2027-01-11 --as-trips >> pool.txt

Recording a booked week is refused if a trip would have a child who isn't booked in that car:

    carpool: the week can't be recorded, as these rides weren't booked:
      mon 2027-01-11 am: Mei with Brown
    Add an away line if they didn't ride, or book again if they did.

Booking again accepts the drivers that it names. If a child rode with someone else, put them on that
car's `trip` or `booked` line instead. A week that isn't booked is recorded as it's planned.

## What to watch for
- Record a week before you change its weekday lines or seats. They apply to past weeks too, so a
  change can drop a child from a trip that they rode in. If the week isn't booked, it can alter any
  of its trips.
- A trip that you deleted comes back if you record that week again.
- Deleting an `away` or `busy` line can bring back a cancelled booking, without notice.
- `Ana Luis`, with no comma, is one child, and gets one seat.

## Starting a new year
Record the old year's last trips, and then print its standings:

    out/carpool standings pool.txt

Start a new file with the `family` lines, and whatever still applies of the cars and needs. Leave out
every `trip`, `booked` and `carried` line. Then copy in the Standing column, below the families:

    carried Alvarez: 1 1/6 behind
    carried Brown: 1 behind
    carried Evans: 2/3 behind
    carried Diallo: 1 1/3 ahead
    carried Chen: 1 1/2 ahead

The new file has the same standings, so the turns go on where they left off. `standings` now has a
Carried column, and `explain` starts with a "Carried in" row for each family that has such a line.

The carried standings have to add up to zero, or every command refuses the file and says how far off
they are. So if a family leaves while it's ahead or behind, keep just its `family` and `carried`
lines, or agree on who takes its standing over.

## The file
[example.txt](example.txt) has five families. A `#` starts a comment.

| Line | What it says |
|-|-|
| `family Alvarez: Ana, Luis` | A family and its children. It comes before any line that names them. |
| `seats Alvarez: 4` | Room for children in their car, their own included. It comes before `drives`, `busy` and `booked`. |
| `drives Alvarez: mon to wed, fri pm` | When they can drive. |
| `busy Alvarez: 2027-01-13 am` | When they can't after all. |
| `needs Ana, Luis: mon to thu, 2027-01-15 am` | When these children need a ride. |
| `away Ana: 2027-01-12` | When they don't after all. |
| `closed: 2027-02-15 to 2027-02-19` | When nobody needs one. |
| `trip 2027-01-04 am Alvarez: Ana, Luis` | A trip that was driven: its driver, and every child in the car. A driver has one such line for each run, so a forgotten rider goes on it too. |
| `booked 2027-01-14 am Brown: Ben, Mei` | A car that's promised, but not yet driven. It never contradicts another line. |
| `carried Alvarez: 1 1/6 behind` | The standing that a family starts from: `even`, or a whole number, a fraction or both, and then `ahead` or `behind`. A family has at most one such line, and starts even without it. |

Put a comma between children. A `family` line is refused if a child's name has the word "and", in any
case, or any of `&`, `+`, `/`, `;`, `，` and `、`. A family's own name may have them.

A time is a weekday, a date or a range of either. Add `am` for just the way to school, or `pm` for
just the way home.

Every command refuses a file in which a date or a range of dates rules out a trip: an `away` line for
one of its riders, a `busy` line for its driver, or a `closed` line. The message gives both lines, so
that you can correct the one that's wrong. Weekdays, as in `away Ben: mon`, may have begun later, so
they never contradict a trip. A trip on such a day is charged and counted on like any other.

## What's proved
These rules hold whenever the program gives an answer. They all have two limits:
- They start from the file as it was read, and stop before anything is printed. Reading it, working
  out which runs a time such as `mon to wed pm` covers, and printing are only tested.
- They take each `trip` line at its word. It counts even if it's dated in the future or has more
  children than seats, and each child in it is charged and counts as having a ride.

**Standings**, which rest on the checks in the next section
- A family's standing is exactly what it carried in, plus the trips that it drove, less its shares.
  With no `carried` line, it starts even.
- The standings add up to exactly zero.
- Each run's cars are paid for exactly, in equal shares, by the families with a child in any of
  them. Nobody is charged for a run that their children missed.
- A plan starts from the standings after all of the file's trips. Each run's cars, booked or added,
  are counted before the next run is planned, and nothing else moves a standing.
- A plan's final standings are those of the file's trips and the plan's together, even where a run
  has both recorded and planned cars.

**Bookings**
- A booking is replaced, loses children or is cancelled just as "The week's routine" says, and is
  ignored if its driver has a recorded trip on that run. No other run has a say in that.
- Any other booking goes, with its driver. Its remaining children come first, in the line's order.
  No other car counts as booked.

**Drivers**
- No booked or added car has more children than seats, or a driver who is busy. Nobody is given two
  cars on one run. An added car is within its `drives` times.
- Cars are added from those furthest behind. If a free car stays home while that of a family less
  far behind is added, the added car is larger.
- No added car is needless. Without it, the seats would run short, even if every free family that's
  further behind drove too.

**Children**
- Every child who needs a ride gets exactly one seat, or is listed once as having none.
- No other child is seated or listed: not one who didn't ask, is away, is off school or is already
  in a recorded trip on that run.
- A child is left only if every booked or free car goes full. Spare seats in a recorded trip aren't
  used.
- If seats run short, booked children keep theirs. Each car's other seats go first to its driver's
  own children, then to the other drivers' children, and then to the families furthest ahead.

**Recording**
- Only the plan for the week that `--week` names is ever turned into trip lines.
- Recording a booked week never puts a child in a car that they weren't booked in. That's checked on
  every call, and it's proved that no plan is turned into trip lines without passing the check.

## What's checked as it runs
Nothing is proved about Python. Its shares are checked on every call, and a missing, unequal or
misplaced one stops the program. The rules about charges are proved from that check.

Every command also checks that Python's common denominator fits each carried fraction exactly, and
that the carried standings add up to zero. The rules about standings are proved from those checks.

## What's only tested
- Reading the file, including the carried amounts. It's proved only that no family or booking lists
  a child twice, and that no driver has two trips on one run.
- That a file is refused if a line contradicts a trip, a child is in two trips on one run, or a
  child's name joins two names.
- Which runs a weekday, a date or a range covers, and which runs make up a week.
- That Python's answers are right, and that a right one is accepted.
- That carried standings which add up to zero are accepted.
- That replacing a file's trips and carried lines with the standings that they gave changes no plan
  for a week after the last trip.
- That a plain plan or `--as-bookings` is for the week that you asked for, and that the command gives
  the planner the carried standings.
- Who comes first among families that are level, the order of a run's cars, and which car a child
  who isn't booked sits in.
- The printed reports and the exit codes. That includes the "Changed" lines, and that in a booked
  week they name every child in a seat that wasn't booked.
- That `--as-bookings` and `--as-trips` name every child with no ride on standard error.
- That `--as-trips` reads back as the planned trips, and that adding the lines of `--as-bookings`,
  even twice, changes no car, rider or final standing.
- That recording isn't refused needlessly, as it never is straight after booking, and that a refusal
  names every ride that wasn't booked.
- That following the plans is fair over time. Over a school year, one sample carpool stays within
  two trips of even, and families that start even, have equal seats, book nothing, and ride and are
  free on every run are never more than one drive apart. Others can drift: see [NOTES.md](NOTES.md).

src/model/ compares the drivers, the bookings, the balances and who goes without with a slow
model, on generated files that have every kind of line.
