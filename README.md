# Whose Turn to Drive

You organize a school carpool, and the children ride on different days, stay home sick or only need a
ride one way. Simply taking turns isn't fair then, and it's hard to say who owes a drive. With
`carpool`, you keep one text file of families, cars, needs and past trips. The program works out
exactly where each family stands, and proposes next week's drivers.

## Planning a week
You need Stet, Python 3.11 or later and a C compiler to build the program. Keep everything that the
build puts in out/ together. The second command plans a week for the five families in
[example.txt](example.txt).

    stet release -o out/carpool
    out/carpool plan example.txt --week 2027-01-11

It prints this plan, and exits with 1, since Luis has no ride home on Friday.

    Plan for the week of 2027-01-11

    Run                Driver   Standing then  Seats   Riders
    mon 2027-01-11 am  Alvarez  1 1/6 behind   4 of 4  Ana, Luis, Ben, Mei
    mon 2027-01-11 pm  Brown    1 1/3 behind   3 of 3  Ana, Luis, Mei
    mon 2027-01-11 pm  Evans    2/3 behind     1 of 3  Tom
    tue 2027-01-12 am  Alvarez  1 1/6 behind   4 of 4  Ana, Awa, Omar, Ben
    tue 2027-01-12 pm  Alvarez  1/2 behind     4 of 4  Ana, Awa, Omar, Tom
    wed 2027-01-13 am  Brown    2/3 behind     3 of 3  Ben, Ana, Mei
    wed 2027-01-13 pm  Evans    2/3 behind     3 of 3  Tom, Ana, Mei
    thu 2027-01-14 am  Diallo   2/3 ahead      5 of 6  Awa, Omar, Ana, Luis, Ben
    thu 2027-01-14 pm  Diallo   1 1/3 ahead    5 of 6  Awa, Omar, Ana, Luis, Tom
    fri 2027-01-15 am  Alvarez  1 1/6 behind   4 of 4  Ana, Luis, Ben, Mei
    fri 2027-01-15 pm  Chen     1/2 behind     4 of 4  Mei, Awa, Tom, Ana
    fri 2027-01-15 pm  NO RIDE                         Luis

    Passed over on tue 2027-01-12 pm, as a larger car is going anyway: Brown.
    Passed over on thu 2027-01-14 am, as a larger car is going anyway: Alvarez.
    Passed over on thu 2027-01-14 pm, as a larger car is going anyway: Chen.

    No ride on fri 2027-01-15 pm for Luis: every free car is full.

    Family   Standing now  Drives  Standing after
    Alvarez  1 1/6 behind  4       3/4 behind
    Brown    1 behind      2       2/3 behind
    Evans    2/3 behind    2       7/12 behind
    Diallo   1 1/3 ahead   2       1 3/4 ahead
    Chen     1 1/2 ahead   1       1/4 ahead

A *run* is one date's journey to school (`am`) or back (`pm`). Each car's *trip* on it earns its
driver 1, and the families with a child on the run pay for its cars in equal shares. So if three
families use two cars, each pays 2/3. A family's *standing* is what it has earned, less what it has
paid. Those furthest behind drive next, and cars are added until every child has a seat or no free
car is left.

## The commands
| Command | What it does |
|-|-|
| `plan FILE` | It proposes next week's drivers. With `--week DATE`, it plans the week that has that date. |
| `plan FILE --as-bookings` | It prints the plan as `booked` lines for you to add to the file. It takes `--week` too. |
| `plan FILE --week DATE --as-trips` | It prints the plan as `trip` lines. It needs `--week`, and can't be given with `--as-bookings`. |
| `standings FILE` | It shows who is behind or ahead, and by how much. |
| `explain FILE FAMILY` | It shows how one family's standing came about, run by run. |

`--as-bookings` and `--as-trips` name each child with no ride in a comment, and again on standard
error, so you see it even if the lines go into your file.

The program exits with 1 if a plan leaves a child without a ride. It exits with 2 for a mistake in the
file or the command, or for a week that can't be recorded. It exits with 3 if the output couldn't be
written or Python's answer was wrong, and with 101 if Python is killed.

## The file
Each line of the file says one thing, and a `#` starts a comment. The program never changes the file.

| Line | What it says |
|-|-|
| `family Alvarez: Ana, Luis` | A family and its children. It comes before any line that names them. |
| `seats Alvarez: 4` | Room for children in their car, their own included. It comes before `drives`, `busy` and `booked`. |
| `drives Alvarez: mon to wed, fri pm` | When they can drive. |
| `busy Alvarez: 2027-01-13 am` | When they can't after all. |
| `needs Ana, Luis: mon to thu, 2027-01-15 am` | When these children need a ride. |
| `away Ana: 2027-01-12` | When they don't after all. |
| `closed: 2027-02-15 to 2027-02-19` | When nobody needs one. |
| `trip 2027-01-04 am Alvarez: Ana, Luis` | A trip that was driven: its driver, and every child in the car. A driver has one such line for each run, so a forgotten rider goes on it too. |
| `booked 2027-01-14 am Brown: Ben, Mei` | A car that's promised, but not yet driven. It never contradicts another line. |
| `carried Alvarez: 1 1/6 behind` | The standing that a family starts from: `even`, or a whole number, a fraction or both, and then `ahead` or `behind`. A family has at most one such line, and starts even without it. |

Put a comma between children. A `family` line is refused if a child's name has the word "and", in any
case, or any of `&`, `+`, `/`, `;`, `，` and `、`. A family's own name may have them.

A time is a weekday, a date or a range of either. Add `am` for just the way to school, or `pm` for
just the way home.

Every command refuses a file that puts a child in two trips on one run. It also refuses one in which
a date or a range of dates rules out a trip: an `away` line for one of its riders, a `busy` line for
its driver, or a `closed` line. That message gives both lines, so that you can correct the one that's
wrong. Weekdays, as in `away Ben: mon`, may have begun later, so they never contradict a trip.

## The week's routine
You book a week's plan, change it as things come up, and record it once it has been driven. These
commands use a copy of example.txt named pool.txt.

**1. Book.** When you're happy with the plan, add it to the file. From then on, a change to one run
moves nobody on another run's booked cars. A week counts as booked if any `booked` line is dated in
it, even a cancelled or ignored one.

    out/carpool plan pool.txt --week 2027-01-11 --as-bookings >> pool.txt

**2. Change.** Add a line for each thing that comes up. To volunteer or swap, add a `booked` line: it
replaces that driver's earlier booking for the run, and takes its children out of any other.

    away Mei: 2027-01-11 pm
    busy Alvarez: 2027-01-11 am
    booked 2027-01-13 am Chen: Mei, Ana, Ben

Then plan again. Booked cars are marked `(booked)`, and lines below the table say whom to call:

    Changed on mon 2027-01-11 am: Alvarez's booking is cancelled.
    Changed on mon 2027-01-11 am: Chen now takes Mei, Ana, Luis, Ben.
    Changed on mon 2027-01-11 pm: Brown doesn't take Mei.

Every car that's added to a booked week gets a line, even on a run with no booking. A swap that you
wrote yourself, like Chen's for Brown on Wednesday, isn't listed. Once you've called, book again, so
that added cars and riders stay put too, and can be recorded.

A child who no longer needs the ride leaves the booking, as do the last listed if there are too many
for the seats. A booking is cancelled if no child is left, or if a `busy` line covers the run, and is
ignored if its driver has a recorded trip on the run. Otherwise the car goes, even out of turn,
needlessly or outside its `drives` times, and its children keep their seats. Other children get its
spare seats before a car is added.

**3. Record.** Once the week is over, add its trips, and correct any that went differently. Bookings
don't count in `standings` and `explain`, and can stay in the file.

    out/carpool plan pool.txt --week 2027-01-11 --as-trips >> pool.txt

Recording a booked week is refused if a trip would have a child who isn't booked in that car:

    carpool: the week can't be recorded, as these rides weren't booked:
      mon 2027-01-11 am: Mei with Brown
    Add an away line if they didn't ride, or book again if they did.

Booking again accepts the drivers that it names. If a child rode with someone else, put them on that
car's `trip` or `booked` line instead. A week that isn't booked is recorded as it's planned.

## Starting a new year
Record the old year's last trips, and then print its standings:

    out/carpool standings pool.txt

Start a new file with the `family` lines, and whatever still applies of the cars and needs. Leave out
every `trip`, `booked` and `carried` line. Then copy in the Standing column, below the families:

    carried Alvarez: 1 1/6 behind
    carried Brown: 1 behind
    carried Evans: 2/3 behind
    carried Diallo: 1 1/3 ahead
    carried Chen: 1 1/2 ahead

The new file has the same standings, so the turns go on where they left off. `standings` now has a
Carried column, and `explain` starts with a "Carried in" row for each family that has such a line.

The carried standings have to add up to zero, or every command refuses the file and says how far off
they are. So if a family leaves while it's ahead or behind, keep just its `family` and `carried`
lines, or agree on who takes its standing over.

## What to watch for
- Record a week before you change its weekday lines or seats. They apply to past weeks too, so a
  change can drop a child from a trip that they rode in. If the week isn't booked, it can alter any
  of its trips.
- A trip that you deleted comes back if you record that week again.
- Deleting an `away` or `busy` line can bring back a cancelled booking, without notice.
- `--as-bookings` and `--as-trips` print no "Changed" lines, so read a plain plan before booking again.
- A plan doesn't count another week's bookings.
- Each run is seated by itself, so a child may ride to school and have no ride home.
- A `trip` line is taken at its word. It counts even if it's dated in the future or has more children
  than seats, and each child in it is charged and counts as having a ride. A plan adds nobody to its
  spare seats.
- Old trips that are left beside their `carried` lines count twice.
- A date in the wrong year is taken as written.
- `am` or `pm` after a range applies to each of its days.
- `Ana Luis`, with no comma, is one child, and gets one seat.

## What's proved
These rules are proved to hold whenever the program gives an answer. They start from the file as it
was read, take each `trip` line at its word, and stop before anything is printed.

- **Standings.** A family's standing is exactly what it carried in, plus the trips that it drove,
  less its shares, and the standings add up to zero. Only the families with a child on a run pay for
  it, and they pay equally.
- **Plans.** Each run is planned by the standings after the file's trips and the plan's earlier cars,
  booked or added. The final standings are those of the file's trips and the plan's together.
- **Bookings.** A booking goes, loses children or is dropped just as "The week's routine" says,
  whatever happens on other runs.
- **Drivers.** No planned car has more children than seats or a driver who is busy, and nobody is
  given two cars on one run. An added car is within its `drives` times, and is never needless. If it
  goes while a free family that's further behind stays home, it's the larger car.
- **Children.** Every child who needs a ride, and isn't in a recorded trip on that run, gets one seat
  or is listed as having none. No other child does. A child is left only if every booked or free car
  goes full. Booked children then keep their seats, and each car's others go to its driver's own
  children, then to the other drivers' children, and then to the families furthest ahead.
- **Recording.** Trip lines are only made for the week that `--week` names.

Three things are checked on every call, and the proofs rest on those checks. Python's `fractions`
module divides the runs, and nothing is proved about it, so an answer that's unfair or inexact stops
the program. The carried standings have to add up to zero. A booked week is only recorded if each
rider was booked in their car.

## What's only tested
- Reading the file is only tested. That includes which files are refused, which runs a time covers
  and which runs make up a week. It's proved only that each child belongs to a family in the file,
  that no family or booking lists a child twice, and that no driver has two trips on one run.
- Everything that's printed is only tested, and so are the exit codes. That includes the "Changed"
  lines, the children who are named on standard error and the rides that a refusal names.
- It's only tested that the checks above refuse nothing needlessly, that a plain plan or
  `--as-bookings` is for the week that you asked for, and that the command gives the planner the
  carried standings.
- Who comes first among level families, the order of a run's cars and which car an unbooked child
  sits in are only tested.
- It's only tested that trip lines read back as the planned trips, that booking a plan doesn't change
  it, and that carrying the standings to a new file changes no later plan.
- Fairness over time is only tested. Over a school year, one sample carpool stays within two trips of
  even. Families that start even, have equal seats, book nothing, and ride and are free on every run
  stay within one drive of each other. Others can drift, as [NOTES.md](NOTES.md) explains.

The tests in src/commands/ run each command on small files. Those in src/model/ compare the program
with a slow model on generated files, and the scripts in test/ run the built program through a school
year. Run `stet prove --thorough` and then `stet test --thorough --scripts` to check everything.
