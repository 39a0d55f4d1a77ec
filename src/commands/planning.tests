// What a plain `plan` prints.
import server/scenarios { CommandResult }
import ../main { carpool }
import ../samples { next_week_file, one_morning_file, three_families }

test "a plan has each car, names who has no ride, and shows where it leaves everyone"
    with scenarios {
  stdout = """
    Plan for the week of 2027-01-11

    Run                Driver   Standing then  Seats   Riders
    mon 2027-01-11 am  Chen     1 1/6 behind   2 of 2  Mei, Awa
    mon 2027-01-11 am  Brown    1/6 behind     1 of 2  Ben
    tue 2027-01-12 am  Brown    1/6 ahead      2 of 2  Ben, Awa
    tue 2027-01-12 am  NO RIDE                         Mei
    wed 2027-01-13 am  NO RIDE                         Awa

    No ride on tue 2027-01-12 am for Mei: every free car is full.
    No ride on wed 2027-01-13 am for Awa: no car is free.

    Family   Standing now  Drives  Standing after
    Chen     1 1/6 behind  1       5/6 behind
    Brown    1/6 behind    2       2/3 ahead
    Diallo   even          0       1 1/6 behind
    Alvarez  1 1/3 ahead   0       1 1/3 ahead

    """

  expect carpool("plan pool --week 2027-01-14", next_week_file)
    == CommandResult { exit_code: 1, stdout }
}

test "a plan that seats everyone says so, and shows what's already recorded" with scenarios {
  text = next_week_file + "closed: tue to wed\ntrip 2027-01-11 am Alvarez: Awa"
  result = carpool("plan pool --week 2027-01-11", text)
  expect result.exit_code == 0
    and result.stdout.lines()[3..7] == [
      "mon 2027-01-11 am  Alvarez  (recorded)             Awa",
      "mon 2027-01-11 am  Chen     1 1/6 behind   2 of 2  Mei, Ben",
      "",
      "Every child has a ride.",
    ]
}

test "a plan says why a family that's further behind doesn't drive" with scenarios {
  text =
    next_week_file + "closed: tue to wed\nseats Alvarez: 5\ndrives Alvarez: mon\nbusy Brown: mon"
  expect carpool("plan pool --week 2027-01-11", text).stdout.lines()[3..6] == [
    "mon 2027-01-11 am  Alvarez  1 1/3 ahead    3 of 5  Ben, Mei, Awa",
    "",
    "Passed over on mon 2027-01-11 am, as a larger car is going anyway: Chen.",
  ]
}

test "a run's drivers are chosen by its recorded cars, and then all are divided together"
    with scenarios {
  stdout = """
    Plan for the week of 2027-01-11

    Run                Driver   Standing then  Seats   Riders
    mon 2027-01-11 am  Alvarez  (recorded)             Ana, Ben
    mon 2027-01-11 am  Brown    1/2 behind     1 of 3  Mei

    Every child has a ride.

    Family   Standing now  Drives  Standing after
    Brown    1/2 behind    1       1/3 ahead
    Chen     even          0       2/3 behind
    Alvarez  1/2 ahead     0       1/3 ahead

    """

  text = one_morning_file + "trip 2027-01-11 am Alvarez: Ana, Ben\n"
  expect carpool("plan pool --week 2027-01-11", text) == CommandResult { stdout }
}

test "a family whose children fill its car takes its turn with the others" with scenarios {
  text = """
    family Alvarez: Ana, Luis, Eva
    family Brown: Ben
    family Chen: Mei
    seats Alvarez: 3
    seats Brown: 3
    seats Chen: 3
    drives Alvarez: mon to fri
    drives Brown: mon to fri
    drives Chen: mon to fri
    needs Ana, Luis, Eva, Ben, Mei: mon to wed am

    """

  stdout = """
    Plan for the week of 2027-01-11

    Run                Driver   Standing then  Seats   Riders
    mon 2027-01-11 am  Alvarez  even           3 of 3  Ana, Luis, Eva
    mon 2027-01-11 am  Brown    even           2 of 3  Ben, Mei
    tue 2027-01-12 am  Chen     2/3 behind     2 of 3  Mei, Ben
    tue 2027-01-12 am  Alvarez  1/3 ahead      3 of 3  Ana, Luis, Eva
    wed 2027-01-13 am  Brown    1/3 behind     3 of 3  Ben, Ana, Luis
    wed 2027-01-13 am  Chen     1/3 behind     2 of 3  Mei, Eva

    Every child has a ride.

    Family   Standing now  Drives  Standing after
    Alvarez  even          2       even
    Brown    even          2       even
    Chen     even          2       even

    """

  expect carpool("plan pool --week 2027-01-11", text) == CommandResult { stdout }
}

test "a plan goes by the standings that were carried in" with scenarios {
  text = three_families + """
    seats Alvarez: 3
    seats Brown: 3
    seats Chen: 3
    drives Alvarez: mon to fri
    drives Brown: mon to fri
    drives Chen: mon to fri
    needs Ana, Ben, Mei: mon to thu am
    carried Alvarez: 1 3/7 ahead
    carried Brown: even
    carried Chen: 1 3/7 behind
    booked 2027-01-12 am Alvarez: Ana, Ben, Mei

    """

  stdout = """
    Plan for the week of 2027-01-11

    Run                Driver   Standing then  Seats   Riders
    mon 2027-01-11 am  Chen     1 3/7 behind   3 of 3  Mei, Ana, Ben
    tue 2027-01-12 am  Alvarez  (booked)       3 of 3  Ana, Ben, Mei
    wed 2027-01-13 am  Chen     1 2/21 behind  3 of 3  Mei, Ana, Ben
    thu 2027-01-14 am  Brown    1 behind       3 of 3  Ben, Ana, Mei

    Changed on mon 2027-01-11 am: Chen now takes Mei, Ana, Ben.
    Changed on wed 2027-01-13 am: Chen now takes Mei, Ana, Ben.
    Changed on thu 2027-01-14 am: Brown now takes Ben, Ana, Mei.

    Every child has a ride.

    Family   Standing now  Drives  Standing after
    Chen     1 3/7 behind  2       16/21 behind
    Brown    even          1       1/3 behind
    Alvarez  1 3/7 ahead   1       1 2/21 ahead

    """

  expect carpool("plan pool --week 2027-01-11", text) == CommandResult { stdout }
}
