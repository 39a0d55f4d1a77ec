// What a plain `plan` prints.
import server/scenarios { CommandResult }
import ../main { carpool }
import ../samples { four_families, next_week_file, one_morning_file, three_families }

test "a plan has each car, names who has no ride, and shows where it leaves everyone"
    with scenarios {
  stdout = """
    Plan for the week of 2027-01-11

    Run                Driver   Standing then  Seats   Riders
    mon 2027-01-11 am  Chen     1 1/6 behind   2 of 2  Mei, Awa
    mon 2027-01-11 am  Brown    1/6 behind     1 of 2  Ben
    tue 2027-01-12 am  Brown    1/6 ahead      2 of 2  Ben, Awa
    tue 2027-01-12 am  NO RIDE                         Mei
    wed 2027-01-13 am  NO RIDE                         Awa

    No ride on tue 2027-01-12 am for Mei: every free car is full.
    No ride on wed 2027-01-13 am for Awa: no car is free.

    Family   Standing now  Drives  Standing after
    Chen     1 1/6 behind  1       5/6 behind
    Brown    1/6 behind    2       2/3 ahead
    Diallo   even          0       1 1/6 behind
    Alvarez  1 1/3 ahead   0       1 1/3 ahead

    """

  expect carpool("plan pool --week 2027-01-14", next_week_file)
    == CommandResult { exit_code: 1, stdout }
}

test "a plan that seats everyone says so, and shows what's already recorded" with scenarios {
  text = next_week_file + "closed: tue to wed\ntrip 2027-01-11 am Alvarez: Awa"
  result = carpool("plan pool --week 2027-01-11", text)
  expect result.exit_code == 0
    and result.stdout.lines()[3..7] == [
      "mon 2027-01-11 am  Alvarez  (recorded)             Awa",
      "mon 2027-01-11 am  Chen     1 1/6 behind   2 of 2  Mei, Ben",
      "",
      "Every child has a ride.",
    ]
}

test "a plan says why a family that's further behind doesn't drive" with scenarios {
  text =
    next_week_file + "closed: tue to wed\nseats Alvarez: 5\ndrives Alvarez: mon\nbusy Brown: mon"
  expect carpool("plan pool --week 2027-01-11", text).stdout.lines()[3..6] == [
    "mon 2027-01-11 am  Alvarez  1 1/3 ahead    3 of 5  Ben, Mei, Awa",
    "",
    "Passed over on mon 2027-01-11 am, as a larger car is going anyway: Chen.",
  ]
}

test "a run's drivers are chosen by its recorded cars, and then all are divided together"
    with scenarios {
  stdout = """
    Plan for the week of 2027-01-11

    Run                Driver   Standing then  Seats   Riders
    mon 2027-01-11 am  Alvarez  (recorded)             Ana, Ben
    mon 2027-01-11 am  Brown    1/2 behind     1 of 3  Mei

    Every child has a ride.

    Family   Standing now  Drives  Standing after
    Brown    1/2 behind    1       1/3 ahead
    Chen     even          0       2/3 behind
    Alvarez  1/2 ahead     0       1/3 ahead

    """

  text = one_morning_file + "trip 2027-01-11 am Alvarez: Ana, Ben\n"
  expect carpool("plan pool --week 2027-01-11", text) == CommandResult { stdout }
}

test "a family whose children fill its car takes its turn with the others" with scenarios {
  text = """
    family Alvarez: Ana, Luis, Eva
    family Brown: Ben
    family Chen: Mei
    seats Alvarez: 3
    seats Brown: 3
    seats Chen: 3
    drives Alvarez: mon to fri
    drives Brown: mon to fri
    drives Chen: mon to fri
    needs Ana, Luis, Eva, Ben, Mei: mon to wed am

    """

  stdout = """
    Plan for the week of 2027-01-11

    Run                Driver   Standing then  Seats   Riders
    mon 2027-01-11 am  Alvarez  even           3 of 3  Ana, Luis, Eva
    mon 2027-01-11 am  Brown    even           2 of 3  Ben, Mei
    tue 2027-01-12 am  Chen     2/3 behind     2 of 3  Mei, Ben
    tue 2027-01-12 am  Alvarez  1/3 ahead      3 of 3  Ana, Luis, Eva
    wed 2027-01-13 am  Brown    1/3 behind     3 of 3  Ben, Ana, Luis
    wed 2027-01-13 am  Chen     1/3 behind     2 of 3  Mei, Eva

    Every child has a ride.

    Family   Standing now  Drives  Standing after
    Alvarez  even          2       even
    Brown    even          2       even
    Chen     even          2       even

    """

  expect carpool("plan pool --week 2027-01-11", text) == CommandResult { stdout }
}

test "a plan goes by the standings that were carried in" with scenarios {
  text = three_families + """
    seats Alvarez: 3
    seats Brown: 3
    seats Chen: 3
    drives Alvarez: mon to fri
    drives Brown: mon to fri
    drives Chen: mon to fri
    needs Ana, Ben, Mei: mon to thu am
    carried Alvarez: 1 3/7 ahead
    carried Brown: even
    carried Chen: 1 3/7 behind
    booked 2027-01-12 am Alvarez: Ana, Ben, Mei

    """

  stdout = """
    Plan for the week of 2027-01-11

    Run                Driver   Standing then  Seats   Riders
    mon 2027-01-11 am  Chen     1 3/7 behind   3 of 3  Mei, Ana, Ben
    tue 2027-01-12 am  Alvarez  (booked)       3 of 3  Ana, Ben, Mei
    wed 2027-01-13 am  Chen     1 2/21 behind  3 of 3  Mei, Ana, Ben
    thu 2027-01-14 am  Brown    1 behind       3 of 3  Ben, Ana, Mei

    Changed on mon 2027-01-11 am: Chen now takes Mei, Ana, Ben.
    Changed on wed 2027-01-13 am: Chen now takes Mei, Ana, Ben.
    Changed on thu 2027-01-14 am: Brown now takes Ben, Ana, Mei.

    Every child has a ride.

    Family   Standing now  Drives  Standing after
    Chen     1 3/7 behind  2       16/21 behind
    Brown    even          1       1/3 behind
    Alvarez  1 3/7 ahead   1       1 2/21 ahead

    """

  expect carpool("plan pool --week 2027-01-11", text) == CommandResult { stdout }
}

const example_file: [u8] = embed "../../example.txt"

test "the example's plan leaves Luis without a ride" with scenarios {
  stdout = """
    Plan for the week of 2027-01-11

    Run                Driver   Standing then  Seats   Riders
    mon 2027-01-11 am  Alvarez  1 1/6 behind   4 of 4  Ana, Luis, Ben, Mei
    mon 2027-01-11 pm  Brown    1 1/3 behind   3 of 3  Ana, Luis, Mei
    mon 2027-01-11 pm  Evans    2/3 behind     1 of 3  Tom
    tue 2027-01-12 am  Alvarez  1 1/6 behind   4 of 4  Ana, Awa, Omar, Ben
    tue 2027-01-12 pm  Alvarez  1/2 behind     4 of 4  Ana, Awa, Omar, Tom
    wed 2027-01-13 am  Brown    2/3 behind     3 of 3  Ben, Ana, Mei
    wed 2027-01-13 pm  Evans    2/3 behind     3 of 3  Tom, Ana, Mei
    thu 2027-01-14 am  Diallo   2/3 ahead      5 of 6  Awa, Omar, Ana, Luis, Ben
    thu 2027-01-14 pm  Diallo   1 1/3 ahead    5 of 6  Awa, Omar, Ana, Luis, Tom
    fri 2027-01-15 am  Alvarez  1 1/6 behind   4 of 4  Ana, Luis, Ben, Mei
    fri 2027-01-15 pm  Chen     1/2 behind     4 of 4  Mei, Awa, Tom, Ana
    fri 2027-01-15 pm  NO RIDE                         Luis

    Passed over on tue 2027-01-12 pm, as a larger car is going anyway: Brown.
    Passed over on thu 2027-01-14 am, as a larger car is going anyway: Alvarez.
    Passed over on thu 2027-01-14 pm, as a larger car is going anyway: Chen.

    No ride on fri 2027-01-15 pm for Luis: every free car is full.

    Family   Standing now  Drives  Standing after
    Alvarez  1 1/6 behind  4       3/4 behind
    Brown    1 behind      2       2/3 behind
    Evans    2/3 behind    2       7/12 behind
    Diallo   1 1/3 ahead   2       1 3/4 ahead
    Chen     1 1/2 ahead   1       1/4 ahead

    """

  expect carpool("plan pool --week 2027-01-11", example_file.utf8_lossy())
    == CommandResult { exit_code: 1, stdout }
}

test "each run is seated by itself, so a child may ride to school and have no ride home"
    with scenarios {
  text = three_families + """
    seats Alvarez: 2
    drives Alvarez: mon
    needs Ana, Ben, Mei: mon

    """

  stdout = """
    Plan for the week of 2027-01-11

    Run                Driver   Standing then  Seats   Riders
    mon 2027-01-11 am  Alvarez  even           2 of 2  Ana, Ben
    mon 2027-01-11 am  NO RIDE                         Mei
    mon 2027-01-11 pm  Alvarez  1/2 ahead      2 of 2  Ana, Mei
    mon 2027-01-11 pm  NO RIDE                         Ben

    No ride on mon 2027-01-11 am for Mei: every free car is full.
    No ride on mon 2027-01-11 pm for Ben: every free car is full.

    Family   Standing now  Drives  Standing after
    Alvarez  even          2       1 ahead
    Brown    even          0       1/2 behind
    Chen     even          0       1/2 behind

    """

  expect carpool("plan pool --week 2027-01-11", text) == CommandResult { exit_code: 1, stdout }
}

test "am after a range applies to each of its days" with scenarios {
  text = four_families + """
    seats Alvarez: 2
    drives Alvarez: mon to wed
    seats Brown: 2
    drives Brown: mon to wed
    seats Chen: 2
    drives Chen: mon to wed
    needs Ana, Luis, Ben, Mei, Awa: mon
    needs Ana, Ben: tue
    away Ana: 2027-01-11 to 2027-01-12 am

    """

  stdout = """
    Plan for the week of 2027-01-11

    Run                Driver   Standing then  Seats   Riders
    mon 2027-01-11 am  Alvarez  even           2 of 2  Luis, Mei
    mon 2027-01-11 am  Brown    even           2 of 2  Ben, Awa
    mon 2027-01-11 pm  Chen     1/2 behind     2 of 2  Mei, Awa
    mon 2027-01-11 pm  Alvarez  1/2 ahead      2 of 2  Ana, Luis
    mon 2027-01-11 pm  Brown    1/2 ahead      1 of 2  Ben
    tue 2027-01-12 am  Chen     1/4 behind     1 of 2  Ben
    tue 2027-01-12 pm  Brown    1/4 behind     2 of 2  Ben, Ana

    Every child has a ride.

    Family   Standing now  Drives  Standing after
    Alvarez  even          2       1/4 ahead
    Brown    even          3       1/4 ahead
    Chen     even          2       3/4 ahead
    Diallo   even          0       1 1/4 behind

    """

  expect carpool("plan pool --week 2027-01-11", text) == CommandResult { stdout }
}

test "another week's booking and a date in the wrong year change no plan" with scenarios {
  text = three_families + """
    seats Alvarez: 3
    drives Alvarez: mon
    seats Brown: 3
    drives Brown: mon
    seats Chen: 3
    drives Chen: mon
    needs Ana, Ben, Mei: mon am
    booked 2027-01-11 am Alvarez: Ana, Ben, Mei
    busy Alvarez: 2026-01-18

    """

  stdout = """
    Plan for the week of 2027-01-18

    Run                Driver   Standing then  Seats   Riders
    mon 2027-01-18 am  Alvarez  even           3 of 3  Ana, Ben, Mei

    Every child has a ride.

    Family   Standing now  Drives  Standing after
    Alvarez  even          1       2/3 ahead
    Brown    even          0       1/3 behind
    Chen     even          0       1/3 behind

    """

  expect carpool("plan pool --week 2027-01-18", text) == CommandResult { stdout }
}

test "a child in a recorded car doesn't count as riding in a tie" with scenarios {
  text = three_families + """
    seats Brown: 3
    seats Alvarez: 3
    drives Brown: mon
    drives Alvarez: mon
    family Diallo: Awa
    needs Ben, Mei: mon am
    carried Brown: 1 ahead
    carried Diallo: 1 behind
    trip 2027-01-11 am Diallo: Ben

    """

  stdout = """
    Plan for the week of 2027-01-11

    Run                Driver   Standing then  Seats   Riders
    mon 2027-01-11 am  Diallo   (recorded)             Ben
    mon 2027-01-11 am  Alvarez  even           1 of 3  Mei

    Every child has a ride.

    Family   Standing now  Drives  Standing after
    Alvarez  even          1       1 ahead
    Brown    even          0       even
    Chen     even          0       1 behind
    Diallo   even          0       even

    """

  expect carpool("plan pool --week 2027-01-11", text) == CommandResult { stdout }
}
