// What `plan --as-bookings` prints, and how a booked week is planned and its changes are listed.
import server/scenarios { CommandResult }
import ../main { carpool }
import ../samples { monday_booked_lines, monday_file, one_morning_file, three_cars_file }

const short_week_file = three_cars_file + """
  drives Alvarez: mon to tue
  drives Brown: mon to tue
  drives Chen: mon to tue
  needs Ana, Ben, Mei: mon to tue
  needs Luis: wed am

  """

const short_week_booked_lines = """
  # The week of 2027-01-11.
  booked 2027-01-11 am Alvarez: Ana, Ben, Mei
  booked 2027-01-11 pm Brown: Ben, Ana, Mei
  booked 2027-01-12 am Chen: Mei, Ana, Ben
  booked 2027-01-12 pm Alvarez: Ana, Ben, Mei
  # No ride on wed 2027-01-13 am for Luis: no car is free.

  """

test "a plan is printed as bookings, which give the same plan when they're added" with scenarios {
  text = short_week_file + short_week_booked_lines.repeat(each(0..=2))
  stderr = "No ride on wed 2027-01-13 am for Luis: no car is free.\n"
  expect carpool("plan pool --week 2027-01-11 --as-bookings", text)
    == CommandResult { exit_code: 1, stdout: short_week_booked_lines, stderr }
}

test "booking names a child with no ride on standard error too" with scenarios {
  text = """
    family Cole and Diaz: Sandra, Mary Ann
    family Brown: Andy
    seats Cole and Diaz: 2
    drives Cole and Diaz: mon
    needs Sandra, Mary Ann, Andy: mon am

    """

  stdout = """
    # The week of 2027-01-11.
    booked 2027-01-11 am Cole and Diaz: Sandra, Mary Ann
    # No ride on mon 2027-01-11 am for Andy: every free car is full.

    """

  stderr = "No ride on mon 2027-01-11 am for Andy: every free car is full.\n"
  expect carpool("plan pool --week 2027-01-11 --as-bookings", text)
    == CommandResult { exit_code: 1, stdout, stderr }
}

test "both options print booked cars as they now stand, and no changes" with scenarios {
  (option, word, riders) =
    each(("--as-trips", "trip", "Ben, Ana, Mei"), ("--as-bookings", "booked", "Ben, Ana"))
  text = one_morning_file + """
    booked 2027-01-11 am Chen: {riders}
    booked 2027-01-11 pm Brown: Ben
    away Ben: 2027-01-11
    """

  expect carpool("plan pool --week 2027-01-11 {option}", text)
    == CommandResult { stdout: "# The week of 2027-01-11.\n{word} 2027-01-11 am Chen: Ana, Mei\n" }
}

test "a booked week stays put, and each change to it is listed" with scenarios {
  text = short_week_file + short_week_booked_lines + """
    busy Alvarez: 2027-01-11 am
    away Mei: 2027-01-11 pm
    needs Awa: 2027-01-11 pm, 2027-01-12 am

    """

  stdout = """
    Plan for the week of 2027-01-11

    Run                Driver   Standing then  Seats   Riders
    mon 2027-01-11 am  Brown    even           3 of 3  Ben, Ana, Mei
    mon 2027-01-11 pm  Brown    (booked)       3 of 3  Ben, Ana, Awa
    tue 2027-01-12 am  Chen     (booked)       4 of 4  Mei, Ana, Ben, Awa
    tue 2027-01-12 pm  Alvarez  (booked)       3 of 4  Ana, Ben, Mei
    wed 2027-01-13 am  NO RIDE                         Luis

    Changed on mon 2027-01-11 am: Alvarez's booking is cancelled.
    Changed on mon 2027-01-11 am: Brown now takes Ben, Ana, Mei.
    Changed on mon 2027-01-11 pm: Brown doesn't take Mei.
    Changed on mon 2027-01-11 pm: Brown also takes Awa.
    Changed on tue 2027-01-12 am: Chen also takes Awa.

    No ride on wed 2027-01-13 am for Luis: no car is free.

    Family   Standing now  Drives  Standing after
    Alvarez  even          1       1/4 behind
    Brown    even          2       3/4 ahead
    Chen     even          1       1/12 ahead
    Diallo   even          0       7/12 behind

    """

  expect carpool("plan pool --week 2027-01-11", text) == CommandResult { exit_code: 1, stdout }
}

test "each car that's added to a booked week is among the changes" with scenarios {
  text = monday_file + monday_booked_lines + """
    busy Alvarez: 2027-01-11 am
    needs Ben: 2027-01-11 pm
    needs Ana, Ben: 2027-01-12 am

    """

  stdout = """
    Plan for the week of 2027-01-11

    Run                Driver   Standing then  Seats   Riders
    mon 2027-01-11 am  Brown    even           3 of 3  Ben, Ana, Luis
    mon 2027-01-11 am  Chen     even           1 of 3  Mei
    mon 2027-01-11 pm  Chen     (booked)       3 of 3  Mei, Ana, Ben
    tue 2027-01-12 am  Alvarez  1 behind       2 of 4  Ana, Ben

    Changed on mon 2027-01-11 am: Alvarez's booking is cancelled.
    Changed on mon 2027-01-11 am: Brown now takes Ben, Ana, Luis.
    Changed on mon 2027-01-11 am: Chen now takes Mei.
    Changed on mon 2027-01-11 pm: Chen also takes Ben.
    Changed on tue 2027-01-12 am: Alvarez now takes Ana, Ben.

    Every child has a ride.

    Family   Standing now  Drives  Standing after
    Alvarez  even          1       1/2 behind
    Brown    even          1       1/2 behind
    Chen     even          2       1 ahead

    """

  expect carpool("plan pool --week 2027-01-11", text) == CommandResult { stdout }
}

test "a booked car's spare seats are filled, and it passes nobody over" with scenarios {
  text = three_cars_file + """
    drives Alvarez: mon
    drives Chen: mon
    needs Ana, Ben, Mei: mon
    needs Luis, Awa: mon pm
    trip 2027-01-04 am Brown: Ana, Ben, Mei
    booked 2027-01-11 am Brown: Ben
    booked 2027-01-11 pm Brown: Ben, Awa

    """

  stdout = """
    Plan for the week of 2027-01-11

    Run                Driver   Standing then  Seats   Riders
    mon 2027-01-11 am  Brown    (booked)       3 of 3  Ben, Ana, Mei
    mon 2027-01-11 pm  Brown    (booked)       3 of 3  Ben, Awa, Mei
    mon 2027-01-11 pm  Alvarez  2/3 behind     2 of 4  Ana, Luis

    Changed on mon 2027-01-11 am: Brown also takes Ana, Mei.
    Changed on mon 2027-01-11 pm: Brown also takes Mei.
    Changed on mon 2027-01-11 pm: Alvarez now takes Ana, Luis.

    Every child has a ride.

    Family   Standing now  Drives  Standing after
    Alvarez  1/3 behind    1       1/6 behind
    Chen     1/3 behind    0       1 1/6 behind
    Diallo   even          0       1/2 behind
    Brown    2/3 ahead     2       1 5/6 ahead

    """

  expect carpool("plan pool --week 2027-01-11", text) == CommandResult { stdout }
}

test "later bookings override earlier ones, and booked children keep their seats" with scenarios {
  text = three_cars_file + """
    needs Ana, Luis, Ben, Mei, Awa: mon
    needs Ana, Ben, Mei: tue am
    booked 2027-01-11 am Brown: Ana, Luis, Mei, Awa
    booked 2027-01-11 pm Alvarez: Ana, Luis, Ben
    booked 2027-01-11 pm Chen: Mei, Awa
    booked 2027-01-11 pm Alvarez: Luis, Ana, Awa, Ben
    booked 2027-01-12 am Alvarez: Ana, Ben, Mei
    booked 2027-01-12 am Chen: Mei, Ben, Ana

    """

  stdout = """
    Plan for the week of 2027-01-11

    Run                Driver   Standing then  Seats   Riders
    mon 2027-01-11 am  Brown    (booked)       3 of 3  Ana, Luis, Mei
    mon 2027-01-11 am  NO RIDE                         Ben, Awa
    mon 2027-01-11 pm  Chen     (booked)       1 of 4  Mei
    mon 2027-01-11 pm  Alvarez  (booked)       4 of 4  Luis, Ana, Awa, Ben
    tue 2027-01-12 am  Chen     (booked)       3 of 4  Mei, Ben, Ana

    Changed on mon 2027-01-11 am: Brown doesn't take Awa.

    No ride on mon 2027-01-11 am for Ben, Awa: every free car is full.

    Family   Standing now  Drives  Standing after
    Alvarez  even          1       1/3 behind
    Brown    even          1       1/6 ahead
    Chen     even          2       2/3 ahead
    Diallo   even          0       1/2 behind

    """

  expect carpool("plan pool --week 2027-01-11", text) == CommandResult { exit_code: 1, stdout }
}

test "bookings give way to recorded trips, absences and busy weekdays" with scenarios {
  text = three_cars_file + """
    drives Alvarez: mon to tue
    drives Brown: mon to tue
    drives Chen: mon to tue
    busy Chen: tue am
    needs Ana, Ben, Mei: mon, tue am
    needs Luis, Awa: mon am
    booked 2027-01-11 am Alvarez: Ana, Luis, Awa
    booked 2027-01-11 am Brown: Ben, Mei
    booked 2027-01-11 pm Brown: Ben
    booked 2027-01-12 am Chen: Mei, Ana, Ben
    trip 2027-01-11 am Alvarez: Ana, Luis, Mei
    away Ben: 2027-01-11 pm

    """

  stdout = """
    Plan for the week of 2027-01-11

    Run                Driver   Standing then  Seats   Riders
    mon 2027-01-11 am  Alvarez  (recorded)             Ana, Luis, Mei
    mon 2027-01-11 am  Brown    (booked)       2 of 3  Ben, Awa
    mon 2027-01-11 pm  Chen     1/2 behind     2 of 4  Mei, Ana
    tue 2027-01-12 am  Alvarez  even           3 of 4  Ana, Ben, Mei

    Changed on mon 2027-01-11 am: Brown doesn't take Mei.
    Changed on mon 2027-01-11 am: Brown also takes Awa.
    Changed on mon 2027-01-11 pm: Brown's booking is cancelled.
    Changed on mon 2027-01-11 pm: Chen now takes Mei, Ana.
    Changed on tue 2027-01-12 am: Chen's booking is cancelled.
    Changed on tue 2027-01-12 am: Alvarez now takes Ana, Ben, Mei.

    Every child has a ride.

    Family   Standing now  Drives  Standing after
    Chen     1/2 behind    1       1/3 behind
    Brown    even          1       1/6 ahead
    Diallo   even          0       1/2 behind
    Alvarez  1/2 ahead     1       2/3 ahead

    """

  expect carpool("plan pool --week 2027-01-11", text) == CommandResult { stdout }
}

test "the week's cancelled bookings are listed even if no child needs a ride" with scenarios {
  text = three_cars_file + """
    drives Brown: mon
    needs Ben, Mei: mon
    booked 2027-01-11 pm Chen: Mei, Ben
    booked 2027-01-11 am Brown: Ben, Mei
    booked 2027-01-18 am Brown: Ben, Mei
    closed: 2027-01-11 to 2027-01-15

    """

  stdout = """
    Plan for the week of 2027-01-11

    No child needs a ride.

    Changed on mon 2027-01-11 am: Brown's booking is cancelled.
    Changed on mon 2027-01-11 pm: Chen's booking is cancelled.

    """

  expect carpool("plan pool --week 2027-01-11", text) == CommandResult { stdout }
}

test "changes come before who is passed over, which never names a booked driver" with scenarios {
  text = three_cars_file + """
    seats Diallo: 1
    drives Alvarez: mon
    drives Brown: mon
    drives Diallo: mon
    needs Ana, Luis, Ben, Mei, Awa: mon am
    trip 2027-01-04 am Alvarez: Ben, Awa
    booked 2027-01-11 am Diallo: Awa, Mei

    """

  expect carpool("plan pool --week 2027-01-11", text.replace("Brown: 3", "Brown: 2")).stdout
      .lines()[3..10]
    == [
      "mon 2027-01-11 am  Diallo   (booked)       1 of 1  Awa",
      "mon 2027-01-11 am  Alvarez  1 ahead        4 of 4  Ana, Luis, Ben, Mei",
      "",
      "Changed on mon 2027-01-11 am: Diallo doesn't take Mei.",
      "Changed on mon 2027-01-11 am: Alvarez now takes Ana, Luis, Ben, Mei.",
      "",
      "Passed over on mon 2027-01-11 am, as a larger car is going anyway: Brown.",
    ]
}

test "a booking is reported as cancelled though its family is then asked to drive" with scenarios {
  text = one_morning_file + "booked 2027-01-11 am Alvarez: Ben\naway Ben: mon\n"
  expect carpool("plan pool --week 2027-01-11", text).stdout.lines()[3..8] == [
    "mon 2027-01-11 am  Alvarez  even           2 of 3  Ana, Mei",
    "",
    "Changed on mon 2027-01-11 am: Alvarez's booking is cancelled.",
    "Changed on mon 2027-01-11 am: Alvarez now takes Ana, Mei.",
    "",
  ]
}
