// What `plan --as-trips` prints, and when it refuses.
import server/scenarios { CommandResult }
import ../main { carpool, record, refusal_of }
import ../samples { monday_booked_lines, monday_file, next_week_file, one_morning_file }

test "a plan's trip lines can be added to the file, and give the standings that it foretold"
    with scenarios {
  stdout = """
    # The week of 2027-01-11.
    trip 2027-01-11 am Chen: Mei, Awa
    trip 2027-01-11 am Brown: Ben
    trip 2027-01-12 am Brown: Ben, Awa
    # No ride on tue 2027-01-12 am for Mei: every free car is full.
    # No ride on wed 2027-01-13 am for Awa: no car is free.

    """

  stderr = """
    No ride on tue 2027-01-12 am for Mei: every free car is full.
    No ride on wed 2027-01-13 am for Awa: no car is free.

    """

  expect carpool("plan pool --week 2027-01-11 --as-trips", next_week_file)
    == CommandResult { exit_code: 1, stdout, stderr }

  rows = carpool("standings pool", next_week_file + "# No newline here" + stdout).stdout
    .lines()[3..7]
    .map(row => row[..21].trim())
    .join("|")
  expect rows == "Diallo   1 1/6 behind|Chen     5/6 behind|Brown    2/3 ahead|Alvarez  1 1/3 ahead"
}

test "a week is recorded as planned if only those around it are booked" with scenarios {
  text = monday_file + "booked 2027-01-10 pm Brown: Ben\nbooked 2027-01-18 am Brown: Ben\n"
  stdout = """
    # The week of 2027-01-11.
    trip 2027-01-11 am Alvarez: Ana, Luis, Ben, Mei
    trip 2027-01-11 pm Chen: Mei, Ana

    """

  expect record(text) == CommandResult { stdout }
}

test "absences and cancellations are recorded, and a child with no ride is named" with scenarios {
  text = monday_file + monday_booked_lines + """
    trip 2027-01-11 am Alvarez: Ana, Luis, Ben
    away Mei: 2027-01-11 am
    away Ana: 2027-01-11 pm
    booked 2027-01-12 am Brown: Ben
    needs Luis: wed am

    """

  stdout = """
    # The week of 2027-01-11.
    trip 2027-01-11 pm Chen: Mei
    # No ride on wed 2027-01-13 am for Luis: no car is free.

    """

  stderr = "No ride on wed 2027-01-13 am for Luis: no car is free.\n"
  expect record(text) == CommandResult { exit_code: 1, stdout, stderr }
}

test "a child who missed a booked ride isn't recorded in another car" with scenarios {
  expect record(monday_file + monday_booked_lines + "trip 2027-01-11 am Alvarez: Ana, Luis, Ben\n")
    == refusal_of(["mon 2027-01-11 am: Mei with Brown"])
}

test "a new needs line doesn't put a child in a booked week's trips" with scenarios {
  expect record(monday_file + monday_booked_lines + "needs Ben: mon pm\n")
    == refusal_of(["mon 2027-01-11 pm: Ben with Chen"])
}

test "a week is booked by any line in it, even a cancelled or ignored one" with scenarios {
  booking = each(
    "booked 2027-01-11 am Alvarez: Ana, Ben, Mei\nbusy Alvarez: mon",
    "booked 2027-01-17 pm Chen: Mei\ntrip 2027-01-17 pm Chen: Mei\nbusy Alvarez: mon",
  )

  expect record(one_morning_file + booking)
    == refusal_of(["mon 2027-01-11 am: Ben, Ana, Mei with Brown"])
}

test "a refusal to record names every child, however many there are" with scenarios {
  children = List<Text>.filled_by(200, number => "Child {number}").join(", ")
  text = """
    family Alvarez: Ana, {children}
    seats Alvarez: 201
    needs Ana, {children}: mon am
    booked 2027-01-11 am Alvarez: Ana
    """

  expect record(text) == refusal_of(["mon 2027-01-11 am: {children} with Alvarez"])
}
