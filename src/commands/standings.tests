// What `standings` and `explain` print.
import server/scenarios { CommandResult }
import ../main { carpool }
import ../samples { five_families, four_families, history_file, three_cars_file, three_families }

test "the standings show how each balance comes about" with scenarios {
  stdout = """
    Standings after 4 trips

    Family   Standing      Drove  Used   Shares used
    Chen     1 1/6 behind  0      1 1/6  1 × 1/2 + 2 × 1/3
    Brown    1/6 behind    1      1 1/6  1 × 1/2 + 2 × 1/3
    Diallo   even          0      0
    Alvarez  1 1/3 ahead   3      1 2/3  2 × 1/2 + 2 × 1/3

    A standing is the trips that a family drove, less its shares of the runs that it used.

    """

  expect carpool("standings pool", history_file) == CommandResult { stdout }
}

test "a family's standing is explained run by run, in order of date" with scenarios {
  stdout = """
    Brown: 1/6 behind

    Run                Drivers  Your riders  Earned  Used  Standing
    mon 2027-01-04 am  Alvarez  Ben          0       1/3   1/3 behind
    mon 2027-01-04 pm  Alvarez  Ben          0       1/2   5/6 behind
    tue 2027-01-05 am  Alvarez  Ben          0       1/3   1 1/6 behind
    tue 2027-01-05 pm  Brown                 1       0     1/6 behind

    """

  expect carpool("explain pool brown", history_file) == CommandResult { stdout }
}

test "a family with no trips is told so" with scenarios {
  expect carpool("explain pool Diallo", history_file)
    == CommandResult { stdout: "Diallo: even\n\nThis family hasn't driven or used a trip yet.\n" }
}

// The weekdays here may have begun after the trips, and the two cars of 4 January aren't adjacent.
const two_car_runs_file = four_families + """
  seats Alvarez: 3
  away Ben: mon
  away Mei: 2027-01-04 pm
  busy Alvarez: mon to fri
  trip 2027-01-04 am Brown: Ben, Luis
  trip 2027-01-04 pm Diallo: Ana, Ben
  trip 2027-01-04 am Alvarez: Ana, Mei
  trip 2027-01-05 am Chen: Mei, Awa
  trip 2027-01-05 am Alvarez: Ben

  """

test "the standings count each car, and one share for each run" with scenarios {
  stdout = """
    Standings after 5 trips

    Family   Standing    Drove  Used   Shares used
    Brown    5/6 behind  1      1 5/6  2 × 2/3 + 1 × 1/2
    Chen     1/3 behind  1      1 1/3  2 × 2/3
    Diallo   1/3 ahead   1      2/3    1 × 2/3
    Alvarez  5/6 ahead   2      1 1/6  1 × 2/3 + 1 × 1/2

    A standing is the trips that a family drove, less its shares of the runs that it used.

    """

  expect carpool("standings pool", two_car_runs_file) == CommandResult { stdout }
}

test "a run is explained in one row, in the order of its trip lines" with scenarios {
  stdout = """
    Alvarez: 5/6 ahead

    Run                Drivers         Your riders  Earned  Used  Standing
    mon 2027-01-04 am  Brown, Alvarez  Luis, Ana    1       2/3   1/3 ahead
    mon 2027-01-04 pm  Diallo          Ana          0       1/2   1/6 behind
    tue 2027-01-05 am  Chen, Alvarez                1       0     5/6 ahead

    """

  expect carpool("explain pool Alvarez", two_car_runs_file) == CommandResult { stdout }
}

test "standings and explain ignore bookings" with scenarios {
  driven = three_cars_file + "trip 2027-01-04 am Brown: Ana, Ben, Mei\n"
  text = driven + """
    booked 2027-01-04 pm Chen: Mei, Ben
    booked 2027-01-11 am Alvarez: Ana, Awa
    busy Alvarez: 2027-01-11

    """

  stdout = """
    Standings after 1 trip

    Family   Standing    Drove  Used  Shares used
    Alvarez  1/3 behind  0      1/3   1 × 1/3
    Chen     1/3 behind  0      1/3   1 × 1/3
    Diallo   even        0      0
    Brown    2/3 ahead   1      1/3   1 × 1/3

    A standing is the trips that a family drove, less its shares of the runs that it used.

    """

  expect carpool("standings pool", text) == CommandResult { stdout }
  expect carpool("explain pool Chen", text) == carpool("explain pool Chen", driven)
}

test "a new file has the standings that were carried in" with scenarios {
  text = five_families + """
    carried Alvarez: 1 1/6 behind
    carried Brown: 1 behind
    carried Chen: 1 1/2 ahead
    carried Diallo: 1 1/3 ahead
    carried Evans: 2/3 behind

    """

  stdout = """
    Standings after 0 trips

    Family   Standing      Carried       Drove  Used  Shares used
    Alvarez  1 1/6 behind  1 1/6 behind  0      0
    Brown    1 behind      1 behind      0      0
    Evans    2/3 behind    2/3 behind    0      0
    Diallo   1 1/3 ahead   1 1/3 ahead   0      0
    Chen     1 1/2 ahead   1 1/2 ahead   0      0

    A standing is what a family carried in, plus the trips that it drove, less its shares of the runs that it used.

    """

  expect carpool("standings pool", text) == CommandResult { stdout }
}

const new_year_file = five_families + """
  carried Alvarez: 1/7 behind
  carried Brown: 7/6 behind
  trip 2027-01-04 am Alvarez: Ana, Luis, Ben, Mei
  trip 2027-01-04 pm Brown: Ben, Tom
  Carried chen: 1 2/4 Ahead
  carried Diallo: 4/21 behind

  """

test "the standings show what was carried in, wherever its line is" with scenarios {
  stdout = """
    Standings after 2 trips

    Family   Standing     Carried       Drove  Used  Shares used
    Brown    1 behind     1 1/6 behind  1      5/6   1 × 1/2 + 1 × 1/3
    Evans    1/2 behind   even          0      1/2   1 × 1/2
    Diallo   4/21 behind  4/21 behind   0      0
    Alvarez  11/21 ahead  1/7 behind    1      1/3   1 × 1/3
    Chen     1 1/6 ahead  1 1/2 ahead   0      1/3   1 × 1/3

    A standing is what a family carried in, plus the trips that it drove, less its shares of the runs that it used.

    """

  expect carpool("standings pool", new_year_file) == CommandResult { stdout }
}

test "an explanation starts with what was carried in" with scenarios {
  stdout = """
    Brown: 1 behind

    Run                Drivers  Your riders  Earned  Used  Standing
    Carried in                                             1 1/6 behind
    mon 2027-01-04 am  Alvarez  Ben          0       1/3   1 1/2 behind
    mon 2027-01-04 pm  Brown    Ben          1       1/2   1 behind

    """

  expect carpool("explain pool Brown", new_year_file) == CommandResult { stdout }
}

test "what was carried in is explained even without trips" with scenarios {
  stdout = """
    Diallo: 4/21 behind

    Run         Drivers  Your riders  Earned  Used  Standing
    Carried in                                      4/21 behind

    """

  expect carpool("explain pool Diallo", new_year_file) == CommandResult { stdout }
}

test "a family with no carried line has no row for one" with scenarios {
  stdout = """
    Evans: 1/2 behind

    Run                Drivers  Your riders  Earned  Used  Standing
    mon 2027-01-04 pm  Brown    Tom          0       1/2   1/2 behind

    """

  expect carpool("explain pool Evans", new_year_file) == CommandResult { stdout }
}

test "a carried line is shown though it's even" with scenarios {
  text = three_families + "carried Chen: {each("even", "0 behind")}"
  expect carpool("standings pool", text).stdout.lines()[2]
    == "Family   Standing  Carried  Drove  Used  Shares used"
  expect carpool("explain pool Chen", text).stdout.lines()[3]
    == "Carried in                                      even"
}

test "old trips that are left beside their carried lines count twice" with scenarios {
  text = three_families + """
    trip 2027-01-04 am Alvarez: Ana, Ben, Mei
    carried Alvarez: 2/3 ahead
    carried Brown: 1/3 behind
    carried Chen: 1/3 behind

    """

  stdout = """
    Standings after 1 trip

    Family   Standing     Carried     Drove  Used  Shares used
    Brown    2/3 behind   1/3 behind  0      1/3   1 × 1/3
    Chen     2/3 behind   1/3 behind  0      1/3   1 × 1/3
    Alvarez  1 1/3 ahead  2/3 ahead   1      1/3   1 × 1/3

    A standing is what a family carried in, plus the trips that it drove, less its shares of the runs that it used.

    """

  expect carpool("standings pool", text) == CommandResult { stdout }
}
