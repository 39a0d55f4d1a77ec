// How the commands refuse a file that has a mistake.
import server/scenarios { CommandResult }
import ../main { carpool }
import ../samples { history_file, one_morning_file, three_cars_file, three_families }

const any_command: List<Text> = [
  "standings pool",
  "explain pool Chen",
  "plan pool --week 2027-01-11",
  "plan pool --week 2027-06-07 --as-trips",
  "plan pool --week 2027-06-07 --as-bookings",
]

test "a mistake in the file is reported with its line" with scenarios {
  expect carpool("standings pool", history_file + "trip 2027-01-06 am Chen: May")
    == CommandResult { exit_code: 2, stderr: "carpool: pool:9: no child above is named \"May\"\n" }
}

test "a name with a colon is refused at its family line" with scenarios {
  stderr = "carpool: pool:1: a name can't hold a colon\n"
  expect carpool("standings pool", "family Alvarez: Ana, Jo:Jo\n")
    == CommandResult { exit_code: 2, stderr }
}

test "two children who are written as one don't share a seat" with scenarios {
  text = """
    family Alvarez: Ana and Luis
    family Brown: Ben
    seats Alvarez: 2
    drives Alvarez: mon
    needs Ana and Luis, Ben: mon am

    """

  message = `"Ana and Luis" looks like more than one child, so put a comma between children`
  expect carpool(each(any_command), text)
    == CommandResult { exit_code: 2, stderr: "carpool: pool:1: {message}\n" }
}

test "a child who is away isn't charged, since the file is refused" with scenarios {
  text = one_morning_file + "trip 2027-01-11 am Alvarez: Ana, Ben, Mei\naway Ben: 2027-01-11\n"
  stderr =
    "carpool: pool:12: this contradicts line 11: Ben can't ride on 2027-01-11 am while away\n"
  expect carpool(each(any_command), text) == CommandResult { exit_code: 2, stderr }
}

test "a driver who is busy isn't counted on, since the file is refused" with scenarios {
  text = one_morning_file
    + "busy Alvarez: 2027-01-08 to 2027-01-12 am\ntrip 2027-01-11 am Alvarez: Ana, Ben, Mei\n"
  stderr =
    "carpool: pool:12: this contradicts line 11: Alvarez can't drive on 2027-01-11 am while busy\n"
  expect carpool(each(any_command), text) == CommandResult { exit_code: 2, stderr }
}

test "a trip on a day that school was closed is refused" with scenarios {
  text = three_families + "trip 2027-01-04 pm Alvarez: Ana, Ben\nclosed: 2027-01-01 to 2027-01-04\n"
  reason = "there can't be a trip on 2027-01-04 pm while school is closed"
  expect carpool(each(any_command), text) == CommandResult {
    exit_code: 2,
    stderr: "carpool: pool:5: this contradicts line 4: {reason}\n",
  }
}

test "a forgotten rider on a line of their own doesn't earn a second trip" with scenarios {
  text =
    one_morning_file + "trip 2027-01-11 am Alvarez: Ana, Ben\ntrip 2027-01-11 am Alvarez: Mei\n"
  stderr = "carpool: pool:12: Alvarez already has a trip on 2027-01-11 am, so list all riders on one line\n"
  expect carpool(each(any_command), text) == CommandResult { exit_code: 2, stderr }
}

test "a booking by a family with no car is refused" with scenarios {
  text = three_cars_file + "booked 2027-01-11 am Diallo: Awa, Ben\n"
  stderr = "carpool: pool:8: Diallo needs a seats line above this one\n"
  expect carpool(each(any_command), text) == CommandResult { exit_code: 2, stderr }
}

test "a second carried line for a family is refused, even if it agrees" with scenarios {
  text = three_families + """
    carried Alvarez: 2 behind
    carried Brown: 2 ahead
    carried Chen: even
    carried chen: even

    """

  stderr = "carpool: pool:7: Chen already has a carried line\n"
  expect carpool("standings pool", text) == CommandResult { exit_code: 2, stderr }
}

test "a carried fraction with a zero denominator is refused" with scenarios {
  text = three_families + "carried Alvarez: 1/0 behind\ncarried Brown: 1/0 ahead\n"
  message = `"1/0 behind" isn't a standing like "even", "2 ahead" or "1 1/6 behind"`
  expect carpool("plan pool --week 2027-01-11", text)
    == CommandResult { exit_code: 2, stderr: "carpool: pool:4: {message}\n" }
}

test "carried standings that don't add up to zero are refused at the last of them" with scenarios {
  rest = each("", "seats Chen: 3\n")
  text = three_families + "carried Chen: 1 1/6 behind\ncarried Brown: 1 ahead\n{rest}"
  stderr = "carpool: pool:5: the carried standings have to add up to zero, but come to 1/6 behind\n"
  expect carpool(each(any_command), text) == CommandResult { exit_code: 2, stderr }
}

test "a mistake in a line is reported before the carried standings are added up" with scenarios {
  text = three_families + "carried Chen: 1 behind\ncarried Browne: 1 ahead\n"
  stderr = "carpool: pool:5: no family above is named \"Browne\"\n"
  expect carpool("standings pool", text) == CommandResult { exit_code: 2, stderr }
}
