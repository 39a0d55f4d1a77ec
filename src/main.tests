// These tests run the real main, and the real Python, on a simulated machine. This file has
// the helpers and the tests of the command line, and commands/ has a file for each job.
import server/scenarios { CommandResult, run_command }
import ./samples { history_file, monday_file, next_week_file, one_morning_file }
import ./shares { Shares }

// Runs one command on a machine where the file named pool holds `text`.
pub fn carpool(arguments: Str, text: Str) -> CommandResult {
  var result = CommandResult {}
  scenarios.run(main, autostart: false, files: [("pool", text)], () => {
    result = run_command(arguments)
  })

  result
}

pub fn record(text: Str) -> CommandResult {
  carpool("plan pool --week 2027-01-11 --as-trips", text)
}

// What `record` gives for a week with these unbooked rides.
pub fn refusal_of(rides: [Text]) -> CommandResult {
  stderr = "carpool: the week can't be recorded, as these rides weren't booked:\n"
    + rides.map(ride => "  {ride}\n").join("")
    + "Add an away line if they didn't ride, or book again if they did.\n"
  CommandResult { exit_code: 2, stderr }
}

// The simulated clock starts on Monday 1 March 2027.
test "the plan is for next week unless a week is given" with scenarios {
  expect carpool("plan pool", "")
    == CommandResult { stdout: "Plan for the week of 2027-03-08\n\nNo child needs a ride.\n" }
  expect carpool("plan pool --as-bookings", "")
    == CommandResult { stdout: "# The week of 2027-03-08.\n" }
}

test "the calendar's first and last weeks can be planned" with scenarios {
  result = carpool("plan pool --week {each("0000-01-01", "9999-12-31")}", next_week_file)
  expect result.stdout.starts_with("Plan for the week of") and result.stderr == ""
}

test "recording asks which week is meant" with scenarios {
  result = carpool("plan pool --as-trips", monday_file)
  expect result.exit_code == 2 and result.stdout == ""
  expect result.stderr.contains("give --week with --as-trips")
}

test "a plan can't be printed as both trips and bookings" with scenarios {
  result = carpool("plan pool --as-trips --as-bookings", one_morning_file)
  expect result.exit_code == 2 and result.stdout == ""
  expect result.stderr.contains("give --as-trips or --as-bookings, but not both")
}

test "a family that isn't in the file is refused" with scenarios {
  expect carpool("explain pool Ben", history_file)
    == CommandResult { exit_code: 2, stderr: "carpool: no family is named \"Ben\"\n" }
}

test "a missing file is reported" with scenarios {
  expect carpool("standings other", "")
    == CommandResult { exit_code: 2, stderr: "carpool: other: no such file or folder\n" }
}

test "a line isn't lost in the comment above it, whichever break is between them" with scenarios {
  line_break = each("\r", "\u{2028}")
  text = next_week_file + "# Chen's car is at the garage.{line_break}busy Chen: 2027-01-11\n"
  result = carpool("plan pool --week 2027-01-11 --as-trips", text)
  expect result.stdout.lines()[1] == "trip 2027-01-11 am Brown: Ben, Awa"
}

test "nothing is printed if Python's answer is wrong" with scenarios {
  Shares.divide.answer_next([])
  expect carpool("standings pool", history_file)
    == CommandResult { exit_code: 3, stderr: "carpool: Python divided a trip wrongly\n" }
}
