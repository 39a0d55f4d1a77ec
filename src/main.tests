// These tests run the real main, and the real Python, on a simulated machine.
import server/scenarios { CommandResult, run_command }
import ./shares { Shares }

const history = """
  family Alvarez: Ana, Luis
  family Brown: Ben
  family Chen: Mei
  family Diallo: Awa
  trip 2027-01-05 pm Brown: Ana, Mei
  trip 2027-01-04 pm Alvarez: Ana, Ben
  trip 2027-01-04 am Alvarez: Ana, Luis, Ben, Mei
  trip 2027-01-05 am Alvarez: Luis, Ben, Mei

  """

// Runs one command on a machine where the file named pool holds `text`.
fn carpool(arguments: Str, text: Str) -> CommandResult {
  var result = CommandResult {}
  scenarios.run(main, autostart: false, files: [("pool", text)], () => {
    result = run_command(arguments)
  })

  result
}

test "the standings show how each balance comes about" with scenarios {
  stdout = """
    Standings after 4 trips

    Family   Standing      Drove  Used   Shares used
    Chen     1 1/6 behind  0      1 1/6  1 × 1/2 + 2 × 1/3
    Brown    1/6 behind    1      1 1/6  1 × 1/2 + 2 × 1/3
    Diallo   even          0      0
    Alvarez  1 1/3 ahead   3      1 2/3  2 × 1/2 + 2 × 1/3

    A standing is the trips that a family drove, less its shares of the trips that it used.

    """

  expect carpool("standings pool", history) == CommandResult { stdout }
}

test "a family's standing is explained trip by trip, in order of date" with scenarios {
  stdout = """
    Brown: 1/6 behind

    Trip               Driver   Your riders  Earned  Used  Standing
    mon 2027-01-04 am  Alvarez  Ben          0       1/3   1/3 behind
    mon 2027-01-04 pm  Alvarez  Ben          0       1/2   5/6 behind
    tue 2027-01-05 am  Alvarez  Ben          0       1/3   1 1/6 behind
    tue 2027-01-05 pm  Brown                 1       0     1/6 behind

    """

  expect carpool("explain pool brown", history) == CommandResult { stdout }
}

test "a family with no trips is told so" with scenarios {
  expect carpool("explain pool Diallo", history)
    == CommandResult { stdout: "Diallo: even\n\nThis family hasn't driven or used a trip yet.\n" }
}

test "a family that isn't in the file is refused" with scenarios {
  expect carpool("explain pool Ben", history)
    == CommandResult { exit_code: 2, stderr: "carpool: no family is named \"Ben\"\n" }
}

test "a mistake in the file is reported with its line" with scenarios {
  expect carpool("standings pool", history + "trip 2027-01-06 am Chen: May")
    == CommandResult { exit_code: 2, stderr: "carpool: pool:9: no child above is named \"May\"\n" }
}

test "a missing file is reported" with scenarios {
  expect carpool("standings other", "")
    == CommandResult { exit_code: 2, stderr: "carpool: other: no such file or folder\n" }
}

test "nothing is printed if Python's answer is wrong" with scenarios {
  Shares.divide.answer_next([])
  expect carpool("standings pool", history)
    == CommandResult { exit_code: 3, stderr: "carpool: Python divided a trip wrongly\n" }
}
