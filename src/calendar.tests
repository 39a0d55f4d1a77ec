// Lists the runs from Monday 11 to Sunday 17 January 2027 that a schedule includes.
fn included(usual: [Str], exceptions: [Str]) -> Text {
  schedule = Schedule {
    usual: usual.map(text => Period.parse(text) else panic("not a period")),
    exceptions: exceptions.map(text => Period.parse(text) else panic("not a period")),
  }

  var names = List<Text>()
  for day in 11..=17 {
    for leg in Leg.all {
      run = Run { date: Date { year: 2027, month: 1, day }, leg }
      if schedule.includes(run) { names.push("{day}{leg.name}") }
    }
  }

  names.join(" ")
}

test "a period covers its days, one way or both" {
  expect included(["mon"], []) == "11am 11pm"
  expect included(["Sun PM"], []) == "17pm"
  expect included(["tue to thu am"], []) == "12am 13am 14am"
  expect included(["2027-01-13 pm", "fri am"], []) == "13pm 15am"
  expect included(["2026-12-20 to 2027-01-12"], []) == "11am 11pm 12am 12pm"
  expect included(["2028-01-11"], []) == ""
}

test "an exception wins over what's usual" {
  expect included(["mon to wed"], ["2027-01-12", "wed pm"]) == "11am 11pm 13am"
  expect included(["2027-01-11"], ["mon"]) == ""
}

test "what isn't a period is refused" {
  text = each(
    "",
    "am",
    "monday",
    "mon tue",
    "mon am pm",
    "fri to mon",
    "mon to",
    "mon to 2027-01-12",
    "2027-01-11 to fri",
    "2027-02-30",
    "2027-01-12 to 2027-01-11",
  )

  expect Period.parse(text) is none
}

test "a week runs from Monday morning to Sunday afternoon, even across a new year" {
  runs = week_of(Date { year: 2027, month: 1, day: each(1, 3) })
  expect runs.size == 14 and "{runs[0]}, {runs[13]}" == "2026-12-28 am, 2027-01-03 pm"
}
