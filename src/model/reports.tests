// Checks what's printed for generated carpools against their plans and the model.
import server/scenarios
import ../main { carpool }
import ./generators { each_world }
import ./outcome { Outcome, outcome_of, rows_of }
import ./slots { all_slots, date_and_leg, monday, name_of }

test "the reports show each car, and name each child who has no ride" (seed: u64) {
  outcome = outcome_of(each_world(seed).text)
  Outcome { pool, proposals, .. } = outcome
  report = outcome.report()
  lines = outcome.trip_lines()

  for slot, proposal in proposals {
    when = name_of(slot)
    stranded = proposal.seating.stranded.map(child => child.name).join(", ")
    var expected = (pool.trips + proposal.trips())
      .filter(trip => trip.run == proposal.run)
      .map(trip => "F{trip.driver}: {trip.riders.map(child => child.name).join(", ")}")
    if not stranded.is_empty() { expected.push("NO RIDE: {stranded}") }
    expect rows_of(report, when).map(row => "{row[1]}: {row[row.size - 1]}") == expected

    notice = "No ride on {when} for {stranded}: "
    expect report.contains(notice) == not stranded.is_empty()
    expect lines.contains("# {notice}") == not stranded.is_empty()
  }

  if report.contains("Every child has a ride") or report.contains("No child needs a ride") {
    expect proposals.all(proposal => proposal.seating.stranded.is_empty())
  }
}

test "the report lists just the changes to the bookings, by run and then by line" (seed: u64) {
  world = each_world(seed)
  outcome = outcome_of(world.text)
  report = outcome.report()
  var expected = List<Text>()
  for slot, proposal in outcome.proposals {
    when = name_of(slot)
    kept = world.kept_bookings(slot)
    expect rows_of(report, when).filter(row => row.has("(booked)")).map(row => row[1])
      == kept.map(booking => "F{booking.driver}")

    for booking in world.heeded_bookings(slot) {
      start = "Changed on {when}: F{booking.driver}"
      index = kept.find_where(other => other.driver == booking.driver) else {
        expected.push("{start}'s booking is cancelled.")
        continue
      }

      staying = kept[index].riders
      gone = booking.riders.filter(name => not staying.has(name))
      joined = proposal.trips()[index].riders[staying.size..].map(child => child.name)
      if not gone.is_empty() { expected.push("{start} doesn't take {gone.join(", ")}.") }
      if not joined.is_empty() { expected.push("{start} also takes {joined.join(", ")}.") }
    }

    if not world.is_booked() { continue }
    for trip in proposal.trips()[kept.size..] {
      riders = trip.riders.map(child => child.name).join(", ")
      expected.push("Changed on {when}: F{trip.driver} now takes {riders}.")
    }
  }

  expect report.lines().filter(line => line.starts_with("Changed")).join("\n")
    == expected.join("\n")
}

test "in a booked week, each child in a seat that wasn't booked is named with the driver" (
  seed: u64,
) {
  world = each_world(seed)
  if not world.is_booked() { return }
  outcome = outcome_of(world.text)
  report = outcome.report()
  for slot, proposal in outcome.proposals {
    for trip in proposal.trips() {
      start = "Changed on {name_of(slot)}: F{trip.driver} "
      told = report.lines()
        .filter(line => line.starts_with(start) and line.contains(" takes "))
        .join("\n")
      expect world.unbooked_riders(slot, trip).filter(name => not told.contains(name)) == []
    }
  }
}

test "a child whom the lines for the file give no ride is named on standard error" (seed: u64)
    with scenarios {
  world = each_world(seed)
  result = carpool("plan pool --week {monday} {each("--as-bookings", "--as-trips")}", world.text)
  if result.stdout.is_empty() { return }

  var expected = ""
  for slot in all_slots {
    when = date_and_leg(slot)
    cars = result.stdout.lines().filter(line => not line.starts_with("#") and line.contains(when))
    left = world.children
      .filter(child => child.slots.has(slot) and not cars.any(car => car.contains(child.name)))
      .map(child => child.name)
    if left.is_empty() { continue }

    start = "# No ride on {name_of(slot)} for "
    comment = result.stdout.split('\n').first_where(line => line.starts_with(start))
      else panic("no comment names {left}")
    expect left.all(name => comment.contains(name))
    expected.add("{comment.trim_prefix("# ")}\n")
  }

  expect result.stderr == expected
  expect result.exit_code == if expected.is_empty() { 0 } else { 1 }
}
