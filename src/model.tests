// Compares the whole program, from the file's text to the plan, with a slow model of the rules.
import random
import server/scenarios
import ./main { carpool, record, refusal_of }
import ./model/generators { Times, each_world, random_period }
import ./model/outcome { Outcome, outcome_of, rows_of }
import ./model/slots {
  all_slots, date_and_leg, date_of, day_names, leg_names, leg_of, monday, name_of,
  three_weeks_of_slots, weekday_of,
}
import ./model/world { ModelChild, ModelFamily, World, parts_per_trip }
import ./pool { Child, Trip }
import ./pool_file
import ./standings

test "a week's plan and its balances agree with the model" (seed: u64) {
  var world = each_world(seed)
  Outcome { proposals, after, .. } = outcome_of(world.text)

  expect proposals.size == 14
  for slot, proposal in proposals {
    expect proposal.balances.map(balance => balance.mul_int(parts_per_trip))
      == world.families.map(family => after.whole.mul_int(family.parts))
    trips = proposal.trips()
    drivers = world.fairest_drivers(slot)
    expect trips.map(trip => Int(trip.driver)) == drivers

    stranded = proposal.seating.stranded
    named = (trips.flat_map(trip => trip.riders) + stranded).map(child => child.name)
    expect named.sorted()
      == world.children.filter(child => child.slots.has(slot)).map(child => child.name)

    in_line = world.first_to_be_seated(slot, drivers)
    seat_count = min(in_line.size, drivers.sum(id => world.families[id].seats))
    expect stranded.map(child => child.name) == in_line[seat_count..]

    booked = world.standing_bookings(slot)
    booked_names = booked.flat_map(booking => booking.riders)
    for index, trip in trips {
      promised: List<Text> = if booked.get(index) is some(booking) { booking.riders } else { [] }
      expect trip.riders.first_items(promised.size).map(child => child.name) == promised

      seats = world.families[trip.driver].seats
      expect 1 <= trip.riders.size <= seats and (stranded.is_empty() or trip.riders.size == seats)
      own = world.children.count(child => {
        child.family == trip.driver and child.slots.has(slot) and not booked_names.has(child.name)
      })

      expect trip.riders[promised.size..].count(child => child.family == trip.driver)
        == min(own, seats - promised.size)
      world.drive(slot, trip.driver, trip.riders.map(child => child.name))
    }
  }

  expect after.balances.map(balance => balance.mul_int(parts_per_trip))
    == world.families.map(family => after.whole.mul_int(family.parts))
  expect world.families.sum(family => family.parts) == 0
}

// The claims stop at the plan, and it's these lines that the families are charged by in the end.
test "a plan's trip lines read back as its trips, and leave nothing more to drive" (seed: u64) {
  first = outcome_of(each_world(seed).text)
  later = outcome_of(first.text + first.trip_lines())
  expect later.pool.trips
    == first.pool.trips + first.proposals.flat_map(proposal => proposal.trips())
  expect later.now.balances == first.after.balances

  for slot, again in later.proposals {
    expect again.seating.cars.is_empty()
    expect sorted_names(again.seating.stranded)
      == sorted_names(first.proposals[slot].seating.stranded)
  }
}

test "adding a plan's booked lines, even twice, changes no car, rider or standing" (seed: u64) {
  text = each_world(seed).text
  first = outcome_of(text)
  again = outcome_of(text + first.booked_lines().repeat(each(1, 2)))

  expect again.booked_lines() == first.booked_lines()
  expect again.after.balances == first.after.balances
  expect again.proposals.all(proposal => proposal.seating.cars.all(car => car.booked == car.riders))
  for slot, proposal in again.proposals { expect proposal.trips() == first.proposals[slot].trips() }
}

test "a booked week is recorded unless a ride wasn't booked, and each such ride is named" (
  seed: u64,
) with scenarios {
  world = each_world(seed)
  outcome = outcome_of(world.text)
  var unbooked = List<Text>()
  for slot, proposal in outcome.proposals {
    for trip in proposal.trips() {
      riders = world.unbooked_riders(slot, trip).join(", ")
      if riders != "" {
        unbooked.push("{name_of(slot)}: {riders} with F{trip.driver}")
      }
    }
  }

  result = record(world.text)
  if world.is_booked() and not unbooked.is_empty() {
    expect result == refusal_of(unbooked)
  } else {
    expect result.stdout == outcome.trip_lines()
  }
}

test "straight after booking, a week is recorded as it was booked" (seed: u64) with scenarios {
  text = each_world(seed).text
  booking = carpool("plan pool --week {monday} --as-bookings", text)
  recording = record(text + booking.stdout)
  expect recording.exit_code == booking.exit_code
  expect recording.stdout == booking.stdout.replace("\nbooked ", "\ntrip ")
}

fn without_lines(text: Str, starts: [Str]) -> Text {
  text.lines()
    .filter(line => not starts.any(start => line.starts_with(start)))
    .map(line => "{line}\n")
    .join("")
}

test "replacing trips and carried lines with their standings changes no later plan" (seed: u64) {
  not_before = List<Text>.filled_by(14, day => "trip {date_of(day)}")
  text = without_lines(each_world(seed).text, not_before.map(start => start[..]))
  before = outcome_of(text)
  rows = rows_of(standings.overview(before.pool, before.now), "F")
  copied = rows[1..].map(row => "carried {row[0]}: {row[1]}\n").join("")
  after = outcome_of(without_lines(text, ["trip", "carried"]) + copied)

  expect after.pool.trips.is_empty()
  expect after.report() == before.report()
  expect after.booked_lines() == before.booked_lines()
}

test "once a week is booked, a change to one run moves nobody on another" (seed: u64) {
  world = each_world(seed)
  text = world.text + outcome_of(world.text).booked_lines()
  var rng = random.new(seed), changes = ""
  changed_slot = rng.below(14)
  when = "{weekday_of(changed_slot)} {leg_of(changed_slot)}"
  for child in world.children {
    changes.add("{if rng.below(3) == 0 { "away" } else { "needs" }} {child.name}: {when}\n")
  }

  for id, family in world.families {
    if family.seats > 0 and rng.below(3) == 0 { changes.add("busy F{id}: {when}\n") }
  }

  before = outcome_of(text)
  for slot, proposal in outcome_of(text + changes).proposals {
    if slot != changed_slot { expect proposal.trips() == before.proposals[slot].trips() }
  }
}

test "the report lists just the changes to the bookings, by run and then by line" (seed: u64) {
  world = each_world(seed)
  outcome = outcome_of(world.text)
  report = outcome.report()
  var expected = List<Text>()
  for slot, proposal in outcome.proposals {
    when = name_of(slot)
    standing = world.standing_bookings(slot)
    expect rows_of(report, when).filter(row => row.has("(booked)")).map(row => row[1])
      == standing.map(booking => "F{booking.driver}")

    for booking in world.heeded_bookings(slot) {
      start = "Changed on {when}: F{booking.driver}"
      index = standing.find_where(other => other.driver == booking.driver) else {
        expected.push("{start}'s booking is cancelled.")
        continue
      }

      kept = standing[index].riders
      gone = booking.riders.filter(name => not kept.has(name))
      joined = proposal.trips()[index].riders[kept.size..].map(child => child.name)
      if not gone.is_empty() { expected.push("{start} doesn't take {gone.join(", ")}.") }
      if not joined.is_empty() { expected.push("{start} also takes {joined.join(", ")}.") }
    }

    if not world.is_booked() { continue }
    for trip in proposal.trips()[standing.size..] {
      riders = trip.riders.map(child => child.name).join(", ")
      expected.push("Changed on {when}: F{trip.driver} now takes {riders}.")
    }
  }

  expect report.lines().filter(line => line.starts_with("Changed")).join("\n")
    == expected.join("\n")
}

test "in a booked week, each child in a seat that wasn't booked is named with the driver" (
  seed: u64,
) {
  world = each_world(seed)
  if not world.is_booked() { return }
  outcome = outcome_of(world.text)
  report = outcome.report()
  for slot, proposal in outcome.proposals {
    for trip in proposal.trips() {
      start = "Changed on {name_of(slot)}: F{trip.driver} "
      told = report.lines()
        .filter(line => line.starts_with(start) and line.contains(" takes "))
        .join("\n")
      expect world.unbooked_riders(slot, trip).filter(name => not told.contains(name)) == []
    }
  }
}

fn sorted_names(children: [Child]) -> List<Text> { children.map(child => child.name).sorted() }

// Unicode's list of what always ends a line.
const line_breaks: List<Text> = [
  "\n",
  "\r\n",
  "\r",
  "\u{b}",
  "\u{c}",
  "\u{85}",
  "\u{2028}",
  "\u{2029}",
]

test "every line is read and counted, whatever comments and breaks are around it" (seed: u64) {
  plain = each_world(seed).text
  var rng = random.new(seed), text = ""
  for line in plain.lines() {
    comment = if rng.below(2) == 0 { " # closed: mon" } else { "" }
    text.add("{line}{comment}{line_breaks[rng.below(line_breaks.size)]}")
  }

  expect pool_file.parse(text) == pool_file.parse(plain)
  _ = pool_file.parse(text + "a mistake") catch e {
    expect e.number == plain.lines().size + 1
    return
  }

  panic("the last line wasn't read")
}

// A line that puts some people on a run, or rules them out by its dates. The school counts as one
// of the people, and is on every trip.
data DrawnLine { text: Text, is_trip: Bool, people: List<Text>, slots: List<Int> }

const drawn_children: List<Text> = ["Ana", "Luis", "Ben", "Mei"]
const drawn_drivers: List<Text> = ["Alvarez", "Brown"]

fn random_absence(edit rng: random.Rng) -> DrawnLine {
  var children = copy drawn_children
  rng.shuffle(edit children)
  away = copy children[..1 + rng.below(3)]
  driver = drawn_drivers[rng.below(2)]
  (head, people): (Text, List<Text>) = match rng.below(3) {
    0 => ("away {away.join(", ")}", away)
    1 => ("busy {driver}", [driver])
    else => ("closed", ["the school"])
  }

  periods = List<Times>.filled_by(1 + rng.below(2), _ => random_period(edit rng, max_days: 4))
  DrawnLine {
    text: "{head}: {periods.map(period => period.text).join(", ")}",
    is_trip: false,
    people,
    slots: periods.filter(period => not period.is_weekly).flat_map(period => period.slots),
  }
}

// Draws up to two cars on one run.
fn random_cars(edit rng: random.Rng, slot: Int) -> List<DrawnLine> {
  when = date_and_leg(slot)
  seated = drawn_children.group_by(_ => rng.below(3))
  var lines = List<DrawnLine>()
  for car, driver in drawn_drivers {
    riders = seated.get(car) else continue
    lines.push(DrawnLine {
      text: "trip {when} {driver}: {riders.join(", ")}",
      is_trip: true,
      people: riders + [driver, "the school"],
      slots: [slot],
    })
  }

  lines
}

// Lists the people whom one line puts on a run that the other rules them out of.
fn DrawnLine.disputes(self, other: DrawnLine) -> List<Text> {
  if @is_trip == other.is_trip or not @slots.any(slot => other.slots.has(slot)) { return [] }
  @people.filter(person => other.people.has(person))
}

// A mistake at the end of the file mustn't be reported ahead of an earlier one.
test "a file is refused at the first line that disagrees with one above about a trip" (seed: u64) {
  var rng = random.new(seed), slots = copy all_slots, lines = List<DrawnLine>()
  rng.shuffle(edit slots)
  trip_slots = slots.first_items(1 + rng.below(6))
  for slot in trip_slots { lines.append(random_cars(edit rng, slot)) }
  absence_count = 1 + rng.below(6)
  for _ in 0..absence_count { lines.push(random_absence(edit rng)) }
  rng.shuffle(edit lines)

  top = "family Alvarez: Ana, Luis\nfamily Brown: Ben, Mei\nseats Alvarez: 4\nseats Brown: 4\n"
  text = top + lines.map(line => "{line.text}\n").join("")
  for later, line in lines {
    earlier = lines[..later].find_where(other => not line.disputes(other).is_empty()) else continue
    mistake = mistake_in(text) else panic("the contradiction was accepted")
    expect mistake_in(text + "a mistake") == mistake
    expect mistake.number == later + 5 and mistake.message.contains("line {earlier + 5}:")
    expect (drawn_children + drawn_drivers).all(name => {
      mistake.message.contains(name) == line.disputes(lines[earlier]).has(name)
    })

    return
  }

  expect mistake_in(text) is none
}

fn mistake_in(text: Str) -> pool_file.BadLine? {
  _ = pool_file.parse(text) catch e { return e }
  none
}

test "the reports show each car, and name each child who has no ride" (seed: u64) {
  outcome = outcome_of(each_world(seed).text)
  Outcome { pool, proposals, .. } = outcome
  report = outcome.report()
  lines = outcome.trip_lines()

  for slot, proposal in proposals {
    when = name_of(slot)
    stranded = proposal.seating.stranded.map(child => child.name).join(", ")
    var expected = (pool.trips + proposal.trips())
      .filter(trip => trip.run == proposal.run)
      .map(trip => "F{trip.driver}: {trip.riders.map(child => child.name).join(", ")}")
    if not stranded.is_empty() { expected.push("NO RIDE: {stranded}") }
    expect rows_of(report, when).map(row => "{row[1]}: {row[row.size - 1]}") == expected

    notice = "No ride on {when} for {stranded}: "
    expect report.contains(notice) == not stranded.is_empty()
    expect lines.contains("# {notice}") == not stranded.is_empty()
  }

  if report.contains("Every child has a ride") or report.contains("No child needs a ride") {
    expect proposals.all(proposal => proposal.seating.stranded.is_empty())
  }
}

test "a child whom the lines for the file give no ride is named on standard error" (seed: u64)
    with scenarios {
  world = each_world(seed)
  result = carpool("plan pool --week {monday} {each("--as-bookings", "--as-trips")}", world.text)
  if result.stdout.is_empty() { return }

  var expected = ""
  for slot in all_slots {
    when = date_and_leg(slot)
    cars = result.stdout.lines().filter(line => not line.starts_with("#") and line.contains(when))
    left = world.children
      .filter(child => child.slots.has(slot) and not cars.any(car => car.contains(child.name)))
      .map(child => child.name)
    if left.is_empty() { continue }

    start = "# No ride on {name_of(slot)} for "
    comment = result.stdout.split('\n').first_where(line => line.starts_with(start))
      else panic("no comment names {left}")
    expect left.all(name => comment.contains(name))
    expected.add("{comment.trim_prefix("# ")}\n")
  }

  expect result.stderr == expected
  expect result.exit_code == if expected.is_empty() { 0 } else { 1 }
}
