import random
import time { Date }
import ./calendar
import ./pool { names }
import ./pool_file

const three_drivers = """
  family A: Ann
  family B: Ben
  family C: Cy
  seats A: 3
  seats B: 3
  seats C: 3
  drives A: mon to fri
  drives B: mon to fri
  drives C: mon to fri

  """

// Plans the week of 11 January 2027, with a line for each car and each group left behind.
fn planned(text: Str) -> List<Text> {
  pool = pool_file.parse(text)
  var ledger = Ledger(pool.families), lines = List<Text>()
  ledger.record(pool.trips)
  for proposal in propose(pool, edit ledger, calendar.week_of(Date {
    year: 2027,
    month: 1,
    day: 11,
  })) {
    when = "{proposal.run.weekday().name} {proposal.run.leg.name}"
    for trip in proposal.trips() {
      lines.push(
        "{when} {pool.families[trip.driver].name}: {names(trip.riders.sorted_by(child => child.family))}"
      )
    }

    stranded = proposal.seating.stranded
    if not stranded.is_empty() { lines.push("{when} no ride: {names(stranded)}") }
  }

  lines
}

test "the turn moves on within the week" {
  expect planned(three_drivers + "needs Ann, Ben, Cy: mon to tue") == [
    "mon am A: Ann, Ben, Cy",
    "mon pm B: Ann, Ben, Cy",
    "tue am C: Ann, Ben, Cy",
    "tue pm A: Ann, Ben, Cy",
  ]
}

test "the family furthest behind drives, unless it's busy" {
  text = three_drivers
    + "needs Ann, Ben: mon am\ntrip 2027-01-04 am A: Ben, Cy\ntrip 2027-01-04 pm A: Cy\n"
  expect planned(text) == ["mon am C: Ann, Ben"]
  expect planned(text + "busy C: 2027-01-11 am") == ["mon am B: Ann, Ben"]
}

test "a tie goes to a family whose child is riding" {
  expect planned(three_drivers + "needs Ben, Cy: mon am") == ["mon am B: Ben, Cy"]
}

test "a second car is added for a fourth child" {
  expect planned(three_drivers + "family D: Di\nneeds Ann, Ben, Cy, Di: fri pm")
    == ["fri pm A: Ann, Cy, Di", "fri pm B: Ben"]
}

test "the car that's listed first is filled first, on any day and at any standing" {
  day = each("mon", "tue", "wed", "thu", "fri")
  history = each("", "trip 2027-01-04 am C: Ann")
  text = three_drivers + "family D: Di\nneeds Ann, Ben, Cy, Di: {day} pm\n{history}"
  expect planned(text) == ["{day} pm A: Ann, Cy, Di", "{day} pm B: Ben"]
}

test "children are named if nobody can drive" {
  expect planned(three_drivers + "needs Ann, Cy: sat am") == ["sat am no ride: Ann, Cy"]
}

test "if seats run short, the family furthest behind goes without" {
  text = three_drivers
    + "family D: Di\nneeds Ann, Ben, Cy, Di: sat am\ndrives A: sat\ntrip 2027-01-04 am C: Ben"
  expect planned(text) == ["sat am A: Ann, Cy, Di", "sat am no ride: Ben"]
}

test "if seats run short, a driver's child who doesn't fit in their own car still comes first" {
  text = three_drivers + """
    family D: Di, Dot
    family E: Eve
    seats D: 1
    drives A: sat
    drives D: sat
    needs Ann, Ben, Di, Dot, Eve: sat am
    trip 2027-01-04 am B: Dot
    """

  expect planned(text) == ["sat am D: Di", "sat am A: Ann, Ben, Dot", "sat am no ride: Eve"]
}

test "a child who is away or off school gets no seat" {
  text = three_drivers + "needs Ann, Ben: mon to tue am\naway Ben: 2027-01-11\nclosed: 2027-01-12"
  expect planned(text) == ["mon am A: Ann"]
}

test "a recorded trip isn't planned again, and its driver isn't asked twice" {
  text = three_drivers
    + "needs Ann, Ben, Cy: mon am\ntrip 2027-01-04 am C: Ann\ntrip 2027-01-04 pm C: Ann\n"
  expect planned(text + "trip 2027-01-11 am A: Ann, Ben, Cy").is_empty()
  expect planned(text + "trip 2027-01-11 am A: Ann, Ben") == ["mon am B: Cy"]
}

const monday_morning = three_drivers + "needs Ann, Ben, Cy: mon am\n"

// Plans that morning with these bookings, such as "A: Ann", and the lines in `rest`.
fn booked(cars: [Str], rest: Str = "") -> List<Text> {
  planned(monday_morning + cars.map(car => "booked 2027-01-11 am {car}\n").join("") + rest)
}

test "a booked car goes out of turn, and its spare seats count before a car is added" {
  expect booked(["C: Ben"]) == ["mon am C: Ann, Ben, Cy"]
  expect booked(["C: Ben"], "family D: Di\nneeds Di: mon am")
    == ["mon am C: Ben, Cy, Di", "mon am A: Ann"]
}

test "a booked car goes though it's needless, or outside its drives times" {
  expect booked(["C: Ann", "B: Ben, Cy"]) == ["mon am C: Ann", "mon am B: Ben, Cy"]
  expect planned(three_drivers + "needs Ann: sat am\nbooked 2027-01-16 am B: Ann")
    == ["sat am B: Ann"]
}

test "a later booking replaces its driver's, and takes its children out of others" {
  expect booked(["A: Ann", "B: Ben", "A: Cy"]) == ["mon am B: Ben", "mon am A: Ann, Cy"]
  expect booked(["A: Ann, Ben", "B: Ben, Cy"]) == ["mon am A: Ann", "mon am B: Ben, Cy"]
  expect booked(["A: Ben", "B: Ben"]) == ["mon am B: Ann, Ben, Cy"]
}

test "a child doesn't go back to an earlier booking, whatever becomes of the later one" {
  expect booked(["C: Ben", "B: Ben", "B: Ann"]) == ["mon am B: Ann, Ben, Cy"]
  expect booked(["C: Ben", "B: Ben"], "busy B: mon") == ["mon am A: Ann, Ben, Cy"]
  expect booked(["C: Ben", "B: Ben"], "trip 2027-01-11 am B: Ann") == ["mon am A: Ben, Cy"]
}

test "a child who doesn't need the ride leaves before the last listed do" {
  text = three_drivers + """
    family D: Di
    needs Ann, Ben, Cy, Di: sat am
    booked 2027-01-16 am A: Di, Cy, Ben, Ann

    """

  expect planned(text) == ["sat am A: Ben, Cy, Di", "sat am no ride: Ann"]
  expect planned(text + "away Cy: sat") == ["sat am A: Ann, Ben, Di"]
}

test "a family whose booking is cancelled is like any other" {
  expect booked(["A: Ben"], "away Ben: mon") == ["mon am A: Ann, Cy"]
  expect booked(["C: Ben"], "away Ben: mon") == ["mon am A: Ann, Cy"]
  expect booked(["A: Ben"], "busy A: {each("mon", "2027-01-11")}") == ["mon am B: Ann, Ben, Cy"]
}

test "a car with no seats doesn't go, though it's booked" {
  expect planned(monday_morning + "family D: Di\nseats D: 0\nbooked 2027-01-11 am D: Ann")
    == ["mon am A: Ann, Ben, Cy"]
}

test "a tie goes to a family whose child is riding, even in a booked car" {
  text = three_drivers + """
    family D: Di
    seats D: 1
    needs Cy, Di: mon am
    booked 2027-01-11 am D: Cy
    """

  expect planned(text) == ["mon am D: Cy", "mon am C: Di"]
}

test "if seats run short, a booked driver's child comes before a family that's further ahead" {
  text = three_drivers + """
    family D: Di
    family E: Eve
    seats D: 1
    drives A: sat
    needs Ann, Ben, Cy, Di, Eve: sat am
    trip 2027-01-04 am B: Di
    booked 2027-01-16 am D: Eve
    """

  expect planned(text) == ["sat am D: Eve", "sat am A: Ann, Ben, Di", "sat am no ride: Cy"]
}

test "a booked car counts toward the standings from its own run on" {
  expect planned(three_drivers + "needs Ann, Ben, Cy: mon, tue am\nbooked 2027-01-11 pm A: Ann")
    == ["mon am A: Ann, Ben, Cy", "mon pm A: Ann, Ben, Cy", "tue am B: Ann, Ben, Cy"]
}

test "booked cars can have more seats between them than an Int holds" {
  var text = ""
  for id in 0..200 {
    text.add("family F{id}: C{id}\nseats F{id}: {1 << 56}\nneeds C{id}: mon am\n")
    text.add("booked 2027-01-11 am F{id}: C{id}\n")
  }

  expect planned(text) == List<Text>.filled_by(200, id => "mon am F{id}: C{id}")
}

data Household { children: Size, seats: Size }

// Follows the plans for some weeks, and counts each family's drives. All the families ride and can
// drive on each week's ten runs.
fn drives_after(weeks: Size, households: [Household]) -> List<Int> {
  var text = ""
  for id, household in households {
    children = List<Text>.filled_by(household.children, index => "Child {id}.{index}").join(", ")
    text.add("family F{id}: {children}\nneeds {children}: mon to fri\n")
    text.add("seats F{id}: {household.seats}\ndrives F{id}: mon to fri\n")
  }

  pool = pool_file.parse(text)
  monday = Date { year: 2027, month: 1, day: 11 }
  runs = monday.through(monday.plus_days(7 * weeks - 1) else panic("too many weeks"))
    .filter(date => date.weekday() <= 5)
    .flat_map(date => calendar.Leg.all.map(leg => Run { date, leg }))
  var ledger = Ledger(pool.families)
  trips = propose(pool, edit ledger, runs).flat_map(proposal => proposal.trips())
  List.filled_by(households.size, id => trips.count(trip => trip.driver == id))
}

fn drives_in_a_year(family_count: Size, children_each: Size, seats: Size) -> List<Int> {
  drives_after(weeks: 40, List.filled(family_count, Household { children: children_each, seats }))
}

test "a family whose children fill its car drives no more than the others" {
  others = List.filled(4, Household { children: 1, seats: 4 })
  expect drives_after(weeks: 36, [Household { children: 3, seats: 3 }] + others)
    == [144, 144, 144, 144, 144]
}

// Each run takes two cars, so a family's fair part is 160 drives.
test "no family is left to drive the second car all year" {
  drives = drives_in_a_year(family_count: 5, children_each: 1, seats: 4)
  expect drives == [160, 160, 160, 160, 160]
}

test "families that are alike share a year's driving, however many cars it takes" {
  family_count = each(3..=6)
  children_each = each(1..=3)
  spare_seats = each(1..=4)
  drives = drives_in_a_year(family_count, children_each, seats: children_each + spare_seats)

  expect drives.filter(count => drives.any(other => count > other + 1)) == []
}

test "families with equal seats take equal turns, however many children each has" (seed: u64) {
  var rng = random.new(seed), households = List<Household>()
  seats = rng.below(8)
  family_count = 1 + rng.below(7)
  for _ in 0..family_count {
    households.push(Household { children: 1 + rng.below(5), seats })
  }

  drives = drives_after(weeks: 1 + rng.below(4), households)
  expect drives.filter(count => drives.any(other => count > other + 1)) == []
}
