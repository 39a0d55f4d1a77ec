// Draws carpools of five families, each as both a file and the model's view of it.
import random
import ./outcome { outcome_of }
import ./slots { all_slots, date_and_leg, date_of, day_names, leg_names, three_weeks_of_slots }
import ./world { ModelChild, ModelFamily, World, parts_per_trip }

// What follows a line's colon, and the slots that it covers, from the week before to the week
// after.
pub data Times { text: Text, slots: List<Int>, is_weekly: Bool }

// Draws a day or a range of days, one way or both. Dates may lie outside the planned week.
pub fn random_period(edit rng: random.Rng, max_days: Int) -> Times {
  is_weekly = rng.below(2) == 0
  last = if is_weekly { rng.below(7) } else { rng.below(11) - 2 }
  first = max(last - rng.below(max_days), if is_weekly { 0 } else { -10 })
  ends = [first, last].map(day => if is_weekly { day_names[day] } else { date_of(day) })
  days = if first == last { ends[0] } else { ends.join(" to ") }

  slots = three_weeks_of_slots.filter(slot => {
    day = slot.floor_div(2)
    first <= (if is_weekly { day.floor_mod(7) } else { day }) <= last
  })

  if rng.below(2) == 0 { return Times { text: days, slots, is_weekly } }
  leg = rng.below(2)
  Times {
    text: "{days} {leg_names[leg]}",
    slots: slots.filter(slot => slot.floor_mod(2) == leg),
    is_weekly,
  }
}

// Writes a line that lists `count` periods, unless that's none, and returns the slots they cover.
fn World.add_line(
  edit self,
  edit rng: random.Rng,
  head: Str,
  count: Int,
  max_days: Int,
) -> List<Int> {
  var periods = List<Times>()
  for _ in 0..count { periods.push(random_period(edit rng, max_days)) }
  if count > 0 {
    @text.add("{head}: {periods.map(period => period.text).join(", ")}\n")
  }

  for period in periods.filter(period => not period.is_weekly) {
    for slot in period.slots { @dated.add((head, slot)) }
  }

  slots = periods.flat_map(period => period.slots)
  for slot in slots { @covered.add((head, slot)) }
  slots
}

// Writes two lines of habits with their exceptions in between, and returns the slots that are left.
fn World.add_schedule(edit self, edit rng: random.Rng, usual: Str, exception: Str) -> List<Int> {
  counts = [rng.below(4), rng.below(3), rng.below(4)]
  above = @add_line(edit rng, usual, counts[0], max_days: 12)
  excepted = @add_line(edit rng, exception, counts[1], max_days: 2)
  below = @add_line(edit rng, usual, counts[2], max_days: 12)
  all_slots.filter(slot => (above.has(slot) or below.has(slot)) and not excepted.has(slot))
}

fn World.add_family(edit self, edit rng: random.Rng, closed_slots: [Int]) {
  family = @families.size
  names = List<Text>.filled_by(1 + rng.below(3), index => "Child {family}.{index}")
  @text.add("family F{family}: {names.join(", ")}\n")

  if rng.below(6) == 0 {
    @families.push(ModelFamily { seats: 0, free_slots: [] })
  } else {
    seats = rng.below(7)
    @text.add("seats F{family}: {seats}\n")
    free_slots = @add_schedule(edit rng, "drives F{family}", "busy F{family}")
    @families.push(ModelFamily { seats, free_slots })
  }

  for name in names {
    slots = @add_schedule(edit rng, "needs {name}", "away {name}")
    @children.push(ModelChild {
      name,
      family,
      slots: slots.filter(slot => not closed_slots.has(slot)),
    })
  }
}

// Records up to two trips on one run, whatever the seats and weekdays say, but none that a date
// contradicts. A slot below 0 or above 13 is in another week.
fn World.add_trips(edit self, edit rng: random.Rng, slot: Int) {
  if @dated.has(("closed", slot)) { return }
  var drivers = [0, 1, 2, 3, 4].filter(id => not @dated.has(("busy F{id}", slot)))
  rng.shuffle(edit drivers)

  when = date_and_leg(slot)
  var cars = List.filled(min(2, drivers.size), List<Text>())
  for edit child in @children {
    car = rng.below(5)
    if car >= cars.size or @dated.has(("away {child.name}", slot)) { continue }
    cars[car].push(child.name)
    child.slots.retain(other => other != slot)
  }

  for car, riders in cars {
    if riders.is_empty() { continue }
    driver = drivers[car]
    @text.add("trip {when} F{driver}: {riders.join(", ")}\n")
    @families[driver].free_slots.retain(other => other != slot)
    @drive(slot, driver, riders)
  }
}

fn random_world(seed: u64) -> World {
  var rng = random.new(seed), world = World {}
  closure_count = rng.below(3)
  closed_slots = world.add_line(edit rng, "closed", closure_count, max_days: 2)
  for _ in 0..5 { world.add_family(edit rng, closed_slots) }

  // The trips are from the week before to the week after. Few or none leave families level.
  var slots = copy three_weeks_of_slots
  rng.shuffle(edit slots)
  trip_slots = slots.first_items(rng.below(10))
  for slot in trip_slots { world.add_trips(edit rng, slot) }
  world
}

// Books any cars and children, whatever the other lines say, and often several on one run.
fn booked_world(seed: u64) -> World {
  var world = random_world(seed), rng = random.new(~seed)
  owners = [0, 1, 2, 3, 4].filter(id => world.text.contains("seats F{id}:"))
  line_count = rng.below(40)
  for _ in 0..line_count {
    driver = rng.choice(owners) else break
    var names = world.children.map(child => child.name)
    rng.shuffle(edit names)
    slot = rng.below(16) - 1
    world.book(slot, driver, names.first_items(1 + rng.below(5)))
  }

  world
}

// Books the plan, but may leave a few of its riders out.
fn nearly_booked_world(seed: u64) -> World {
  var world = random_world(seed), rng = random.new(~seed)
  proposals = outcome_of(world.text).proposals
  for slot, proposal in proposals {
    for trip in proposal.trips() {
      riders = trip.riders.map(child => child.name).filter(_ => rng.below(40) > 0)
      if not riders.is_empty() { world.book(slot, trip.driver, riders) }
    }
  }

  world
}

// Writes the line anywhere below the families, and not in lowest terms.
fn World.carry(edit self, edit rng: random.Rng, id: Int, numerator: Int, denominator: Int) {
  edit family = @families[id]
  family.carried = parts_per_trip * numerator / denominator
  family.parts += family.carried

  size = numerator.abs()
  amount = if rng.below(2) == 0 { "{size}" } else { "{size / denominator} {size % denominator}" }
  side = if numerator < 0 { "behind" } else { "ahead" }
  var lines = @text.lines().map(line => "{line}\n")
  last_family = lines.find_last_where(line => line.starts_with("family")) else panic("no family")
  position = lines.size - rng.below(lines.size - last_family)
  lines.insert(position, "carried F{id}: {amount}/{denominator} {side}\n")
  @text = lines.join("")
}

// Some of the families carry standings in, which add up to zero.
fn carried_world(seed: u64) -> World {
  var rng = random.new(seed +% 1), ids = [0, 1, 2, 3, 4], sum = 0
  var world = if rng.below(2) == 0 { random_world(seed) } else { booked_world(seed) }
  rng.shuffle(edit ids)
  denominator = 1 + rng.below(8)
  others = ids[1..].first_items(rng.below(5))
  for id in others {
    numerator = rng.below(21) - 10
    world.carry(edit rng, id, numerator, denominator)
    sum += numerator
  }

  world.carry(edit rng, ids[0], -sum, denominator)
  world
}

type WorldKind = unbooked | booked | nearly_booked | carried

// Runs the test once for each kind of carpool, and draws only the one whose turn it is.
pub fn each_world(seed: u64) -> World {
  match each(WorldKind.all) {
    :unbooked => random_world(seed)
    :booked => booked_world(seed)
    :nearly_booked => nearly_booked_world(seed)
    :carried => carried_world(seed)
  }
}

// The other tests in this folder would go on passing if the carpools stopped having one of these.
test "the generated carpools have every kind of line" {
  texts = List<Text>.filled_by(20, seed => random_world(u64(seed)).text)
  sample =
    each("closed: ", "busy ", "away ", " to fri", " to 2027", "trip 2027-01-13", "seats F2: 0")
  expect texts.any(text => text.contains(sample))
  expect texts.any(text => not text.contains("seats F0"))
}

test "the generated bookings meet every kind of change" {
  reports = List<Text>.filled_by(20, seed => outcome_of(booked_world(u64(seed)).text).report())
  for sample in [
    "(booked)",
    "is cancelled",
    "doesn't take",
    "also takes",
    "now takes",
    "every free car is full",
  ] {
    expect reports.any(report => report.contains(sample))
  }
}

test "the generated standings have every form, and some families have none" {
  texts = List<Text>.filled_by(40, seed => carried_world(u64(seed)).text)
  for sample in ["/7 ahead", "/8 behind", ": 1 1/", ": 0/"] {
    expect texts.any(text => text.contains(sample))
  }

  expect texts.any(text => not text.contains("carried F0"))
}
