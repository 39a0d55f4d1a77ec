// Compares the whole program, from the file's text to the plan, with a slow model of the rules.
// The model has five families, so it can count in sixtieths of a trip.
import random
import time { Date }
import ./calendar
import ./ledger { Ledger }
import ./plan
import ./pool_file

// A slot is one of the 14 runs of the week of 11 January 2027.
data ModelFamily { seats: Int, free_slots: List<Int>, sixtieths: Int = 0 }
data ModelChild { name: Text, family: Int, slots: List<Int> }

// `text` says the same as the other fields, as the organizer would write it.
data World { families: List<ModelFamily> = [], children: List<ModelChild> = [], text: Text = "" }

const day_names: List<Text> = ["mon", "tue", "wed", "thu", "fri", "sat", "sun"]

// Writes lines for a weekly habit and its exceptions, and returns the slots that are left.
fn World.add_schedule(edit self, edit rng: random.Rng, usual: Str, exception: Str) -> List<Int> {
  var slots = List<Int>()
  for slot in 0..14 {
    leg = if slot % 2 == 0 { "am" } else { "pm" }
    is_usual = rng.below(3) > 0
    is_excepted = rng.below(6) == 0
    if is_usual { @text.add("{usual}: {day_names[slot / 2]} {leg}\n") }
    if is_excepted { @text.add("{exception}: 2027-01-{11 + slot / 2} {leg}\n") }
    if is_usual and not is_excepted { slots.push(slot) }
  }

  slots
}

fn World.drive(edit self, driver: Int, riders: [Text]) {
  users = Set.of(@children.filter(child => riders.has(child.name)).map(child => child.family))
  @families[driver].sixtieths += 60
  for user in users { @families[user].sixtieths -= 60 / users.size }
}

fn random_world(seed: u64) -> World {
  var rng = random.new(seed), world = World {}
  for family in 0..5 {
    names = List<Text>.filled_by(1 + rng.below(3), index => "Child {family}.{index}")
    seats = rng.below(7)
    world.text.add("family F{family}: {names.join(", ")}\nseats F{family}: {seats}\n")
    free_slots = world.add_schedule(edit rng, "drives F{family}", "busy F{family}")
    world.families.push(ModelFamily { seats, free_slots })
    for name in names {
      slots = world.add_schedule(edit rng, "needs {name}", "away {name}")
      world.children.push(ModelChild { name, family, slots })
    }
  }

  for day in 10..10 + rng.below(10) {
    var riders = List<Text>()
    for child in world.children {
      if rng.below(3) == 0 { riders.push(child.name) }
    }

    if riders.is_empty() { continue }
    driver = rng.below(5)
    world.text.add("trip 2026-12-{day} am F{driver}: {riders.join(", ")}\n")
    world.drive(driver, riders)
  }

  world
}

// Tries every set of free cars, in an order that calls on a family only once every set of those
// further behind has been tried. Returns the first that seats as many children as any can.
fn World.fairest_drivers(self, slot: Int) -> List<Int> {
  going = @children.filter(child => child.slots.has(slot))
  queue = [0, 1, 2, 3, 4]
    .filter(id => @families[id].free_slots.has(slot))
    .sorted_by(id => (@families[id].sixtieths, going.all(child => child.family != id)))
  wanted = min(going.size, queue.sum(id => @families[id].seats))

  for subset in 0..(1 << queue.size) {
    var drivers = List<Int>()
    for position, id in queue {
      if ((subset >> position) & 1) == 1 { drivers.push(id) }
    }

    if drivers.sum(id => @families[id].seats) >= wanted { return drivers }
  }

  panic("all the cars together seat too few")
}

test "a week's plan and its balances agree with the model" (seed: u64) {
  var world = random_world(seed)
  pool = pool_file.parse(world.text)
  var ledger = Ledger(pool.families)
  ledger.record(pool.trips)
  proposals =
    plan.propose(pool, edit ledger, calendar.week_of(Date { year: 2027, month: 1, day: 11 }))

  expect proposals.size == 14
  for slot, proposal in proposals {
    expect proposal.balances.map(balance => "{balance}")
      == world.families.map(family => "{family.sixtieths}")
    trips = proposal.trips()
    expect trips.map(trip => Int(trip.driver)) == world.fairest_drivers(slot)

    stranded = proposal.seating.stranded
    named = (trips.flat_map(trip => trip.riders) + stranded).map(child => child.name)
    expect named.sorted()
      == world.children.filter(child => child.slots.has(slot)).map(child => child.name)

    for trip in trips {
      seats = world.families[trip.driver].seats
      expect 1 <= trip.riders.size <= seats and (stranded.is_empty() or trip.riders.size == seats)
      world.drive(trip.driver, trip.riders.map(child => child.name))
    }
  }

  expect ledger.balances.map(balance => "{balance}")
    == world.families.map(family => "{family.sixtieths}")
  expect world.families.sum(family => family.sixtieths) == 0
}
