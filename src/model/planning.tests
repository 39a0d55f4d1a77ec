// Compares the plans of generated carpools with the model's, and with those of an edited file.
import random
import ../standings
import ./generators { each_world }
import ./outcome { Outcome, outcome_of, rows_of }
import ./slots { date_of, leg_of, weekday_of }
import ./world { parts_per_trip }

test "a week's plan and its balances agree with the model" (seed: u64) {
  var world = each_world(seed)
  Outcome { proposals, after, .. } = outcome_of(world.text)

  expect proposals.size == 14
  for slot, proposal in proposals {
    expect proposal.balances.map(balance => balance.mul_int(parts_per_trip))
      == world.families.map(family => after.whole.mul_int(family.parts))
    trips = proposal.trips()
    drivers = world.fairest_drivers(slot)
    expect trips.map(trip => Int(trip.driver)) == drivers

    stranded = proposal.seating.stranded
    named = (trips.flat_map(trip => trip.riders) + stranded).map(child => child.name)
    expect named.sorted()
      == world.children.filter(child => child.slots.has(slot)).map(child => child.name)

    in_line = world.first_to_be_seated(slot, drivers)
    seat_count = min(in_line.size, drivers.sum(id => world.families[id].seats))
    expect stranded.map(child => child.name) == in_line[seat_count..]

    booked = world.kept_bookings(slot)
    booked_names = booked.flat_map(booking => booking.riders)
    for index, trip in trips {
      booked_riders: List<Text> = if booked.get(index) is some(booking) {
        booking.riders
      } else {
        []
      }

      expect trip.riders.first_items(booked_riders.size).map(child => child.name) == booked_riders

      seats = world.families[trip.driver].seats
      expect 1 <= trip.riders.size <= seats and (stranded.is_empty() or trip.riders.size == seats)
      own = world.children.count(child => {
        child.family == trip.driver and child.slots.has(slot) and not booked_names.has(child.name)
      })

      expect trip.riders[booked_riders.size..].count(child => child.family == trip.driver)
        == min(own, seats - booked_riders.size)
      world.drive(slot, trip.driver, trip.riders.map(child => child.name))
    }
  }

  expect after.balances.map(balance => balance.mul_int(parts_per_trip))
    == world.families.map(family => after.whole.mul_int(family.parts))
  expect world.families.sum(family => family.parts) == 0
}

test "adding a plan's booked lines, even twice, changes no car, rider or standing" (seed: u64) {
  text = each_world(seed).text
  first = outcome_of(text)
  again = outcome_of(text + first.booked_lines().repeat(each(1, 2)))

  expect again.booked_lines() == first.booked_lines()
  expect again.after.balances == first.after.balances
  expect again.proposals.all(proposal => proposal.seating.cars.all(car => car.booked == car.riders))
  for slot, proposal in again.proposals { expect proposal.trips() == first.proposals[slot].trips() }
}

test "once a week is booked, a change to one run moves nobody on another" (seed: u64) {
  world = each_world(seed)
  text = world.text + outcome_of(world.text).booked_lines()
  var rng = random.new(seed), changes = ""
  changed_slot = rng.below(14)
  when = "{weekday_of(changed_slot)} {leg_of(changed_slot)}"
  for child in world.children {
    changes.add("{if rng.below(3) == 0 { "away" } else { "needs" }} {child.name}: {when}\n")
  }

  for id, family in world.families {
    if family.seats > 0 and rng.below(3) == 0 { changes.add("busy F{id}: {when}\n") }
  }

  before = outcome_of(text)
  for slot, proposal in outcome_of(text + changes).proposals {
    if slot != changed_slot { expect proposal.trips() == before.proposals[slot].trips() }
  }
}

fn without_lines(text: Str, starts: [Str]) -> Text {
  text.lines()
    .filter(line => not starts.any(start => line.starts_with(start)))
    .map(line => "{line}\n")
    .join("")
}

test "replacing trips and carried lines with their standings changes no later plan" (seed: u64) {
  not_before = List<Text>.filled_by(14, day => "trip {date_of(day)}")
  text = without_lines(each_world(seed).text, not_before.map(start => start[..]))
  before = outcome_of(text)
  rows = rows_of(standings.overview(before.pool, before.now), "F")
  copied = rows[1..].map(row => "carried {row[0]}: {row[1]}\n").join("")
  after = outcome_of(without_lines(text, ["trip", "carried"]) + copied)

  expect after.pool.trips.is_empty()
  expect after.report() == before.report()
  expect after.booked_lines() == before.booked_lines()
}
