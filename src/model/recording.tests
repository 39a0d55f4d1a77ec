// Records the weeks of generated carpools.
import server/scenarios
import ../main { carpool, record, refusal_of }
import ../pool { Child }
import ./generators { each_world }
import ./outcome { outcome_of }
import ./slots { monday, name_of }

fn sorted_names(children: [Child]) -> List<Text> { children.map(child => child.name).sorted() }

// The claims stop at the plan, and it's these lines that the families are charged by in the end.
test "a plan's trip lines read back as its trips, and leave nothing more to drive" (seed: u64) {
  first = outcome_of(each_world(seed).text)
  later = outcome_of(first.text + first.trip_lines())
  expect later.pool.trips
    == first.pool.trips + first.proposals.flat_map(proposal => proposal.trips())
  expect later.now.balances == first.after.balances

  for slot, again in later.proposals {
    expect again.seating.cars.is_empty()
    expect sorted_names(again.seating.stranded)
      == sorted_names(first.proposals[slot].seating.stranded)
  }
}

test "a booked week is recorded unless a ride wasn't booked, and each such ride is named" (
  seed: u64,
) with scenarios {
  world = each_world(seed)
  outcome = outcome_of(world.text)
  var unbooked = List<Text>()
  for slot, proposal in outcome.proposals {
    for trip in proposal.trips() {
      riders = world.unbooked_riders(slot, trip).join(", ")
      if riders != "" {
        unbooked.push("{name_of(slot)}: {riders} with F{trip.driver}")
      }
    }
  }

  result = record(world.text)
  if world.is_booked() and not unbooked.is_empty() {
    expect result == refusal_of(unbooked)
  } else {
    expect result.stdout == outcome.trip_lines()
  }
}

test "straight after booking, a week is recorded as it was booked" (seed: u64) with scenarios {
  text = each_world(seed).text
  booking = carpool("plan pool --week {monday} --as-bookings", text)
  recording = record(text + booking.stdout)
  expect recording.exit_code == booking.exit_code
  expect recording.stdout == booking.stdout.replace("\nbooked ", "\ntrip ")
}
