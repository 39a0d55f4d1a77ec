// A slow model of the rules. It calls none of the program's code, so that one slip can't change
// both.
import ../pool { Trip }
import ./slots { all_slots, date_and_leg }

// The model counts in parts that fit any share among five families, and carried sevenths and
// eighths.
pub const parts_per_trip = 840

// A family's or a child's slots are those that are still to be planned.
pub data ModelFamily { seats: Int, free_slots: List<Int>, carried: Int = 0, parts: Int = 0 }
pub data ModelChild { name: Text, family: Int, slots: List<Int> }
pub data ModelTrip { slot: Int, driver: Int, users: List<Int> }
pub data ModelBooking { slot: Int, driver: Int, riders: List<Text> }

// `text` says the same as the other fields, as the organizer would write it. `dated` has the head
// of each line, such as "busy F2", with each slot that the line's dates cover. `covered` counts its
// weekdays too.
pub data World {
  families: List<ModelFamily> = [],
  children: List<ModelChild> = [],
  trips: List<ModelTrip> = [],
  bookings: List<ModelBooking> = [],
  dated: Set<(Text, Int)> = Set(),
  covered: Set<(Text, Int)> = Set(),
  text: Text = "",
}

// Works the standings out afresh from every trip so far, one run at a time.
pub fn World.drive(edit self, slot: Int, driver: Int, riders: [Text]) {
  users = @children.filter(child => riders.has(child.name)).map(child => child.family)
  @trips.push(ModelTrip { slot, driver, users })

  for id, edit family in @families {
    family.parts = family.carried + parts_per_trip * @trips.count(trip => trip.driver == id)
  }

  for each_slot in Set.of(@trips.map(trip => trip.slot)) {
    cars = @trips.filter(trip => trip.slot == each_slot)
    payers = Set.of(cars.flat_map(trip => trip.users))
    for payer in payers {
      @families[payer].parts -= parts_per_trip * cars.size / payers.size
    }
  }
}

pub fn World.book(edit self, slot: Int, driver: Int, riders: [Text]) {
  when = date_and_leg(slot)
  @text.add("booked {when} F{driver}: {riders.join(", ")}\n")
  for edit other in @bookings {
    if other.slot != slot { continue }
    other.riders.retain(name => other.driver != driver and not riders.has(name))
  }

  @bookings.retain(other => not other.riders.is_empty())
  @bookings.push(ModelBooking { slot, driver, riders: copy riders })
}

pub fn World.is_booked(self) -> Bool { @bookings.any(booking => all_slots.has(booking.slot)) }

// Call this and the next before the slot's planned cars are driven.
pub fn World.heeded_bookings(self, slot: Int) -> List<ModelBooking> {
  @bookings.filter(booking => {
    booking.slot == slot
      and not @trips.any(trip => trip.slot == slot and trip.driver == booking.driver)
  })
}

pub fn World.kept_bookings(self, slot: Int) -> List<ModelBooking> {
  var kept = @heeded_bookings(slot)
  for edit booking in kept {
    booking.riders.retain(
      name => @children.any(child => child.name == name and child.slots.has(slot))
    )
    while booking.riders.size > @families[booking.driver].seats { _ = booking.riders.pop() }
  }

  kept.filter(booking => {
    not booking.riders.is_empty() and not @covered.has(("busy F{booking.driver}", slot))
  })
}

// Lists the riders in a planned car whom its driver's booking doesn't have.
pub fn World.unbooked_riders(self, slot: Int, trip: Trip) -> List<Text> {
  booked = @heeded_bookings(slot)
    .filter(booking => booking.driver == trip.driver)
    .flat_map(booking => booking.riders)
  trip.riders.map(child => child.name).filter(name => not booked.has(name))
}

// Tries every set of free cars, in an order that calls on a family only once every set of those
// further behind has been tried. Returns the booked cars, and the first set that then seats as many
// children as any can.
pub fn World.fairest_drivers(self, slot: Int) -> List<Int> {
  going = @children.filter(child => child.slots.has(slot))
  booked = @kept_bookings(slot).map(booking => booking.driver)
  queue = [0, 1, 2, 3, 4]
    .filter(id => @families[id].free_slots.has(slot) and not booked.has(id))
    .sorted_by(id => (@families[id].parts, going.all(child => child.family != id)))
  wanted = min(going.size, (booked + queue).sum(id => @families[id].seats))

  for subset in 0..(1 << queue.size) {
    var drivers = copy booked
    for position, id in queue {
      if ((subset >> position) & 1) == 1 { drivers.push(id) }
    }

    if drivers.sum(id => @families[id].seats) >= wanted { return drivers }
  }

  panic("all the cars together seat too few")
}

// Lists those who need a ride by their right to a seat: the children who are booked or then fit in
// their own family's car, the drivers' other children, and then the rest. The furthest ahead come
// first in each group.
pub fn World.first_to_be_seated(self, slot: Int, drivers: [Int]) -> List<Text> {
  going = @children.filter(child => child.slots.has(slot))
  booked = @kept_bookings(slot)
  booked_names = booked.flat_map(booking => booking.riders)
  going
    .sorted_by(child => {
      family = @families[child.family]
      seats_booked = booked.filter(car => car.driver == child.family).sum(car => car.riders.size)
      siblings_before = going.count(other => {
        other.family == child.family
          and other.name < child.name
          and not booked_names.has(other.name)
      })

      group = if booked_names.has(child.name) {
        0
      } else if not drivers.has(child.family) {
        2
      } else if seats_booked + siblings_before < family.seats {
        0
      } else {
        1
      }

      (group, -family.parts)
    })
    .map(child => child.name)
}
