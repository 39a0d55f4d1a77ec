// Works out what becomes of a run's bookings, in two steps. No other run has a say in either.
// - A booking is heeded unless its driver has a later booking or a recorded trip on the run. It
//   loses any child whom a later booking takes.
// - A heeded booking is kept if its driver isn't busy, and it has a child who needs the ride and
//   fits in the car. Otherwise it's cancelled.
import ./calendar { Run }
import ./drivers { Offer }
import ./pool { Booking, Child, FamilyId, Pool, Trip }
import ./seating { Car, seats_given, times_in }

// The line at `pool.bookings[index]` is for this run, and its driver has neither a later booking
// nor a recorded trip on it.
spec fn is_heeded(pool: Pool, run: Run, index: Int) -> Bool {
  line = pool.bookings.get(index) else return false
  line.run == run
    and not has_booking(pool.bookings[index + 1..], run, line.driver)
    and not has_trip(pool.trips, run, line.driver)
}

spec fn has_trip(trips: [Trip], run: Run, driver: FamilyId) -> Bool {
  any trip in trips { trip.run == run and trip.driver == driver }
}

spec fn has_booking(lines: [Booking], run: Run, driver: FamilyId) -> Bool {
  any line in lines { line.run == run and line.driver == driver }
}

spec fn has_rider(lines: [Booking], run: Run, child: Child) -> Bool {
  any line in lines { line.run == run and line.riders.has(child) }
}

// The line's children whom no later booking takes.
spec fn not_rebooked(pool: Pool, run: Run, index: Int) -> [Child] {
  line = pool.bookings.get(index) else return []
  line.riders.filter(child => not has_rider(pool.bookings[index + 1..], run, child))
}

// The first of these children who need the ride and fit in the driver's car, or none if it's busy.
spec fn kept_of(pool: Pool, run: Run, driver: FamilyId, children: [Child]) -> [Child] {
  family = pool.families.get(driver) else return []
  if (any busy in family.driving.exceptions { busy.covers(run) }) { return [] }
  needing = children.filter(child => pool.children_to_drive(run).has(child))
  needing[..min(needing.size, family.seats else 0)]
}

// The children who keep a seat by this line. The booking is kept if there are any.
spec fn kept_by(pool: Pool, run: Run, index: Int) -> [Child] {
  line = pool.bookings.get(index) else return []
  if not is_heeded(pool, run, index) { return [] }
  kept_of(pool, run, line.driver, not_rebooked(pool, run, index))
}

// A kept booking gives the child a seat in this driver's car.
pub spec fn is_booked_with(pool: Pool, run: Run, driver: FamilyId, child: Child) -> Bool {
  any index, line in pool.bookings {
    line.driver == driver and kept_by(pool, run, index).has(child)
  }
}

// Each kept booking has a car with its driver and remaining children, and no other car
// counts as booked.
pub spec fn are_honored(pool: Pool, run: Run, going: [Car]) -> Bool {
  (every index, line in pool.bookings {
    kept_by(pool, run, index).is_empty() or any car in going {
      car.offer.driver == line.driver and car.booked == kept_by(pool, run, index)
    }
  })
    and every car in going {
      car.booked.is_prefix_of(car.riders)
        and (car.booked.is_empty() or any index, line in pool.bookings {
          car.offer.driver == line.driver and car.booked == kept_by(pool, run, index)
        })
    }
}

// The car has its family's seats, and they're neither busy nor in a recorded trip.
pub spec fn can_go(pool: Pool, run: Run, offer: Offer) -> Bool {
  offer.driver < pool.families.size
    and pool.families[offer.driver].seats == offer.seats
    and (every busy in pool.families[offer.driver].driving.exceptions { not busy.covers(run) })
    and not has_trip(pool.trips, run, offer.driver)
}

spec fn times_listed(child: Child, lines: [Booking]) -> Int {
  lines.sum(line => times_in(child, line.riders))
}

// Lists a run's heeded bookings as its later lines leave them, in the order of their lines.
pub fn heeded_on(pool: Pool, run: Run) -> List<Booking> {
  claim every index, line in pool.bookings {
    if is_heeded(pool, run, index) and not not_rebooked(pool, run, index).is_empty() {
      any booking in result {
        booking.driver == line.driver and booking.riders == not_rebooked(pool, run, index)
      }
    }
  }

  claim every booking in result {
    any index, line in pool.bookings {
      is_heeded(pool, run, index)
        and booking.driver == line.driver
        and booking.riders == not_rebooked(pool, run, index)
    }
  }

  claim every driver: FamilyId { result.count(booking => booking.driver == driver) <= 1 }
  claim if pool.repeats_no_child_in_a_booking() {
    every child: Child { times_listed(child, result) <= 1 }
  }

  var drivers = Set.of(pool.trips_on(run).map(trip => trip.driver))
  var taken = Set<Child>(), found = List<Booking>()
  for at, line in reverse pool.bookings {
    invariant every driver: FamilyId {
      drivers.has(driver)
        == (has_trip(pool.trips, run, driver) or has_booking(pool.bookings[at..], run, driver))
    }

    invariant every child: Child {
      taken.has(child) == has_rider(pool.bookings[at..], run, child)
    }

    invariant every booking in found {
      any index in at..pool.bookings.size {
        is_heeded(pool, run, index)
          and booking.driver == pool.bookings[index].driver
          and booking.riders == not_rebooked(pool, run, index)
      }
    }

    invariant every driver: FamilyId {
      found.count(booking => booking.driver == driver) <= if drivers.has(driver) { 1 } else { 0 }
    }

    invariant if pool.repeats_no_child_in_a_booking() {
      every child: Child {
        times_listed(child, found) <= if taken.has(child) { 1 } else { 0 }
      }
    }

    if line.run != run { continue }
    riders = line.riders.filter(child => not taken.has(child))
    prove riders == not_rebooked(pool, run, at)
    prove if pool.repeats_no_child_in_a_booking() {
      every child: Child { times_in(child, line.riders) <= 1 }
    }

    prove every child: Child {
      times_in(child, riders) == if taken.has(child) { 0 } else { times_in(child, line.riders) }
    }

    if drivers.add(line.driver) and not riders.is_empty() {
      found.push(Booking { run, driver: line.driver, riders })
    }

    // A line takes its children out of earlier bookings, whatever becomes of it.
    taken.extend(line.riders)
  }

  found.reversed()
}

// Lists the cars of the kept bookings, with just their booked riders.
pub fn cars(pool: Pool, run: Run) -> List<Car> {
  claim are_honored(pool, run, result)
  claim every car in result {
    car.riders == car.booked
      and 0 < car.riders.size <= car.offer.seats
      and can_go(pool, run, car.offer)
  }

  claim every driver: FamilyId { result.count(car => car.offer.driver == driver) <= 1 }
  claim every car in result {
    every child in car.riders { pool.children_to_drive(run).has(child) }
  }

  claim if pool.repeats_no_child_in_a_booking() {
    every child: Child { seats_given(child, result) <= 1 }
  }

  riding = Set.of(pool.children_to_drive(run))
  heeded = heeded_on(pool, run)
  var found = List<Car>()
  for done, booking in heeded {
    invariant every each in heeded[..done] {
      kept_of(pool, run, each.driver, each.riders).is_empty() or any car in found {
        car.offer.driver == each.driver
          and car.booked == kept_of(pool, run, each.driver, each.riders)
      }
    }

    invariant every car in found {
      any each in heeded {
        car.offer.driver == each.driver
          and car.booked == kept_of(pool, run, each.driver, each.riders)
      }
    }

    invariant every driver: FamilyId {
      found.count(car => car.offer.driver == driver)
        <= heeded[..done].count(each => each.driver == driver)
    }

    invariant every child: Child {
      seats_given(child, found) <= times_listed(child, heeded[..done])
    }

    family = pool.families[booking.driver]
    seats = family.seats else panic("a booked line has a seats line above it")
    if family.driving.exceptions.any(busy => busy.covers(run)) { continue }
    var riders = booking.riders.filter(child => riding.has(child))
    riders.truncate(seats)
    prove riders == kept_of(pool, run, booking.driver, booking.riders)
    if riders.is_empty() { continue }
    found.push(Car { offer: Offer { driver: booking.driver, seats }, riders, booked: riders })
  }

  found
}
