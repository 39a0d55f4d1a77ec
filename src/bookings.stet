// Works out which bookings stand, and who is still in them. No other run has a say in that.
import ./calendar { Run }
import ./drivers { Offer }
import ./pool { Child, Pool, Trip }
import ./seating { Car }

// Lists a run's bookings as its later lines leave them, in the order of their lines. It leaves out
// any whose driver has a recorded trip on the run.
pub fn promised(pool: Pool, run: Run) -> List<Trip> {
  var drivers = Set.of(pool.trips_on(run).map(trip => trip.driver))
  var taken = Set<Child>(), found = List<Trip>()
  for line in reverse pool.bookings {
    if line.run != run { continue }
    riders = line.riders.filter(child => not taken.has(child))
    if drivers.add(line.driver) and not riders.is_empty() {
      found.push(Trip { run, driver: line.driver, riders })
    }

    // A line takes its children out of earlier bookings, whatever becomes of it.
    taken.extend(line.riders)
  }

  found.reversed()
}

// Lists the cars of the bookings that stand, with just their booked riders.
pub fn cars(pool: Pool, run: Run) -> List<Car> {
  riding = Set.of(pool.children_to_drive(run))
  var found = List<Car>()
  for booking in promised(pool, run) {
    family = pool.families[booking.driver]
    seats = family.seats else panic("a booked line has a seats line above it")
    var riders = booking.riders.filter(child => riding.has(child))
    riders.truncate(seats)
    if riders.is_empty() or family.driving.exceptions.any(busy => busy.covers(run)) { continue }
    found.push(Car { offer: Offer { driver: booking.driver, seats }, riders, booked: riders })
  }

  found
}
