// What the organizer knows about the carpool.
import unicode
import ./calendar { Period, Run, Schedule }
import ./carried { Carried }

// A family's position in `Pool.families`.
pub type FamilyId = Size

// `seats` is the room for children, including the family's own. It's none if they have no car.
pub data Family {
  name: Text,
  seats: Size? = none,
  driving: Schedule = Schedule {},
  carried: Carried? = none,
}

pub data Child { name: Text, family: FamilyId }

pub fn names(children: [Child]) -> Text { children.map(child => child.name).join(", ") }

pub data Passenger { child: Child, needs: Schedule = Schedule {} }

// One car on one run.
pub data Trip { run: Run, driver: FamilyId, riders: List<Child> }

// A car that's promised for a run. The plan decides whether it goes, and with whom.
pub data Booking { run: Run, driver: FamilyId, riders: List<Child> }

// `bookings` has every booked line in order, including those that a later one overrides.
pub data Pool {
  families: List<Family> = [],
  passengers: List<Passenger> = [],
  closures: List<Period> = [],
  trips: List<Trip> = [],
  bookings: List<Booking> = [],
}

pub spec fn Pool.lists_each_child_once(self) -> Bool {
  @passengers.all_distinct(passenger => passenger.child)
}

pub spec fn Pool.has_each_childs_family(self) -> Bool {
  every passenger in @passengers { passenger.child.family < @families.size }
}

pub spec fn Pool.has_one_trip_per_driver_and_run(self) -> Bool {
  @trips.all_distinct(trip => (trip.run, trip.driver))
}

pub spec fn Pool.repeats_no_child_in_a_booking(self) -> Bool {
  every booking in @bookings {
    every child: Child { booking.riders.count(rider => rider == child) <= 1 }
  }
}

pub fn Pool.find_family(self, name: Str) -> FamilyId? {
  key = unicode.name_key(name)
  @families.find_where(family => unicode.name_key(family.name) == key)
}

pub fn Pool.trips_on(self, run: Run) -> List<Trip> { @trips.filter(trip => trip.run == run) }

// The child asked for this run and isn't away, school is open, and no recorded trip has them.
pub spec fn Pool.needs_ride(self, passenger: Passenger, run: Run) -> Bool {
  (any period in passenger.needs.usual { period.covers(run) })
    and (every absence in passenger.needs.exceptions { not absence.covers(run) })
    and (every closure in @closures { not closure.covers(run) })
    and (every trip in @trips { trip.run != run or not trip.riders.has(passenger.child) })
}

// Leaves out any child whose trip on this run is already recorded.
pub fn Pool.children_to_drive(self, run: Run) -> List<Child> {
  // Everyone who needs a ride is listed, and nobody else is.
  claim result == @passengers
    .filter(passenger => @needs_ride(passenger, run))
    .map(passenger => passenger.child)

  // So each of them is listed once.
  claim if @lists_each_child_once() {
    every passenger in @passengers {
      result.count(child => child == passenger.child)
        == if @needs_ride(passenger, run) { 1 } else { 0 }
    }
  }

  if @closures.any(closure => closure.covers(run)) { return [] }

  recorded = @trips_on(run)
  @passengers
    .filter(passenger => {
      passenger.needs.includes(run) and not recorded.any(trip => trip.riders.has(passenger.child))
    })
    .map(passenger => passenger.child)
}

pub fn Pool.is_free_to_drive(self, family: FamilyId, run: Run) -> Bool {
  // Nobody is free at a time that they didn't offer, or took back, or are already driving.
  spec driving = @families[family].driving
  claim result
    == ((any period in driving.usual { period.covers(run) })
      and (every period in driving.exceptions { not period.covers(run) })
      and (every trip in @trips { trip.run != run or trip.driver != family }))

  @families[family].driving.includes(run)
    and not @trips.any(trip => trip.run == run and trip.driver == family)
}
