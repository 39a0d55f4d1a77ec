// Proposes drivers for a list of runs.
import big { Integer }
import ./bookings { are_honored, can_go }
import ./calendar { Run }
import ./drivers { Offer, balance_of, cars_of, is_turn_of, replaces_only_smaller, seats_in }
import ./fair_share { are_standings_after }
import ./ledger { Ledger, balances_follow_from_trips }
import ./pool { Child, FamilyId, Pool, Trip }
import ./seating {
  Car, Seating, has_own_seat, only_gain_riders, room_in, seats_given, takes_own_first, times_in,
}

// `balances` are the ones that the drivers were chosen by.
pub data Proposal { run: Run, seating: Seating, balances: List<Integer> }

pub fn Proposal.trips(self) -> List<Trip> {
  claim result == trips_in(self)

  @seating.cars.map(car => Trip { run: @run, driver: car.offer.driver, riders: car.riders })
}

// Each car is one trip, with that car's driver and riders.
spec fn trips_in(proposal: Proposal) -> [Trip] {
  proposal.seating.cars.map(car => Trip {
    run: proposal.run,
    driver: car.offer.driver,
    riders: car.riders,
  })
}

spec fn trips_after(pool: Pool, proposals: [Proposal]) -> [Trip] {
  pool.trips + proposals.flat_map(proposal => trips_in(proposal))
}

// Any booked line counts, even one that's cancelled or ignored.
pub fn is_week_booked(pool: Pool, week: [Proposal]) -> Bool {
  pool.bookings.any(line => week.any(proposal => proposal.run == line.run))
}

// Each car's family is free, or has booked it and isn't busy. It goes once, and holds no more than
// its seats.
spec fn uses_free_cars(pool: Pool, run: Run, cars: [Car]) -> Bool {
  (every car in cars {
    car.riders.size <= car.offer.seats
      and if car.is_booked() {
        can_go(pool, run, car.offer)
      } else {
        is_offered(pool, run, car.offer)
      }
  }) and every driver: FamilyId { cars_of(driver, cars.map(car => car.offer)) <= 1 }
}

spec fn is_offered(pool: Pool, run: Run, offer: Offer) -> Bool {
  offer.driver < pool.families.size
    and pool.families[offer.driver].seats == offer.seats
    and pool.is_free_to_drive(offer.driver, run)
}

// Each child who needs a ride has one seat or is stranded, and no other child is either.
spec fn accounts_for(children: [Child], seating: Seating) -> Bool {
  every child: Child {
    seats_given(child, seating.cars) + times_in(child, seating.stranded)
      == times_in(child, children)
  }
}

// A child who is away, off school or already driven has no seat, and so can't be charged for one.
spec fn places_each_child_once(pool: Pool, run: Run, seating: Seating) -> Bool {
  every passenger in pool.passengers {
    seats_given(passenger.child, seating.cars) + times_in(passenger.child, seating.stranded)
      == if pool.needs_ride(passenger, run) { 1 } else { 0 }
  }
}

// How many children would be left if just the booked cars went, and went full.
spec fn seats_to_add(pool: Pool, run: Run) -> Int {
  booked = bookings.cars(pool, run)
  max(0, children_to_seat(pool.children_to_drive(run), booked).size - room_in(booked))
}

// How many would be left if every free car went full too.
spec fn seats_short(pool: Pool, run: Run) -> Int {
  free = unbooked_offers(pool, run, bookings.cars(pool, run))
  max(0, seats_to_add(pool, run) - seats_in(free))
}

spec fn added_among(cars: [Car]) -> [Offer] {
  cars.filter(car => not car.is_booked()).map(car => car.offer)
}

// No added car could stay home. `takes_turns` alone doesn't say so: it subtracts the added cars
// from the free ones, and only the other claims make sure that they're among them. This one also
// holds whatever the standings are, and whichever cars count as free.
spec fn needs_every_car(child_count: Int, added: [Offer]) -> Bool {
  every offer in added { seats_in(added) - offer.seats < child_count }
}

spec fn takes_turns(pool: Pool, run: Run, cars: [Car], balances: [Integer]) -> Bool {
  added = added_among(cars)
  free = unbooked_offers(pool, run, bookings.cars(pool, run))
  every offer in added {
    is_turn_of(offer, added, free, balances, seats_to_add(pool, run))
      and replaces_only_smaller(offer, added, free, balances)
  }
}

// Unless it's booked or in their own family's car, no child has a seat while one with a better
// right is left.
spec fn strands_fairly(seating: Seating, balances: [Integer]) -> Bool {
  going = seating.cars.map(car => car.offer)
  takes_own_first(seating.cars, seating.stranded) and every left in seating.stranded {
    every car in seating.cars {
      every rider in car.riders {
        has_own_seat(rider, car) or not has_better_right(left, rider, going, balances)
      }
    }
  }
}

spec fn has_better_right(child: Child, other: Child, going: [Offer], balances: [Integer]) -> Bool {
  is_drivers_child = going.any(offer => offer.driver == child.family)
  if is_drivers_child != going.any(offer => offer.driver == other.family) {
    return is_drivers_child
  }

  balance_of(child.family, balances) > balance_of(other.family, balances)
}

// Each run is entered in the ledger before the next is planned, so the turn moves on.
pub fn propose(pool: Pool, edit ledger: Ledger, runs: [Run]) -> List<Proposal> {
  proved require pool.lists_each_child_once(), pool.repeats_no_child_in_a_booking()
  proved require pool.has_each_childs_family(), ledger.balances.size == pool.families.size
  proved require ledger.holds(pool.trips)
  claim if succeeds { result.map(proposal => proposal.run) == runs }
  claim if succeeds {
    every proposal in result { uses_free_cars(pool, proposal.run, proposal.seating.cars) }
  }

  claim if succeeds {
    every proposal in result {
      accounts_for(pool.children_to_drive(proposal.run), proposal.seating)
    }
  }

  claim if succeeds {
    every proposal in result { places_each_child_once(pool, proposal.run, proposal.seating) }
  }

  claim if succeeds {
    every proposal in result {
      proposal.seating.stranded.size == seats_short(pool, proposal.run)
    }
  }

  claim if succeeds {
    every proposal in result {
      needs_every_car(seats_to_add(pool, proposal.run), added_among(proposal.seating.cars))
    }
  }

  // A kept booking has its driver and remaining children, whatever the other runs have.
  claim if succeeds {
    every proposal in result { are_honored(pool, proposal.run, proposal.seating.cars) }
  }

  // Of the cars that aren't booked, those furthest behind go first.
  claim if succeeds {
    every proposal in result {
      takes_turns(pool, proposal.run, proposal.seating.cars, proposal.balances)
    }
  }

  // If seats run short, they go to the drivers' children, and then to the families furthest ahead.
  claim if succeeds {
    every proposal in result { strands_fairly(proposal.seating, proposal.balances) }
  }

  // The ledger keeps the file's trips, and gains just the ones that are proposed.
  claim if succeeds { ledger.holds(trips_after(pool, result)) }

  // Planning doesn't change what was carried in.
  claim ledger.carried == (old ledger).carried and ledger.whole == (old ledger).whole

  // Each run is planned by what was carried in, the file's trips and the runs before it.
  claim if succeeds {
    every index, proposal in result {
      proposal.balances.size == ledger.balances.size
        and are_standings_after(
          proposal.balances,
          ledger.carried,
          trips_after(pool, result[..index]),
          ledger.whole.value(),
        )
    }
  }

  // The standings at the end are the ones that the file will have once the plan is added to it.
  claim if succeeds {
    are_standings_after(
      ledger.balances,
      ledger.carried,
      trips_after(pool, result),
      ledger.whole.value(),
    )
  }

  var proposals = List<Proposal>()
  for run in runs {
    proof balances_follow_from_trips(ledger, trips_after(pool, proposals))
    proposal = Proposal { run, seating: fill_cars(pool, ledger, run), balances: ledger.balances }
    ledger.record(proposal.trips())
    proposals.push(proposal)
  }

  proposals
}

fn fill_cars(pool: Pool, ledger: Ledger, run: Run) -> Seating {
  proved require pool.lists_each_child_once(), pool.repeats_no_child_in_a_booking()
  proved require pool.has_each_childs_family(), ledger.balances.size == pool.families.size
  claim are_honored(pool, run, result.cars)
  claim uses_free_cars(pool, run, result.cars)
  claim accounts_for(pool.children_to_drive(run), result)
  claim places_each_child_once(pool, run, result)
  claim result.stranded.size == seats_short(pool, run)
  claim needs_every_car(seats_to_add(pool, run), added_among(result.cars))
  claim takes_turns(pool, run, result.cars, ledger.balances)
  claim strands_fairly(result, ledger.balances)

  riding = pool.children_to_drive(run)
  booked = bookings.cars(pool, run)
  var children = children_to_seat(riding, booked)

  prove every child in children { child.family < ledger.balances.size }

  // Each child who needs a ride is either booked or still to be seated.
  prove every child: Child { times_in(child, riding) <= 1 }
  prove every child: Child {
    if seats_given(child, booked) > 0 { riding.has(child) }
  }

  prove every child: Child {
    seats_given(child, booked) + times_in(child, children) == times_in(child, riding)
  }

  // Of two families that are level, one whose child is going anyway drives first.
  var queue = unbooked_offers(pool, run, booked)
  queue.sort_by(offer => not riding.any(child => child.family == offer.driver))
  added = drivers.choose(queue, ledger.balances, seating.overflow(booked, children.size))

  // The next line moves `booked`, so the proof keeps it under another name. That makes no copy.
  spec booked_cars = booked
  going = booked + added.map(offer => Car { offer })

  // The rules about drivers hold already, and seating changes none of them.
  prove every offer in added { is_offered(pool, run, offer) }
  prove uses_free_cars(pool, run, going)
  prove every child: Child { seats_given(child, going) == seats_given(child, booked_cars) }
  prove room_in(going) == room_in(booked_cars) + seats_in(added)
  prove added_among(going) == added
  prove takes_turns(pool, run, going, ledger.balances)

  going_offers = going.map(car => car.offer)
  sort_by_right_to_seat(edit children, going_offers, ledger)
  prove every a: Child {
    every b: Child {
      if appears_before(children, a, b) {
        not has_better_right(b, a, going_offers, ledger.balances)
      }
    }
  }

  arranged = seating.arrange(going, children)
  proof keeps_added(going, arranged.cars)
  prove arranged.cars.map(car => car.offer) == going_offers
  arranged
}

// Seating more children doesn't change which cars count as added.
proof fn keeps_added(before: [Car], after: [Car]) {
  require only_gain_riders(before, after)
  claim added_among(after) == added_among(before)

  if before.size > 0 {
    keeps_added(before[..before.size - 1], after[..after.size - 1])
  }
}

fn children_to_seat(children: [Child], booked: [Car]) -> List<Child> {
  claim every child: Child {
    times_in(child, result)
      == if seats_given(child, booked) > 0 { 0 } else { times_in(child, children) }
  }

  children.filter(child => not booked.any(car => car.riders.has(child)))
}

fn unbooked_offers(pool: Pool, run: Run, booked: [Car]) -> List<Offer> {
  claim every offer: Offer {
    result.has(offer)
      == (is_offered(pool, run, offer) and every car in booked { car.offer.driver != offer.driver })
  }

  claim every driver: FamilyId {
    cars_of(driver, result) <= if cars_of(driver, booked.map(car => car.offer)) > 0 { 0 } else { 1 }
  }

  offers(pool, run).filter(offer => not booked.any(car => car.offer.driver == offer.driver))
}

// The drivers' children come first, and then those of the families furthest ahead.
fn sort_by_right_to_seat(edit children: [Child], going: [Offer], ledger: Ledger) {
  proved require every child in children { child.family < ledger.balances.size }
  claim is_permutation(children, old children)
  claim children.sorted((a, b) => has_better_right(a, b, going, ledger.balances))

  children.sort_with((a, b) => {
    a_drives = going.any(offer => offer.driver == a.family)
    b_drives = going.any(offer => offer.driver == b.family)
    if a_drives == b_drives { ledger.is_behind(b.family, a.family) } else { a_drives }
  })
}

pub fn offers(pool: Pool, run: Run) -> List<Offer> {
  claim every offer in result { is_offered(pool, run, offer) }
  claim every driver: FamilyId { cars_of(driver, result) <= 1 }
  claim every driver, family in pool.families {
    if family.seats is some(seats) and pool.is_free_to_drive(driver, run) {
      result.has(Offer { driver, seats })
    }
  }

  var found = List<Offer>()
  for driver, family in pool.families {
    invariant every id: FamilyId {
      cars_of(id, found) <= if id < driver { 1 } else { 0 }
    }

    if family.seats is some(seats) and pool.is_free_to_drive(driver, run) {
      found.push(Offer { driver, seats })
    }
  }

  found
}
