// Chooses which cars go on a run.
import big { Integer }
import ./pool { FamilyId }

// A family's car, as it's offered for one run: either it's free then, or it has been booked.
pub data Offer { driver: FamilyId, seats: Size }

pub spec fn seats_in(offers: [Offer]) -> Int { offers.sum(offer => offer.seats) }

pub spec fn cars_of(driver: Int, offers: [Offer]) -> Int {
  offers.count(offer => offer.driver == driver)
}

pub spec fn balance_of(family: Int, balances: [Integer]) -> Int {
  if balances.get(family) is some(balance) { balance.value() } else { 0 }
}

// Counts the seats in the cars of families whose balance is below `level`.
spec fn seats_below(level: Int, offers: [Offer], balances: [Integer]) -> Int {
  offers.sum(offer => if balance_of(offer.driver, balances) < level { offer.seats } else { 0 })
}

// It's a car's turn only if the children wouldn't fit without it, even if every family that's
// further behind drove as well as the others who are going.
pub spec fn is_turn_of(
  car: Offer,
  going: [Offer],
  free: [Offer],
  balances: [Integer],
  child_count: Int,
) -> Bool {
  level = balance_of(car.driver, balances)
  seats_staying_home = seats_below(level, free, balances) - seats_below(level, going, balances)
  seats_in(going) - car.seats + seats_staying_home < child_count
}

// Nobody has to drive while a family that's further behind leaves a car as large at home.
pub spec fn replaces_only_smaller(
  car: Offer,
  going: [Offer],
  free: [Offer],
  balances: [Integer],
) -> Bool {
  every other in free {
    if balance_of(other.driver, balances) < balance_of(car.driver, balances) {
      going.has(other) or other.seats < car.seats
    }
  }
}

// Takes the cars of those furthest behind until there's a seat for every child, or none is left.
// A large car can make a smaller one before it needless, and that one then stays home. Families
// that are level are taken in the order given.
pub fn choose(offers: [Offer], balances: [Integer], child_count: Size) -> List<Offer> {
  require every offer in offers { offer.driver < balances.size }
  claim every offer in result { offers.has(offer) }
  claim every driver: FamilyId { cars_of(driver, result) <= cars_of(driver, offers) }

  // Seats only run short if every car goes.
  claim min(child_count, seats_in(offers)) <= seats_in(result) <= seats_in(offers)

  // No car goes that could stay home.
  claim every offer in result { seats_in(result) - offer.seats < child_count }

  // Those furthest behind drive first.
  claim every offer in result { is_turn_of(offer, result, offers, balances, child_count) }
  claim every offer in result { replaces_only_smaller(offer, result, offers, balances) }

  var queue = copy offers
  queue.sort_with((a, b) => balances[a.driver].compare(balances[b.driver]) < 0)
  prove is_in_order(queue, balances)
  prove every offer in queue { offers.has(offer) }

  var chosen = List<Offer>(), spare_seats: Int = -child_count
  for done, offer in queue {
    invariant spare_seats == seats_in(chosen) - child_count
    invariant seats_in(chosen) == seats_in(queue[..done])
    invariant every driver: FamilyId { cars_of(driver, chosen) <= cars_of(driver, queue[..done]) }
    invariant chosen == queue[..done].filter(each => each.seats > 0)
    invariant every car in chosen { offers.has(car) }

    // The queue is in order, so no family that's further behind is still to come.
    invariant every car in chosen { comes_after(car, chosen, offers, balances) }
    invariant every car in queue { skips_nobody(car, chosen, queue[..done], balances) }
    invariant every car in chosen { skips_nobody(car, queue[..done], queue, balances) }

    if spare_seats >= 0 { break }
    if offer.seats == 0 { continue }
    prove seats_below(balance_of(offer.driver, balances), queue[done..], balances) == 0
    chosen.push(offer)
    spare_seats += offer.seats
  }

  // This starts from the back, so that those furthest behind keep their turn if they can.
  for index in reverse 0..chosen.size {
    invariant index <= chosen.size and spare_seats == seats_in(chosen) - child_count

    // Spare seats only get fewer, so a car that was needed when it was looked at stays needed.
    invariant every later in index..chosen.size { chosen[later].seats > spare_seats }

    invariant every car in chosen { offers.has(car) }
    invariant every car in chosen { car.seats > 0 }
    invariant is_in_order(chosen, balances)

    // When a car is looked at, every family that's further behind is still going.
    invariant every earlier in 0..index { skips_nobody(chosen[earlier], chosen, offers, balances) }
    invariant every earlier in 0..index { comes_after(chosen[earlier], chosen, offers, balances) }

    // So if it's kept, it was needed even with all of them, and is larger than any that then
    // leaves.
    invariant every later in index..chosen.size {
      is_turn_of(chosen[later], chosen, offers, balances, child_count)
    }

    invariant every later in index..chosen.size {
      replaces_only_smaller(chosen[later], chosen, offers, balances)
    }

    if chosen[index].seats <= spare_seats { spare_seats -= chosen.remove(index).seats }
  }

  chosen
}

spec fn is_in_order(queue: [Offer], balances: [Integer]) -> Bool {
  queue.sorted((a, b) => balance_of(a.driver, balances) < balance_of(b.driver, balances))
}

// No seat stays home in a family that's further behind than this car's.
spec fn skips_nobody(car: Offer, going: [Offer], free: [Offer], balances: [Integer]) -> Bool {
  level = balance_of(car.driver, balances)
  seats_below(level, going, balances) == seats_below(level, free, balances)
}

// `going` has every car with a seat whose family is further behind than this car's.
spec fn comes_after(car: Offer, going: [Offer], free: [Offer], balances: [Integer]) -> Bool {
  every other in free {
    if other.seats > 0 and balance_of(other.driver, balances) < balance_of(car.driver, balances) {
      going.has(other)
    }
  }
}
