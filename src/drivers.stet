// Chooses which cars go on a run.
import ./pool { FamilyId }

// A car that's free for the run.
pub data Offer { driver: FamilyId, seats: Size }

pub spec fn seats_in(offers: [Offer]) -> Int { offers.sum(offer => offer.seats) }

pub spec fn cars_of(driver: Int, offers: [Offer]) -> Int {
  offers.count(offer => offer.driver == driver)
}

// Takes cars from the front of the queue until there's a seat for every child, or none is left.
// A large car can make a smaller one before it needless, and that one then stays home.
pub fn choose(queue: [Offer], child_count: Size) -> List<Offer> {
  claim every offer in result { queue.has(offer) }
  claim every driver: FamilyId { cars_of(driver, result) <= cars_of(driver, queue) }

  // Seats only run short if every car goes.
  claim min(child_count, seats_in(queue)) <= seats_in(result) <= seats_in(queue)

  // No car goes that could stay home.
  claim every offer in result { seats_in(result) - offer.seats < child_count }

  var chosen = List<Offer>(), spare_seats: Int = -child_count
  for done, offer in queue {
    invariant spare_seats == seats_in(chosen) - child_count
    invariant seats_in(chosen) == seats_in(queue[..done])
    invariant every driver: FamilyId { cars_of(driver, chosen) <= cars_of(driver, queue[..done]) }

    if spare_seats >= 0 { break }
    if offer.seats == 0 { continue }
    chosen.push(offer)
    spare_seats += offer.seats
  }

  // This starts from the back, so that those furthest behind keep their turn if they can.
  for index in reverse 0..chosen.size {
    invariant index <= chosen.size and spare_seats == seats_in(chosen) - child_count

    // Spare seats only get fewer, so a car that was needed when it was looked at stays needed.
    invariant every later in index..chosen.size { chosen[later].seats > spare_seats }

    if chosen[index].seats <= spare_seats { spare_seats -= chosen.remove(index).seats }
  }

  chosen
}
