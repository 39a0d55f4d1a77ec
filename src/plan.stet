// Proposes drivers for a list of runs.
import big { Integer }
import ./calendar { Run }
import ./drivers { Offer, cars_of }
import ./ledger { Ledger }
import ./pool { Child, FamilyId, Pool, Trip }
import ./seating { Seating, seats_given, times_in }

// `balances` are the ones that the drivers were chosen by.
pub data Proposal { run: Run, seating: Seating, balances: List<Integer> }

pub fn Proposal.trips(self) -> List<Trip> {
  @seating.cars.map(car => Trip { run: @run, driver: car.offer.driver, riders: car.riders })
}

// Each run is entered in the ledger before the next is planned, so the turn moves on.
pub fn propose(pool: Pool, edit ledger: Ledger, runs: [Run]) -> List<Proposal> {
  var proposals = List<Proposal>()
  for run in runs {
    proposal = Proposal { run, seating: fill_cars(pool, ledger, run), balances: ledger.balances }
    ledger.record(proposal.trips())
    proposals.push(proposal)
  }

  proposals
}

fn fill_cars(pool: Pool, ledger: Ledger, run: Run) -> Seating {
  // If seats run short, they go to the families furthest ahead.
  var children = pool.children_to_drive(run)
  children.sort_with((a, b) => ledger.is_behind(b.family, a.family))

  // Of two families that are level, one whose child is going anyway drives first.
  var queue = offers(pool, run)
  queue.sort_by(offer => not children.any(child => child.family == offer.driver))
  queue.sort_with((a, b) => ledger.is_behind(a.driver, b.driver))

  seating.arrange(drivers.choose(queue, children.size), children)
}

pub fn offers(pool: Pool, run: Run) -> List<Offer> {
  var found = List<Offer>()
  for driver, family in pool.families {
    if family.seats is some(seats) and pool.is_free_to_drive(driver, run) {
      found.push(Offer { driver, seats })
    }
  }

  found
}
