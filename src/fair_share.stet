// Says what the standings have to be after some trips, however they're worked out. Only claims use
// this.
import big { Integer }
import ./calendar { Run }
import ./pool { FamilyId, Trip }

pub spec fn cars_on(run: Run, trips: [Trip]) -> [Trip] { trips.filter(trip => trip.run == run) }

pub spec fn runs_in(trips: [Trip]) -> [Run] { SpecSet.of(trips.map(trip => trip.run)).keys() }

// The families with a child in any of these cars.
pub spec fn users_of(cars: [Trip]) -> SpecSet<FamilyId> {
  claim every family: FamilyId {
    result.has(family) == any trip in cars {
      any child in trip.riders { child.family == family }
    }
  }

  SpecSet.of(cars.flat_map(trip => trip.riders.map(child => child.family)))
}

// Each car earns its driver one trip, which has `whole` parts.
pub spec fn earned_by(family: Int, cars: [Trip], whole: Int) -> Int {
  cars.sum(trip => if trip.driver == family { whole } else { 0 })
}

// A run's cars are divided equally among its users, and nobody else pays.
pub spec fn owed_by(family: FamilyId, cars: [Trip], whole: Int) -> Int {
  users = users_of(cars)
  if users.has(family) { whole * cars.size / users.size() } else { 0 }
}

pub spec fn gain_from(family: FamilyId, cars: [Trip], whole: Int) -> Int {
  earned_by(family, cars, whole) - owed_by(family, cars, whole)
}

pub spec fn are_standings_after(
  balances: [Integer],
  carried: [Integer],
  trips: [Trip],
  whole: Int,
) -> Bool {
  carried.size == balances.size and every family: FamilyId {
    if family < balances.size {
      balances[family].value()
        == carried[family].value()
          + runs_in(trips).sum(run => gain_from(family, cars_on(run, trips), whole))
    }
  }
}
