// Keeps each family's credit or debt. Python divides the trips, and nothing can be proved about
// Python, so each of its answers is checked here before it changes a balance.
import big { Integer }
import ./pool { Family, FamilyId, Trip }
import ./shares { Share, Shares }

pub data Charge { family: FamilyId, parts: Integer }

pub data Entry { trip: Trip, charges: List<Charge> }

// Every amount is a whole number of parts, and `whole` parts make one trip. They're big integers
// because `whole` outgrows an Int at 43 families.
pub type Ledger {
  pub readonly whole: Integer,
  pub readonly balances: List<Integer>,
  pub readonly entries: List<Entry>,
}
  claim @whole.value() > 0

  // The credits and debts add up to exactly zero.
  claim sum_of(@balances) == 0

  // Nobody is charged for a trip that their children missed.
  claim every entry in @entries {
    every charge in entry.charges {
      any child in entry.trip.riders { child.family == charge.family }
    }
  }

  // Each trip is paid for exactly, and every family in the car pays the same.
  claim every entry in @entries { is_split_equally(entry, @whole.value()) }

  // Nothing else moves a balance: it's the trips that the family drove, less its charges.
  claim every family, balance in @balances {
    balance.value() == @entries.sum(entry => change_for(family, entry, @whole.value()))
  }

spec fn sum_of(balances: [Integer]) -> Int { balances.sum(balance => balance.value()) }

spec fn sum_charged(charges: [Charge]) -> Int { charges.sum(charge => charge.parts.value()) }

spec fn change_for(family: Int, entry: Entry, whole: Int) -> Int {
  (if entry.trip.driver == family { whole } else { 0 }) - charged_to(family, entry.charges)
}

spec fn charged_to(family: Int, charges: [Charge]) -> Int {
  charges.sum(charge => if charge.family == family { charge.parts.value() } else { 0 })
}

spec fn is_split_equally(entry: Entry, whole: Int) -> Bool {
  sum_charged(entry.charges) == whole and every child in entry.trip.riders {
    every other in entry.trip.riders {
      charged_to(child.family, entry.charges) == charged_to(other.family, entry.charges)
    }
  }
}

pub spec fn Ledger.trips(self) -> [Trip] { @entries.map(entry => entry.trip) }

// These were every family's balances after the ledger's first `trip_count` trips.
pub spec fn Ledger.stood_at(self, balances: [Integer], trip_count: Int) -> Bool {
  0 <= trip_count <= @entries.size
    and balances.size == @balances.size
    and every family, balance in balances {
      balance.value()
        == @entries[..trip_count].sum(entry => change_for(family, entry, @whole.value()))
    }
}

pub data WrongShares {}

pub fn Ledger.new(families: [Family]) -> Ledger {
  claim if succeeds {
    result.balances.size == families.size and result.entries.is_empty()
  }

  whole = Shares.common_denominator(families.size)
  if whole.sign() <= 0 { fail WrongShares {} }
  Ledger { whole, balances: List.filled(families.size, Integer.from_int(0)), entries: [] }
}

// Credits each driver with one trip, and charges it to the families whose children rode.
pub fn Ledger.record(edit self, trips: [Trip]) {
  require every trip in trips { not trip.riders.is_empty() }
  claim if succeeds { @trips() == (old self).trips() + trips }

  // The trips before these are still charged as they were.
  claim (old @entries).is_prefix_of(@entries) and @whole == old @whole
  claim @balances.size == (old @balances).size

  divisions = Shares.divide(trips.map(trip => trip.riders.map(child => child.family)))
  if divisions.size != trips.size { fail WrongShares {} }
  for index, trip in trips {
    charges = divisions[index].map(share => to_charge(share, @whole) else fail WrongShares {})
    @post(Entry { trip, charges })
  }
}

// Returns none unless the share is a positive, whole number of parts.
fn to_charge(share: Share, whole: Integer) -> Charge? {
  division = try whole.mul_int(share.numerator).div_rem_floor(Integer.from_int(share.denominator))
  if not division.remainder.is_zero() or division.quotient.sign() <= 0 { return none }
  Charge { family: share.family, parts: division.quotient }
}

fn Ledger.post(edit self, take entry: Entry) {
  if not charges_its_users(entry) or not are_equal_shares(entry.charges, @whole) {
    fail WrongShares {}
  }

  transfer(edit @balances, entry, @whole)
  @entries.push(entry)
}

fn transfer(edit balances: [Integer], entry: Entry, whole: Integer) {
  claim sum_of(balances) == sum_of(old balances) + whole.value() - sum_charged(entry.charges)
  claim every family, balance in balances {
    balance.value() == (old balances)[family].value() + change_for(family, entry, whole.value())
  }

  driver = entry.trip.driver
  balances[driver] = balances[driver].add(whole)
  spec credited = balances
  for done, charge in entry.charges {
    invariant sum_of(balances) == sum_of(credited) - sum_charged(entry.charges[..done])

    balances[charge.family] = balances[charge.family].sub(charge.parts)
  }
}

fn charges_its_users(entry: Entry) -> Bool {
  riders = entry.trip.riders
  entry.charges.all(charge => riders.any(child => child.family == charge.family))
    and riders.all(child => entry.charges.any(charge => charge.family == child.family))
}

// A family that's listed twice would pay double, though each of its charges looks right.
fn are_equal_shares(charges: [Charge], whole: Integer) -> Bool {
  claim if result { sum_charged(charges) == whole.value() }
  claim if result {
    every charge in charges {
      charged_to(charge.family, charges) == charges[0].parts.value()
    }
  }

  total(charges).compare(whole) == 0
    and charges.all(charge => charge.parts == charges[0].parts)
    and charges.all(charge => charges.count(other => other.family == charge.family) == 1)
}

fn total(charges: [Charge]) -> Integer {
  claim result.value() == sum_charged(charges)

  var sum = Integer.from_int(0)
  for charge in charges { sum = sum.add(charge.parts) }
  sum
}

pub fn Entry.charge_for(self, family: FamilyId) -> Integer {
  total(@charges.filter(charge => charge.family == family))
}

pub fn Ledger.is_behind(self, family: FamilyId, other: FamilyId) -> Bool {
  claim result == (@balances[family].value() < @balances[other].value())

  @balances[family].compare(@balances[other]) < 0
}
