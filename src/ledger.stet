// Keeps each family's credit or debt. Python divides the runs, and nothing can be proved about
// Python, so each of its answers is checked here before it changes a balance.
import big { Integer }
import ./calendar { Run }
import ./fair_share {
  are_standings_after, cars_on, earned_by, gain_from, owed_by, runs_in, users_of,
}
import ./pool { Family, FamilyId, Trip }
import ./shares { Share, Shares, Usage }

pub data Charge { family: FamilyId, parts: Integer }

// All the cars of one run, in the order that they were recorded, and who pays for them.
pub data Entry { trips: List<Trip>, charges: List<Charge> }

// Every amount is a whole number of parts, and `whole` parts make one trip. They're big integers
// because `whole` outgrows an Int at 43 families.
pub type Ledger {
  pub readonly whole: Integer,
  pub readonly carried: List<Integer>,
  pub readonly balances: List<Integer>,
  pub readonly entries: Map<Run, Entry>,
}
  claim @whole.value() > 0
  claim every _, entry in @entries { not entry.trips.is_empty() }

  // The credits and debts add up to exactly zero.
  claim sum_of(@balances) == 0

  // Nobody is charged for a run that their children missed.
  claim every _, entry in @entries {
    every charge in entry.charges { users_of(entry.trips).has(charge.family) }
  }

  // Each run is paid for exactly, and every family on it pays the same.
  claim every _, entry in @entries { is_split_equally(entry, @whole.value()) }

  // Nothing else moves a balance: it's what the family carried in, plus the trips that it drove,
  // less its charges.
  claim @carried.size == @balances.size
  claim every family, balance in @balances {
    balance.value()
      == @carried[family].value()
        + @entries.values().sum(entry => change_for(family, entry, @whole.value()))
  }

spec fn sum_of(balances: [Integer]) -> Int { balances.sum(balance => balance.value()) }

spec fn sum_charged(charges: [Charge]) -> Int { charges.sum(charge => charge.parts.value()) }

spec fn change_for(family: Int, entry: Entry, whole: Int) -> Int {
  earned_by(family, entry.trips, whole) - charged_to(family, entry.charges)
}

spec fn charged_to(family: Int, charges: [Charge]) -> Int {
  charges.sum(charge => if charge.family == family { charge.parts.value() } else { 0 })
}

spec fn is_split_equally(entry: Entry, whole: Int) -> Bool {
  sum_charged(entry.charges) == whole * entry.trips.size and every family: FamilyId {
    charged_to(family, entry.charges) == owed_by(family, entry.trips, whole)
  }
}

// The ledger has these trips, and no others.
pub spec fn Ledger.holds(self, trips: [Trip]) -> Bool {
  every run: Run { @trips_on(run) == cars_on(run, trips) }
}

// Each family starts from just the fraction on its carried line, or even if it has none.
pub spec fn Ledger.starts_from(self, families: [Family]) -> Bool {
  @carried.size == families.size
    and every id, family in families { carries_in(family, @carried[id].value(), @whole.value()) }
}

spec fn carries_in(family: Family, parts: Int, whole: Int) -> Bool {
  line = family.carried else return parts == 0
  parts * line.amount.denominator.value() == whole * line.amount.numerator.value()
}

// It makes no difference whether a run's cars were recorded together or one after another.
pub proof fn balances_follow_from_trips(ledger: Ledger, trips: [Trip]) {
  require ledger.holds(trips)
  claim are_standings_after(ledger.balances, ledger.carried, trips, ledger.whole.value())

  // The ledger has the same runs as the trips, perhaps in another order, and each adds as much.
  spec whole = ledger.whole.value()
  spec runs = ledger.entries.keys()
  prove every run: Run { runs.has(run) == (ledger.trips_on(run).size > 0) }
  prove every run: Run { runs_in(trips).has(run) == (cars_on(run, trips).size > 0) }
  prove every run: Run {
    runs.count_of(run) == if runs.has(run) { 1 } else { 0 }
  }

  prove every run: Run {
    runs_in(trips).count_of(run) == if runs_in(trips).has(run) { 1 } else { 0 }
  }

  prove is_permutation(runs, runs_in(trips))
  prove every family: FamilyId {
    ledger.entries.values().sum(entry => change_for(family, entry, whole))
      == runs_in(trips).sum(run => gain_from(family, cars_on(run, trips), whole))
  } by {
    prove every i in 0..runs.size {
      change_for(family, ledger.entries.values()[i], whole)
        == gain_from(family, cars_on(runs[i], trips), whole)
    }

    permutation_sum(runs, runs_in(trips), run => gain_from(family, cars_on(run, trips), whole))
  }
}

pub data WrongShares {}

// The carried standings add up to `excess` parts, and not to zero.
pub data Unbalanced { excess: Integer, whole: Integer }

// Fails unless the carried standings add up to zero, since no trip could make up the difference.
pub fn Ledger.new(families: [Family]) -> Ledger {
  claim if succeeds {
    result.balances.size == families.size and result.entries.is_empty()
  }

  claim if succeeds { result.starts_from(families) }

  denominators = families.filter_map(family => family.carried?.amount.denominator)
  whole = Shares.common_denominator(families.size, denominators)
  if whole.sign() <= 0 { fail WrongShares {} }

  carried = families.map(family => carried_parts(family, whole) else fail WrongShares {})
  excess = total(carried, parts => parts)
  if not excess.is_zero() { fail Unbalanced { excess, whole } }
  Ledger { whole, carried, balances: carried, entries: Map() }
}

// Returns none unless the family carries in a whole number of parts.
fn carried_parts(family: Family, whole: Integer) -> Integer? {
  claim if result is some(parts) { carries_in(family, parts.value(), whole.value()) }

  amount = family.carried?.amount else return Integer.from_int(0)
  exact_parts(amount.numerator, amount.denominator, whole)
}

// Turns a fraction of a trip into parts. Returns none if it would have to be rounded.
fn exact_parts(numerator: Integer, denominator: Integer, whole: Integer) -> Integer? {
  division = try whole.mul(numerator).div_rem_floor(denominator)
  if not division.remainder.is_zero() { return none }
  division.quotient
}

fn Ledger.trips_on(self, run: Run) -> [Trip] {
  if @entries.get(run) is some(entry) { entry.trips } else { [] }
}

// Credits each driver with one trip, and charges each run's trips to the families whose children
// were on it. If a run already has cars here, they're divided again with the new ones.
pub fn Ledger.record(edit self, trips: [Trip]) {
  require every trip in trips { not trip.riders.is_empty() }
  claim if succeeds {
    every run: Run {
      @trips_on(run) == (old self).trips_on(run) + cars_on(run, trips)
    }
  }

  claim @whole == old @whole and @balances.size == (old @balances).size
  claim @carried == old @carried

  runs = trips.group_by(trip => trip.run).into_list()
  divisions = Shares.divide(runs.map(((run, added)) => usage_of(@trips_on(run), added)))
  if divisions.size != runs.size { fail WrongShares {} }

  // Each run comes once, with all of its new cars.
  spec groups = runs
  prove every (run, added) in groups { added == cars_on(run, trips) }
  prove groups.all_distinct(group => group.0)
  prove every trip in trips {
    any group in groups { group.0 == trip.run }
  }

  for index, (run, added) in take runs {
    invariant every each: Run {
      @trips_on(each)
        == (old self).trips_on(each)
          + if groups[..index].any(group => group.0 == each) { cars_on(each, trips) } else { [] }
    }

    charges = divisions[index].map(share => to_charge(share, @whole) else fail WrongShares {})
    @post(run, added, charges)
  }
}

fn usage_of(earlier: [Trip], added: [Trip]) -> Usage {
  Usage { car_count: earlier.size + added.size, families: users(earlier) + users(added) }
}

// Lists the family of each child in these cars.
fn users(trips: [Trip]) -> List<FamilyId> {
  trips.flat_map(trip => trip.riders.map(child => child.family))
}

// Returns none unless the share is a positive, whole number of parts.
fn to_charge(share: Share, whole: Integer) -> Charge? {
  parts =
    try exact_parts(Integer.from_int(share.numerator), Integer.from_int(share.denominator), whole)
  if parts.sign() <= 0 { return none }
  Charge { family: share.family, parts }
}

// Adds cars to a run. `charges` are for the whole run, and replace any that it had.
fn Ledger.post(edit self, run: Run, take added: List<Trip>, take charges: List<Charge>) {
  require not added.is_empty()
  claim if succeeds {
    every each: Run {
      @trips_on(each) == (old self).trips_on(each) + if each == run { old added } else { [] }
    }
  }

  claim @whole == old @whole and @balances.size == (old @balances).size
  claim @carried == old @carried

  if not is_fair(charges, usage_of(@trips_on(run), added), @whole) { fail WrongShares {} }

  edit entry = @entries.get_or_insert(run, Entry { trips: [], charges: [] })
  credit_drivers(edit @balances, added, @whole)
  transfer(edit @balances, entry.charges, :refund)
  transfer(edit @balances, charges, :collect)
  entry.trips.append(added)
  entry.charges = charges
}

fn credit_drivers(edit balances: [Integer], trips: [Trip], whole: Integer) {
  claim sum_of(balances) == sum_of(old balances) + whole.value() * trips.size
  claim every family, balance in balances {
    balance.value() == (old balances)[family].value() + earned_by(family, trips, whole.value())
  }

  for trip in trips { balances[trip.driver] = balances[trip.driver].add(whole) }
}

type Direction = collect | refund

spec fn signed(parts: Int, direction: Direction) -> Int {
  if direction == :refund { parts } else { -parts }
}

// Takes each charge out of its family's balance, or gives it back.
fn transfer(edit balances: [Integer], charges: [Charge], direction: Direction) {
  claim sum_of(balances) == sum_of(old balances) + signed(sum_charged(charges), direction)
  claim every family, balance in balances {
    balance.value()
      == (old balances)[family].value() + signed(charged_to(family, charges), direction)
  }

  for charge in charges {
    balances[charge.family] = match direction {
      :collect => balances[charge.family].sub(charge.parts)
      :refund => balances[charge.family].add(charge.parts)
    }
  }
}

fn is_fair(charges: [Charge], usage: Usage, whole: Integer) -> Bool {
  spec users = SpecSet.of(usage.families)
  spec cost = whole.value() * usage.car_count
  claim if result { sum_charged(charges) == cost }
  claim if result {
    every charge in charges { users.has(charge.family) }
  }

  claim if result {
    every family: FamilyId {
      charged_to(family, charges) == if users.has(family) { cost / users.size() } else { 0 }
    }
  }

  // A family that's listed twice would pay double, though each of its charges looks right.
  charged = Set.of(charges.map(charge => charge.family))
  if charged.size != charges.size or charged != Set.of(usage.families) { return false }
  if not charges.all(charge => charge.parts == charges[0].parts) { return false }

  // There's one charge for each user, so equal charges that add up are the cost over their number.
  prove charges.all_distinct(charge => charge.family)
  prove every family: FamilyId {
    users.has(family) == charges.any(charge => charge.family == family)
  }

  proof pigeonhole(charges, charge => charge.family, users.keys())
  proof pigeonhole(users.keys(), family => family, charges.map(charge => charge.family))
  prove users.size() == charges.size
  prove every charge in charges { charged_to(charge.family, charges) == charge.parts.value() }
  prove every charge in charges { sum_charged(charges) == charge.parts.value() * charges.size }
  prove every charge in charges { charge.parts.value() == sum_charged(charges) / users.size() }
  total(charges, charge => charge.parts).compare(whole.mul_int(usage.car_count)) == 0
}

fn total<T>(items: [T], amount_of: fn(T) -> read Integer) -> Integer {
  claim result.value() == items.sum(item => amount_of(item).value())

  var sum = Integer.from_int(0)
  for item in items { sum = sum.add(amount_of(item)) }
  sum
}

pub fn Entry.charge_for(self, family: FamilyId) -> Integer {
  total(@charges.filter(charge => charge.family == family), charge => charge.parts)
}

pub fn Entry.drives_by(self, family: FamilyId) -> Int {
  @trips.count(trip => trip.driver == family)
}

pub fn Ledger.is_behind(self, family: FamilyId, other: FamilyId) -> Bool {
  claim result == (@balances[family].value() < @balances[other].value())

  @balances[family].compare(@balances[other]) < 0
}
