// Says where each family stands, and why.
import big { Integer }
import unicode
import ./ledger { Ledger }
import ./pool { FamilyId, Pool, names }

// Writes an amount exactly and in lowest terms, as in "2 1/6", without its sign.
fn in_trips(parts: Integer, whole: Integer) -> Text {
  trips = parts.magnitude.div_rem(whole.magnitude) else panic("a trip has no parts")
  if trips.remainder.is_zero() { return "{trips.quotient}" }

  common = trips.remainder.gcd(whole.magnitude)
  numerator = trips.remainder.div_rem(common) else panic("a gcd was zero")
  denominator = whole.magnitude.div_rem(common) else panic("a gcd was zero")
  fraction = "{numerator.quotient}/{denominator.quotient}"
  if trips.quotient.is_zero() { fraction } else { "{trips.quotient} {fraction}" }
}

pub fn standing(balance: Integer, whole: Integer) -> Text {
  if balance.is_zero() { return "even" }
  in_trips(balance, whole) + if balance.negative { " behind" } else { " ahead" }
}

pub fn furthest_behind_first(ledger: Ledger) -> List<FamilyId> {
  var families = List<FamilyId>.filled_by(ledger.balances.size, id => id)
  families.sort_with((a, b) => ledger.is_behind(a, b))
  families
}

table Column  | heading: Text {
  family      | "Family"
  standing    | "Standing"
  carried     | "Carried"
  drove       | "Drove"
  used        | "Used"
  shares_used | "Shares used"
}

pub fn overview(pool: Pool, ledger: Ledger) -> Text {
  shows_carried = pool.families.any(family => family.carried is not none)
  columns = Column.all.filter(column => column != :carried or shows_carried)
  var rows: List<List<Text>> = [columns.map(column => column.heading)]
  for id in furthest_behind_first(ledger) { rows.push(overview_row(pool, ledger, id, columns)) }

  credits = if shows_carried {
    "what a family carried in, plus the trips that it drove"
  } else {
    "the trips that a family drove"
  }

  trip_count = ledger.entries.map((_, entry) => entry.trips.size).sum()
  "Standings after {trip_count.with_noun("trip", "trips")}\n\n"
    + unicode.format_table(rows, [])
    + "\nA standing is {credits}, less its shares of the runs that it used.\n"
}

fn overview_row(pool: Pool, ledger: Ledger, id: FamilyId, columns: [Column]) -> List<Text> {
  var drove = 0, used = Integer.from_int(0), runs_by_share = Map<Integer, Int>()
  for _, entry in ledger.entries {
    drove += entry.drives_by(id)
    share = entry.charge_for(id)
    if share.is_zero() { continue }
    used = used.add(share)
    runs_by_share.increment(share)
  }

  var shares = runs_by_share.entry_list()
  shares.sort_with((a, b) => a.key.compare(b.key) > 0)
  columns.map(column => match column {
    :family => pool.families[id].name
    :standing => standing(ledger.balances[id], ledger.whole)
    :carried => standing(ledger.carried[id], ledger.whole)
    :drove => "{drove}"
    :used => in_trips(used, ledger.whole)
    :shares_used =>
      shares.map(share => "{share.value} × {in_trips(share.key, ledger.whole)}").join(" + ")
  })
}

// Lists each run that a family drove or used, by date, with its standing after each.
pub fn statement(pool: Pool, ledger: Ledger, id: FamilyId) -> Text {
  var rows: List<List<Text>> = [["Run", "Drivers", "Your riders", "Earned", "Used", "Standing"]]
  var balance = ledger.carried[id]
  if pool.families[id].carried is not none {
    rows.push(["Carried in", "", "", "", "", standing(balance, ledger.whole)])
  }

  for run in ledger.entries.keys().sorted_by(each => (each.date, Int(each.leg))) {
    entry = ledger.entries[run]
    earned = ledger.whole.mul_int(entry.drives_by(id))
    used = entry.charge_for(id)
    if earned.is_zero() and used.is_zero() { continue }

    balance = balance.add(earned).sub(used)
    rows.push([
      run.with_weekday(),
      entry.trips.map(trip => pool.families[trip.driver].name).join(", "),
      names(entry.trips.flat_map(trip => trip.riders.filter(child => child.family == id))),
      in_trips(earned, ledger.whole),
      in_trips(used, ledger.whole),
      standing(balance, ledger.whole),
    ])
  }

  heading = "{pool.families[id].name}: {standing(ledger.balances[id], ledger.whole)}\n\n"
  if rows.size == 1 {
    return heading + "This family hasn't driven or used a trip yet.\n"
  }

  heading + unicode.format_table(rows, [])
}
