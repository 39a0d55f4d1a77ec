// Writes a plan out for the families.
import time { Date }
import unicode
import ./bookings
import ./ledger { Ledger }
import ./plan { Proposal }
import ./pool { Booking, Pool, names }
import ./recording
import ./seating { Car }
import ./standings { standing }

// `now` is the ledger before the week, and `after` is what it will be if the plan is followed.
pub fn describe(
  pool: Pool,
  monday: Date,
  proposals: [Proposal],
  now: Ledger,
  after: Ledger,
) -> Text {
  heading = "Plan for the week of {monday}\n\n"
  rows = proposals.flat_map(proposal => rows_for(pool, proposal, now))
  changes = change_notices(pool, proposals)
  if rows.is_empty() {
    return paragraphs([heading + "No child needs a ride.\n", changes])
  }

  columns: List<Text> = ["Run", "Driver", "Standing then", "Seats", "Riders"]
  paragraphs([
    heading + unicode.format_table([columns] + rows, []),
    changes,
    proposals.filter_map(proposal => passed_over_notice(pool, proposal)).join(""),
    who_is_stranded(proposals),
    outlook(pool, proposals, now, after),
  ])
}

fn paragraphs(sections: [Text]) -> Text {
  sections.filter(section => not section.is_empty()).join("\n")
}

fn rows_for(pool: Pool, proposal: Proposal, ledger: Ledger) -> List<List<Text>> {
  when = proposal.run.with_weekday()
  var rows = List<List<Text>>()
  for trip in pool.trips_on(proposal.run) {
    rows.push([when, pool.families[trip.driver].name, "(recorded)", "", names(trip.riders)])
  }

  for car in proposal.seating.cars {
    balance = proposal.balances[car.offer.driver]
    rows.push([
      when,
      pool.families[car.offer.driver].name,
      if car.is_booked() { "(booked)" } else { standing(balance, ledger.whole) },
      "{car.riders.size} of {car.offer.seats}",
      names(car.riders),
    ])
  }

  stranded = proposal.seating.stranded
  if not stranded.is_empty() { rows.push([when, "NO RIDE", "", "", names(stranded)]) }
  rows
}

// These tell the organizer whom to call.
fn change_notices(pool: Pool, proposals: [Proposal]) -> Text {
  if not plan.is_week_booked(pool, proposals) { return "" }
  proposals.map(proposal => changes_on(pool, proposal)).join("")
}

fn changes_on(pool: Pool, proposal: Proposal) -> Text {
  cars = proposal.seating.cars
  to_bookings =
    bookings.heeded_on(pool, proposal.run).flat_map(booking => changes_to(booking, pool, cars))
  added = cars
    .filter(car => not car.is_booked())
    .map(car => "{pool.families[car.offer.driver].name} now takes {names(car.riders)}")
  when = proposal.run.with_weekday()
  (to_bookings + added).map(change => "Changed on {when}: {change}.\n").join("")
}

fn changes_to(booking: Booking, pool: Pool, cars: [Car]) -> List<Text> {
  driver = pool.families[booking.driver].name
  car = cars.first_where(each => each.is_booked() and each.offer.driver == booking.driver)
    else return ["{driver}'s booking is cancelled"]

  gone = booking.riders.filter(child => not car.riders.has(child))
  joined = car.unbooked_riders()
  var changes = List<Text>()
  if not gone.is_empty() { changes.push("{driver} doesn't take {names(gone)}") }
  if not joined.is_empty() { changes.push("{driver} also takes {names(joined)}") }
  changes
}

// Without this, it would look like a mistake when a family drives out of turn.
fn passed_over_notice(pool: Pool, proposal: Proposal) -> Text? {
  cars = proposal.seating.cars
  balances = proposal.balances
  passed_over = plan.offers(pool, proposal.run).filter(offer => {
    offer.seats > 0 and not cars.any(car => car.offer == offer) and cars.any(car => {
      not car.is_booked() and balances[offer.driver].compare(balances[car.offer.driver]) < 0
    })
  })

  if passed_over.is_empty() { return none }
  families = passed_over.map(offer => pool.families[offer.driver].name).join(", ")
  "Passed over on {proposal.run.with_weekday()}, as a larger car is going anyway: {families}.\n"
}

fn who_is_stranded(proposals: [Proposal]) -> Text {
  lines = no_ride_notices(proposals)
  if lines.is_empty() { "Every child has a ride.\n" } else { lines.join("\n") + "\n" }
}

pub fn no_ride_notices(proposals: [Proposal]) -> List<Text> {
  proposals.filter_map(proposal => no_ride_notice(proposal))
}

fn no_ride_notice(proposal: Proposal) -> Text? {
  seating = proposal.seating
  if seating.stranded.is_empty() { return none }
  reason = if seating.cars.is_empty() { "no car is free" } else { "every free car is full" }
  "No ride on {proposal.run.with_weekday()} for {names(seating.stranded)}: {reason}."
}

fn outlook(pool: Pool, proposals: [Proposal], now: Ledger, after: Ledger) -> Text {
  var rows: List<List<Text>> = [["Family", "Standing now", "Drives", "Standing after"]]
  planned = proposals.flat_map(proposal => proposal.trips())
  for id in standings.furthest_behind_first(now) {
    rows.push([
      pool.families[id].name,
      standing(now.balances[id], now.whole),
      "{planned.count(trip => trip.driver == id)}",
      standing(after.balances[id], after.whole),
    ])
  }

  unicode.format_table(rows, [])
}

// Only the organizer knows whether these rides happened.
pub fn refusal_to_record(pool: Pool, proposals: [Proposal]) -> Text {
  var text = "the week can't be recorded, as these rides weren't booked:\n"
  for proposal in proposals {
    for car in proposal.seating.cars {
      riders = car.unbooked_riders()
      if riders.is_empty() { continue }
      driver = pool.families[car.offer.driver].name
      text.add("  {proposal.run.with_weekday()}: {names(riders)} with {driver}\n")
    }
  }

  text + "Add an away line if they didn't ride, or book again if they did."
}

// The word that starts each car's line.
pub type LineKind = trip | booked

// Writes the plan as lines for the organizer's file.
pub fn file_lines(pool: Pool, monday: Date, proposals: [Proposal], kind: LineKind) -> Text {
  // Recording a booked week never puts a child in a car that they weren't booked in.
  proved require kind != :trip or recording.may_be_recorded(pool, proposals)

  // Starting with a comment makes it safe to append this to a file whose last line has no newline.
  var text = "# The week of {monday}.\n"
  for proposal in proposals {
    for trip in proposal.trips() {
      driver = pool.families[trip.driver].name
      text.add("{kind.name} {trip.run} {driver}: {names(trip.riders)}\n")
    }

    if no_ride_notice(proposal) is some(notice) { text.add("# {notice}\n") }
  }

  text
}
