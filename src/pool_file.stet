// Reads the organizer's file, and checks each line against the others.
import unicode
import ./absences { Absence, Absent, TripLine, first_contradiction }
import ./calendar { Period, Run }
import ./carried { Carried, parse_standing }
import ./line { Line, Mistake }
import ./new_names
import ./pool { Booking, Child, Family, FamilyId, Passenger, Pool, Trip }

pub data BadLine { number: Int, message: Text }

// The Maps give each name's position in the pool, by its `unicode.name_key`. The trips only go
// into the pool at the end, once they've been checked and their line numbers aren't needed.
type Reader {
  pool: Pool = Pool {},
  family_ids: Map<Text, FamilyId> = Map(),
  passenger_ids: Map<Text, Size> = Map(),
  seats_taken: Set<(Run, Size)> = Set(),
  cars_taken: Set<(Run, FamilyId)> = Set(),
  trip_lines: List<TripLine> = [],
  absences: List<Absence> = [],
}
  claim @pool.lists_each_child_once()
  claim @pool.has_each_childs_family()
  claim @pool.repeats_no_child_in_a_booking()
  claim @trip_lines.all_distinct(line => (line.trip.run, line.trip.driver))
  claim every line in @trip_lines { @cars_taken.has((line.trip.run, line.trip.driver)) }
  claim every passenger in @pool.passengers {
    @passenger_ids.has(unicode.name_key(passenger.child.name))
  }

pub fn parse(text: Str) -> Pool {
  claim if succeeds {
    result.lists_each_child_once() and result.repeats_no_child_in_a_booking()
  }

  claim if succeeds { result.has_each_childs_family() }

  // Nobody is credited twice for one run.
  claim if succeeds { result.has_one_trip_per_driver_and_run() }

  var reader = Reader {}
  plain = with_plain_line_breaks(text)
  for index, written in plain.lines() {
    content = unicode.trim(written.cut('#').0)
    if content.is_empty() { continue }
    reader.read_line(content, number: index + 1) catch e {
      reader.check_trips()  // A contradiction above this line is the first mistake.
      fail BadLine { number: index + 1, message: e.message }
    }
  }

  reader.check_trips()
  Reader { pool, trip_lines, .. } = take reader
  Pool { ..pool, trips: without_line_numbers(trip_lines) }
}

// This moves the trips, where `map` would copy every rider of a long history.
fn without_line_numbers(take lines: List<TripLine>) -> List<Trip> {
  claim result == (old lines).map(line => line.trip)

  var trips = List<Trip>()
  for line in take lines { trips.push(line.trip) }
  trips
}

// Only the organizer knows which of two lines is right, so neither one wins.
fn Reader.check_trips(self) {
  if first_contradiction(@pool.families, @trip_lines, @absences) is some(found) {
    fail BadLine {
      number: found.later_line,
      message: "this contradicts line {found.earlier_line}: {found.reason}",
    }
  }
}

// An editor may show any of these as a new line. If one were missed, a comment would hide the line
// below it. CR LF comes first, so that it counts once.
const other_line_breaks: List<Text> = [
  "\r\n",
  "\r",
  "\u{b}",
  "\u{c}",
  "\u{85}",
  "\u{2028}",
  "\u{2029}",
]

fn with_plain_line_breaks(text: Str) -> Text {
  var plain: Text = text
  for line_break in other_line_breaks { plain = plain.replace(line_break, "\n") }
  plain
}

fn Reader.read_line(edit self, text: Str, number: Int) {
  line = Line.parse(text, number)
  match line.keyword {
    :family => @add_family(line)
    :seats => @set_seats(line)
    :drives => @add_drives(line)
    :busy => @add_busy(line)
    :needs => @add_needs(line)
    :away => @add_away(line)
    :closed => @add_closed(line)
    :trip => @add_trip(line)
    :booked => @add_booking(line)
    :carried => @set_carried(line)
  }
}

fn Reader.family_id(self, name: Str) -> FamilyId {
  @family_ids.get(unicode.name_key(name))
    else fail Mistake { message: "no family above is named \"{name}\"" }
}

fn Reader.car_owner_id(self, name: Str) -> FamilyId {
  id = @family_id(name)
  family = @pool.families[id]
  if family.seats is none {
    fail Mistake { message: "{family.name} needs a seats line above this one" }
  }

  id
}

fn Reader.passenger_id(self, name: Str) -> Size {
  @passenger_ids.get(unicode.name_key(name))
    else fail Mistake { message: "no child above is named \"{name}\"" }
}

fn Reader.add_family(edit self, line: Line) {
  family = @pool.families.size
  @family_ids.put(new_names.family_key(line.subject, @family_ids), family)
  @pool.families.push(Family { name: line.subject })

  for child in line.items {
    @passenger_ids.put(new_names.child_key(child, @passenger_ids), @pool.passengers.size)
    @pool.passengers.push(Passenger { child: Child { name: child, family } })
  }
}

fn Reader.set_seats(edit self, line: Line) {
  count = line.only_item()
  id = @family_id(line.subject)
  edit family = @pool.families[id]
  if family.seats is not none {
    fail Mistake { message: "{family.name} already has a seats line" }
  }

  not_a_count = Mistake { message: "\"{count}\" isn't a number of seats" }
  seats = Size.of(count.to_int() else fail not_a_count) else fail not_a_count
  family.seats = seats
}

fn Reader.add_drives(edit self, line: Line) {
  id = @car_owner_id(line.subject)
  @pool.families[id].driving.usual.append(line.periods())
}

fn Reader.add_busy(edit self, line: Line) {
  id = @car_owner_id(line.subject)
  periods = line.periods()
  @pool.families[id].driving.exceptions.extend(periods)
  @add_absences(line, :driver(id), periods)
}

fn Reader.add_needs(edit self, line: Line) {
  (ids, periods) = @passengers_and_periods(line)
  for id in ids { @pool.passengers[id].needs.usual.extend(periods) }
}

fn Reader.add_away(edit self, line: Line) {
  (ids, periods) = @passengers_and_periods(line)
  for id in ids { @pool.passengers[id].needs.exceptions.extend(periods) }
  @add_absences(line, :riders(ids.map(id => @pool.passengers[id].child)), periods)
}

// A mistake in the times is reported after one in the first name, and before one in any other.
fn Reader.passengers_and_periods(self, line: Line) -> (List<Size>, List<Period>) {
  names = line.child_names()
  var ids: List<Size> = [@passenger_id(names[0])]
  periods = line.periods()
  for name in names[1..] { ids.push(@passenger_id(name)) }
  (ids, periods)
}

fn Reader.add_closed(edit self, line: Line) {
  periods = line.periods()
  @pool.closures.extend(periods)
  @add_absences(line, :everyone, periods)
}

fn Reader.add_absences(edit self, line: Line, who: Absent, periods: [Period]) {
  for period in periods {
    @absences.push(Absence { line_number: line.number, who, period })
  }
}

fn Reader.add_trip(edit self, line: Line) {
  (run, driver_name) = line.run_and_driver_name()
  driver = @family_id(driver_name)
  if not @cars_taken.add((run, driver)) {
    name = @pool.families[driver].name
    fail Mistake { message: "{name} already has a trip on {run}, so list all riders on one line" }
  }

  var riders = List<Child>()
  for name in line.items {
    id = @passenger_id(name)
    child = @pool.passengers[id].child

    // This catches a car that was entered under two drivers, whose families would pay for both.
    if not @seats_taken.add((run, id)) {
      fail Mistake { message: "{child.name} already has a seat on {run}" }
    }

    riders.push(child)
  }

  @trip_lines.push(TripLine { line_number: line.number, trip: Trip { run, driver, riders } })
}

// A booking is only a promise, so it's never checked against another line. The plan settles that.
fn Reader.add_booking(edit self, line: Line) {
  (run, driver_name) = line.run_and_driver_name()
  driver = @car_owner_id(driver_name)
  var riders = List<Child>()
  for name in line.items {
    child = @pool.passengers[@passenger_id(name)].child
    if riders.has(child) { fail Mistake { message: "{child.name} is listed twice" } }
    riders.push(child)
  }

  @pool.bookings.push(Booking { run, driver, riders })
}

fn Reader.set_carried(edit self, line: Line) {
  standing = line.only_item()
  id = @family_id(line.subject)
  edit family = @pool.families[id]
  if family.carried is not none {
    fail Mistake { message: "{family.name} already has a carried line" }
  }

  amount = parse_standing(standing) else fail Mistake {
    message: "\"{standing}\" isn't a standing like \"even\", \"2 ahead\" or \"1 1/6 behind\"",
  }

  family.carried = Carried { amount, line_number: line.number }
}
