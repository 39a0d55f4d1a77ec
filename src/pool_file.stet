// Reads the organizer's file, in which each line has the form "KEYWORD SUBJECT: ITEM, ITEM".
import time { Date }
import unicode
import ./absences { Absence, Absent, first_contradiction }
import ./calendar { Leg, Period, Run }
import ./carried { Carried, parse_standing }
import ./pool { Child, Family, FamilyId, Passenger, Pool, Trip }

pub data BadLine { number: Int, message: Text }

// What's wrong with a line, before its number is known.
data Mistake { message: Text }

table Keyword | example: Str {
  family      | "family Alvarez: Ana, Luis"
  seats       | "seats Alvarez: 4"
  drives      | "drives Alvarez: mon to wed, fri pm"
  busy        | "busy Alvarez: 2027-01-13 am"
  needs       | "needs Ana, Luis: mon to thu, fri am"
  away        | "away Ana: 2027-01-12"
  closed      | "closed: 2027-02-15 to 2027-02-19"
  trip        | "trip 2027-01-04 am Alvarez: Ana, Ben"
  booked      | "booked 2027-01-14 am Brown: Ben, Mei"
  carried     | "carried Alvarez: 1 1/6 behind"
}

// The Maps give each name's position in the pool, by its `unicode.name_key`.
type Reader {
  pool: Pool = Pool {},
  family_ids: Map<Text, FamilyId> = Map(),
  passenger_ids: Map<Text, Size> = Map(),
  seats_taken: Set<(Run, Size)> = Set(),
  cars_taken: Set<(Run, FamilyId)> = Set(),
  trip_lines: List<Int> = [],
  absences: List<Absence> = [],
}
  claim @pool.lists_each_child_once()
  claim @pool.repeats_no_child_in_a_booking()
  claim @pool.has_one_trip_per_driver_and_run()
  claim every trip in @pool.trips { @cars_taken.has((trip.run, trip.driver)) }
  claim every passenger in @pool.passengers {
    @passenger_ids.has(unicode.name_key(passenger.child.name))
  }

pub fn parse(text: Str) -> Pool {
  claim if succeeds {
    result.lists_each_child_once() and result.repeats_no_child_in_a_booking()
  }

  // Nobody is credited twice for one run.
  claim if succeeds { result.has_one_trip_per_driver_and_run() }

  var reader = Reader {}
  plain = with_plain_line_breaks(text)
  for index, line in plain.lines() {
    content = unicode.trim(line.cut('#').0)
    if content.is_empty() { continue }
    reader.read_line(content, number: index + 1) catch e {
      reader.check_trips()  // A contradiction above this line is the first mistake.
      fail BadLine { number: index + 1, message: e.message }
    }
  }

  reader.check_trips()
  reader.pool
}

// Only the organizer knows which of two lines is right, so neither one wins.
fn Reader.check_trips(self) {
  if first_contradiction(@pool, @trip_lines, @absences) is some(found) {
    fail BadLine {
      number: found.later_line,
      message: "this contradicts line {found.earlier_line}: {found.reason}",
    }
  }
}

// An editor may show any of these as a new line. If one were missed, a comment would hide the line
// below it. CR LF comes first, so that it counts once.
const other_line_breaks: List<Text> = [
  "\r\n",
  "\r",
  "\u{b}",
  "\u{c}",
  "\u{85}",
  "\u{2028}",
  "\u{2029}",
]

fn with_plain_line_breaks(text: Str) -> Text {
  var plain: Text = text
  for line_break in other_line_breaks { plain = plain.replace(line_break, "\n") }
  plain
}

fn Reader.read_line(edit self, line: Str, number: Int) {
  (head, after_colon) = line.cut(':')
  words = head.words().list()
  keyword = Keyword.from_name((words.first() else "").lower_ascii()) else {
    keywords = Keyword.all.map(known => known.name).join(", ")
    fail Mistake { message: "a line has to start with one of: {keywords}" }
  }

  malformed = Mistake { message: "expected a line like \"{keyword.example}\"" }
  subject = words[1..].join(" ")
  items = split_list(after_colon else "")
  if items.has("") or subject.is_empty() != (keyword == :closed) { fail malformed }

  match keyword {
    :family => @add_family(subject, items)
    :seats => {
      [count] = items else fail malformed
      @set_seats(subject, count)
    }
    :drives | :busy => {
      id = @car_owner_id(subject)
      edit family = @pool.families[id]
      edit periods = if keyword == :drives {
        family.driving.usual
      } else {
        family.driving.exceptions
      }

      periods.append(parse_periods(items))
      if keyword == :busy { @add_absences(number, :driver(id), items) }
    }
    :needs | :away => {
      var children = List<Child>()
      for name in split_list(subject) {
        id = @passenger_id(name)
        children.push(@pool.passengers[id].child)
        edit needs = @pool.passengers[id].needs
        edit periods = if keyword == :needs { needs.usual } else { needs.exceptions }
        periods.append(parse_periods(items))
      }

      if keyword == :away { @add_absences(number, :riders(children), items) }
    }
    :closed => {
      @pool.closures.append(parse_periods(items))
      @add_absences(number, :everyone, items)
    }
    :trip | :booked => {
      [_, date, leg, _, ..] = words else fail malformed
      run = Run {
        date: Date.parse(date)
          else fail Mistake { message: "\"{date}\" isn't a date like 2027-01-04" },
        leg: Leg.from_name(leg.lower_ascii()) else fail malformed,
      }

      driver_name = words[3..].join(" ")
      if keyword == :trip {
        @add_trip(run, driver_name, items)
        @trip_lines.push(number)
      } else {
        @add_booking(run, driver_name, items)
      }
    }
    :carried => {
      [standing] = items else fail malformed
      @set_carried(subject, standing, number)
    }
  }
}

// Splits at commas, and leaves single spaces between each item's words.
fn split_list(text: Str) -> List<Text> {
  text.split(',').map(item => unicode.trim(item).words().list().join(" "))
}

fn parse_periods(items: [Text]) -> List<Period> {
  items.map(item => Period.parse(item) else fail Mistake {
    message: "\"{item}\" isn't a time like \"mon\", \"mon to fri am\" or \"2027-01-12 pm\"",
  })
}

fn Reader.family_id(self, name: Str) -> FamilyId {
  @family_ids.get(unicode.name_key(name))
    else fail Mistake { message: "no family above is named \"{name}\"" }
}

fn Reader.car_owner_id(self, name: Str) -> FamilyId {
  id = @family_id(name)
  family = @pool.families[id]
  if family.seats is none {
    fail Mistake { message: "{family.name} needs a seats line above this one" }
  }

  id
}

fn Reader.passenger_id(self, name: Str) -> Size {
  @passenger_ids.get(unicode.name_key(name))
    else fail Mistake { message: "no child above is named \"{name}\"" }
}

// Names are printed as they are, and have to read back the same from a trip line.
fn new_name_key(name: Str, taken: Map<Text, Size>) -> Text {
  if name.chars.any(char => char == ',' or char.is_unsafe_to_print()) {
    fail Mistake { message: "a name can't hold a comma or a control character" }
  }

  // A needs or away line would end its list of names there.
  if name.has(':') { fail Mistake { message: "a name can't hold a colon" } }

  key = unicode.name_key(name)
  if taken.has(key) {
    fail Mistake { message: "the name \"{name}\" is already in use" }
  }

  key
}

// Two children who were read as one would share a seat.
fn joins_names(name: Str) -> Bool {
  words = unicode.split_where(name, char => not is_part_of_word(char))
  words.any(word => word.equals_no_case_ascii("and"))
    or name.chars.any(char => char is '&' | '+' | '/' | ';' | '，' | '、')
}

// An accent may be typed as a mark of its own, after its letter.
fn is_part_of_word(char: Char) -> Bool {
  unicode.is_letter(char) or unicode.is_digit(char) or unicode.category(char) == :nonspacing_mark
}

fn Reader.add_family(edit self, name: Str, children: [Text]) {
  family = @pool.families.size
  @family_ids.put(new_name_key(name, @family_ids), family)
  @pool.families.push(Family { name })

  for child in children {
    key = new_name_key(child, @passenger_ids)
    if joins_names(child) {
      fail Mistake {
        message: "\"{child}\" looks like more than one child, so put a comma between children",
      }
    }

    @passenger_ids.put(key, @pool.passengers.size)
    @pool.passengers.push(Passenger { child: Child { name: child, family } })
  }
}

fn Reader.set_seats(edit self, name: Str, count: Str) {
  id = @family_id(name)
  edit family = @pool.families[id]
  if family.seats is not none {
    fail Mistake { message: "{family.name} already has a seats line" }
  }

  not_a_count = Mistake { message: "\"{count}\" isn't a number of seats" }
  seats = Size.of(count.to_int() else fail not_a_count) else fail not_a_count
  family.seats = seats
}

fn Reader.set_carried(edit self, name: Str, standing: Str, line_number: Int) {
  id = @family_id(name)
  edit family = @pool.families[id]
  if family.carried is not none {
    fail Mistake { message: "{family.name} already has a carried line" }
  }

  amount = parse_standing(standing) else fail Mistake {
    message: "\"{standing}\" isn't a standing like \"even\", \"2 ahead\" or \"1 1/6 behind\"",
  }

  family.carried = Carried { amount, line_number }
}

fn Reader.add_absences(edit self, line_number: Int, who: Absent, times: [Text]) {
  for period in parse_periods(times) { @absences.push(Absence { line_number, who, period }) }
}

fn Reader.add_trip(edit self, run: Run, driver_name: Str, rider_names: [Text]) {
  driver = @family_id(driver_name)
  if not @cars_taken.add((run, driver)) {
    name = @pool.families[driver].name
    fail Mistake { message: "{name} already has a trip on {run}, so list all riders on one line" }
  }

  var riders = List<Child>()
  for name in rider_names {
    id = @passenger_id(name)
    child = @pool.passengers[id].child

    // This catches a car that was entered under two drivers, whose families would pay for both.
    if not @seats_taken.add((run, id)) {
      fail Mistake { message: "{child.name} already has a seat on {run}" }
    }

    riders.push(child)
  }

  @pool.trips.push(Trip { run, driver, riders })
}

// A booking is only a promise, so it's never checked against another line. The plan settles that.
fn Reader.add_booking(edit self, run: Run, driver_name: Str, rider_names: [Text]) {
  driver = @car_owner_id(driver_name)
  var riders = List<Child>()
  for name in rider_names {
    child = @pool.passengers[@passenger_id(name)].child
    if riders.has(child) { fail Mistake { message: "{child.name} is listed twice" } }
    riders.push(child)
  }

  @pool.bookings.push(Trip { run, driver, riders })
}
