import time { Date }
import ./calendar { Leg }

const sample = """
  # Two families.
  family Van  Dyke: Zoë, Mary Jo  # with spaces in their names
  Family Brown: Ben

  seats van dyke: 4
  drives Van Dyke: mon to fri
  busy Van Dyke: 2027-01-12 pm
  needs ZOË, Ben: mon to wed
  needs Mary Jo: tue pm
  away Ben: 2027-01-12
  closed: 2027-01-13
  trip 2027-01-04 AM Van Dyke: Ben, mary jo
  """

fn january(day: Int, leg: Leg) -> Run { Run { date: Date { year: 2027, month: 1, day }, leg } }

test "families, cars and trips are read" {
  pool = parse(sample)
  expect pool.families.map(family => "{family.name} {family.seats else -1}")
    == ["Van Dyke 4", "Brown -1"]
  expect pool.find_family("BROWN") == 1 and pool.find_family("Ben") is none
  expect pool.families[0].driving.includes(january(12, :am))
  expect not pool.families[0].driving.includes(january(12, :pm))

  riders: List<Child> = [Child { name: "Ben", family: 1 }, Child { name: "Mary Jo", family: 0 }]
  expect pool.trips == [Trip { run: january(4, :am), driver: 0, riders }]
}

fn who_rides(day: Int, leg: Leg) -> Text {
  parse(sample).children_to_drive(january(day, leg)).map(child => child.name).join(", ")
}

test who_rides {
  11, :am => "Zoë, Ben"
  12, :am => "Zoë"
  12, :pm => "Zoë, Mary Jo"
  13, :am => ""
  14, :am => ""
}

test "a file saved on Windows reads the same" {
  expect parse("\u{feff}" + sample.replace("\n", "\r\n")) == parse(sample)
}

// Returns what's said about a line that's added to the sample.
fn complaint(line: Str) -> Text {
  _ = parse("{sample}\n{line}") catch e {
    expect e.number == 13
    return e.message
  }

  "accepted"
}

test complaint {
  "car Brown: 3"                       => "a line has to start with one of: family, seats, drives, busy, needs, away, closed, trip, booked, carried"
  ": Ben"                              => "a line has to start with one of: family, seats, drives, busy, needs, away, closed, trip, booked, carried"
  "trip 2027-01-05 Brown: Ben"         => `expected a line like "trip 2027-01-04 am Alvarez: Ana, Ben"`
  "family Chen"                        => `expected a line like "family Alvarez: Ana, Luis"`
  "family: Mei"                        => `expected a line like "family Alvarez: Ana, Luis"`
  "family Chen: Mei,"                  => `expected a line like "family Alvarez: Ana, Luis"`
  "family brown: Mei"                  => `the name "brown" is already in use`
  "family Chen: ben"                   => `the name "ben" is already in use`
  "family Chen, Li: Mei"               => "a name can't hold a comma or a control character"
  "family Chen: M\x1bei"               => "a name can't hold a comma or a control character"
  "seats Chen: 3"                      => `no family above is named "Chen"`
  "seats Brown: -1"                    => `"-1" isn't a number of seats`
  "seats Brown: many"                  => `"many" isn't a number of seats`
  "seats Brown: 3, 4"                  => `expected a line like "seats Alvarez: 4"`
  "seats Van Dyke: 3"                  => "Van Dyke already has a seats line"
  "drives Brown: mon"                  => "Brown needs a seats line above this one"
  "needs Mei: mon"                     => `no child above is named "Mei"`
  "away Ben: mon-fri"                  => `"mon-fri" isn't a time like "mon", "mon to fri am" or "2027-01-12 pm"`
  "closed Brown: mon"                  => `expected a line like "closed: 2027-02-15 to 2027-02-19"`
  "trip 2027-01-05 am Brown:"          => `expected a line like "trip 2027-01-04 am Alvarez: Ana, Ben"`
  "trip 2027-01-05 Van Dyke: Ben"      => `expected a line like "trip 2027-01-04 am Alvarez: Ana, Ben"`
  "trip 2027-02-30 am Brown: Ben"      => `"2027-02-30" isn't a date like 2027-01-04`
  "trip 2027-01-05 am Brown: Ben, Ben" => "Ben already has a seat on 2027-01-05 am"
  "trip 2027-01-04 am Brown: Ben"      => "Ben already has a seat on 2027-01-04 am"
  "trip 2027-01-04 am Brown: Zoë"      => "accepted"
  "trip 2027-01-04 am van dyke: Zoë"   => "Van Dyke already has a trip on 2027-01-04 am, so list all riders on one line"
  "trip 2027-01-04 am Van Dyke: Ben, Mary Jo, Zoë" => "Van Dyke already has a trip on 2027-01-04 am, so list all riders on one line"
  "trip 2027-01-04 pm Van Dyke: Zoë"   => "accepted"
}

test "which of two mistakes in one line is reported" {
  expect complaint("needs Mei, Ben: soon") == `no child above is named "Mei"`
  expect complaint("{each("needs", "away")} Ben, Mei: soon").starts_with(`"soon" isn't a time`)
  expect complaint("{each("drives", "busy")} Brown: soon")
    == "Brown needs a seats line above this one"
  expect complaint("seats Chen: 3, 4") == `expected a line like "seats Alvarez: 4"`
  expect complaint("seats Van Dyke: many") == "Van Dyke already has a seats line"
  expect complaint("carried Chen: lots") == `no family above is named "Chen"`
  expect complaint("trip soon noon Chen: Mei") == `"soon" isn't a date like 2027-01-04`
  expect complaint("trip 2027-01-05 am Brown: Ben, Ben, Mei")
    == "Ben already has a seat on 2027-01-05 am"
  expect complaint("family Chen: Mei & Jo:Jo") == "a name can't hold a colon"
}

test "a booking is read like a trip, but isn't one" {
  pool = parse(sample + "\nBooked 2027-01-14 PM van dyke: ben, Zoë")
  riders: List<Child> = [Child { name: "Ben", family: 1 }, Child { name: "Zoë", family: 0 }]
  expect pool.bookings == [Booking { run: january(14, :pm), driver: 0, riders }]
  expect pool.trips == parse(sample).trips
}

test "a booking is refused for a mistake in its own line" {
  malformed = `expected a line like "booked 2027-01-14 am Brown: Ben, Mei"`
  expect complaint("booked 2027-01-14 Van Dyke: Ben") == malformed
  expect complaint("booked 2027-01-14 am: Ben") == malformed
  expect complaint("booked 2027-01-14 am Van Dyke:") == malformed
  expect complaint("booked thu am Van Dyke: Ben") == `"thu" isn't a date like 2027-01-04`
  expect complaint("booked 2027-01-14 am Chen: Ben") == `no family above is named "Chen"`
  expect complaint("booked 2027-01-14 am Van Dyke: Mei") == `no child above is named "Mei"`
  expect complaint("booked 2027-01-14 am Van Dyke: Ben, Zoë, BEN") == "Ben is listed twice"
  expect complaint("booked 2027-01-14 am Brown: Ben\nseats Brown: 3")
    == "Brown needs a seats line above this one"
}

test "a booking contradicts no other line, whichever comes first" {
  booking = "booked 2027-01-14 am Van Dyke: Ben"
  other = each(
    booking,
    "away Ben: 2027-01-14",
    "busy Van Dyke: 2027-01-14",
    "closed: 2027-01-14",
    "trip 2027-01-14 am Van Dyke: Zoë",
    "trip 2027-01-14 am Brown: Ben",
  )

  expect complaint(each("{booking}\n{other}", "{other}\n{booking}")) == "accepted"
}

test "a standing is carried in for a family, even one with no car" {
  pool = parse(sample + "\nCarried BROWN:  1\t1/6  Behind  # from last year")
  expect pool.families[0].carried is none
  expect pool.families[1].carried?.amount == parse_standing("7/6 behind")
}

test "a carried line is refused for its family, its form or its amount" {
  malformed = `expected a line like "carried Alvarez: 1 1/6 behind"`
  expect complaint("carried Chen: even\nfamily Chen: Mei") == `no family above is named "Chen"`
  expect complaint("carried: even") == malformed
  expect complaint("carried Brown:") == malformed
  expect complaint("carried Brown 1 ahead") == malformed
  expect complaint("carried Brown: 1,000 ahead") == malformed
  expect complaint("carried Brown: 1.5 ahead")
    == `"1.5 ahead" isn't a standing like "even", "2 ahead" or "1 1/6 behind"`
}

test "a date that rules out a trip is refused, whichever line comes first" {
  expect complaint("away Zoë, Mary Jo, Ben: tue, 2027-01-04")
    == "this contradicts line 12: Ben, Mary Jo can't ride on 2027-01-04 am while away"
  expect complaint("busy Van Dyke: 2026-12-01 to 2027-01-04 am")
    == "this contradicts line 12: Van Dyke can't drive on 2027-01-04 am while busy"
  expect complaint("closed: 2027-01-04 to 9999-12-31")
    == "this contradicts line 12: there can't be a trip on 2027-01-04 am while school is closed"

  expect complaint("trip 2027-01-12 am Van Dyke: Zoë, Ben")
    == "this contradicts line 10: Ben can't ride on 2027-01-12 am while away"
  expect complaint("trip 2027-01-12 pm Van Dyke: Ben")
    == "this contradicts line 7: Van Dyke can't drive on 2027-01-12 pm while busy"
  expect complaint("trip 2027-01-13 pm Brown: Ben")
    == "this contradicts line 11: there can't be a trip on 2027-01-13 pm while school is closed"
}

test "weekdays, other runs and other people contradict no trip" {
  line = each(
    "away Ben: mon",
    "busy Van Dyke: mon to fri",
    "closed: mon am",
    "away Ben: 2027-01-04 pm, 2027-01-03, 2027-01-05",
    "away Zoë: 2027-01-04",
    "trip 2027-01-12 pm Brown: Zoë",
  )

  expect complaint(line) == "accepted"
}

test "a child's name that joins two names is refused, but a family's isn't" {
  space = each(" ", "\t", "\u{a0}", "\u{3000}")
  joint = if each(true, false) {
    space + each("", "(", "-") + each("and", "And", "AND", "aNd") + space
  } else {
    padding = each("", space)
    padding + each("&", "+", "/", ";", "，", "、") + padding
  }

  two = "Mei{joint}美"
  children = each(two, "Jo, {two}", "{two}, Jo")
  expect complaint("family Chen: {children}").ends_with("put a comma between children")
  expect complaint("family {two}: Jo") == "accepted"
}

test "a child's name can't start or end with the word and" {
  children = each("Mei, and Jo", "Mei and, Jo", "Mei, and, Jo")
  expect complaint("family Chen: {children}").ends_with("put a comma between children")
}

test "a child's name may have several words, or those letters inside one" {
  name = each(
    "Sandra",
    "Andy",
    "Roland",
    "Mary Ann",
    "Anne-Marie",
    "André",
    "Åand",
    "A\u{30a}and",
    "And\u{323}a",
  )
  expect complaint("family Cole and Diaz: {name}") == "accepted"
}

// What the file's syntax uses, and what looks or folds like it.
const name_pieces: List<Text> = [
  "",
  "Jo",
  "ß",
  "e\u{301}",
  ":",
  ",",
  "#",
  " ",
  "\t",
  "\u{a0}",
  "\u{200b}",
  "\u{feff}",
  "\u{ff1a}",
  "\"",
  " to ",
  "am",
  "trip",
]

test "a name that's accepted can be given in every kind of line" {
  odd = each(name_pieces) + each(name_pieces) + each("", "Jo")
  top = each("family {odd}: Ana\n", "family Alvarez: {odd}\n")
  declared = parse(top) catch _ { return }
  family = declared.families[0].name
  child = declared.passengers[0].child

  pool = parse(
    top + """
      seats {family}: 4
      drives {family}: mon to tue
      busy {family}: tue
      needs {child.name}: mon to tue
      away {child.name}: tue
      trip 2027-01-04 am {family}: {child.name}
      booked 2027-01-04 am {family}: {child.name}
      carried {family}: even
      """
  )

  expect pool.trips == [Trip { run: january(4, :am), driver: 0, riders: [child] }]
  expect pool.bookings == [Booking { run: january(4, :am), driver: 0, riders: [child] }]
  expect pool.families[0].carried is not none
  expect pool.children_to_drive(january(11, :am)) == [child]
    and pool.is_free_to_drive(0, january(11, :am))
  expect pool.children_to_drive(january(12, :am)).is_empty()
    and not pool.is_free_to_drive(0, january(12, :am))
}

test "a damaged file is read or refused, and never crashes" (position: u16, new_byte: u8?) {
  var bytes = copy sample.bytes
  index = Int(position) % bytes.size
  if new_byte is some(byte) { bytes[index] = byte } else { bytes.truncate(index) }
  _ = parse(bytes.utf8_lossy()) catch e {
    expect e.number >= 1 and not e.message.is_empty()
    return
  }
}
