// Tries the reader on generated files.
import random
import ../pool_file
import ./generators { Times, each_world, random_period }
import ./slots { all_slots, date_and_leg }

fn mistake_in(text: Str) -> pool_file.BadLine? {
  _ = pool_file.parse(text) catch e { return e }
  none
}

// Unicode's list of what always ends a line.
const line_breaks: List<Text> = [
  "\n",
  "\r\n",
  "\r",
  "\u{b}",
  "\u{c}",
  "\u{85}",
  "\u{2028}",
  "\u{2029}",
]

test "every line is read and counted, whatever comments and breaks are around it" (seed: u64) {
  plain = each_world(seed).text
  var rng = random.new(seed), text = ""
  for line in plain.lines() {
    comment = if rng.below(2) == 0 { " # closed: mon" } else { "" }
    text.add("{line}{comment}{line_breaks[rng.below(line_breaks.size)]}")
  }

  expect pool_file.parse(text) == pool_file.parse(plain)
  _ = pool_file.parse(text + "a mistake") catch e {
    expect e.number == plain.lines().size + 1
    return
  }

  panic("the last line wasn't read")
}

// A line that puts some people on a run, or rules them out by its dates. The school counts as one
// of the people, and is on every trip.
data DrawnLine { text: Text, is_trip: Bool, people: List<Text>, slots: List<Int> }

const drawn_children: List<Text> = ["Ana", "Luis", "Ben", "Mei"]
const drawn_drivers: List<Text> = ["Alvarez", "Brown"]

fn random_absence(edit rng: random.Rng) -> DrawnLine {
  var children = copy drawn_children
  rng.shuffle(edit children)
  away = copy children[..1 + rng.below(3)]
  driver = drawn_drivers[rng.below(2)]
  (head, people): (Text, List<Text>) = match rng.below(3) {
    0 => ("away {away.join(", ")}", away)
    1 => ("busy {driver}", [driver])
    else => ("closed", ["the school"])
  }

  periods = List<Times>.filled_by(1 + rng.below(2), _ => random_period(edit rng, max_days: 4))
  DrawnLine {
    text: "{head}: {periods.map(period => period.text).join(", ")}",
    is_trip: false,
    people,
    slots: periods.filter(period => not period.is_weekly).flat_map(period => period.slots),
  }
}

// Draws up to two cars on one run.
fn random_cars(edit rng: random.Rng, slot: Int) -> List<DrawnLine> {
  when = date_and_leg(slot)
  seated = drawn_children.group_by(_ => rng.below(3))
  var lines = List<DrawnLine>()
  for car, driver in drawn_drivers {
    riders = seated.get(car) else continue
    lines.push(DrawnLine {
      text: "trip {when} {driver}: {riders.join(", ")}",
      is_trip: true,
      people: riders + [driver, "the school"],
      slots: [slot],
    })
  }

  lines
}

// Lists the people whom one line puts on a run that the other rules them out of.
fn DrawnLine.disputes(self, other: DrawnLine) -> List<Text> {
  if @is_trip == other.is_trip or not @slots.any(slot => other.slots.has(slot)) { return [] }
  @people.filter(person => other.people.has(person))
}

// A mistake at the end of the file mustn't be reported ahead of an earlier one.
test "a file is refused at the first line that disagrees with one above about a trip" (seed: u64) {
  var rng = random.new(seed), slots = copy all_slots, lines = List<DrawnLine>()
  rng.shuffle(edit slots)
  trip_slots = slots.first_items(1 + rng.below(6))
  for slot in trip_slots { lines.append(random_cars(edit rng, slot)) }
  absence_count = 1 + rng.below(6)
  for _ in 0..absence_count { lines.push(random_absence(edit rng)) }
  rng.shuffle(edit lines)

  top = "family Alvarez: Ana, Luis\nfamily Brown: Ben, Mei\nseats Alvarez: 4\nseats Brown: 4\n"
  text = top + lines.map(line => "{line.text}\n").join("")
  for later, line in lines {
    earlier = lines[..later].find_where(other => not line.disputes(other).is_empty()) else continue
    mistake = mistake_in(text) else panic("the contradiction was accepted")
    expect mistake_in(text + "a mistake") == mistake
    expect mistake.number == later + 5 and mistake.message.contains("line {earlier + 5}:")
    expect (drawn_children + drawn_drivers).all(name => {
      mistake.message.contains(name) == line.disputes(lines[earlier]).has(name)
    })

    return
  }

  expect mistake_in(text) is none
}
