// School runs, and the ways to name a set of them, such as "mon to thu am" or "2027-01-12".
import time { Date }

// The way to school, or the way home.
pub type Leg = am | pm

// One journey to school or back, which may take several cars.
pub data Run { date: Date, leg: Leg }

pub Run is Shown {
  fn text(self) -> Text { "{@date} {@leg.name}" }
}

pub type Weekday = mon | tue | wed | thu | fri | sat | sun

pub fn Run.weekday(self) -> Weekday { Weekday.all[@date.weekday() - 1] }

pub fn Run.with_weekday(self) -> Text { "{@weekday().name} {self}" }

// Lists the runs from Monday to Sunday of the week that has this date.
pub fn week_of(date: Date) -> List<Run> {
  monday = date.monday()
  [0, 1, 2, 3, 4, 5, 6]
    .filter_map(days => monday.plus_days(days))
    .flat_map(day => Leg.all.map(leg => Run { date: day, leg }))
}

// A range includes both of its ends.
pub type Days = weekly(first: Weekday, last: Weekday) | dated(first: Date, last: Date)

// With no leg, it covers both.
pub data Period { days: Days, leg: Leg? }

pub fn Period.covers(self, run: Run) -> Bool {
  is_on_day = match @days {
    :weekly(first, last) => Int(first) <= Int(run.weekday()) <= Int(last)
    :dated(first, last) => first <= run.date <= last
  }

  is_on_day and (@leg is none or @leg == run.leg)
}

// When a child needs a ride, or when a family can drive.
pub data Schedule { usual: List<Period> = [], exceptions: List<Period> = [] }

pub fn Schedule.includes(self, run: Run) -> Bool {
  // An absence or a busy day is never overruled.
  claim every period in @exceptions {
    if period.covers(run) { not result }
  }

  // Nothing else takes a usual run away.
  claim result
    or (every period in @usual { not period.covers(run) })
    or (any period in @exceptions { period.covers(run) })

  @usual.any(period => period.covers(run)) and not @exceptions.any(period => period.covers(run))
}

// Reads a weekday, a date or a range of either, and then "am" or "pm" if it's only one way.
pub fn Period.parse(text: Str) -> Period? {
  lowered = text.lower_ascii()
  var words = lowered.words().list()
  leg = Leg.from_name(try words.last())
  if leg is not none { _ = words.pop() }

  days = match words {
    [day] => try parse_days(day, day)
    [first, "to", last] => try parse_days(first, last)
    else => return none
  }

  Period { days, leg }
}

// A range that runs backward would silently cover nothing, so it's refused.
fn parse_days(from: Str, to: Str) -> Days? {
  if Weekday.from_name(from) is some(first) {
    last = try Weekday.from_name(to)
    return if Int(first) <= Int(last) { :weekly(first, last) } else { none }
  }

  first = try Date.parse(from)
  last = try Date.parse(to)
  if first <= last { :dated(first, last) } else { none }
}
