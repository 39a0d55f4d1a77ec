// Takes apart one line of the organizer's file, which has the form "KEYWORD SUBJECT: ITEM, ITEM".
import time { Date }
import unicode
import ./calendar { Leg, Period, Run }

// What's wrong with a line, before its number is added.
pub data Mistake { message: Text }

pub table Keyword | example: Str {
  family          | "family Alvarez: Ana, Luis"
  seats           | "seats Alvarez: 4"
  drives          | "drives Alvarez: mon to wed, fri pm"
  busy            | "busy Alvarez: 2027-01-13 am"
  needs           | "needs Ana, Luis: mon to thu, fri am"
  away            | "away Ana: 2027-01-12"
  closed          | "closed: 2027-02-15 to 2027-02-19"
  trip            | "trip 2027-01-04 am Alvarez: Ana, Ben"
  booked          | "booked 2027-01-14 am Brown: Ben, Mei"
  carried         | "carried Alvarez: 1 1/6 behind"
}

// The subject and the items have single spaces between their words.
pub data Line { number: Int, keyword: Keyword, subject: Text, items: List<Text> }

pub fn Line.parse(text: Str, number: Int) -> Line {
  (head, after_colon) = text.cut(':')
  words = head.words().list()
  keyword = Keyword.from_name((words.first() else "").lower_ascii()) else {
    keywords = Keyword.all.map(known => known.name).join(", ")
    fail Mistake { message: "a line has to start with one of: {keywords}" }
  }

  subject = words[1..].join(" ")
  items = split_list(after_colon else "")
  if items.has("") or subject.is_empty() != (keyword == :closed) { fail malformed(keyword) }
  Line { number, keyword, subject, items }
}

fn malformed(keyword: Keyword) -> Mistake {
  Mistake { message: "expected a line like \"{keyword.example}\"" }
}

// Splits at commas, and leaves single spaces between each item's words.
fn split_list(text: Str) -> List<Text> {
  text.split(',').map(item => unicode.trim(item).words().list().join(" "))
}

pub fn Line.only_item(self) -> Text {
  [item] = @items else fail malformed(@keyword)
  item
}

// Reads the items as times.
pub fn Line.periods(self) -> List<Period> {
  @items.map(item => Period.parse(item) else fail Mistake {
    message: "\"{item}\" isn't a time like \"mon\", \"mon to fri am\" or \"2027-01-12 pm\"",
  })
}

// Reads a subject such as "Ana, Luis".
pub fn Line.child_names(self) -> List<Text> { split_list(@subject) }

// Reads a subject such as "2027-01-04 am Alvarez".
pub fn Line.run_and_driver_name(self) -> (Run, Text) {
  words = @subject.words().list()
  [date, leg, _, ..] = words else fail malformed(@keyword)
  run = Run {
    date: Date.parse(date) else fail Mistake { message: "\"{date}\" isn't a date like 2027-01-04" },
    leg: Leg.from_name(leg.lower_ascii()) else fail malformed(@keyword),
  }

  (run, words[2..].join(" "))
}
