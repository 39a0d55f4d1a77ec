// The model's calendar, which shares no code with the program's. A slot is a run's number: 0 to 13
// are the runs of the planned week, and any other is in a week before or after it.
import time { Date }

pub const monday = Date { year: 2027, month: 1, day: 11 }
pub const day_names: List<Text> = ["mon", "tue", "wed", "thu", "fri", "sat", "sun"]
pub const leg_names: List<Text> = ["am", "pm"]
pub const all_slots = List<Int>.filled_by(14, slot => slot)
pub const three_weeks_of_slots = List<Int>.filled_by(42, index => index - 14)

// Day 0 is the planned week's Monday.
pub fn date_of(day: Int) -> Text { "2027-01-{(11 + day).zero_pad(2)}" }

pub fn weekday_of(slot: Int) -> Text { day_names[slot.floor_div(2).floor_mod(7)] }

pub fn leg_of(slot: Int) -> Text { leg_names[slot.floor_mod(2)] }

// Writes a slot as a trip line does, as in "2027-01-11 am".
pub fn date_and_leg(slot: Int) -> Text { "{date_of(slot.floor_div(2))} {leg_of(slot)}" }

// Writes a slot as a report does, as in "mon 2027-01-11 am".
pub fn name_of(slot: Int) -> Text { "{weekday_of(slot)} {date_and_leg(slot)}" }
