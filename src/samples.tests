// The carpools that the tests of the commands share. A name that ends in `_file` is a whole file,
// and any other is some lines to put in one.

pub const three_families = """
  family Alvarez: Ana, Luis
  family Brown: Ben
  family Chen: Mei

  """

pub const four_families = three_families + "family Diallo: Awa\n"
pub const five_families = four_families + "family Evans: Tom\n"

pub const history_file = four_families + """
  trip 2027-01-05 pm Brown: Ana, Mei
  trip 2027-01-04 pm Alvarez: Ana, Ben
  trip 2027-01-04 am Alvarez: Ana, Luis, Ben, Mei
  trip 2027-01-05 am Alvarez: Luis, Ben, Mei

  """

// Seats run short on Tuesday, and no car is free on Wednesday.
pub const next_week_file = history_file + """
  seats Brown: 2
  seats Chen: 2
  drives Brown: mon to tue
  drives Chen: mon
  needs Ben, Mei: mon to tue am
  needs Awa: mon to wed am

  """

// Any one of the cars is enough.
pub const one_morning_file = three_families + """
  seats Alvarez: 3
  seats Brown: 3
  seats Chen: 3
  drives Alvarez: mon am
  drives Brown: mon am
  drives Chen: mon am
  needs Ana, Ben, Mei: mon am

  """

// Diallo has no car, and nobody drives or needs a ride yet.
pub const three_cars_file = four_families + """
  seats Alvarez: 4
  seats Brown: 3
  seats Chen: 4

  """

pub const monday_file = three_families + """
  seats Alvarez: 4
  seats Brown: 3
  seats Chen: 3
  drives Alvarez: mon to tue
  drives Brown: mon to tue
  drives Chen: mon to tue
  needs Ana, Mei: mon
  needs Luis, Ben: mon am

  """

// These book `monday_file` as it's planned.
pub const monday_booked_lines = """
  booked 2027-01-11 am Alvarez: Ana, Luis, Ben, Mei
  booked 2027-01-11 pm Chen: Mei, Ana

  """
