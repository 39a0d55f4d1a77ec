// Decides whether a planned week may be turned into trip lines.
import ./bookings { are_honored, is_booked_with }
import ./plan { Proposal }
import ./pool { Pool }

// If any booked line is for one of these runs, every rider was booked in the car that they're in.
pub spec fn may_be_recorded(pool: Pool, week: [Proposal]) -> Bool {
  (every line in pool.bookings {
    every proposal in week { proposal.run != line.run }
  })
    or every proposal in week {
      every car in proposal.seating.cars {
        every child in car.riders { is_booked_with(pool, proposal.run, car.offer.driver, child) }
      }
    }
}

pub fn can_record(pool: Pool, week: [Proposal]) -> Bool {
  proved require every proposal in week { are_honored(pool, proposal.run, proposal.seating.cars) }
  claim if result { may_be_recorded(pool, week) }

  not plan.is_week_booked(pool, week)
    or week.all(proposal => proposal.seating.cars.all(car => car.unbooked_riders().is_empty()))
}
