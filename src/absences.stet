// Finds a trip that an away, busy or closed line says couldn't have happened.
import ./calendar { Period }
import ./pool { Child, Family, FamilyId, Trip, names }

pub type Absent = riders(List<Child>) | driver(FamilyId) | everyone

// One of the times on an away, busy or closed line.
pub data Absence { line_number: Int, who: Absent, period: Period }

pub data TripLine { line_number: Int, trip: Trip }

pub data Contradiction { earlier_line: Int, later_line: Int, reason: Text }

// Returns the first that a reader of the file would meet.
pub fn first_contradiction(
  families: [Family],
  lines: [TripLine],
  absences: [Absence],
) -> Contradiction? {
  // A long history has many of both, so an absence is only compared with the trips on its dates.
  by_date = lines.sorted_indexes((a, b) => a.trip.run.date < b.trip.run.date)
  var first: Contradiction? = none
  for absence in absences {
    // A weekly absence may have begun after the trip.
    :dated(from, to) = absence.period.days else continue
    start = by_date.partition_point(index => lines[index].trip.run.date < from)
    end = by_date.partition_point(index => lines[index].trip.run.date <= to)
    for index in by_date[start..end] {
      line = lines[index]
      reason = absence.objection_to(line.trip, families) else continue
      earlier_line = min(absence.line_number, line.line_number)
      later_line = max(absence.line_number, line.line_number)
      if first is some(other)
          and (other.later_line, other.earlier_line) <= (later_line, earlier_line) {
        continue
      }

      first = Contradiction { earlier_line, later_line, reason }
    }
  }

  first
}

fn Absence.objection_to(self, trip: Trip, families: [Family]) -> Text? {
  if not @period.covers(trip.run) { return none }
  match @who {
    :riders(children) => {
      away = trip.riders.filter(child => children.has(child))
      if away.is_empty() { return none }
      "{names(away)} can't ride on {trip.run} while away"
    }
    :driver(family) => {
      if trip.driver != family { return none }
      "{families[family].name} can't drive on {trip.run} while busy"
    }
    :everyone => "there can't be a trip on {trip.run} while school is closed"
  }
}
