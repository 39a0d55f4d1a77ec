// Runs the real program's reader and planner on a file, for the model's week.
import ../calendar
import ../ledger { Ledger }
import ../plan { Proposal }
import ../plan_report
import ../pool { Pool }
import ../pool_file
import ../recording
import ./slots { monday }

// `now` is the ledger before the week, and `after` is what it will be if the plan is followed.
pub data Outcome { text: Text, pool: Pool, proposals: List<Proposal>, now: Ledger, after: Ledger }

pub fn outcome_of(text: Str) -> Outcome {
  pool = pool_file.parse(text)
  var now = Ledger(pool.families)
  now.record(pool.trips)
  var after = copy now
  proposals = plan.propose(pool, edit after, calendar.week_of(monday))
  Outcome { text, pool, proposals, now, after }
}

pub fn Outcome.report(self) -> Text {
  plan_report.describe(@pool, monday, @proposals, @now, @after)
}

pub fn Outcome.booked_lines(self) -> Text {
  plan_report.file_lines(@pool, monday, @proposals, :booked)
}

// `file_lines` mustn't be asked for the trips of a week that can't be recorded. Such a week is
// booked again first, as the organizer would, which changes none of its cars.
pub fn Outcome.trip_lines(self) -> Text {
  if recording.can_record(@pool, @proposals) {
    return plan_report.file_lines(@pool, monday, @proposals, :trip)
  }

  again = outcome_of(@text + @booked_lines())
  expect recording.can_record(again.pool, again.proposals)
  plan_report.file_lines(again.pool, monday, again.proposals, :trip)
}

// Lists the cells of each line that starts with `start`.
pub fn rows_of(report: Str, start: Str) -> List<List<Text>> {
  report.lines().filter(line => line.starts_with(start)).map(line => {
    line.split_text("  ").filter(cell => not cell.is_blank()).map(cell => "{cell.trim()}")
  })
}
