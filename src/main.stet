// The command: reads the organizer's file, and prints a report. It never changes the file.
import cli
import io
import system
import time { Date }
import zone
import ./bookings { are_honored }
import ./calendar
import ./ledger { Ledger, Unbalanced, WrongShares }
import ./plan { Proposal }
import ./plan_report { LineKind }
import ./pool { Pool }
import ./pool_file
import ./recording
import ./standings

// Keeps a school carpool fair.
data Options { command: Command }

type Command =
  | plan(file: cli.File, PlanOptions)      // propose next week's drivers
  | standings(file: cli.File)              // show who is behind and who is ahead
  | explain(file: cli.File, family: Text)  // list the trips behind one family's standing

data PlanOptions {
  week: Date?,        // plan the week that has this date, such as 2027-01-11
  as_trips: Bool,     // print the trip lines of --week, to add to the file once they're driven
  as_bookings: Bool,  // print booked lines, to add to the file so that the plan stays put
}
  where not (as_trips and as_bookings), "give --as-trips or --as-bookings, but not both",
    not as_trips or week is not none, "give --week with --as-trips, to say which week was driven"

Options is cli.Cli { command as "COMMAND" }

PlanOptions is cli.Cli {
  week as "--week DATE", as_trips as "--as-trips", as_bookings as "--as-bookings"
}

// The two flags are read here, and nowhere else. It's none for a plain plan.
fn PlanOptions.line_kind(self) -> LineKind? {
  if @as_trips { :trip } else if @as_bookings { :booked } else { none }
}

// Trips are only ever written for a week that the organizer named.
claim before plan_report.file_lines(_, _, proposals, kind) {
  kind != :trip or any cli.read<Options>(_, _, _, _, _) returned options {
    options.command is :plan(_, asked)
      and asked.week is some(date)
      and proposals.map(proposal => proposal.run) == calendar.week_of(date)
  }
}

const child_has_no_ride: u8 = 1
const bad_input: u8 = 2
const broke_down: u8 = 3

const error_prefix: LogLine = "carpool:"

// Its message is printed as one line, and is cut off at 1,000 bytes.
data Failure { exit_code: u8, message: Text }

// A week that can't be recorded. Its lines are printed whole, since they have to name every child.
data Refusal { lines: Text }

fn read_pool(file: cli.File) -> Pool {
  text = io.read_text(file.path()) catch e {
    fail Failure { exit_code: bad_input, message: "{e.unquoted()}" }
  }

  pool_file.parse(text) catch e {
    fail Failure { exit_code: bad_input, message: "{file}:{e.number}: {e.message}" }
  }
}

fn ledger_of(pool: Pool, file: cli.File) -> Ledger {
  claim if succeeds { result.holds(pool.trips) }
  claim if succeeds { result.starts_from(pool.families) }

  var ledger = Ledger(pool.families) catch Unbalanced(sum) {
    line_number = pool.families.filter_map(family => family.carried?.line_number).max()
      else panic("nothing was carried in")
    total = standings.standing(sum.excess, sum.whole)
    fail Failure {
      exit_code: bad_input,
      message: "{file}:{line_number}: the carried standings have to add up to zero, but come to {total}",
    }
  }

  ledger.record(pool.trips)
  ledger
}

fn print(report: Str) {
  io.write_stdout(report) catch e {
    fail Failure { exit_code: broke_down, message: "the output is incomplete: {e}" }
  }
}

fn a_week_from_today() -> Date {
  local = zone.local(system.time_zone()) catch _ {
    fail Failure { exit_code: bad_input, message: "the time zone is unknown, so give --week" }
  }

  local.to_local(Clock.now()).date.plus_days(7) else panic("the clock is past the year 9999")
}

// `now` is the ledger before the week, and `after` is what it will be if the plan is followed.
data PlannedWeek { monday: Date, proposals: List<Proposal>, now: Ledger, after: Ledger }

spec fn PlannedWeek.honors_bookings(self, pool: Pool) -> Bool {
  every proposal in @proposals { are_honored(pool, proposal.run, proposal.seating.cars) }
}

fn PlannedWeek.exit_code(self) -> u8 {
  if @proposals.all(proposal => proposal.seating.stranded.is_empty()) {
    0
  } else {
    child_has_no_ride
  }
}

fn plan_week(pool: Pool, file: cli.File, date: Date) -> PlannedWeek {
  proved require pool.lists_each_child_once(), pool.repeats_no_child_in_a_booking()
  proved require pool.has_each_childs_family()
  claim if succeeds { result.honors_bookings(pool) }
  claim if succeeds {
    result.proposals.map(proposal => proposal.run) == calendar.week_of(date)
  }

  now = ledger_of(pool, file)
  var after = copy now
  proposals = plan.propose(pool, edit after, calendar.week_of(date))
  PlannedWeek { monday: date.monday(), proposals, now, after }
}

// With no kind of line, it prints the plan for the families to read.
fn print_plan(pool: Pool, week: PlannedWeek, line_kind: LineKind?) {
  proved require week.honors_bookings(pool)

  match line_kind {
    none => print(plan_report.describe(pool, week.monday, week.proposals, week.now, week.after))
    some(kind) => {
      if kind == :trip { check_recordable(pool, week) }
      print_file_lines(pool, week, kind)
    }
  }
}

fn check_recordable(pool: Pool, week: PlannedWeek) {
  proved require week.honors_bookings(pool)
  claim if succeeds { recording.may_be_recorded(pool, week.proposals) }

  if not recording.can_record(pool, week.proposals) {
    fail Refusal { lines: plan_report.refusal_to_record(pool, week.proposals) }
  }
}

fn print_file_lines(pool: Pool, week: PlannedWeek, kind: LineKind) {
  proved require kind != :trip or recording.may_be_recorded(pool, week.proposals)

  // The lines usually go into the file unseen. These come first, in case that fails partway.
  for notice in plan_report.no_ride_notices(week.proposals) { io.print_error(notice) }
  print(plan_report.file_lines(pool, week.monday, week.proposals, kind))
}

// Returns the exit code.
fn run(command: Command) -> u8 {
  match command {
    :plan(file, options) => {
      pool = read_pool(file)
      week = plan_week(pool, file, options.week else a_week_from_today())
      print_plan(pool, week, options.line_kind())
      week.exit_code()
    }
    :standings(file) => {
      pool = read_pool(file)
      print(standings.overview(pool, ledger_of(pool, file)))
      0
    }
    :explain(file, name) => {
      pool = read_pool(file)
      family = pool.find_family(name)
        else fail Failure { exit_code: bad_input, message: "no family is named \"{name}\"" }
      print(standings.statement(pool, ledger_of(pool, file), family))
      0
    }
  }
}

fn main() -> u8 {
  options = cli.read<Options>("carpool") catch e { return cli.report(e) }
  run(options.command) catch e {
    match e {
      Failure(failure) =>
        io.report(failure.exit_code, "{error_prefix} {system.unquoted_line(failure.message)}")
      WrongShares(_) => io.report(broke_down, "{error_prefix} Python divided a trip wrongly")
      Refusal(refusal) => {
        io.print_error("{error_prefix} {refusal.lines}")
        bad_input
      }
    }
  }
}
