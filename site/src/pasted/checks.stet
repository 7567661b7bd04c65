// Reads the results of checks: a time, a location and a result on each line.
import csv { Separator }
import ../rules/history { Location, Probe }
import ./names { Names, are_distinct }
import ./rows { Flaw, Problem, Row, quoted }

// More than this usually means that the wrong column is being read as the location.
const most_locations = 50

pub data Checks { locations: List<Location>, problems: List<Problem>, has_header: Bool }

const outcome_names: [Str; 5] = ["result", "success", "status", "status_code", "state"]

// `all_outcomes` has each column that a header calls a result, and `outcome` is the best of them.
// Without a header, the `unnamed` column may be a second result, or anything else.
data Columns {
  time: Size = 0,
  location: Size = 1,
  outcome: Size = 2,
  all_outcomes: List<Size> = [],
  unnamed: Size? = 3,
}

type Roster { names: Names = Names(), probes: List<List<Probe>> = [] }
  claim @names.listed.size == @probes.size <= 50

spec fn is_valid_roster(listed: [Text]) -> Bool { listed.size <= 50 and are_distinct(listed) }

// Each line that isn't blank or the header is either read or counted as unreadable.
spec fn Checks.accounts_for(self, text: Str) -> Bool {
  @locations.sum(location => location.probes.size) + @problems.size + Int(@has_header)
    == text.lines().count(line => not rows.is_blank(line))
}

pub fn read(text: Str) -> Checks {
  claim result.accounts_for(text)
  claim is_valid_roster(result.locations.map(location => location.name))

  read_with(text, rows.separator_of(text, (part, tried) => read_with(part, tried).problems.size))
}

fn read_with(text: Str, separator: Separator) -> Checks {
  claim result.accounts_for(text)
  claim is_valid_roster(result.locations.map(location => location.name))

  lines = rows.filled_lines(text)
  named = columns_named(rows.headings(lines, separator))
  has_header = named is not none
  columns = named else Columns {}
  var roster = Roster {}, problems = List<Problem>()
  for done, line in lines[Int(has_header)..] {
    invariant roster.probes.sum(own => own.size) + problems.size == done

    roster.add(line.row(separator), columns) catch flaw {
      problems.push(Problem { line: line.number, reason: flaw.reason })
    }
  }

  locations =
    List.filled_by(roster.probes.size, i => Location(roster.names.listed[i], roster.probes[i]))
  Checks { locations, problems, has_header }
}

fn columns_named(names: [Text]) -> Columns? {
  Columns {
    time: try find_any(names, ["timestamp", "datetime", "checked_at", "time", "date"]),
    location: try find_any(names, ["location", "region", "probe", "site", "source"]),
    outcome: try find_any(names, outcome_names),
    all_outcomes: outcome_names.filter_map(name => find_any(names, [name])),
    unnamed: none,
  }
}

// An earlier choice is preferred, wherever its column is.
fn find_any(names: [Text], choices: [Str]) -> Size? {
  for choice in choices {
    if names.find_where(name => name == choice) is some(position) { return position }
  }

  none
}

fn probe_in(row: Row, columns: Columns) -> Probe {
  cells = row.whole_cells()
  is_short = cells.size <= max(columns.time, max(columns.location, columns.outcome))
  if row.has_open_quote and (is_short or columns.all_outcomes.any(it => it >= cells.size)) {
    fail rows.misplaced_quote
  }

  if is_short {
    fail Flaw { reason: "Give a time, a location and a result, with commas or tabs between them." }
  }

  at = rows.time_in(row.cells, columns.time)
  outcome = cells[columns.outcome]
  has_failed = is_failure(outcome)
    else fail Flaw { reason: "{quoted(outcome)} isn't a result like up, down or 503." }

  // A page can answer 200 and still fail its check. A 404 beside "up" may be what was expected.
  is_called_failed = columns.all_outcomes.any(it => it < cells.size and is_failure_word(cells[it]))
    or (columns.unnamed is some(it) and it < cells.size and is_plain_failure(cells[it]))
  Probe { at, has_failed: has_failed or is_called_failed }
}

fn is_failure_word(cell: Str) -> Bool { is_failure(cell) == true and cell.parse_digits(10) is none }

// In a column with no name, "false" could answer any question.
fn is_plain_failure(cell: Str) -> Bool { is_failure_word(cell) and cell.lower_ascii() != "false" }

fn is_failure(outcome: Str) -> Bool? {
  match outcome.lower_ascii() {
    "up" | "ok" | "pass" | "passed" | "success" | "true" | "1" => false
    "down" | "fail" | "failed" | "failure" | "error" | "timeout" | "false" | "0" => true
    else => match try outcome.parse_digits(10) {
      200..=399 => false
      400..=599 => true
      else => none
    }
  }
}

fn Roster.add(edit self, row: Row, columns: Columns) {
  claim @probes.sum(own => own.size) == (old @probes).sum(own => own.size) + Int(succeeds)

  probe = probe_in(row, columns)
  name = row.cells[columns.location]
  @names.check(name, "location", most_locations)

  // "Oslo" and "oslo" are one location, or it could make a quorum with itself.
  position = @names.enroll(name)
  if position == @probes.size { @probes.push([]) }
  @probes[position].push(probe)
}
