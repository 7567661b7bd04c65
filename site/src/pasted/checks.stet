// Reads checks: a time, a location, a result and perhaps a service on each line.
import csv { Separator }
import ../rules/history { Probe, Service }
import ./headers { find_any, one_of, service_column }
import ./intake { Check, Intake, are_named_apart }
import ./layout { Layout }
import ./names { Names, are_among, are_distinct }
import ./problems { Flaw, Problem }
import ./results { ResultColumns, result_headings }
import ./rows { Row }
import ./unseen { word_in }

// `service_names` is none unless a column has them. `location_names` is for the whole paste.
pub data Checks {
  services: List<Service>,
  service_names: Names?,
  location_names: List<Text>,
  problems: List<Problem>,
  has_header: Bool,
}

const time_headings: [Str; 5] = ["timestamp", "datetime", "checked_at", "time", "date"]
const location_headings: [Str; 5] = ["location", "region", "probe", "site", "source"]

pub const header_advice = headers.advice(
  "Call the time's column {one_of(time_headings)}. For the location, use {one_of(location_headings)}. For a result, use {one_of(result_headings)}."
)

// The defaults are for checks with no header.
type Columns {
  headings: List<Text> = [],
  time: Size = 0,
  location: Size = 1,
  results: ResultColumns = :unheaded,
  service: Size? = none,
  layout: Layout = Layout([0, 1, 2], 0),
}
  claim every column, heading in @headings {
    if result_headings.has(heading) {
      @results is :headed(preferred, others) and (column == preferred or others.has(column))
    }
  }

// Nothing is listed twice, and the limits hold for the whole paste.
spec fn Checks.has_valid_names(self) -> Bool {
  @services.size <= 20
    and are_named_apart(@services)
    and @location_names.size <= 50
    and are_distinct(@location_names)
    and every service in @services {
      own = service.history.locations.map(location => location.name)
      are_distinct(own) and are_among(own, @location_names)
    }
}

// Each line that isn't blank or the header is either read or counted as unreadable.
spec fn Checks.accounts_for(self, text: Str) -> Bool {
  @services.sum(service => service.history.locations.sum(location => location.probes.size))
      + @problems.size
      + Int(@has_header)
    == text.lines().count(line => not rows.is_blank(line))
}

pub fn read(text: Str) -> Checks {
  claim result.accounts_for(text)
  claim result.has_valid_names()

  read_with(text, rows.separator_of(text, (part, tried) => read_with(part, tried).problems.size))
}

fn read_with(text: Str, separator: Separator) -> Checks {
  claim result.accounts_for(text)
  claim result.has_valid_names()

  lines = rows.filled_lines(text)
  headed = columns_under(headers.headings_in(lines, separator))
  has_header = headed is not none
  columns = headed else Columns {}
  var gathered = Intake(columns.service is not none), problems = List<Problem>()
  for done, line in lines[Int(has_header)..] {
    invariant gathered.check_count() + problems.size == done

    gathered.add(check_in(line.row(separator), columns)) catch flaw {
      problems.push(headers.problem_with(line, flaw, separator, columns.headings))
    }
  }

  Checks {
    services: gathered.all_services(),
    service_names: gathered.services,
    location_names: gathered.locations.listed,
    problems,
    has_header,
  }
}

fn columns_under(headings: [Text]) -> Columns? {
  time = try find_any(headings, time_headings)
  location = try find_any(headings, location_headings)
  result_columns = try ResultColumns.under(headings)
  service = service_column(headings)
  layout =
    Layout([time, location, service].filter_map(it => it) + result_columns.all(), headings.size)
  Columns { headings, time, location, results: result_columns, service, layout }
}

// The columns that an open quote has to come after. The service has its own turn, in `service_in`.
fn Columns.of_probe(self) -> List<Size> { [@time, @location] + @results.all() }

// Whether a column that's headed as a result has a word for failure.
spec fn Columns.name_a_failure(self, cells: [Text]) -> Bool {
  any column, heading in @headings {
    result_headings.has(heading)
      and column < cells.size
      and word_in(cells[column]) is "down" | "fail" | "failed" | "failure" | "error" | "timeout"
        | "false"
  }
}

fn check_in(row: Row, columns: Columns) -> Check {
  probe = probe_in(row, columns)
  Check { service: service_in(row, columns), location: row.cells[columns.location], probe }
}

const too_few_cells = Flaw {
  reason: "Give a time, a location and a result, with commas or tabs between them.",
}

fn probe_in(row: Row, columns: Columns) -> Probe {
  claim if succeeds and columns.name_a_failure(row.whole_cells()) { result.has_failed }

  // Nor do the other results make such a check unreadable.
  claim if columns.name_a_failure(row.cells)
      and not row.has_open_quote
      and max(columns.time, columns.location) < row.cells.size
      and columns.layout.check_width(row.cells) succeeds
      and columns.layout.time_in(row.cells, columns.time) succeeds {
    succeeds
  }

  // The cells mean nothing unless they're in their columns, whole and all there.
  columns.layout.check_width(row.cells)
  cells = row.whole_cells()
  if row.has_open_quote and columns.of_probe().any(column => column >= cells.size) {
    fail rows.misplaced_quote
  }

  if max(columns.time, columns.location) >= cells.size { fail too_few_cells }
  deciding_cell = columns.results.deciding_cell(cells) else fail too_few_cells

  at = columns.layout.time_in(row.cells, columns.time)
  Probe { at, has_failed: results.is_failure(deciding_cell) }
}

fn service_in(row: Row, columns: Columns) -> Str {
  column = columns.service else return ""
  if column < row.whole_cells().size { return row.cells[column] }
  if row.has_open_quote { fail rows.misplaced_quote }
  ""
}
