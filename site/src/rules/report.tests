import ../testing/sketch { history_of, letters }
import ./timeline { judge, together }

fn report_on(row: Str, period: Span, windows: [(Int, Int)] = []) -> Report {
  judged = judge(history_of([row], windows: windows), 1, 1)
  Report(Ledger(judged, 1), period, 75_000)
}

fn seconds_charged(report: Report) -> List<(Int, Int)> {
  report.charges.map(it => (it.down, it.excused))
}

test "an outage that outlasts a window is one incident, charged for the part outside it" {
  report = report_on("+xxxxxx+++", Span { from: 0, to: 10 }, windows: [(0, 5)])
  expect seconds_charged(report) == [(2, 4)]
}

test "an outage in one service's window is excused, even while another isn't being checked" {
  planned = judge(history_of(["xxxx"], windows: [(0, 4)]), 1, 1)
  patchy = judge(history_of(["+  x"]), 1, 1)
  report = Report(Ledger(together([planned, patchy]), 1), Span { from: 0, to: 4 }, 75_000)
  expect report.tally == Tally { down: 1, maintenance: 1, unknown: 2 }
  expect seconds_charged(report) == [(1, 3)]
}

test "an incident is charged only for its part of the period" {
  expect seconds_charged(report_on("xxxx+x++xxxx", Span { from: 2, to: 9 })) == [(3, 0), (1, 0)]
}

test "a period between two flickers has no incident" {
  expect report_on("x+x", Span { from: 1, to: 2 }).charges.is_empty()
}

test "the longest incident is the one that was down longest, and the first of a tie" {
  report = report_on("x+x+x++xxxx++xxxx++xxxxxx", Span { from: 0, to: 25 }, windows: [(19, 23)])
  expect report.longest()?.incident.span == Span { from: 7, to: 11 }
}

test "an outage that's wholly excused is never the longest incident" {
  expect report_on("+xx+", Span { from: 0, to: 4 }, windows: [(0, 4)]).longest() is none
}

test "the budget falls during each outage, and runs out partway through one" {
  report = report_on("++xx+++xxx++", Span { from: 0, to: 12 })
  corners = report.balances.map(it => (it.at, it.left))
  expect corners == [(0, 3), (2, 3), (4, 1), (7, 1), (10, -2), (12, -2)]
  expect report.overspent_at() == 8
}

test "a budget that's used exactly isn't overspent" {
  expect report_on("+++x", Span { from: 0, to: 4 }).overspent_at() is none
}

table Mark | letter: Str {
  passed   | "+"
  failed   | "x"
  missed   | " "
}

type Small = Int where 0 <= it <= 15

test "the incidents and the line agree with a count of the seconds" (
  marks: List<Mark>,
  windows: List<(Small, Small)>,
  from: Small,
  extra: Small,
) {
  row = marks.map(mark => mark.letter).join("")
  spans = windows.map(((start, more)) => (Int(start), start + more % 4 + 1))
  period = Span { from, to: from + extra + 1 }
  report = report_on(row, period, windows: spans)
  seconds = letters(judge(history_of([row], windows: spans), 1, 1).states, period.to)

  expect report.charges.sum(it => it.down) == seconds[from..].bytes.count(it => it == 'D')
  for balance in report.balances {
    spent = seconds[from..balance.at].bytes.count(it => it == 'D')
    expect balance.left == report.allowance() - spent
  }
}
