// A slow, plain reading of README.md's rules, a second at a time, to compare whole reports with.
// It calls none of the rules' code, so that one slip can't change both.
import random
import ./ledger { Charge, Ledger }
import ./report { Report }
import ./sketch { history_of, letters }
import ./span { Span }
import ./tally { Tally }
import ./timeline { judge }

// Every check is stale by this second, and every window and period is over.
const horizon = 32

// The rows and windows are as in sketch.tests.
data Scene {
  rows: List<Text>,
  windows: List<(Int, Int)>,
  quorum: Size,
  lifetime: Size,
  gap: Size,
  target: Int,
  period: Span,
}

fn Scene.mark_at(self, row: Str, second: Int) -> u8 {
  for age in 0..@lifetime {
    if row.bytes.get(second - age) is some(mark) and mark != ' ' { return mark }
  }

  ' '
}

fn Scene.is_outage(self, second: Int) -> Bool {
  @rows.count(row => @mark_at(row, second) == 'x') >= @quorum
}

fn Scene.letter_at(self, second: Int) -> Literal {
  if @windows.any(((from, to)) => from <= second < to) { return "M" }
  if @is_outage(second) { return "D" }
  if @rows.any(row => @mark_at(row, second) == '+') { "U" } else { "?" }
}

fn Scene.seconds_marked(self, letter: Str) -> List<Int> {
  var seconds = List<Int>()
  for second in @period.from..@period.to {
    if @letter_at(second) == letter { seconds.push(second) }
  }

  seconds
}

fn Scene.unconfirmed(self) -> Int {
  @seconds_marked("?").count(second => @rows.any(row => @mark_at(row, second) == 'x'))
}

// A row of the incident table.
data Entry { from: Int, to: Int, outages: Int = 0, down: Int = 0, excused: Int = 0 }

fn Scene.entries(self) -> List<Entry> {
  var entries = List<Entry>()
  for second in 0..horizon {
    if not @is_outage(second) { continue }
    is_joined = entries.last() is some(last) and second - last.to <= @gap
    if not is_joined { entries.push(Entry { from: second, to: second }) }

    edit entry = entries[entries.size - 1]
    entry.to = second + 1
    if not @is_outage(second - 1) { entry.outages += 1 }
    if @period.from <= second < @period.to {
      if @letter_at(second) == "M" { entry.excused += 1 } else { entry.down += 1 }
    }
  }

  entries.filter(entry => entry.down + entry.excused > 0)
}

fn entry_of(charge: Charge) -> Entry {
  Entry {
    from: charge.incident.span.from,
    to: charge.incident.span.to,
    outages: charge.incident.outages.size,
    down: charge.down,
    excused: charge.excused,
  }
}

fn share(part: Int, all: Int) -> Int? {
  if all == 0 { none } else { part * 100_000 / all }
}

fn expect_agreement(scene: Scene) {
  judged = judge(
    history_of(scene.rows.map(row => row[..]), windows: scene.windows),
    scene.quorum,
    scene.lifetime,
  )
  found = Report(Ledger(judged, scene.gap), scene.period, scene.target)
  expect letters(judged.states, horizon)
    == List.filled_by(horizon, it => scene.letter_at(it)).join("")

  [up, down, planned, unknown] = ["U", "D", "M", "?"].map(it => scene.seconds_marked(it).size)
    else panic("there are four states")
  expect found.tally == Tally { up, down, maintenance: planned, unknown }
  expect found.tally.availability() == share(up, up + down)
  expect found.tally.worst_case() == share(up, up + down + unknown)

  if_down = share(up, up + down + scene.unconfirmed())
  expect found.unconfirmed == scene.unconfirmed() and found.availability_if_confirmed() == if_down
  expect (found.standing() is none) == (up + down == 0)
  expect (found.standing() == :misses) == (share(up, up + down) is some(it) and it < scene.target)
  expect (found.standing() == :meets)
    == (up + down > 0 and if_down is some(it) and it >= scene.target)

  entries = scene.entries()
  expect found.charges.map(entry_of) == entries
  ranked = entries.filter(it => it.down > 0).sorted_by(it => (-it.down, it.from))
  expect found.longest().map(entry_of) == ranked.first()

  allowance = (up + down) * (100_000 - scene.target) / 100_000
  downtime = scene.seconds_marked("D")
  expect found.allowance() == allowance and found.budget_left() == allowance - down
  expect found.overspent_at() == downtime.get(allowance)
  for balance in found.balances {
    expect balance.left == allowance - downtime.count(second => second < balance.at)
  }
}

// Generated lists are mostly too short for outages, windows and the period to cut each other, so
// the scene is drawn from a seed.
fn scene_from(seed: u32) -> Scene {
  var rng = random.new(seed)
  rows = List.filled_by(1 + rng.below(4), _ => {
    List.filled_by(24, _ => ["+", "x", " "][rng.below(3)]).join("")
  })

  windows = List.filled_by(rng.below(4), _ => {
    start = rng.below(26)
    (start, start + 1 + rng.below(5))
  })

  from = rng.below(20) - 2
  Scene {
    quorum: 1 + rng.below(rows.size),
    lifetime: 1 + rng.below(4),
    gap: rng.below(5),
    target: rng.below(11) * 10_000,
    period: Span { from, to: from + 1 + rng.below(horizon - from) },
    rows,
    windows,
  }
}

test "a report agrees with the model, whatever the locations, windows and rules" (seed: u32) {
  expect_agreement(scene_from(seed))
}

test "the first scenes agree too, and have each of the hard cases in them" {
  var overruns = 0, excused = 0, cut_flickers = 0, ties = 0
  for seed in 0..300 {
    scene = scene_from(u32(seed))
    expect_agreement(scene)
    if scene.quorum == 1 { continue }

    entries = scene.entries()
    most = entries.map(it => it.down).max() else continue
    overruns += entries.count(it => it.down > 0 and it.excused > 0)
    excused += entries.count(it => it.down == 0)
    cut_flickers += entries.count(it => it.outages > 1 and it.from < scene.period.from)
    if most > 0 and entries.count(it => it.down == most) > 1 { ties += 1 }
  }

  for cases in [overruns, excused, cut_flickers, ties] { expect cases >= 3 }
}
