// A slow, plain reading of README.md's rules, a second at a time, to compare whole reports with.
// It calls none of the rules' code, so that one slip can't change both.
import random
import ../testing/sketch { history_of, letters }
import ./ledger { Charge, Ledger }
import ./report { Report }
import ./span { Span }
import ./tally { Tally }
import ./timeline { Timeline, judge, together }

// Every check is stale by this second, and every window and period is over.
const horizon = 32

// The rows and windows are as in sketch.tests.
data Service { rows: List<Text>, windows: List<(Int, Int)>, quorum: Size }

data Scene { services: List<Service>, lifetime: Size, gap: Size, target: Int, period: Span }

fn Scene.mark_at(self, row: Str, second: Int) -> u8 {
  for age in 0..@lifetime {
    if row.bytes.get(second - age) is some(mark) and mark != ' ' { return mark }
  }

  ' '
}

fn Scene.failing(self, service: Service, second: Int) -> Int {
  service.rows.count(row => @mark_at(row, second) == 'x')
}

fn Scene.is_outage(self, second: Int) -> Bool {
  @services.any(service => @failing(service, second) >= service.quorum)
}

fn Scene.own_letter(self, service: Service, second: Int) -> Literal {
  if service.windows.any(((from, to)) => from <= second < to) { return "M" }
  if @failing(service, second) >= service.quorum { return "D" }
  if service.rows.any(row => @mark_at(row, second) == '+') { "U" } else { "?" }
}

fn Scene.letter_at(self, second: Int) -> Literal {
  if @services.all(service => @own_letter(service, second) == "U") { return "U" }
  if @services.any(service => @own_letter(service, second) == "D") { return "D" }
  if @services.any(service => @own_letter(service, second) == "?") { "?" } else { "M" }
}

fn Scene.seconds_marked(self, letter: Str) -> List<Int> {
  var seconds = List<Int>()
  for second in @period.from..@period.to {
    if @letter_at(second) == letter { seconds.push(second) }
  }

  seconds
}

fn Scene.unconfirmed(self) -> Int {
  @seconds_marked("?").count(second => {
    @services.any(service => @own_letter(service, second) == "?" and @failing(service, second) > 0)
  })
}

// A row of the incident table.
data Entry { from: Int, to: Int, outages: Int = 0, down: Int = 0, excused: Int = 0 }

fn Scene.entries(self) -> List<Entry> {
  var entries = List<Entry>()
  for second in 0..horizon {
    if not @is_outage(second) { continue }
    is_joined = entries.last() is some(last) and second - last.to <= @gap
    if not is_joined { entries.push(Entry { from: second, to: second }) }

    edit entry = entries[entries.size - 1]
    entry.to = second + 1
    if not @is_outage(second - 1) { entry.outages += 1 }
    if @period.from <= second < @period.to {
      if @letter_at(second) == "D" { entry.down += 1 } else { entry.excused += 1 }
    }
  }

  entries.filter(entry => entry.down + entry.excused > 0)
}

fn entry_of(charge: Charge) -> Entry {
  Entry {
    from: charge.incident.span.from,
    to: charge.incident.span.to,
    outages: charge.incident.outages.size,
    down: charge.down,
    excused: charge.excused,
  }
}

fn share(part: Int, all: Int) -> Int? {
  if all == 0 { none } else { part * 100_000 / all }
}

fn timelines_of(scene: Scene) -> List<Timeline> {
  scene.services.map(
    service => judge(
      history_of(service.rows.map(row => row[..]), windows: service.windows),
      service.quorum,
      scene.lifetime,
    )
  )
}

fn expect_agreement(scene: Scene) {
  judged = together(timelines_of(scene))
  found = Report(Ledger(judged, scene.gap), scene.period, scene.target)
  expect letters(judged.states, horizon)
    == List.filled_by(horizon, it => scene.letter_at(it)).join("")

  [up, down, planned, unknown] = ["U", "D", "M", "?"].map(it => scene.seconds_marked(it).size)
    else panic("there are four states")
  expect found.tally == Tally { up, down, maintenance: planned, unknown }
  expect found.tally.availability() == share(up, up + down)
  expect found.tally.worst_case() == share(up, up + down + unknown)

  if_down = share(up, up + down + scene.unconfirmed())
  expect found.unconfirmed == scene.unconfirmed() and found.availability_if_confirmed() == if_down
  expect (found.standing() is none) == (up + down == 0)
  expect (found.standing() == :misses) == (share(up, up + down) is some(it) and it < scene.target)
  expect (found.standing() == :meets)
    == (up + down > 0 and if_down is some(it) and it >= scene.target)

  entries = scene.entries()
  expect found.charges.map(entry_of) == entries
  ranked = entries.filter(it => it.down > 0).sorted_by(it => (-it.down, it.from))
  expect found.longest().map(entry_of) == ranked.first()

  allowance = (up + down) * (100_000 - scene.target) / 100_000
  downtime = scene.seconds_marked("D")
  expect found.allowance() == allowance and found.budget_left() == allowance - down
  expect found.overspent_at() == downtime.get(allowance)
  for balance in found.balances {
    expect balance.left == allowance - downtime.count(second => second < balance.at)
  }
}

// Generated lists are mostly too short for outages, windows and the period to cut each other, so
// the scene is drawn from a seed.
fn scene_from(seed: u32) -> Scene {
  var rng = random.new(seed)
  rows = List.filled_by(1 + rng.below(4), _ => {
    List.filled_by(24, _ => ["+", "x", " "][rng.below(3)]).join("")
  })

  windows = List.filled_by(rng.below(4), _ => {
    start = rng.below(26)
    (start, start + 1 + rng.below(5))
  })

  from = rng.below(20) - 2
  Scene {
    services: [Service { quorum: 1 + rng.below(rows.size), rows, windows }],
    lifetime: 1 + rng.below(4),
    gap: rng.below(5),
    target: rng.below(11) * 10_000,
    period: Span { from, to: from + 1 + rng.below(horizon - from) },
  }
}

test "a report agrees with the model, whatever the locations, windows and rules" (seed: u32) {
  expect_agreement(scene_from(seed))
}

test "the first scenes agree too, and have each of the hard cases in them" {
  var overruns = 0, excused = 0, cut_flickers = 0, ties = 0
  for seed in 0..300 {
    scene = scene_from(u32(seed))
    expect_agreement(scene)
    if scene.services[0].quorum == 1 { continue }

    entries = scene.entries()
    most = entries.map(it => it.down).max() else continue
    overruns += entries.count(it => it.down > 0 and it.excused > 0)
    excused += entries.count(it => it.down == 0)
    cut_flickers += entries.count(it => it.outages > 1 and it.from < scene.period.from)
    if most > 0 and entries.count(it => it.down == most) > 1 { ties += 1 }
  }

  for cases in [overruns, excused, cut_flickers, ties] { expect cases >= 3 }
}

// The first seed's rules and period, with a service from each seed.
fn scene_of_several(first: u32, others: [u32]) -> Scene {
  var scene = scene_from(first)
  for seed in others { scene.services += scene_from(seed).services }
  scene
}

test "a report on services together agrees with the model" (first: u32, others: List<u32>) {
  expect_agreement(scene_of_several(first, others))
}

test "the first pairs agree too, and some have an excused outage in unknown time" {
  var hard_cases = 0
  for seed in 0..300 {
    scene = scene_of_several(u32(seed), [u32(seed + 300)])
    expect_agreement(scene)
    if scene.seconds_marked("?").any(second => scene.is_outage(second)) { hard_cases += 1 }
  }

  expect hard_cases >= 3
}
