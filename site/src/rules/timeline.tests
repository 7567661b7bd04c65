import ../testing/sketch { history_of, letters }
import ./history { Probe }

fn judged(history: History, quorum: Quorum = 2, lifetime: Size = 1) -> Text {
  letters(judge(history, quorum, lifetime).states, 10)
}

test "an outage takes enough locations failing at the same time" {
  history = history_of([
    "+xxx++x+++",
    "++xxx++x++",
    "+++x++++x+",
  ])
  expect judged(history, quorum: 1) == "UDDDDUDDDU"
  expect judged(history, quorum: 2) == "UUDDUUUUUU"
  expect judged(history, quorum: 3) == "UUUDUUUUUU"
}

test "a check speaks until the next one or until it's stale, and never for the past" {
  expect judged(history_of([" +    x+"]), quorum: 1, lifetime: 3) == "?UUU??DUUU"
}

test "a lone failure that nobody confirms or contradicts is unknown" {
  expect judged(history_of(["+xxx+", "++  +"])) == "UU??U?????"
}

test "an outage is charged on both sides of a window" {
  history = history_of(["+xxxxxxx++", "+xxxxxxx++"], windows: [(3, 6)])
  expect judged(history) == "UDDMMMDDUU"
}

test "windows may overlap, come in any order and cover unchecked time" {
  expect judged(history_of(["+++++"], windows: [(7, 9), (1, 6), (2, 3)])) == "UMMMMM?MM?"
}

test "with no checks at all, nothing is known" { expect judged(history_of([])) == "??????????" }

test "checks may come in any order, and a failure wins a tie" {
  var probes: List<Probe> = [
    Probe { at: 4, has_failed: false },
    Probe { at: 2, has_failed: true },
    Probe { at: 2, has_failed: false },
  ]
  if each(false, true) { probes.reverse() }
  history = History { locations: [Location("Oslo", probes)] }
  expect judged(history, quorum: 1, lifetime: 3) == "??DDUUU???"
}

test "an outage goes on through a window, and past the last check" {
  outages = judge(history_of(["x+ x x"], windows: [(4, 5)]), 1, 3).outages
  expect outages == [Span { from: 0, to: 1 }, Span { from: 3, to: 8 }]
}

fn alone(row: Str, windows: [(Int, Int)] = []) -> Timeline {
  judge(history_of([row], windows: windows), 1, 1)
}

test "together, down comes before unknown, and that before maintenance" {
  var parts: List<Timeline> = [
    alone("++++xxxx", windows: [(8, 12)]),
    alone("+x  +x  +x  +x", windows: [(2, 3), (6, 7), (10, 11), (14, 15)]),
  ]
  expect parts.map(part => letters(part.states, 16)) == ["UUUUDDDDMMMM????", "UDM?UDM?UDM?UDM?"]
  if each(false, true) { parts.reverse() }
  expect letters(together(parts).states, 16) == "UDM?DDDDMDM??D??"
}

test "outages of different services are one if they overlap or touch" {
  outages = together([alone("xx+++xxx+x"), alone("++xx++x+++")]).outages
  expect outages.map(it => (it.from, it.to)) == [(0, 4), (5, 8), (9, 10)]
}
