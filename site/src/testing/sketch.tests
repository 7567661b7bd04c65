// Lets a test draw a history, with a character for each second.
import ../rules/history { History, Location, Maintenance, Probe }
import ../rules/span { Span }
import ../rules/timeline { State }
import ../rules/track { Track }

// In a location's row, + is a check that passed and x is one that failed.
pub fn history_of(rows: [Str], windows: [(Int, Int)] = []) -> History {
  History {
    locations: rows.map(row => Location(row, probes_of(row))),
    windows: windows.map(((from, to)) => Maintenance { span: Span { from, to } }),
  }
}

fn probes_of(row: Str) -> List<Probe> {
  var probes = List<Probe>()
  for at, mark in row.bytes {
    if mark != ' ' { probes.push(Probe { at, has_failed: mark == 'x' }) }
  }

  probes
}

table letter_of(state: State) -> Str {
  :up          => "U"
  :down        => "D"
  :maintenance => "M"
  :unknown     => "?"
}

pub fn letters(states: Track<State>, count: Size) -> Text {
  List.filled_by(count, second => letter_of(states.at(second))).join("")
}

// The reverse of `letters`, where each letter may stand for several seconds.
pub fn states_of(row: Str, seconds_each: Int = 1) -> Track<State> {
  var states = track.constant(State.unknown)
  for at, letter in row.bytes {
    state = State.all.first_where(state => letter_of(state)[0] == letter) else panic("not a state")
    states.set_from(at * seconds_each, state)
  }

  states.set_from(row.size * seconds_each, :unknown)
  states
}
