// The rows under the bars, which are drawn to scale: each second's state, and the evidence for it.
import ../rules/history { Location, Maintenance, Reading }
import ../rules/incidents { Incident, join_flickers }
import ../rules/span { Span }
import ../rules/tally
import ../rules/timeline { State }
import ../rules/track { Track }
import ../viewport { Viewport }
import ./stretch { Stretch }

// More dots than this would run together.
const most_probes = 200

// Later states are drawn over earlier ones, so a brief outage is never hidden.
const back_to_front: List<State> = [:unknown, :maintenance, :down]

// Where to paint a value. Spans that are too close to tell apart become one mark.
fn marks<T: Equal + Copy + Owned>(values: Track<T>, value: T, shown: Viewport) -> List<Span> {
  join_flickers(values.spans_of(value, shown.span()), shown.blur()).map(run => run.span)
}

pub view StateMarks(states: Track<State>, painted: List<State>, shown: Viewport) {
  for state in painted {
    for i, span in marks(states, state, shown) key i {
      <Stretch class="mark is-{state.name}" span={span} shown={shown}/>
    }
  }
}

pub view StateLane(states: Track<State>, shown: Viewport) {
  <div class="lane states">
    <StateMarks states={states} painted={back_to_front} shown={shown}/>
  </div>
}

fn is_excused(incident: Incident, states: Track<State>) -> Bool {
  tally.count(states, incident.span).down == 0
}

// Leaves out the incidents that are out of sight, or would be drawn on top of the one before.
// A hollow one can't stand for one that's charged.
fn distinct(all: [Incident], states: Track<State>, shown: Viewport) -> List<Incident> {
  var kept = List<Incident>()
  for incident in all {
    is_covered = kept.last() is some(last)
      and incident.span.to - last.span.to < shown.blur()
      and (not is_excused(last, states) or is_excused(incident, states))
    if not is_covered and incident.span.overlap(shown.span()) is not none { kept.push(incident) }
  }

  kept
}

pub view IncidentLane(all: [Incident], states: Track<State>, shown: Viewport) {
  for incident in distinct(all, states, shown) key incident.span.from {
    is_hollow = is_excused(incident, states)
    <Stretch class="tag incident" class.excused={is_hollow} span={incident.span} shown={shown}>
      <span>{incident.outages.size.with_noun("outage", "outages joined")}</span>
    </Stretch>
  }
}

fn caption(window: Maintenance) -> Text {
  service = window.service else return window.note
  if window.note.is_empty() { service } else { "{service}: {window.note}" }
}

pub view WindowLane(windows: [Maintenance], shown: Viewport) {
  for i, window in windows key i {
    <Stretch class="tag window" span={window.span} shown={shown}>
      <span>{caption(window)}</span>
    </Stretch>
  }
}

pub view LocationLane(location: Location, readings: Track<Reading>, shown: Viewport) {
  probes = location.probes_in(shown.span())
  shows_probes = probes.size <= most_probes

  <div class="lane location" class.detailed={shows_probes}>
    for reading in [Reading.silent, Reading.failing] {
      for i, span in marks(readings, reading, shown) key i {
        <Stretch class="mark is-{reading.name}" span={span} shown={shown}/>
      }
    }
    if shows_probes {
      for i, probe in probes key i {
        <div
          class="probe"
          class.failed={probe.has_failed}
          style.left="{shown.percent_at(probe.at).round_to(3)}%"
        ></div>
      }
    }
  </div>
}
