// The card that explains whatever the pointer is on.
import widgets/floating
import ../rules/history { Location, Reading }
import ../rules/span { Span }
import ../rules/tally
import ../rules/timeline { State }
import ../state/camera
import ../state/findings { JudgedService }
import ../state/pointer
import ../wording { duration }

pub view Inspector() {
  position = pointer.position else return
  second = camera.shown.second_at(position)

  <floating.Panel
    id="inspector"
    anchor={:element("#hairline")}
    placement={floating.Placement { align: :center }}
  >
    if pointer.row == :bars {
      <BarCard bar={camera.shown.scale().bar.cell_at(second)}/>
    } else {
      <SecondCard second={second}/>
    }
  </floating.Panel>
}

view BarCard(bar: Span) {
  seconds = tally.count(findings.judged.states, bar)

  <p>
    <strong>{wording.period(bar)}</strong>
    if seconds.availability() is some(share) { <strong>{wording.percent(share)}</strong> }
  </p>
  for state in State.all {
    if seconds.of(state) == 0 { continue }
    <p>
      <span><i class="swatch is-{state.name}"></i>{state.label}</span>
      <span>{duration(seconds.of(state))}</span>
    </p>
  }
}

pub view SecondCard(second: Int) {
  state = findings.judged.states.at(second)

  <p><strong>{wording.moment(second)}</strong><strong>{state.label}</strong></p>
  if findings.lone is some(service) {
    <ByLocation service={service} second={second} state={state}/>
  } else {
    <ByService second={second} state={state}/>
  }
}

table reason_together(state: State) -> Str {
  :down        => "At least one service is down."
  :unknown     => "No service is down, but at least one is unknown."
  :maintenance => "At least one service is in a planned window, and any others are up."
  :up          => "Every chosen service is up."
}

view ByService(second: Int, state: State) {
  <div class="note">{reason_together(state)}</div>
  for service in findings.chosen key service.name {
    own = service.timeline.states.at(second)
    <p>
      <span><i class="swatch is-{own.name}"></i>{wording.among_several(service.name)}</span>
      <span>{own.label}</span>
    </p>
  }
}

view ByLocation(service: JudgedService, second: Int, state: State) {
  readings = service.timeline.readings.map(it => it.at(second))
  failing = readings.count(it => it == :failing)

  <div class="note">{reason(state, failing, service.quorum)}</div>
  for i, location in service.history.locations key i {
    <p>
      <span><i class="swatch is-{readings[i].name}"></i>{location.name}</span>
      <span>{testimony(location, readings[i], second)}</span>
    </p>
  }
}

fn reason(state: State, failing: Int, quorum: Int) -> Text {
  votes = "{failing} failing, and an outage takes {quorum}."
  match state {
    :down => votes
    :up => if failing == 0 { "No location is failing." } else { votes }
    :unknown if failing == 0 => "No location has a recent check."
    :unknown => "{votes} No check says that it's up."
    :maintenance if failing >= quorum => "It's an outage, but inside a planned window."
    :maintenance => "It's inside a planned window."
  }
}

fn testimony(location: Location, reading: Reading, second: Int) -> Text {
  probe = location.latest_probe(second) else return "no check yet"
  match reading {
    :passing => "passed at {wording.clock(probe.at)}"
    :failing => "failed at {wording.clock(probe.at)}"
    :silent => "no check for {duration(second - probe.at)}"
  }
}
