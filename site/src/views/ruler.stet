// The ruler: its buttons, and its rows on one axis of time.
import icons { Icon }
import ../state/camera
import ../state/commands
import ../state/evidence
import ../state/findings
import ../state/pointer
import ../state/selection
import ../viewport { Viewport }
import ../wording
import ./bars { Bars }
import ./inspector { Inspector }
import ./lanes { IncidentLane, LocationLane, StateLane, WindowLane }
import ./legend { Legend }
import ./overview { Overview }
import ./stretch { Stretch }
import ./tape { Tape }

pub view Ruler() {
  live row_names = match findings.lone {
    some(service) => service.history.locations.map(it => it.name)
    none => evidence.chosen_names.map(wording.among_several)
  }

  <section id="ruler" class="panel" aria-label="Ruler">
    <header>
      <h2>"Showing " <span id="showing">{wording.period(camera.goal.span())}</span></h2>
      <Toolbar/>
    </header>
    <div class="frame">
      <div class="names">
        <div class="tape-row">"UTC"</div>
        <div class="bars-row">
          "Each bar is {camera.shown.scale().caption}" <small>"Small parts are enlarged"</small>
        </div>
        <div class="lane-row">"Verdict"</div>
        <div class="lane-row">"Incidents"</div>
        <div class="lane-row last-finding">"Maintenance"</div>
        for i, name in @row_names key i {
          <div class="lane-row" title={name}>{name}</div>
        }
      </div>
      <Rows shown={camera.shown}/>
    </div>
    <div class="frame"><div class="names">"Overview"</div><Overview/></div>
    <Legend/>
    <Inspector/>
  </section>
}

view Toolbar() {
  <div class="toolbar">
    <Tool does={:select_shown} class="ghost small">"Select what's shown"</Tool>
    <Tool does={:show_selection} class="ghost small">"Zoom to selection"</Tool>
    <Tool does={:zoom_in} class="icon small" aria-label="Zoom in" disabled={not camera.can_zoom_in}>
      <Icon name={icons.zoom_in}/>
    </Tool>
    <Tool
      does={:zoom_out}
      class="icon small"
      aria-label="Zoom out"
      disabled={not camera.can_zoom_out}
    >
      <Icon name={icons.zoom_out}/>
    </Tool>
    <Tool does={:show_all} class="small" disabled={camera.shows_all}>"Show all"</Tool>
  </div>
}

view Tool(does: commands.Action, children: view(), ...button) {
  <button
    data-tip={does.label}
    data-tip-keys={does.keys.upper_ascii()}
    on.click={commands.run(does)}
    ...
  >
    children()
  </button>
}

view Rows(shown: Viewport) {
  <div
    class="rows"
    on.pointerdown={pointer.press(event)}
    on.pointermove={pointer.move(event)}
    on.pointerup={pointer.lift(event)}
    on.pointercancel={pointer.cancel()}
    on.pointerleave={pointer.leave()}
    on.wheel={pointer.turn_wheel(event)}
  >
    <div class="tape-row" on.pointerenter={pointer.enter(:other)}><Tape shown={shown}/></div>
    <div class="bars-row" on.pointerenter={pointer.enter(:bars)}>
      <Bars states={findings.judged.states} target={findings.target} shown={shown}/>
    </div>
    <div class="lane-row" on.pointerenter={pointer.enter(:other)}>
      <StateLane states={findings.judged.states} shown={shown}/>
    </div>
    <div class="lane-row" on.pointerenter={pointer.enter(:incidents)}>
      <IncidentLane all={findings.ledger.incidents} states={findings.judged.states} shown={shown}/>
    </div>
    <div class="lane-row last-finding" on.pointerenter={pointer.enter(:other)}>
      <WindowLane windows={findings.windows} shown={shown}/>
    </div>
    if findings.lone is some(service) {
      for i, location in service.history.locations key i {
        <div class="lane-row" on.pointerenter={pointer.enter(:other)}>
          <LocationLane location={location} readings={service.timeline.readings[i]} shown={shown}/>
        </div>
      }
    } else {
      for service in findings.chosen key service.name {
        <div class="lane-row service" on.pointerenter={pointer.enter(:other)}>
          <StateLane states={service.timeline.states} shown={shown}/>
        </div>
      }
    }
    if selection.narrowed_to is some(period) {
      <Stretch class="selected" span={period} shown={shown}/>
    }
    <Hairline/>
  </div>
}

view Hairline() {
  position = pointer.position else return

  <div id="hairline" style.left="{position * 100.0}%"></div>
}
