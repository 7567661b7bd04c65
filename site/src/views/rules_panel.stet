// The fields for the team's policy. Every figure follows them at once.
import widgets/toasts
import ../policy { LifetimeMinutes, Policy }
import ../rules/span { minute }
import ../state/evidence
import ../state/findings
import ../targets
import ../wording

pub view RulesPanel() {
  settings = findings.settings
  location_count = findings.most_locations

  fn enter_target(typed: Str) {
    if targets.read(typed) is some(target) {
      findings.adopt(Policy { ..findings.settings, target })
    } else {
      toasts.show("The target wasn't changed. {targets.advice}", kind: :error)
    }
  }

  <section class="panel rules" aria-label="Rules">
    <header>
      <h2>"Rules"</h2>
      <button
        class="ghost small"
        disabled={settings == Policy {}}
        on.click={findings.adopt(Policy {})}
      >
        "Reset"
      </button>
    </header>
    <label>
      "Locations that must agree"
      <select
        value={settings.quorum_among(location_count)}
        on.change={findings.adopt(Policy { ..settings, quorum: value })}
      >
        for count in 1..=location_count {
          <option value={count}>"{count} of {location_count}"</option>
        }
      </select>
    </label>
    if findings.lone is none {
      <p class="note">"For a service with fewer locations than that, all of its own must agree."</p>
    }
    <label>
      "Minutes that a check counts for"
      <input
        type="number"
        min="1"
        value={settings.lifetime_minutes}
        on.change={findings.adopt(Policy { ..settings, lifetime_minutes: value })}
      />
    </label>
    <StaleWarning/>
    <label>
      "Minutes between flickers to join"
      <input
        type="number"
        min="0"
        value={settings.gap_minutes}
        on.change={findings.adopt(Policy { ..settings, gap_minutes: value })}
      />
    </label>
    <label>
      "Target availability, in percent"
      <input
        inputmode="decimal"
        value={wording.target_number(settings.target)}
        on.change={enter_target(value)}
      />
    </label>
    if findings.lone?.name is some(name) and findings.own_targets.own(name) is some(own) {
      <p id="own-target" class="note">
        "{name} has its own target of {wording.target(own)}, which is used in place of this one."
      </p>
    }
  </section>
}

view StaleWarning() {
  // These are slow to find, so choosing other services mustn't look for them again.
  live intervals = evidence.services.map(service => {
    (service.name, service.history.locations.filter_map(it => it.usual_interval()).max())
  })

  live interval = @intervals.filter(it => evidence.is_chosen(it.0)).filter_map(it => it.1).max()

  if @interval is some(seconds) and seconds > findings.lifetime {
    <p class="alert warning">
      "Some locations usually check {wording.duration(seconds)} apart, so they fall silent between checks. "
      if LifetimeMinutes.of(seconds.ceil_div(minute)) is some(enough) {
        "To cover that time, allow at least {enough} minutes."
      }
    </p>
  }
}
