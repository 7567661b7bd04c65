// The selected period's figures.
import widgets/toasts
import ../rules/conclusion
import ../rules/report { Report }
import ../rules/tally { Tally }
import ../rules/timeline { State }
import ../state/evidence
import ../state/findings
import ../state/selection
import ../statement
import ../wording { duration, percent }
import ./badge { Badge }
import ./incident_table { IncidentLink }
import ./inspector { SecondCard }
import ./period_picker { PeriodFields, PeriodHeading }

pub view Summary() {
  <section class="panel summary" aria-label="Selected period">
    <PeriodHeading/>
    <PeriodFields/>
    if wording.subject(evidence.chosen_names) is some(subject) {
      <p id="subject" aria-live="polite">{subject}</p>
    }
    <dl class="figures">
      <Availability report={selection.current}/>
      <Budget report={selection.current}/>
      <LongestIncident report={selection.current}/>
    </dl>
    <Breakdown seconds={selection.current.tally}/>
    <button on.click={copy_report()}>"Copy the report"</button>
    <details id="explanation">
      <summary>"Explain its first second"</summary>
      <SecondCard second={selection.period.from}/>
    </details>
  </section>
}

action copy_report() {
  skip if running

  services = selection.by_service.filter(service => evidence.is_chosen(service.name))
  text = statement.write(selection.current, services, findings.settings, evidence.skipped)
  if await Clipboard.write(text) {
    toasts.show("The report has been copied.", kind: :success)
  } else {
    toasts.show("This browser wouldn't copy it.", kind: :error)
  }
}

view Availability(report: Report) {
  <div id="availability">
    <dt>"Availability"</dt>
    if report.tally.availability() is some(share) {
      <dd class="headline">
        <strong>{percent(share)}</strong>
        if report.standing() is some(combined) {
          <Badge
            found={conclusion.decide(combined, selection.own_standings)}
            target={report.target}
          />
        }
      </dd>
      if report.tally.unknown > 0 and report.tally.worst_case() is some(worst) {
        <dd class="note">"{percent(worst)} if all the unknown time was down"</dd>
      }
    } else {
      <dd><strong>"Not measured"</strong></dd>
      <dd class="note">"No second of this period is up or down."</dd>
    }
    if wording.unconfirmed(report) is some(sentence) {
      <dd class="note unconfirmed">{sentence}</dd>
    }
  </div>
}

view Budget(report: Report) {
  left = report.budget_left()

  <div id="budget">
    <dt>"Downtime budget"</dt>
    <dd><strong class.over={left < 0}>{wording.balance(left)}</strong></dd>
    <dd class="note">
      "{duration(report.tally.down)} used of {duration(report.allowance())} allowed"
    </dd>
  </div>
}

view LongestIncident(report: Report) {
  <div id="longest">
    <dt>"Longest incident"</dt>
    if report.longest() is some(longest) {
      span = longest.incident.span
      <dd><strong>"{duration(longest.down)} down"</strong></dd>
      <dd class="note"><IncidentLink span={span}>{wording.period(span)}</IncidentLink></dd>
    } else {
      <dd><strong>"None"</strong></dd>
    }
  </div>
}

view Breakdown(seconds: Tally) {
  <dl id="breakdown">
    for state in State.all {
      <div>
        <dt><span class="swatch is-{state.name}"></span>{state.label}</dt>
        <dd>{duration(seconds.of(state))}</dd>
      </div>
    }
    <div class="total"><dt>"Every second"</dt><dd>{duration(seconds.total())}</dd></div>
  </dl>
}
