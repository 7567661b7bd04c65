// A period's report as plain text, to paste into a ticket or an email.
import ./pasted/skipped { Skipped }
import ./policy { Policy }
import ./rules/conclusion
import ./rules/ledger { Charge }
import ./rules/report { Report, Standing }
import ./rules/timeline { State }
import ./service_report { ServiceReport }
import ./wording { duration, percent }

pub fn write(
  report: Report,
  services: [ServiceReport],
  settings: Policy,
  left_out: Skipped,
) -> Text {
  seconds = report.tally
  breakdown = State.all.map(state => "{state.label}: {duration(seconds.of(state))}")
  incidents = report.charges.map(charge => "\n- {describe(charge)}")
  subject = wording.subject(services.map(it => it.name)).map(it => "\n{it}") else ""
  notice = left_out.notice().map(it => "\n{it}") else ""
  doubts = doubts_about(report, services).map(doubt => "\n{doubt}")

  """
    Availability report for {wording.period(report.period)} (UTC){subject}{notice}

    Availability: {seconds.availability().map(percent) else "not measured"} (target {wording.target(report.target)})
    If all unknown time was down: {seconds.worst_case().map(percent) else "not measured"}{doubts.join("")}
    Downtime budget: {wording.balance(report.budget_left())} ({duration(report.allowance())} allowed)
    Longest incident: {report.longest().map(describe) else "none"}

    {breakdown.join("\n")}

    Incidents: {incidents.size}{incidents.join("")}

    {scope(services)} {method(settings)}
    """
}

fn doubts_about(report: Report, services: [ServiceReport]) -> List<Text> {
  var doubts = List<Text>()
  if wording.unconfirmed(report) is some(sentence) { doubts.push(sentence) }
  combined = report.standing() else return doubts
  if combined == :may_miss {
    doubts.push("Warning: {wording.standing(combined, report.target)}")
  }

  doubts + services.filter_map(service => warning_about(service, combined))
}

// Where the badge can only say that a service falls short, this says which.
fn warning_about(service: ServiceReport, combined: Standing) -> Text? {
  verb = match conclusion.decide(combined, [try service.report.standing()]) {
    :overall(_) => return none
    :service_may_miss => "may miss"
    :service_misses => "misses"
  }

  name = wording.among_several(service.name)
  "Warning: {name} {verb} its own target of {wording.target(service.report.target)}"
}

fn describe(charge: Charge) -> Text {
  text = "{wording.period(charge.incident.span)}, {duration(charge.down)} down"
  if charge.excused == 0 { text } else { "{text} and {duration(charge.excused)} in maintenance" }
}

fn scope(services: [ServiceReport]) -> Text {
  if services is [service] { return quorum(service) }

  """
    Each service alone:
    {services.map(service => "- {own_figures(service)}. {quorum(service)}").join("\n")}

    Together they're down if any is down, and up only if all are up.
    """
}

fn own_figures(service: ServiceReport) -> Text {
  report = service.report
  headline = match (report.tally.availability(), report.standing()) {
    (some(share), some(standing)) => "{percent(share)}, {wording.standing(standing, report.target)}"
    else => "not measured"
  }

  "{wording.among_several(service.name)}: {headline}, {duration(report.tally.down)} down"
}

fn quorum(service: ServiceReport) -> Text {
  count = service.location_count
  "An outage takes {service.quorum} of {count.with_noun("location", "locations")}."
}

// The figures depend on these choices, so a reader needs them too.
fn method(settings: Policy) -> Text {
  "A check counts for up to {settings.lifetime_minutes}m. "
    + "Outages up to {settings.gap_minutes}m apart are one incident."
}
