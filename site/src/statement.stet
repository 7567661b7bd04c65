// A period's report as plain text, to paste into a ticket or an email.
import ./pasted/skipped { Skipped }
import ./policy { Policy }
import ./rules/ledger { Charge }
import ./rules/report { Report }
import ./rules/timeline { State }
import ./wording { duration, percent }

pub fn write(report: Report, settings: Policy, location_count: Size, left_out: Skipped) -> Text {
  seconds = report.tally
  breakdown = State.all.map(state => "{state.label}: {duration(seconds.of(state))}")
  incidents = report.charges.map(charge => "\n- {describe(charge)}")
  notice = left_out.notice().map(it => "\n{it}") else ""
  doubts = doubts_about(report).map(doubt => "\n{doubt}")

  """
    Availability report for {wording.period(report.period)} (UTC){notice}

    Availability: {seconds.availability().map(percent) else "not measured"} (target {wording.target(report.target)})
    If all unknown time was down: {seconds.worst_case().map(percent) else "not measured"}{doubts.join("")}
    Downtime budget: {wording.balance(report.budget_left())} ({duration(report.allowance())} allowed)
    Longest incident: {report.longest().map(describe) else "none"}

    {breakdown.join("\n")}

    Incidents: {incidents.size}{incidents.join("")}

    {method(settings, location_count)}
    """
}

fn doubts_about(report: Report) -> List<Text> {
  var doubts = List<Text>()
  if wording.unconfirmed(report) is some(sentence) { doubts.push(sentence) }
  if report.standing() == :may_miss {
    doubts.push("Warning: {wording.standing(:may_miss, report.target)}")
  }

  doubts
}

fn describe(charge: Charge) -> Text {
  text = "{wording.period(charge.incident.span)}, {duration(charge.down)} down"
  if charge.excused == 0 { text } else { "{text} and {duration(charge.excused)} in maintenance" }
}

// The figures depend on these choices, so a reader needs them too.
fn method(settings: Policy, location_count: Size) -> Text {
  "An outage takes {settings.quorum_among(location_count)} of {location_count.with_noun("location", "locations")}. "
    + "A check counts for up to {settings.lifetime_minutes}m. "
    + "Outages up to {settings.gap_minutes}m apart are one incident."
}
