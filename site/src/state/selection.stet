// The period that's being reported on.
import ../calendar
import ../rules/report { Report }
import ../rules/span { Span }
import ../service_report { ServiceReport }
import ./evidence
import ./findings

// While this is none, the whole history is selected.
pub var narrowed_to: Span? = none

pub live period = @narrowed_to else findings.extent

pub live current = Report(findings.ledger, @period, findings.target)

// A report on each service alone, whether or not it's chosen.
pub live by_service = findings.services.map(service => ServiceReport {
  name: service.name,
  location_count: service.history.locations.size,
  quorum: service.quorum,
  report: Report(findings.ledgers[service.name], @period, findings.target_for([service.name])),
})

// How each chosen service that was measured stands against its own target.
pub live own_standings = @by_service.filter_map(service => {
  if evidence.is_chosen(service.name) { service.report.standing() } else { none }
})

pub fn select(span: Span?) {
  @narrowed_to = if span == findings.extent { none } else { span }
}

// The period before or after this one, unless that's wholly outside the history.
pub fn neighbor(direction: Int) -> Span? {
  next = calendar.step(@period, direction)
  if next.overlap(findings.extent) is none { none } else { next }
}

pub fn step(direction: Int) {
  if neighbor(direction) is some(next) { select(next) }
}
