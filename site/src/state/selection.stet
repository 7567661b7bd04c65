// The period that's being reported on.
import ../calendar
import ../rules/report { Report }
import ../rules/span { Span }
import ./findings

// While this is none, the whole history is selected.
pub var narrowed_to: Span? = none

pub live period = @narrowed_to else findings.extent

pub live current = Report(findings.ledger, @period, findings.target)

// A report on each service alone, whether or not it's chosen.
pub live by_service = List.filled_by(findings.ledgers.size, i => {
  Report(findings.ledgers[i], @period, findings.targets_alone[i])
})

pub fn select(span: Span?) {
  @narrowed_to = if span == findings.extent { none } else { span }
}

// The period before or after this one, unless that's wholly outside the history.
pub fn neighbor(direction: Int) -> Span? {
  next = calendar.step(@period, direction)
  if next.overlap(findings.extent) is none { none } else { next }
}

pub fn step(direction: Int) {
  if neighbor(direction) is some(next) { select(next) }
}
