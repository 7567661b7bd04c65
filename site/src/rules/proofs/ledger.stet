// Why the ledger's sums of spans equal counts of seconds. Each lemma adds one second or one item.
part of ledger

spec fn total_overlap(spans: [Span], from: Int, to: Int) -> Int {
  spans.sum(span => max(min(span.to, to) - max(span.from, from), 0))
}

proof fn overlap_grows_by_one(spans: [Span], from: Int, to: Int) {
  require are_in_order(spans) and from < to
  claim total_overlap(spans, from, to)
    == total_overlap(spans, from, to - 1) + Int(any span in spans { span.from <= to - 1 < span.to })

  if spans.size > 0 { overlap_grows_by_one(spans[..spans.size - 1], from, to) }
}

proof fn outages_are_down_or_excused(ledger: Ledger, incident: Incident, from: Int, to: Int) {
  require ledger.incidents.has(incident) and from <= to
  decreases to - from
  claim total_overlap(incident.outages, from, to)
    == ledger.seconds_of(incident, :down, from, to)
      + ledger.seconds_of(incident, :maintenance, from, to)
      + ledger.seconds_of(incident, :unknown, from, to)

  if from < to {
    outages_are_down_or_excused(ledger, incident, from, to - 1)

    // Outages never overlap, so the last second is in at most one of them.
    overlap_grows_by_one(incident.outages, from, to)
  }
}

// No other incident has an outage between this one's start and its end.
proof fn downtime_inside_is_its_own(ledger: Ledger, incident: Incident, from: Int, to: Int) {
  require ledger.incidents.has(incident) and from <= to
  decreases to - from
  claim ledger.seconds_of(incident, :down, from, to)
    == seconds_in(ledger.states, :down, max(incident.span.from, from), min(incident.span.to, to))

  if from < to { downtime_inside_is_its_own(ledger, incident, from, to - 1) }
}

spec fn total_down(ledger: Ledger, among: [Incident], from: Int, to: Int) -> Int {
  among.sum(incident => ledger.seconds_of(incident, :down, from, to))
}

proof fn second_is_charged_once(ledger: Ledger, among: [Incident], from: Int, to: Int) {
  require are_apart(among) and from < to
  claim total_down(ledger, among, from, to)
    == total_down(ledger, among, from, to - 1) + Int(
      ledger.states.at(to - 1) == :down and any incident in among { incident.is_failing_at(to - 1) }
    )

  if among.size > 0 {
    second_is_charged_once(ledger, among[..among.size - 1], from, to)
  }
}

proof fn downtime_is_shared_out(ledger: Ledger, from: Int, to: Int) {
  require from <= to
  decreases to - from
  claim total_down(ledger, ledger.incidents, from, to) == seconds_in(ledger.states, :down, from, to)

  if from < to {
    downtime_is_shared_out(ledger, from, to - 1)

    // If the last second is down, it belongs to exactly one incident.
    second_is_charged_once(ledger, ledger.incidents, from, to)
  }
}
