// Joins outages that come close together into incidents.
import ./span { Span, are_in_order }

// Joining only groups outages. The seconds between them keep their own states, and aren't charged.
pub type Incident { pub readonly span: Span, pub readonly outages: List<Span> }
  claim are_in_order(@outages)
  claim every outage in @outages { @span.from <= outage.from and outage.to <= @span.to }

pub spec fn Incident.is_failing_at(self, second: Int) -> Bool {
  any outage in @outages { outage.from <= second < outage.to }
}

// Whether any of its outages has a second in the period.
pub spec fn Incident.reaches(self, period: Span) -> Bool {
  any outage in @outages { outage.from < period.to and period.from < outage.to }
}

// Each is over before the next begins.
pub spec fn are_apart(incidents: [Incident]) -> Bool {
  every later in 0..incidents.size {
    every earlier in 0..later { incidents[earlier].span.to < incidents[later].span.from }
  }
}

spec fn is_one_run(incident: Incident, max_gap: Int) -> Bool {
  outages = incident.outages
  outages.size > 0
    and incident.span.from == outages[0].from
    and incident.span.to == outages[outages.size - 1].to
    and every i in 1..outages.size { outages[i].from - outages[i - 1].to <= max_gap }
}

pub fn join_flickers(outages: [Span], max_gap: Size) -> List<Incident> {
  proved require are_in_order(outages)
  claim result.flat_map(incident => incident.outages) == outages
  claim every incident in result { is_one_run(incident, max_gap) }
  claim every i in 1..result.size { result[i].span.from - result[i - 1].span.to > max_gap }
  claim are_apart(result)

  var incidents = List<Incident>(), start = 0
  while start < outages.size {
    end = end_of_run(outages, start, max_gap)
    span = Span { from: outages[start].from, to: outages[end - 1].to }
    incidents.push(Incident { span, outages: outages[start..end] })
    start = end
  }

  incidents
}

// The position of the first outage after `start` that begins a new incident.
fn end_of_run(outages: [Span], start: Int, max_gap: Size) -> Int {
  require 0 <= start < outages.size
  claim start < result <= outages.size
  claim every i in start + 1..result { outages[i].from - outages[i - 1].to <= max_gap }
  claim result == outages.size or outages[result].from - outages[result - 1].to > max_gap

  for i in start + 1..outages.size {
    if outages[i].from - outages[i - 1].to > max_gap { return i }
  }

  outages.size
}

test "a gap as long as the limit joins two outages, and a longer one parts them" {
  outages = [
    Span { from: 0, to: 2 },
    Span { from: 5, to: 6 },
    Span { from: 9, to: 10 },
    Span { from: 14, to: 15 },
  ]
  spans = join_flickers(outages, 3).map(incident => incident.span)
  expect spans == [Span { from: 0, to: 10 }, Span { from: 14, to: 15 }]
  expect join_flickers(outages, 0).size == 4
  expect join_flickers([], 3).is_empty()
}
