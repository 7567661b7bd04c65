// Everything that's reported about one period.
import ./history { History }
import ./incidents { Incident, are_apart }
import ./ledger { Charge, Ledger }
import ./span { Span }
import ./tally { Share, Tally, seconds_in, seconds_marked }
import ./timeline { Quorum, State, Timeline, judge, together }
import ./track { Track }

part proofs/report
part proofs/together

// A corner of the line that shows the budget being used up.
pub data Balance { at: Int, left: Int }

// How a period stands against its target. It may miss if that depends on its unconfirmed time.
pub type Standing = meets | may_miss | misses

// `unconfirmed` is how many of the unknown seconds had a location failing.
// `states` is what it was made from, which only the claims need.
pub type Report {
  pub readonly period: Span,
  pub readonly target: Share,
  pub readonly tally: Tally,
  pub readonly unconfirmed: Size,
  pub readonly charges: List<Charge>,
  pub readonly balances: List<Balance>,
  states: ProofOnly<Track<State>>,
}
  claim @tally.is_count_of(@states, @period)
  claim @tally.up + @tally.down + @tally.maintenance + @tally.unknown == @period.to - @period.from
  claim @unconfirmed <= @tally.unknown
  claim @charges.sum(charge => charge.down) == @tally.down
  claim are_apart(@charges.map(charge => charge.incident))
  claim is_budget_line(@balances, @states, @period, permitted(@tally, @target))

spec fn permitted(seconds: Tally, target: Share) -> Int {
  (seconds.up + seconds.down) * (100_000 - target) / 100_000
}

// It crosses the period, and each corner shows the allowance less the downtime so far. Between two
// corners it's level or falls by one each second, so it's right at every second there too.
spec fn is_budget_line(
  line: [Balance],
  states: Track<State>,
  period: Span,
  allowance: Int,
) -> Bool {
  line.size > 0
    and line[0].at == period.from
    and line[line.size - 1].at == period.to
    and (every corner in line { is_true_balance(corner, states, period, allowance) })
    and every i in 1..line.size { is_straight(line[i - 1], line[i]) }
}

spec fn is_true_balance(
  corner: Balance,
  states: Track<State>,
  period: Span,
  allowance: Int,
) -> Bool {
  period.from <= corner.at <= period.to
    and corner.left == allowance - seconds_in(states, :down, period.from, corner.at)
}

spec fn is_straight(start: Balance, end: Balance) -> Bool {
  start.at <= end.at and (end.left == start.left or end.left == start.left - (end.at - start.at))
}

pub fn Report.new(source: Ledger, period: Span, target: Share) -> Report {
  claim result.period == period
    and result.target == target
    and identical(result.states, source.states)
  claim result.unconfirmed == seconds_marked(source.unconfirmed, period.from, period.to)
  claim result.charges.map(charge => charge.incident)
    == source.incidents.filter(incident => incident.reaches(period))
  claim every charge in result.charges { source.is_fair(charge, period) }

  seconds = tally.count(source.states, period)
  Report {
    period,
    target,
    tally: seconds,
    unconfirmed: tally.count_marked(source.unconfirmed, period),
    charges: source.charges(period),
    balances: spend(seconds.allowance(target), source.states, period),
    states: proof_only(source.states),
  }
}

fn spend(allowance: Int, states: Track<State>, period: Span) -> List<Balance> {
  claim is_budget_line(result, states, period, allowance)

  downtime = states.spans_of(:down, period)
  var left = allowance
  var balances: List<Balance> = [Balance { at: period.from, left }]
  spec var reached = period.from
  for done, span in downtime {
    invariant reached == if done == 0 { period.from } else { downtime[done - 1].to }
    invariant balances[balances.size - 1].at == reached and balances[balances.size - 1].left == left
    invariant every corner in balances { is_true_balance(corner, states, period, allowance) }

    prove reached <= span.from and span.to <= period.to
    proof tally.count_over_run(states, :down, period.from, reached, span.from, false)
    proof tally.count_over_run(states, :down, period.from, span.from, span.to, true)
    balances.push(Balance { at: span.from, left })
    left -= span.length()
    balances.push(Balance { at: span.to, left })
    spec reached = span.to
  }

  // No second is down after the last span, so the line stays level to the end.
  proof tally.count_over_run(states, :down, period.from, reached, period.to, false)
  balances.push(Balance { at: period.to, left })
  balances
}

// The incident with the most downtime in the period. The earliest wins a tie.
pub fn Report.longest(self) -> Charge? {
  claim (result is none) == every other in @charges { other.down <= 0 }
  claim if result is some(longest) {
    @charges.has(longest) and every other in @charges { other.down <= longest.down }
  }

  claim if result is some(longest) {
    @charges.first_where(other => other.down == longest.down) == longest
      and every other in @charges {
        other.down < longest.down or longest.incident.span.from <= other.incident.span.from
      }
  }

  longest = try @charges.max_by(other => other.down)
  if longest.down > 0 { longest } else { none }
}

// What the availability would be if every unconfirmed second had been down.
pub fn Report.availability_if_confirmed(self) -> Share? {
  spec checked = @tally.up + @tally.down + @unconfirmed
  claim (result is none) == (checked == 0)
  claim if result is some(share) {
    share * checked <= @tally.up * 100_000 < (share + 1) * checked
  }

  Tally { up: @tally.up, down: @tally.down + @unconfirmed }.availability()
}

spec fn is_enough(up: Int, down: Int, target: Share) -> Bool {
  up * 100_000 >= target * (up + down)
}

// A period that isn't measured has none.
pub fn Report.standing(self) -> Standing? {
  claim (result is none) == (@tally.up + @tally.down == 0)
  claim if result is some(found) {
    (found == :misses) != is_enough(@tally.up, @tally.down, @target)
      and (found == :meets) == is_enough(@tally.up, @tally.down + @unconfirmed, @target)
  }

  share = try @tally.availability()
  if_confirmed = try @availability_if_confirmed()
  if share < @target { return :misses }
  if if_confirmed < @target { :may_miss } else { :meets }
}

pub fn Report.allowance(self) -> Int {
  claim result == permitted(@tally, @target)

  @tally.allowance(@target)
}

pub fn Report.budget_left(self) -> Int {
  claim result == permitted(@tally, @target) - @tally.down
  claim result == @balances[@balances.size - 1].left

  @tally.budget_left(@target)
}

// The first second of downtime that the budget didn't cover.
pub fn Report.overspent_at(self) -> Int? {
  claim (result is none) == (@tally.down <= permitted(@tally, @target))
  claim if result is some(second) {
    @period.from <= second < @period.to
      and @states.at(second) == :down
      and seconds_in(@states, :down, @period.from, second) == permitted(@tally, @target)
  }

  overdrawn = try @balances.first_where(balance => balance.left < 0)
  spec position = @balances.find_where(balance => balance.left < 0) else 0
  prove position > 0 and @balances[position] == overdrawn
  spec before = @balances[position - 1]
  spec crossing = overdrawn.at + overdrawn.left
  prove before.left >= 0 and is_straight(before, overdrawn)
  proof tally.count_grows_slowly(@states, :down, @period.from, before.at, crossing)
  proof tally.count_grows_slowly(@states, :down, @period.from, crossing + 1, overdrawn.at)
  overdrawn.at + overdrawn.left
}
