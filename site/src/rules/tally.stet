// Adds up a period's seconds, and turns them into an availability and a downtime budget.
import ./span { Span }
import ./timeline { State }
import ./track { Track }

// Shares are whole numbers, so that a target is met or missed exactly. 99.9% is 99,900.
pub const whole = 100_000

pub type Share = Int where 0 <= it <= whole

// How many seconds were in each state.
pub data Tally { up: Size = 0, down: Size = 0, maintenance: Size = 0, unknown: Size = 0 }

pub fn Tally.of(self, state: State) -> Size {
  match state {
    :up => @up
    :down => @down
    :maintenance => @maintenance
    :unknown => @unknown
  }
}

fn Tally.add(edit self, state: State, seconds: Int) {
  match state {
    :up => @up += seconds
    :down => @down += seconds
    :maintenance => @maintenance += seconds
    :unknown => @unknown += seconds
  }
}

pub fn Tally.total(self) -> Int { @measured() + @maintenance + @unknown }

// Only these seconds count toward availability, or earn any budget.
pub fn Tally.measured(self) -> Int { @up + @down }

// Counts the slow way, a second at a time.
pub spec fn seconds_in(states: Track<State>, state: State, from: Int, to: Int) -> Int {
  decreases to - from

  if to <= from { return 0 }
  seconds_in(states, state, from, to - 1) + if states.at(to - 1) == state { 1 } else { 0 }
}

// This names the fields, so it doesn't depend on `Tally.of` picking the right ones.
pub spec fn Tally.is_count_of(self, states: Track<State>, period: Span) -> Bool {
  @up == seconds_in(states, :up, period.from, period.to)
    and @down == seconds_in(states, :down, period.from, period.to)
    and @maintenance == seconds_in(states, :maintenance, period.from, period.to)
    and @unknown == seconds_in(states, :unknown, period.from, period.to)
}

// A run of seconds that are all in the state adds its length, and one with none in it adds nothing.
pub proof fn count_over_run(
  states: Track<State>,
  state: State,
  from: Int,
  start: Int,
  end: Int,
  is_in_state: Bool,
) {
  require from <= start <= end
  require every second in start..end { (states.at(second) == state) == is_in_state }
  decreases end - start
  claim seconds_in(states, state, from, end)
    == seconds_in(states, state, from, start) + if is_in_state { end - start } else { 0 }

  if start < end {
    count_over_run(states, state, from, start, end - 1, is_in_state)
  }
}

pub proof fn count_grows_slowly(
  states: Track<State>,
  state: State,
  from: Int,
  start: Int,
  end: Int,
) {
  require start <= end
  decreases end - start
  claim 0
    <= seconds_in(states, state, from, end) - seconds_in(states, state, from, start)
    <= end - start

  if start < end { count_grows_slowly(states, state, from, start, end - 1) }
}

pub fn count(states: Track<State>, period: Span) -> Tally {
  claim result.up + result.down + result.maintenance + result.unknown == period.to - period.from
  claim every state: State {
    result.of(state) == seconds_in(states, state, period.from, period.to)
  }

  claim result.is_count_of(states, period)

  var tally = Tally {}, from = period.from, cursor: Size = 0
  while from < period.to {
    // The tally so far agrees with the slow count, and the step below extends that by one piece.
    invariant every state: State {
      tally.of(state) == seconds_in(states, state, period.from, from)
    }

    piece = states.first_piece(Span { from, to: period.to }, edit cursor)
    prove every state: State {
      seconds_in(states, state, period.from, piece.span.to)
        == tally.of(state) + if piece.value == state { piece.span.to - from } else { 0 }
    } by {
      count_over_run(states, state, period.from, from, piece.span.to, piece.value == state)
    }

    tally.add(piece.value, piece.span.length())
    from = piece.span.to
  }

  tally
}

// The slow way to count the seconds that a track marks.
pub spec fn seconds_marked(marks: Track<Bool>, from: Int, to: Int) -> Int {
  decreases to - from

  if to <= from { 0 } else { seconds_marked(marks, from, to - 1) + Int(marks.at(to - 1)) }
}

pub fn count_marked(marks: Track<Bool>, period: Span) -> Size {
  claim result == seconds_marked(marks, period.from, period.to)

  var marked: Size = 0, from = period.from, cursor: Size = 0
  while from < period.to {
    piece = marks.first_piece(Span { from, to: period.to }, edit cursor)
    if piece.value { marked += piece.span.length() }
    from = piece.span.to
  }

  marked
}

// It's rounded down, so that a period with any downtime never shows 100%.
pub fn Tally.availability(self) -> Share? {
  claim (result is none) == (@up + @down == 0)
  claim if result is some(share) {
    share * (@up + @down) <= @up * 100_000 < (share + 1) * (@up + @down)
  }

  claim if @down > 0 { result != 100_000 }

  if @measured() == 0 { none } else { @up * whole / @measured() }
}

// What the availability would be if every unknown second had been down.
pub fn Tally.worst_case(self) -> Share? {
  spec unplanned = @up + @down + @unknown
  claim (result is none) == (unplanned == 0)
  claim if result is some(worst) { worst * unplanned <= @up * 100_000 < (worst + 1) * unplanned }

  // It never flatters the service.
  claim if @down + @unknown > 0 { result != 100_000 }
  claim if @availability() is some(share) { result is some(worst) and worst <= share }

  Tally { up: @up, down: @down + @unknown }.availability()
}

// The seconds of downtime that the target permits.
pub fn Tally.allowance(self, target: Share) -> Int {
  claim result * 100_000 <= (@up + @down) * (100_000 - target) < (result + 1) * 100_000

  @measured() * (whole - target) / whole
}

// This is negative once the budget is overspent.
pub fn Tally.budget_left(self, target: Share) -> Int {
  claim result + @down == (@up + @down) * (100_000 - target) / 100_000

  // The budget and the availability never tell different stories.
  claim if @availability() is some(share) { (result >= 0) == (share >= target) }

  @allowance(target) - @down
}
