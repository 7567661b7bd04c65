// A track has exactly one value at every second, and stores only the seconds at which it changes.
// What a location saw, when work was planned and how the service stood are all tracks, so no second
// can be left out or counted twice.
import ./span { Span, are_in_order }

data Change<T> { at: Int, value: T }

pub type Track<T: Equal + Copy + Owned> { initial: T, changes: List<Change<T>> }
  claim every later in 0..@changes.size {
    every earlier in 0..later { @changes[earlier].at < @changes[later].at }
  }
  claim every i, change in @changes {
    change.value != if i == 0 { @initial } else { @changes[i - 1].value }
  }

// A span in which a track keeps one value.
pub data Piece<T> { span: Span, value: T }

pub fn constant<T: Equal + Copy + Owned>(value: T) -> Track<T> {
  claim every second: Int { result.at(second) == value }

  Track { initial: value, changes: [] }
}

// How many changes have happened by this second.
fn Track.changes_by(self, second: Int) -> Int {
  claim 0 <= result <= @changes.size
  claim every i in 0..@changes.size { (i < result) == (@changes[i].at <= second) }

  @changes.partition_point(change => change.at <= second)
}

fn Track.value_after(self, change_count: Int) -> T {
  if change_count == 0 { @initial } else { @changes[change_count - 1].value }
}

pub fn Track.at(self, second: Int) -> T { @value_after(@changes_by(second)) }

// Gives the track this value from `start` onward, whatever it had there before.
pub fn Track.set_from(edit self, start: Int, value: T) {
  claim every second: Int {
    @at(second) == if second >= start { value } else { (old self).at(second) }
  }

  @changes.truncate(@changes.partition_point(change => change.at < start))
  if @value_after(@changes.size) != value { @changes.push(Change { at: start, value }) }
}

// The piece that begins at the start of `span`, and lasts until the next change or the span's end.
// A loop that goes from piece to piece can keep one `cursor`, which saves a search for each.
pub fn Track.first_piece(self, span: Span, edit cursor: Size) -> Piece<T> {
  claim result.span.from == span.from and result.span.to <= span.to
  claim every second in span.from..result.span.to { @at(second) == result.value }
  claim result.span.to == span.to or @at(result.span.to) != result.value

  is_in_step = cursor < @changes.size and @changes[cursor].at == span.from
  count = if is_in_step { cursor + 1 } else { @changes_by(span.from) }
  cursor = count
  to = if count < @changes.size { min(@changes[count].at, span.to) } else { span.to }
  Piece { span: Span { from: span.from, to }, value: @value_after(count) }
}

// The parts of a span in which the track has this value, in order. No two of them touch.
pub fn Track.spans_of(self, value: T, within: Span) -> List<Span> {
  claim are_in_order(result)
  claim every i in 1..result.size { result[i - 1].to < result[i].from }
  claim every second: Int {
    (any span in result { span.has(second) }) == (within.has(second) and @at(second) == value)
  }

  var spans = List<Span>(), from = within.from, cursor: Size = 0
  while from < within.to {
    invariant are_in_order(spans) and every span in spans { span.to <= from }

    piece = @first_piece(Span { from, to: within.to }, edit cursor)
    if piece.value == value { spans.push(piece.span) }
    from = piece.span.to
  }

  spans
}

// Makes one track of two, second by second.
pub fn combine<A: Equal + Copy + Owned, B: Equal + Copy + Owned, C: Equal + Copy + Owned>(
  left: Track<A>,
  right: Track<B>,
  mix: pure fn(A, B) -> C,
) -> Track<C> {
  claim every second: Int { result.at(second) == mix(left.at(second), right.at(second)) }

  var mixed = constant(mix(left.initial, right.initial))
  var left_count = 0, right_count = 0
  while left_count < left.changes.size or right_count < right.changes.size {
    invariant every done in 0..left_count {
      every next in right_count..right.changes.size {
        left.changes[done].at <= right.changes[next].at
      }
    }

    invariant every done in 0..right_count {
      every next in left_count..left.changes.size {
        right.changes[done].at <= left.changes[next].at
      }
    }

    invariant every second: Int {
      mixed.at(second) == mix(
        left.value_after(min(left_count, left.changes_by(second))),
        right.value_after(min(right_count, right.changes_by(second))),
      )
    }

    is_left_next = right_count == right.changes.size
      or (left_count < left.changes.size
        and left.changes[left_count].at <= right.changes[right_count].at)
    start = if is_left_next { left.changes[left_count].at } else { right.changes[right_count].at }
    if is_left_next { left_count += 1 } else { right_count += 1 }
    mixed.set_from(start, mix(left.value_after(left_count), right.value_after(right_count)))
  }

  mixed
}

// Whether each second is in any of the spans, which may overlap and come in any order.
pub fn covered_by(spans: [Span]) -> Track<Bool> {
  claim every second: Int {
    result.at(second) == any span in spans { span.has(second) }
  }

  if spans.size > 1 {
    half = spans.size / 2
    return combine(covered_by(spans[..half]), covered_by(spans[half..]), (a, b) => a or b)
  }

  var is_covered = constant(false)
  if spans.first() is some(span) {
    is_covered.set_from(span.from, true)
    is_covered.set_from(span.to, false)
  }

  is_covered
}

// The unbroken stretches that the spans cover, in order.
pub fn merged(spans: [Span]) -> List<Span> {
  claim are_in_order(result)
  claim every i in 1..result.size { result[i - 1].to < result[i].from }
  claim every second: Int {
    (any span in result { span.has(second) }) == any span in spans { span.has(second) }
  }

  within = Span.around(spans) else return []
  covered_by(spans).spans_of(true, within)
}
