// What a mouse, a wheel or fingers do on the ruler.
import extra/gestures
import ../rules/span { Span }
import ./camera
import ./findings
import ./selection

// A click this many pixels from an incident still hits it.
const click_slack = 10.0

pub type Row = bars | incidents | other

// A drag across the bars, which selects. `before` is put back if it's called off.
data Sweep { anchor: Int, before: Span? }

pub var row = Row.other

// How far along the ruler the pointer is, from 0 to 1.
pub var position: F64? = none

var pointers = gestures.Pointers.new()
var taps = gestures.Taps.new()
var sweep: Sweep? = none

pub live is_held = @pointers.count() > 0

pub fn enter(entered: Row) { @row = entered }

pub fn leave() { @position = none }

pub fn press(event: PointerEvent) {
  if event.button != 0 { return }
  note_position(event)
  @pointers.press(event)

  // A second finger turns the drag into a pinch.
  undo_sweep()
  if @row == :bars and @pointers.count() == 1 {
    @sweep = Sweep { anchor: second_under(event), before: selection.narrowed_to }
  }
}

pub fn move(event: PointerEvent) {
  note_position(event)
  motion = @pointers.move(event) else return
  if @sweep is some(sweep) {
    snap = camera.shown.snap()
    selection.select(snap.cell_at(sweep.anchor).joined(snap.cell_at(second_under(event))))
  } else {
    camera.follow(motion, event.width)
  }
}

pub fn lift(event: PointerEvent) {
  @sweep = none
  if not @pointers.lift(event) { return }
  is_double = @taps.is_double(event)
  if @row == :incidents {
    if not is_double { show_nearest_incident(event) }
    return
  }

  bar = camera.shown.scale().bar.cell_at(second_under(event))
  selection.select(bar)
  if is_double { camera.show(bar) }
}

pub fn cancel() {
  undo_sweep()
  @pointers = gestures.Pointers.new()
}

pub fn turn_wheel(event: PointerEvent) {
  is_sideways = event.dx.abs() > event.dy.abs()

  // Once there's no more to show, the wheel scrolls the page as usual.
  if not is_sideways and not event.ctrl and event.dy > 0.0 and not camera.can_zoom_out { return }
  event.prevent_default()
  camera.follow(gestures.wheel(event, always_zooms: not is_sideways), event.width)
}

fn note_position(event: PointerEvent) {
  if event.width > 0.0 { @position = (event.x / event.width).clamp(0.0, 1.0) }
}

fn undo_sweep() {
  if @sweep.take() is some(undone) { selection.select(undone.before) }
}

fn second_under(event: PointerEvent) -> Int { camera.shown.second_at(event.x / event.width) }

fn show_nearest_incident(event: PointerEvent) {
  shown = camera.shown
  reach = Span {
    from: shown.second_at((event.x - click_slack) / event.width),
    to: shown.second_at((event.x + click_slack) / event.width) + 1,
  }

  second = second_under(event)
  near =
    findings.ledger.incidents.map(it => it.span).filter(span => span.overlap(reach) is not none)
  if near.min_by(span => max(span.from - second, second - span.to)) is some(nearest) {
    camera.show_around(nearest)
  }
}
