// Which part of the history the ruler shows.
import extra/gestures
import ../rules/span { Span }
import ../viewport { Viewport }
import ./findings
import ./selection

const glide_milliseconds = 450.0

// While this is none, the ruler shows the whole history.
var aim: Viewport? = none

// Where a glide has got to on its way there.
var passing: Viewport? = none

// The incident that the ruler was last sent to, until it's moved again.
pub var visited: Span? = none

// A selection may reach past the history, and then the ruler can too.
live bounds = findings.extent.joined(selection.period)

pub live goal = @aim else Viewport.of(findings.extent).kept_in(findings.extent)
pub live shown = @passing else @goal
pub live shows_all = @goal == Viewport.of(@bounds).kept_in(@bounds)
pub live can_zoom_in = @goal.can_zoom_in()
pub live can_zoom_out = @goal.can_zoom_out(@bounds)

fn aim_at(wanted: Viewport?) {
  limits = @bounds
  (@aim, @passing, @visited) = (wanted.map(it => it.kept_in(limits)), none, none)
}

action glide_to(wanted: Viewport) {
  restart if running

  start = @shown
  aim_at(wanted)
  if Window.matches_media("(prefers-reduced-motion: reduce)") { return }

  @passing = start
  began = await Window.next_frame()
  loop {
    progress = (await Window.next_frame() - began) / glide_milliseconds
    if progress >= 1.0 { break }
    @passing = start.toward(@goal, progress * progress * (3.0 - 2.0 * progress))
  }

  @passing = none
}

pub fn reset() { jump_to(none) }

pub fn show(span: Span) { glide_to(Viewport.of(span)) }

pub fn show_around(span: Span) {
  glide_to(Viewport.around(span))
  @visited = span
}

pub fn pan(screens: F64) { glide_to(@goal.panned(screens, @bounds)) }

pub fn show_all() { show(@bounds) }

// Zooms about the selection if that's in sight, so that the buttons close in on it.
pub fn zoom(scale: F64) {
  position = @goal.percent_at(selection.period.middle()) / 100.0
  is_in_sight =
    selection.narrowed_to is not none and selection.period.joined(@goal.span()) == @goal.span()
  glide_to(@goal.zoomed(scale, if is_in_sight { position } else { 0.5 }, @bounds))
}

// Moves at once, as the ruler has to under a hand.
fn jump_to(wanted: Viewport?) {
  glide_to.stop()
  aim_at(wanted)
}

// Follows one step of a gesture on a ruler that's `width` pixels wide.
pub fn follow(motion: gestures.Motion, width: F64) {
  jump_to(
    @shown.panned(-motion.dx / width, @bounds).zoomed(motion.scale, motion.x / width, @bounds)
  )
}

pub fn center_on(second: Int) {
  jump_to(Viewport { ..@goal, from: F64(second) - @goal.length / 2.0 })
}
