// The stretch of time that the ruler shows. A position along it runs from 0 to 1.
import ./calendar { Grain }
import ./rules/span { Span, minute }

const shortest = F64(10 * minute)
const most_bars = 100.0
const most_snaps = 800.0

// Its ends are fractions of a second, so that a slow drag isn't rounded away.
pub data Viewport { from: F64, length: F64 }

pub fn Viewport.of(span: Span) -> Viewport {
  Viewport { from: F64(span.from), length: F64(span.length()) }
}

// Shows a span with some of what came before and after.
pub fn Viewport.around(span: Span) -> Viewport {
  margin = max(span.length() / 2, 10 * minute)
  Viewport.of(Span { from: span.from - margin, to: span.to + margin })
}

fn whole_seconds(time: F64) -> Int { time.floor().to_int() else panic("the viewport is lost") }

pub fn Viewport.span(self) -> Span {
  Span { from: whole_seconds(@from.round()), to: whole_seconds((@from + @length).round()) }
}

pub fn Viewport.second_at(self, position: F64) -> Int {
  shown = @span()
  whole_seconds(@from + position * @length).clamp(shown.from, shown.to - 1)
}

pub fn Viewport.percent_at(self, second: Int) -> F64 { (F64(second) - @from) * 100.0 / @length }

pub fn Viewport.can_zoom_in(self) -> Bool { @length > shortest }

pub fn Viewport.can_zoom_out(self, bounds: Span) -> Bool { @length < F64(bounds.length()) }

fn allowed_length(length: F64, bounds: Span) -> F64 {
  max(shortest, min(length, F64(bounds.length())))
}

pub fn Viewport.kept_in(self, bounds: Span) -> Viewport {
  length = allowed_length(@length, bounds)
  Viewport { from: max(F64(bounds.from), min(@from, F64(bounds.to) - length)), length }
}

// Enlarges by `scale`, and keeps the time that's at `position` where it is.
pub fn Viewport.zoomed(self, scale: F64, position: F64, bounds: Span) -> Viewport {
  length = allowed_length(@length / scale, bounds)
  Viewport { from: @from + position * (@length - length), length }.kept_in(bounds)
}

pub fn Viewport.panned(self, screens: F64, bounds: Span) -> Viewport {
  Viewport { ..self, from: @from + screens * @length }.kept_in(bounds)
}

// A stage of a glide. The length changes by equal ratios, which looks like a steady speed.
pub fn Viewport.toward(self, goal: Viewport, progress: F64) -> Viewport {
  length = @length * (goal.length / @length).pow(progress)
  change = goal.length - @length
  traveled = if change.abs() < 1.0 { progress } else { (length - @length) / change }
  Viewport { from: @from + (goal.from - @from) * traveled, length }
}

// How the ruler is marked at each zoom. `heading` is the larger unit that's named above the bars.
pub table Scale | bar: Grain    | heading: Grain | caption: Str {
  minutes       | :minute       | :day           | "a minute"
  five_minutes  | :five_minutes | :day           | "five minutes"
  hours         | :hour         | :day           | "an hour"
  days          | :day          | :month         | "a day"
  months        | :month        | :year          | "a month"
  years         | :year         | :year          | "a year"
}

pub fn Viewport.scale(self) -> Scale {
  Scale.all.first_where(scale => @length / F64(scale.bar.seconds) <= most_bars) else :years
}

// The unit that a dragged selection is rounded out to.
pub fn Viewport.snap(self) -> Grain {
  Grain.all.first_where(grain => @length / F64(grain.seconds) <= most_snaps) else :year
}

// Times that are this many seconds apart are drawn about a pixel apart.
pub fn Viewport.blur(self) -> Size { @span().length() / 1000 }
