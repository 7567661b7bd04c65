import ../rules/span { Span }
import ../viewport { Viewport }

// A box over a span of time, as tall as its row. It's cut off just outside the view, since a month
// would be millions of pixels wide at the closest zoom.
pub view Stretch(span: Span, shown: Viewport, children: view(), ...div) {
  left = max(shown.percent_at(span.from), -1.0)
  right = min(shown.percent_at(span.to), 101.0)
  if right <= 0.0 or left >= 100.0 { return }

  <div
    class="stretch"
    style.left="{left.round_to(3)}%"
    style.width="{(right - left).round_to(3)}%"
    ...
  >
    children()
  </div>
}
