// A bar for each month, day or other unit, divided among the four states.
import ../rules/span { Span, day }
import ../rules/tally { Share }
import ../rules/timeline { State }
import ../rules/track { Track }
import ../viewport { Viewport }
import ../wording
import ./stretch { Stretch }

const top_to_bottom: List<State> = [:up, :unknown, :maintenance, :down]

pub view Bars(states: Track<State>, target: Share, shown: Viewport) {
  for cell in shown.scale().bar.cells(shown.span()) key (cell.from, cell.to) {
    <Stretch class="bar" span={cell} shown={shown}>
      <Bar states={states} cell={cell} target={target}/>
    </Stretch>
  }
}

view Bar(states: Track<State>, cell: Span, target: Share) {
  live seconds = tally.count(states, cell)

  if cell.length() >= day and @seconds.availability() is some(share) {
    <div class="share" class.missed={share < target}>{wording.percent(share)}</div>
  }
  <div class="parts">
    for state in top_to_bottom {
      if @seconds.of(state) == 0 { continue }

      // Drawn to scale, an hour's outage would be a fifth of a pixel in a month's bar.
      height = (F64(@seconds.of(state)) / F64(cell.length())).cbrt() * 100.0
      <div class="is-{state.name}" style.flex-grow="{height.round_to(1)}"></div>
    }
  </div>
}
