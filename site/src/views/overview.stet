// The whole history in a strip, with a frame round the part that the ruler shows.
import ../state/camera
import ../state/findings
import ../viewport { Viewport }
import ./lanes { StateMarks }
import ./stretch { Stretch }

pub view Overview() {
  var is_held = false
  live whole = Viewport.of(findings.extent)

  fn go_to(event: PointerEvent) { camera.center_on(@whole.second_at(event.x / event.width)) }

  <div
    class="overview"
    on.pointerdown={
      @is_held = event.button == 0
      if @is_held { go_to(event) }
    }
    on.pointermove={if @is_held { go_to(event) }}
    on.pointerup={@is_held = false}
    on.pointercancel={@is_held = false}
  >
    <StateMarks states={findings.judged.states} painted={[:down]} shown={@whole}/>
    <Stretch class="lens" span={camera.shown.span()} shown={@whole}/>
  </div>
}
