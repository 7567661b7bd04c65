// What the keys do.
import widgets/shortcuts { Command }
import ./camera
import ./findings
import ./pointer
import ./selection

pub table Action    | keys: Str | label: Str {
  zoom_in           | "="       | "Zoom in"
  zoom_out          | "-"       | "Zoom out"
  show_all          | "0"       | "Show the whole history"
  earlier           | "left"    | "Pan to earlier"
  later             | "right"   | "Pan to later"
  next_incident     | "n"       | "Go to the next incident"
  previous_incident | "p"       | "Go to the previous incident"
  select_shown      | "s"       | "Select what's shown"
  show_selection    | "z"       | "Zoom to the selection"
  previous_period   | "["       | "Select the previous period"
  next_period       | "]"       | "Select the next period"
  clear             | "escape"  | "Call off a drag, or select the whole history"
  help              | "?"       | "Show this help"
}

pub const all: List<Command<Action>> =
  Action.all.map(it => Command { id: it, label: it.label, keys: it.keys })

pub var shows_help = false

var listener = shortcuts.Listener()

pub fn press(event: KeyEvent) {
  if event.in_text_field { return }

  // Most people reach for +, which shares a key with = on many keyboards.
  if event.key == "+" and not (event.ctrl or event.meta) { return run(:zoom_in) }
  if @listener.press(event, all) is some(command) { run(command) }
}

pub fn close_help() { @shows_help = false }

pub fn run(command: Action) {
  match command {
    :zoom_in => camera.zoom(3.0)
    :zoom_out => camera.zoom(1.0 / 3.0)
    :show_all => camera.show_all()
    :earlier => camera.pan(-0.25)
    :later => camera.pan(0.25)
    :next_incident => go_to_incident(1)
    :previous_incident => go_to_incident(-1)
    :select_shown => selection.select(camera.goal.span())
    :show_selection => camera.show(selection.period)
    :previous_period => selection.step(-1)
    :next_period => selection.step(1)
    :clear => if pointer.is_held { pointer.cancel() } else { selection.select(none) }
    :help => @shows_help = true
  }
}

// Goes on from the incident that's being visited. If there isn't one, it starts with those in
// sight.
fn go_to_incident(direction: Int) {
  spans = findings.ledger.incidents.map(it => it.span)
  shown = camera.goal.span()
  found = if direction > 0 {
    spans.first_where(span => span.to > (camera.visited?.to else shown.from))
  } else {
    spans.last_where(span => span.from < (camera.visited?.from else shown.to))
  }

  if found is some(span) { camera.show_around(span) }
}
