import widgets/dialog
import widgets/shortcuts
import ../rules/timeline { State }
import ../state/commands

table meaning(state: State) -> Str {
  :maintenance => "if it's in a planned window, whatever the checks say."
  :down        => "if enough locations are failing at once."
  :up          => "if too few are failing, and at least one is passing."
  :unknown     => "otherwise. It never counts as up."
}

pub view Help() {
  <dialog.Dialog class="help" aria-label="How it works" on.close={commands.close_help()}>
    <header>
      <h2>"How it works"</h2>
      <button class="small" on.click={commands.close_help()}>"Close"</button>
    </header>
    <p>
      "A check counts for its location until the next one, or until it's too old. Each second is then the first of these that fits:"
    </p>
    <ul>
      for state in [State.maintenance, State.down, State.up, State.unknown] {
        <li>
          <i class="swatch is-{state.name}"></i><strong>{state.label}</strong>" {meaning(state)}"
        </li>
      }
    </ul>
    <p>
      "Availability and the budget come from the up and down seconds alone. The gaps between an incident's flickers aren't charged. A hollow incident was wholly inside a window."
    </p>
    <h3>"Keys"</h3>
    <shortcuts.Sheet commands={commands.all}/>
  </dialog.Dialog>
}
