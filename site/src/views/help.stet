import extra/code_view
import widgets/dialog
import widgets/shortcuts
import ../rules/timeline { State }
import ../state/commands

const example_checks = """
  time,service,location,result
  2026-03-09 14:00,api,Oslo,up
  2026-03-09 14:00,web,Oslo,up
  2026-03-09 14:10,api,Oslo,down
  2026-03-09 14:10,web,Oslo,up
  2026-03-09 14:20,api,Oslo,up
  2026-03-09 14:20,web,Oslo,down
  2026-03-09 14:29,web,Oslo,up
  """
const example_windows = """
  start,end,service,note
  2026-03-09 14:10,2026-03-09 14:15,api,Deploy
  """

table meaning(state: State) -> Str {
  :maintenance => "if it's in a planned window, whatever the checks say."
  :down        => "if enough locations are failing at once."
  :up          => "if too few are failing, and at least one is passing."
  :unknown     => "otherwise. It never counts as up."
}

pub view Help() {
  <dialog.Dialog class="help" aria-label="How it works" on.close={commands.close_help()}>
    <header>
      <h2>"How it works"</h2>
      <button class="small" on.click={commands.close_help()}>"Close"</button>
    </header>
    <p>
      "A check counts for its location until the next one, or until it's too old. Each second is then the first of these that fits:"
    </p>
    <ul>
      for state in [State.maintenance, State.down, State.up, State.unknown] {
        <li>
          <i class="swatch is-{state.name}"></i><strong>{state.label}</strong>" {meaning(state)}"
        </li>
      }
    </ul>
    <p>
      "Availability and the budget come from the up and down seconds alone. The gaps between an incident's flickers aren't charged. A hollow incident was wholly inside a window."
    </p>
    <SeveralServices/>
    <OwnTargets/>
    <h3>"Keys"</h3>
    <shortcuts.Sheet commands={commands.all}/>
  </dialog.Dialog>
}

view SeveralServices() {
  <h3>"Several services"</h3>
  <p>
    "Under a header, a column called “service” or “monitor” names each check's service. There can be up to 20, and each is judged alone. Windows may have that column too, and one that names no service excuses them all."
  </p>
  <p>
    "In the table of services, tick those to report on, or press Only to choose one alone. The copied report names just those."
  </p>
  <p>
    "Together, a second is down if any service is down. Otherwise it's unknown if any is unknown, and otherwise maintenance if any is in maintenance. So it's up only if all are up. Their outage lasts while any of them has one, and is charged for its seconds that are down."
  </p>
  <p>"To try it, paste these as your results:"</p>
  <div class="stack examples">
    <code_view.Code text={example_checks} title="Example checks" line_numbers={false}/>
    <code_view.Code text={example_windows} title="Example windows" line_numbers={false}/>
  </div>
}

view OwnTargets() {
  <h3>"A service's own target"</h3>
  <p>
    "In the table of services, type a percentage under Own target, from 0 to 100 with up to three decimals. It decides that service's badge and budget, and the whole report when it's chosen alone. Empty the field to follow the target under Rules again. In the example, api meets an own target of 75, and web misses one."
  </p>
  <p>
    "Several services together are measured against the target under Rules. But they never say “Meets” while one of them misses or may miss its own: the badge then says “A service misses” or “A service may miss”."
  </p>
  <p>
    "An own target stays with the service's name through a reload, Reset and loading other results. “Forget my results” removes them all."
  </p>
}
