// Each service's own figures for the selected period, and the choice of which to report on.
import fields
import extra/data_table
import widgets/toasts
import ../state/evidence
import ../state/findings
import ../state/selection
import ../targets
import ../wording
import ./badge { Badge }

data Row { name: Text }

Row is fields.Fields

pub view ServiceTable() {
  live rows = evidence.services.filter_map(service => service.name).map(name => Row { name })
  live columns = [
    data_table.column("name", "Service", sortable: false, cell_class: "wrap"),
    data_table.column("availability", "Availability", numeric: true, has_data: false),
    data_table.column("standing", "Target", has_data: false),
    data_table.column("down", "Downtime", numeric: true, has_data: false),
    data_table.column("budget", "Budget", numeric: true, has_data: false),
    data_table.column("own_target", "Own target", numeric: true, has_data: false),
  ]
  live table = data_table.table(@rows, row => row.name, @columns)

  if @rows.is_empty() { return }

  <section class="panel services" aria-label="Services">
    <header>
      <h2>"Services"</h2>
      <button class="ghost small" on.click={evidence.choose([])}>"Choose all"</button>
    </header>
    <data_table.Table table={@table} label="Services">
      view cell(row, field) {
        match field {
          "name" => <Chooser name={row.name}/>
          "own_target" => <OwnTarget name={row.name}/>
          else => <Figure name={row.name} field={field}/>
        }
      }
    </data_table.Table>
    <p class="note">
      "These are each service's own figures for the selected period. Choose one or more to report on. A service with no target of its own follows the one under Rules."
    </p>
  </section>
}

view Chooser(name: Str) {
  fn tick(is_ticked: Bool) {
    var names = evidence.chosen_names.filter_map(it => it).filter(other => other != name)
    if is_ticked { names.push(name) }
    evidence.choose(names)
  }

  is_chosen = evidence.is_chosen(name)

  <div class="chooser">
    <button class="small" aria-label="Only {name}" on.click={evidence.choose([name])}>
      "Only"
    </button>
    <label>
      <input
        type="checkbox"
        checked={is_chosen}
        disabled={is_chosen and findings.lone is not none}
        on.change={tick(checked)}
      />
      {name}
    </label>
  </div>
}

view OwnTarget(name: Str) {
  fn enter(typed: Str) {
    own = targets.read(typed)
    if own is not none or typed.is_blank() { return findings.set_own_target(name, own) }
    toasts.show("The target for {name} wasn't changed. {targets.advice}", kind: :error)
  }

  <input
    class="own-target"
    inputmode="decimal"
    aria-label="Own target for {name}, in percent"
    placeholder="%"
    value={findings.own_targets.own(name).map(wording.target_number) else ""}
    on.change={enter(value)}
  />
}

view Figure(name: Str, field: Str) {
  report = selection.by_service.first_where(service => service.name == name)?.report else return
  left = report.budget_left()

  match field {
    "availability" => "{report.tally.availability().map(wording.percent) else "–"}"
    // A row is about one service, so there's no other that could fall short.
    "standing" if report.standing() is some(own) => <Badge
      found={:overall(own)}
      target={report.target}
    />
    "standing" => <span class="badge">"Not measured"</span>
    "down" => "{wording.duration(report.tally.down)}"
    else => <span class.danger={left < 0}>{wording.balance(left)}</span>
  }
}
