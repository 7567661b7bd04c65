// The incidents in the selected period.
import fields
import extra/data_table
import ../rules/incidents { Incident }
import ../rules/ledger { Charge }
import ../rules/span { Span }
import ../state/camera
import ../state/findings { JudgedService }
import ../state/selection
import ../wording { duration }

data Row { began: Moment, lasted: Int, down: Int, excused: Int, outages: Int, failing: Text }

Row is fields.Fields

fn Row.span(self) -> Span {
  from = @began.ms() / 1000
  Span { from, to: from + @lasted }
}

fn locations_failing(incident: Incident, service: JudgedService) -> Text {
  locations = service.history.locations
  var names = List<Text>()
  for i, readings in service.timeline.readings {
    saw_it = incident.outages.any(outage => not readings.spans_of(:failing, outage).is_empty())
    if saw_it { names.push(locations[i].name) }
  }

  if names.size == locations.size { "Everywhere" } else { names.join(", ") }
}

fn services_failing(incident: Incident) -> Text {
  findings.chosen
    .filter(service => not service.timeline.observed.spans_of(:down, incident.span).is_empty())
    .map(service => wording.among_several(service.name))
    .join(", ")
}

fn row_for(charge: Charge) -> Row {
  span = charge.incident.span
  Row {
    began: Moment.epoch() + 1s * span.from,
    lasted: span.length(),
    down: charge.down,
    excused: charge.excused,
    outages: charge.incident.outages.size,
    failing: match findings.lone {
      some(service) => locations_failing(charge.incident, service)
      none => services_failing(charge.incident)
    },
  }
}

pub view IncidentTable() {
  live rows = selection.current.charges.map(it => row_for(it))
  live columns = [
    data_table.column("began", "Began"),
    data_table.column("lasted", "Start to end"),
    data_table.column("outages", "Outages"),
    data_table.column("down", "Charged"),
    data_table.column("excused", "In maintenance"),
    data_table.column(
      "failing",
      if findings.lone is none { "Services" } else { "Seen from" },
      cell_class: "wrap",
    ),
  ]
  live table = data_table.table(@rows, row => "{row.began}", @columns, default_sort: "began")

  <section class="panel incidents" aria-label="Incidents">
    <header>
      <h2>
        "{@rows.size.with_noun("incident", "incidents")} in {wording.period(selection.period)}"
      </h2>
    </header>
    <data_table.Table
      table={@table}
      label="Incidents"
      empty="No outage was declared in this period."
    >
      view cell(row, field) {
        match field {
          "began" => <IncidentLink span={row.span()}>
            {wording.moment(row.span().from)}
          </IncidentLink>
          "lasted" => "{duration(row.lasted)}"
          "down" => <Seconds count={row.down} class="charged"/>
          "excused" => <Seconds count={row.excused} class="excused"/>
          else => "{@table.cell_text(row, field)}"
        }
      }
    </data_table.Table>
    if @rows.size > 25 or @table.page_count > 1 { <data_table.Footer table={@table}/> }
    if @rows.any(
      row => row.span().from < selection.period.from or row.span().to > selection.period.to
    ) {
      <p class="note">
        "An incident that crosses the edge of the period is charged only for the part inside."
      </p>
    }
  </section>
}

view Seconds(count: Int, ...span) {
  if count == 0 { <span class="muted">"–"</span> } else { <span ...>{duration(count)}</span> }
}

pub view IncidentLink(span: Span, children: view()) {
  fn reveal_incident() {
    Window.scroll_into_view("ruler")
    camera.show_around(span)
  }

  <button class="link" data-tip="Show on the ruler" on.click={reveal_incident()}>children()</button>
}
