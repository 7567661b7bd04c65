// The line that shows the permitted downtime being used up.
import ../rules/report { Report }
import ../state/findings
import ../state/selection
import ../viewport { Viewport }
import ../wording { duration }
import ./lanes { StateMarks }
import ./tape { Ticks }

pub view BudgetChart() {
  report = selection.current

  <section class="panel budget" aria-label="Downtime budget">
    <header>
      <h2>"Downtime budget for {wording.period(report.period)}"</h2>
      <p id="outcome" class.danger={report.budget_left() < 0}>{outcome(report)}</p>
    </header>
    <Plot report={report}/>
  </section>
}

fn outcome(report: Report) -> Text {
  if report.tally.measured() == 0 { return "Nothing was measured, so there's no budget." }
  if report.overspent_at() is some(second) { return "It ran out on {wording.moment(second)}." }
  if report.tally.down == 0 { return "None of it was used." }
  "{(report.tally.down * 100).ceil_div(report.allowance())}% of it was used."
}

// How far down the plot a balance is, from 0 to 100. An overdraft makes room for itself below zero.
fn depth(report: Report, left: Int) -> F64 {
  lowest = min(report.budget_left(), 0)
  (100.0 - F64(left - lowest) * 100.0 / F64(max(report.allowance() - lowest, 1))).round_to(2)
}

view Plot(report: Report) {
  shown = Viewport.of(report.period)
  left = report.budget_left()
  zero = depth(report, 0)
  line = report.balances
    .map(it => "{shown.percent_at(it.at).round_to(2)},{depth(report, it.left)}")
    .join(" ")
  area = "0,{zero} {line} 100,{zero}"

  <div class="plot" class.overspent={left < 0}>
    <div class="shading">
      <StateMarks states={findings.judged.states} painted={[:unknown, :maintenance]} shown={shown}/>
    </div>
    <svg
      viewBox="0 0 100 100"
      preserveAspectRatio="none"
      role="img"
      aria-label="The budget that's left over time. {outcome(report)}"
    >
      <polygon class="area" points={area}/>
      if left < 0 {
        <polygon class="overdraft" points={area} style.clip-path="inset({zero}% 0 0)"/>
      }
      <line class="zero" x1="0" y1={zero} x2="100" y2={zero}/>
      <line class="pace" x1="0" y1={depth(report, report.allowance())} x2="100" y2={zero}/>
      <polyline class="balance" points={line}/>
    </svg>

    // After a large overdraft, there's no room for both labels.
    if report.allowance() > 0 and zero > 12.0 {
      <span class="level" style.top="0%">{duration(report.allowance())}</span>
    }
    <span class="level" style.top="{zero}%">"0"</span>
    <span class="closing" style.top="{depth(report, left)}%">{wording.balance(left)}</span>
  </div>
  <div class="axis"><Ticks shown={shown}/></div>
  <p class="note">
    "The line falls for each second down. The dashes show the budget spent at an even pace."
  </p>
}
