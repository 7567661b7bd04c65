import widgets/dialog
import widgets/toasts
import widgets/tooltips
import ./state/loading
import ./views/budget_chart { BudgetChart }
import ./views/incident_table { IncidentTable }
import ./views/masthead { Masthead }
import ./views/ruler { Ruler }
import ./views/rules_panel { RulesPanel }
import ./views/summary { Summary }

view Page() {
  <div class="app">
    if loading.is_restoring {
      <p class="empty" role="status">"Opening your results…"</p>
    } else {
      <Masthead/>
      <main>
        <div class="column"><Ruler/><BudgetChart/><IncidentTable/></div>
        <div class="column"><Summary/><RulesPanel/></div>
      </main>
    }
    <dialog.ConfirmDialog/>
    <toasts.ToastList/>
    <tooltips.Tooltips/>
  </div>
}
