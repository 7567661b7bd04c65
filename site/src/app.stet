import widgets/tooltips
import ./views/budget_chart { BudgetChart }
import ./views/incident_table { IncidentTable }
import ./views/masthead { Masthead }
import ./views/ruler { Ruler }
import ./views/rules_panel { RulesPanel }
import ./views/summary { Summary }

view Page() {
  <div class="app">
    <Masthead/>
    <main>
      <div class="column"><Ruler/><BudgetChart/><IncidentTable/></div>
      <div class="column"><Summary/><RulesPanel/></div>
    </main>
    <tooltips.Tooltips/>
  </div>
}
