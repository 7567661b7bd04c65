import icons { Icon }
import widgets/tooltips
import ./views/budget_chart { BudgetChart }
import ./views/incident_table { IncidentTable }
import ./views/ruler { Ruler }
import ./views/rules_panel { RulesPanel }
import ./views/summary { Summary }

view Page() {
  <div class="app">
    <header class="masthead">
      <span class="logo"><Icon name={icons.ruler}/></span>
      <hgroup>
        <h1>"Uptime History Ruler"</h1>
      </hgroup>
    </header>
    <main>
      <div class="column"><Ruler/><BudgetChart/><IncidentTable/></div>
      <div class="column"><Summary/><RulesPanel/></div>
    </main>
    <tooltips.Tooltips/>
  </div>
}
