import widgets/dialog
import widgets/toasts
import widgets/tooltips
import ./state/commands
import ./state/loading
import ./state/saving
import ./views/budget_chart { BudgetChart }
import ./views/help { Help }
import ./views/incident_table { IncidentTable }
import ./views/masthead { Masthead }
import ./views/ruler { Ruler }
import ./views/rules_panel { RulesPanel }
import ./views/service_table { ServiceTable }
import ./views/summary { Summary }

// What a team pastes stays in its browser, until it agrees to remove it.
claim never uses network
claim before Storage.set_file(_, file) { file is not none or dialog.confirm returned true }

// Nor is anything written over unasked, unless this tab has seen it.
claim before Storage.set_file(_, _) {
  dialog.confirm returned true or saving.has_seen_what_is_saved returned true
}

// A file that's too large could crash the tab, so none is read unless it's small enough or was
// saved.
claim before Files.read_text(opened) {
  (any Storage.get_file(_) returned answer { answer is :found(saved) and identical(saved, opened) })
    or any Files.size(measured) returned size {
      identical(measured, opened) and size <= 250_000_000
    }
}

view Page() {
  <div class="app" on.keydown={commands.press(event)}>
    if loading.is_restoring {
      <p class="empty" role="status">"Opening your results…"</p>
    } else {
      <Masthead/>
      <main>
        <div class="column"><ServiceTable/><Ruler/><BudgetChart/><IncidentTable/></div>
        <div class="column"><Summary/><RulesPanel/></div>
      </main>
    }
    if commands.shows_help { <Help/> }
    <dialog.ConfirmDialog/>
    <toasts.ToastList/>
    <tooltips.Tooltips/>
  </div>
}
