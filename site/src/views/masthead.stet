import icons { Icon }
import ../state/commands
import ../state/draft
import ../state/evidence
import ../state/loading
import ../wording
import ./paste_dialog { PasteDialog }

pub view Masthead() {
  var is_pasting = false

  origin = if evidence.is_sample { "A sample year" } else { "Your results" }
  counts = wording.check_counts(evidence.services, evidence.location_count)

  <header class="masthead">
    <span class="logo"><Icon name={icons.ruler}/></span>
    <hgroup>
      <h1>"Uptime History Ruler"</h1>
      <p id="source">"{origin}: {counts}"</p>
    </hgroup>
    <button class="ghost" on.click={commands.run(:help)}>"How it works"</button>
    if not evidence.is_sample {
      <button class="ghost" on.click={loading.load_sample()}>"Load the sample year"</button>
    }
    <button class="primary" on.click={@is_pasting = true}>
      <Icon name={icons.clipboard_paste}/>
      if draft.current.checks.is_empty() { "Paste your results" } else { "Open your results" }
    </button>
  </header>
  if evidence.skipped.notice() is some(notice) {
    <p id="skipped" class="alert warning" role="status">{notice}</p>
  }
  if @is_pasting { <PasteDialog on.close={@is_pasting = false}/> }
}
