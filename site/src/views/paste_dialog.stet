// Where the team gives the page its own results.
import widgets/dialog
import ../state/draft
import ../state/findings
import ../state/loading
import ../state/saving
import ./source { Source }

const example_checks = """
  time, location, result
  2026-03-09 14:00, Oslo, up
  2026-03-09 14:00, Lima, up
  2026-03-09 14:10, Oslo, down
  2026-03-09 14:10, Lima, up
  2026-03-09 14:20, Oslo, down
  2026-03-09 14:20, Lima, 503
  2026-03-09 14:30, Oslo, up
  2026-03-09 14:30, Lima, 200
  2026-03-09 14:50, Oslo, up
  2026-03-09 14:59, Lima, up
  """
const example_windows = "2026-03-09 14:15, 2026-03-09 14:24, Deploy"

pub view PasteDialog(on.close) {
  unread = draft.unreadable.total()
  live has_targets = not findings.own_targets.is_empty()

  fn fill_in_example() {
    draft.set(:checks, example_checks)
    draft.set(:windows, example_windows)
  }

  fn load() {
    loading.load_draft()
    on.close()
  }

  action forget() {
    skip if running

    if await dialog.confirm(
      "Remove your results from this browser?",
      detail: if @has_targets { "Every service's own target will be removed too." } else { "" },
      accept: "Remove",
      is_destructive: true,
    ) {
      loading.forget()
    }
  }

  <dialog.Dialog class="paste" aria-label="Your results" on.close={on.close()}>
    <h2>"Your results"</h2>
    <p class="note">
      "They stay in this browser. Times are UTC unless they give an offset, and Unix times work too."
    </p>
    <Source field={:checks}/>
    <Source field={:windows}/>
    <footer>
      if draft.is_empty {
        <button class="ghost" on.click={fill_in_example()}>"Fill in an example"</button>
      }
      if saving.has_saved or @has_targets {
        <button class="ghost" on.click={forget()}>"Forget my results"</button>
      }
      <button class="close" on.click={on.close()}>"Close"</button>
      <button class="primary" disabled={not draft.can_load} on.click={load()}>
        if unread == 0 or draft.has_stray_header {
          "Load"
        } else {
          "Skip {unread.with_noun("line", "lines")} and load"
        }
      </button>
    </footer>
  </dialog.Dialog>
}
