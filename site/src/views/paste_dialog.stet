// Where the team gives the page its own results.
import widgets/dialog
import ../pasted/checks
import ../pasted/skipped
import ../pasted/windows
import ../state/findings
import ../state/loading
import ../wording
import ./source { Source }

const example_checks = """
  time, location, result
  2026-03-09 14:00, Oslo, up
  2026-03-09 14:00, Lima, up
  2026-03-09 14:10, Oslo, down
  2026-03-09 14:10, Lima, up
  2026-03-09 14:20, Oslo, down
  2026-03-09 14:20, Lima, 503
  2026-03-09 14:30, Oslo, up
  2026-03-09 14:30, Lima, 200
  2026-03-09 14:50, Oslo, up
  2026-03-09 14:59, Lima, up
  """
const example_windows = "2026-03-09 14:15, 2026-03-09 14:24, Deploy"

pub view PasteDialog(on.close) {
  unread = loading.read_checks.problems.size + loading.read_windows.problems.size
  live has_stray_header = skipped.has_stray_header(loading.read_checks, loading.read_windows)
  live has_targets = not findings.own_targets.is_empty()

  fn fill_in_example() {
    loading.set_checks(example_checks)
    loading.set_windows(example_windows)
  }

  fn load() {
    loading.load_draft()
    on.close()
  }

  action forget() {
    skip if running

    if await dialog.confirm(
      "Remove your results from this browser?",
      detail: if @has_targets { "Every service's own target will be removed too." } else { "" },
      accept: "Remove",
      is_destructive: true,
    ) {
      loading.forget()
    }
  }

  <dialog.Dialog class="paste" aria-label="Your results" on.close={on.close()}>
    <h2>"Your results"</h2>
    <p class="note">
      "They stay in this browser. Times are UTC unless they give an offset, and Unix times work too."
    </p>
    <ChecksField/>
    <WindowsField/>
    <footer>
      if loading.draft == loading.Draft {} {
        <button class="ghost" on.click={fill_in_example()}>"Fill in an example"</button>
      }
      if loading.has_saved or @has_targets {
        <button class="ghost" on.click={forget()}>"Forget my results"</button>
      }
      <button class="close" on.click={on.close()}>"Close"</button>
      <button class="primary" disabled={not loading.can_load} on.click={load()}>
        if unread == 0 or @has_stray_header {
          "Load"
        } else {
          "Skip {unread.with_noun("line", "lines")} and load"
        }
      </button>
    </footer>
  </dialog.Dialog>
}

view ChecksField() {
  <Source
    part={:checks}
    label="Checks"
    hint="A time, a location and a result on each line, such as up, down or an HTTP status. For several services, add a header with a “service” column."
    found={wording.check_counts(
      loading.read_checks.services, loading.read_checks.location_names.size,
    )}
    text={loading.draft.checks}
    problems={loading.read_checks.problems}
    header_advice={checks.header_advice}
    on.edit={loading.set_checks(value)}
  />
}

view WindowsField() {
  <Source
    part={:windows}
    label="Maintenance windows"
    hint="A start, an end and an optional note on each line. Under a header, a “service” column says whose it is. Leave this empty if there were none."
    found={loading.read_windows.windows.size.with_noun("window", "windows")}
    text={loading.draft.windows}
    problems={loading.read_windows.problems}
    header_advice={windows.header_advice}
    on.edit={loading.set_windows(value)}
  />
}
