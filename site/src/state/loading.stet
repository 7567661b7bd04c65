// The team's own results, from pasted text to the history that's shown.
import ../pasted/checks
import ../pasted/windows
import ../rules/history { History }
import ./camera
import ./evidence
import ./selection

pub data Draft { checks: Text = "", windows: Text = "" }

// It's kept here and not in the dialog, so that closing that by accident loses nothing.
pub var draft = Draft {}

pub live read_checks = checks.read(@draft.checks)
pub live read_windows = windows.read(@draft.windows)
pub live can_load = not @read_checks.locations.is_empty()

pub fn set_checks(text: Str) { @draft.checks = text }

pub fn set_windows(text: Str) { @draft.windows = text }

pub fn load_draft() {
  if not @can_load { return }
  show(History { locations: @read_checks.locations, windows: @read_windows.windows })
}

pub fn load_sample() { show(none) }

fn show(take loaded: History?) {
  evidence.use(loaded)
  selection.choose(none)
  camera.reset()
}
