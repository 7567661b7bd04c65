// Which results the page shows: the team's own, or the sample.
import widgets/toasts
import ./camera
import ./draft
import ./evidence { Results }
import ./findings
import ./saving
import ./selection

pub var is_restoring = true

pub fn load_draft() {
  if not draft.can_load { return }
  show_draft()
  saving.save(draft.current)
}

pub fn load_sample() {
  show(none)
  saving.set_aside()
}

pub action forget() {
  skip if running

  if not await saving.remove() {
    toasts.show("This browser wouldn't remove your results.", kind: :error)
    return
  }

  findings.forget_own_targets()
  show(none)
}

task restore {
  await saving.restore()
  if saving.has_saved and not draft.can_load {
    advice = if draft.is_empty { "" } else { " Their text has been kept, so open them to see why." }
    toasts.show("Your saved results couldn't be read.{advice}", kind: :error, duration: 0s)
  } else if saving.is_in_use {
    names = evidence.kept_choice
    show_draft()
    evidence.choose(names)
  }

  @is_restoring = false
}

fn show_draft() {
  show(Results {
    services: draft.read_checks.services.map(it => it.with_windows(draft.read_windows.windows)),
    location_count: draft.read_checks.location_names.size,
    skipped: draft.unreadable,
  })
}

fn show(take loaded: Results?) {
  evidence.use(loaded)
  selection.select(none)
  camera.reset()
}
