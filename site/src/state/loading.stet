// The team's own results, from pasted text to the history that's shown.
import browser
import json { Json }
import router
import storage
import widgets/dialog
import widgets/toasts
import ./camera
import ./draft { Draft }
import ./evidence { Results }
import ./findings
import ./selection

// A year of checks is too large for a slot, so the text is saved as a file.
const file_key = "results"

// Whether there are saved results, and if so whether the page should open with them.
type Kept = nothing | set_aside | in_use

Kept is Json

live kept = storage.slot("kept", Kept.nothing)

pub live has_saved = @kept.value != :nothing
pub var is_restoring = true

// The results as this tab last read or wrote them. Another tab may have saved others since.
var last_saved = Draft {}

pub fn load_draft() {
  if not draft.can_load { return }
  show_draft()
  save(draft.current)
}

pub fn load_sample() {
  show(none)
  if @has_saved { @kept.set(:set_aside) }
}

action save(loaded: Draft) {
  queue if running

  if not (await has_seen_what_is_saved() or await agrees_to_replace()) { return }
  if await Storage.set_file(file_key, File([json.encode(loaded)], "results.json")) {
    @last_saved = loaded
    @kept.set(:in_use)
  } else {
    toasts.show(
      "This browser couldn't save your results, so a reload will lose them.",
      kind: :warning,
      duration: 0s,
    )
  }
}

fn agrees_to_replace() -> Bool {
  await dialog.confirm(
    "Replace the results that are saved in this browser?",
    detail: "This tab hasn't seen them. If you keep them, the ones that you've just loaded won't be saved.",
    accept: "Replace",
    decline: "Keep them",
    is_destructive: true,
  )
}

pub action forget() {
  skip if running

  if not await Storage.set_file(file_key, none) {
    toasts.show("This browser wouldn't remove your results.", kind: :error)
    return
  }

  @kept.set(:nothing)
  findings.forget_own_targets()
  draft.replace_with(Draft {})
  @last_saved = Draft {}
  show(none)
}

task guard_unsaved {
  run while draft.current != @last_saved

  await router.ask_before_leaving("Leave without saving your results?")
}

task restore {
  if await read_saved() is some(saved) {
    draft.replace_with(saved)
    @last_saved = saved

    // A browser that's killed can keep the file and lose the slot.
    if not @has_saved { @kept.set(:in_use) }
  }

  if @has_saved and not draft.can_load {
    advice = if draft.is_empty { "" } else { " Their text has been kept, so open them to see why." }

    toasts.show("Your saved results couldn't be read.{advice}", kind: :error, duration: 0s)
  } else if @kept.value == :in_use {
    names = evidence.kept_choice
    show_draft()
    evidence.choose(names)
  }

  @is_restoring = false
}

fn read_saved() -> Draft? {
  :found(file) = await Storage.get_file(file_key) else return none
  await draft_in(file)
}

pub fn has_seen_what_is_saved() -> Bool {
  // A page test can't fake Storage, so only this claim covers a read that fails.
  claim result
    == any Storage.get_file(name) returned answer {
      name == file_key and match answer {
        :found(file) => any draft_in(opened) returned saved {
          identical(opened, file) and saved == @last_saved
        }
        :missing => true
        :failed(_) => @kept.value == :nothing
      }
    }

  match await Storage.get_file(file_key) {
    :found(file) => await draft_in(file) == @last_saved
    :missing => true
    // A browser that allows no storage fails every time, and has nothing to lose.
    :failed(_) => not @has_saved
  }
}

fn draft_in(file: File) -> Draft? { draft.decode(try await Files.read_text(file)) }

fn show_draft() {
  show(Results {
    services: draft.read_checks.services.map(it => it.with_windows(draft.read_windows.windows)),
    location_count: draft.read_checks.location_names.size,
    skipped: draft.unreadable,
  })
}

fn show(take loaded: Results?) {
  evidence.use(loaded)
  selection.select(none)
  camera.reset()
}
