// The team's own results, from pasted text to the history that's shown.
import browser
import json { Json }
import router
import storage
import widgets/dialog
import widgets/toasts
import ../pasted/checks
import ../pasted/skipped { Skipped }
import ../pasted/windows
import ./camera
import ./evidence { Results }
import ./findings
import ./selection

// A year of checks is too large for a slot, so the text is saved as a file.
const file_key = "results"

// For both fields together. Loading much more than this crashes the tab.
pub const most_bytes = 250_000_000

pub type Part = checks | windows

pub data Draft { checks: Text = "", windows: Text = "" }

Draft is Json

// Whether there are saved results, and if so whether the page should open with them.
type Kept = nothing | set_aside | in_use

Kept is Json

live kept = storage.slot("kept", Kept.nothing)

pub live has_saved = @kept.value != :nothing
pub var is_restoring = true

// It's kept here and not in the dialog, so that closing that by accident loses nothing.
pub var draft = Draft {}

// The results as this tab last read or wrote them. Another tab may have saved others since.
var last_saved = Draft {}

pub live read_checks = checks.read(@draft.checks)
live service_names = @read_checks.service_names
pub live read_windows = windows.read(@draft.windows, services: @service_names)
pub live can_load = skipped.can_load(@read_checks, @read_windows)

// Whether one part of the draft may have this many bytes, beside the other as it is now.
pub fn has_room(part: Part, size: Int) -> Bool {
  other_size = if part == :checks { @draft.windows.size } else { @draft.checks.size }
  size <= most_bytes - other_size
}

pub fn set_checks(text: Str) { @draft.checks = as_in_a_field(text) }

pub fn set_windows(text: Str) { @draft.windows = as_in_a_field(text) }

// A field ends every line with LF, and its caret and line numbers have to hold for the draft too.
fn as_in_a_field(text: Str) -> Text { text.replace("\r\n", "\n").replace("\r", "\n") }

pub fn load_draft() {
  if not @can_load { return }
  show_draft()
  save(@draft)
}

pub fn load_sample() {
  show(none)
  if @has_saved { @kept.set(:set_aside) }
}

action save(loaded: Draft) {
  queue if running

  if not (await has_seen_what_is_saved() or await agrees_to_replace()) { return }
  if await Storage.set_file(file_key, File([json.encode(loaded)], "results.json")) {
    @last_saved = loaded
    @kept.set(:in_use)
  } else {
    toasts.show(
      "This browser couldn't save your results, so a reload will lose them.",
      kind: :warning,
      duration: 0s,
    )
  }
}

fn agrees_to_replace() -> Bool {
  await dialog.confirm(
    "Replace the results that are saved in this browser?",
    detail: "This tab hasn't seen them. If you keep them, the ones that you've just loaded won't be saved.",
    accept: "Replace",
    decline: "Keep them",
    is_destructive: true,
  )
}

pub action forget() {
  skip if running

  if not await Storage.set_file(file_key, none) {
    toasts.show("This browser wouldn't remove your results.", kind: :error)
    return
  }

  @kept.set(:nothing)
  findings.forget_own_targets()
  (@draft, @last_saved) = (Draft {}, Draft {})
  show(none)
}

task guard_unsaved {
  run while @draft != @last_saved

  await router.ask_before_leaving("Leave without saving your results?")
}

task restore {
  if await read_saved() is some(saved) {
    (@draft, @last_saved) = (saved, saved)

    // A browser that's killed can keep the file and lose the slot.
    if not @has_saved { @kept.set(:in_use) }
  }

  if @has_saved and not @can_load {
    advice = if @draft == Draft {} {
      ""
    } else {
      " Their text has been kept, so open them to see why."
    }

    toasts.show("Your saved results couldn't be read.{advice}", kind: :error, duration: 0s)
  } else if @kept.value == :in_use {
    names = evidence.kept_choice
    show_draft()
    evidence.choose(names)
  }

  @is_restoring = false
}

fn read_saved() -> Draft? {
  :found(file) = await Storage.get_file(file_key) else return none
  await draft_in(file)
}

pub fn has_seen_what_is_saved() -> Bool {
  // A page test can't fake Storage, so only this claim covers a read that fails.
  claim result
    == any Storage.get_file(name) returned answer {
      name == file_key and match answer {
        :found(file) => any draft_in(opened) returned saved {
          identical(opened, file) and saved == @last_saved
        }
        :missing => true
        :failed(_) => @kept.value == :nothing
      }
    }

  match await Storage.get_file(file_key) {
    :found(file) => await draft_in(file) == @last_saved
    :missing => true
    // A browser that allows no storage fails every time, and has nothing to lose.
    :failed(_) => not @has_saved
  }
}

fn draft_in(file: File) -> Draft? {
  found = try json.try_decode<Draft>(try await Files.read_text(file))
  Draft { checks: as_in_a_field(found.checks), windows: as_in_a_field(found.windows) }
}

fn show_draft() {
  show(Results {
    services: @read_checks.services.map(it => it.with_windows(@read_windows.windows)),
    location_count: @read_checks.location_names.size,
    skipped: Skipped { checks: @read_checks.problems.size, windows: @read_windows.problems.size },
  })
}

fn show(take loaded: Results?) {
  evidence.use(loaded)
  selection.select(none)
  camera.reset()
}
