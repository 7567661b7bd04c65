// Keeps the draft in the browser, without writing over results that this tab hasn't seen.
import browser
import json { Json }
import router
import storage
import widgets/dialog
import widgets/toasts
import ./draft { Draft }

// A year of checks is too large for a slot, so the text is saved as a file.
const file_key = "results"

// Whether there are saved results, and if so whether the page should open with them.
type Kept = nothing | set_aside | in_use

Kept is Json

live kept = storage.slot("kept", Kept.nothing)

pub live has_saved = @kept.value != :nothing
pub live is_in_use = @kept.value == :in_use

// The results as this tab last read or wrote them. Another tab may have saved others since.
var last_saved = Draft {}

pub action save(loaded: Draft) {
  queue if running

  if not (await has_seen_what_is_saved() or await agrees_to_replace()) { return }
  if await Storage.set_file(file_key, File([json.encode(loaded)], "results.json")) {
    @last_saved = loaded
    @kept.set(:in_use)
  } else {
    toasts.show(
      "This browser couldn't save your results, so a reload will lose them.",
      kind: :warning,
      duration: 0s,
    )
  }
}

fn agrees_to_replace() -> Bool {
  await dialog.confirm(
    "Replace the results that are saved in this browser?",
    detail: "This tab hasn't seen them. If you keep them, the ones that you've just loaded won't be saved.",
    accept: "Replace",
    decline: "Keep them",
    is_destructive: true,
  )
}

// The page will open with the sample, but the results stay saved.
pub fn set_aside() {
  if @has_saved { @kept.set(:set_aside) }
}

// Empties the draft too. Returns false if the browser wouldn't remove them.
pub fn remove() -> Bool {
  if not await Storage.set_file(file_key, none) { return false }
  @kept.set(:nothing)
  match_draft_to(Draft {})
  true
}

// Puts the saved results in the draft, if there are any that can be read.
pub fn restore() {
  :found(file) = await Storage.get_file(file_key) else return
  match_draft_to(await draft_in(file) else return)

  // A browser that's killed can keep the file and lose the slot.
  if not @has_saved { @kept.set(:in_use) }
}

fn match_draft_to(saved: Draft) {
  draft.replace_with(saved)
  @last_saved = saved
}

task guard_unsaved {
  run while draft.current != @last_saved

  await router.ask_before_leaving("Leave without saving your results?")
}

pub fn has_seen_what_is_saved() -> Bool {
  // A page test can't fake Storage, so only this claim covers a read that fails.
  claim result
    == any Storage.get_file(name) returned answer {
      name == file_key and match answer {
        :found(file) => any draft_in(opened) returned saved {
          identical(opened, file) and saved == @last_saved
        }
        :missing => true
        :failed(_) => @kept.value == :nothing
      }
    }

  match await Storage.get_file(file_key) {
    :found(file) => await draft_in(file) == @last_saved
    :missing => true
    // A browser that allows no storage fails every time, and has nothing to lose.
    :failed(_) => not @has_saved
  }
}

fn draft_in(file: File) -> Draft? { draft.decode(try await Files.read_text(file)) }
