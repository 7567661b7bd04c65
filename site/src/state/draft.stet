// The text in the two fields, and what's read from it.
import json { Json }
import ../pasted/checks
import ../pasted/problems { Problem }
import ../pasted/skipped { Skipped }
import ../pasted/windows

// For both fields together. Loading much more than this crashes the tab.
pub const most_bytes = 250_000_000

pub type Field = checks | windows

pub data Draft { checks: Text = "", windows: Text = "" }

pub Draft is Json

// It's kept here and not in the dialog, so that closing that by accident loses nothing.
pub var current = Draft {}

pub live is_empty = @current == Draft {}

pub live read_checks = checks.read(@current.checks)
live service_names = @read_checks.service_names
pub live read_windows = windows.read(@current.windows, services: @service_names)

pub live unreadable = Skipped {
  checks: @read_checks.problems.size,
  windows: @read_windows.problems.size,
}

pub live has_stray_header = skipped.has_stray_header(@read_checks, @read_windows)
pub live can_load = skipped.can_load(@read_checks, @read_windows)

pub fn text_in(field: Field) -> Text {
  match field {
    :checks => @current.checks
    :windows => @current.windows
  }
}

pub fn problems_in(field: Field) -> List<Problem> {
  match field {
    :checks => @read_checks.problems
    :windows => @read_windows.problems
  }
}

// Whether a field may have this many bytes, beside the other as it is now.
pub fn has_room(field: Field, size: Int) -> Bool {
  other: Field = if field == :checks { :windows } else { :checks }
  size <= most_bytes - text_in(other).size
}

pub fn set(field: Field, text: Str) {
  match field {
    :checks => @current.checks = as_in_a_field(text)
    :windows => @current.windows = as_in_a_field(text)
  }
}

pub fn replace_with(take other: Draft) { @current = other }

// Returns none unless it's a draft's JSON.
pub fn decode(saved: Str) -> Draft? {
  found = try json.try_decode<Draft>(saved)
  Draft { checks: as_in_a_field(found.checks), windows: as_in_a_field(found.windows) }
}

// A field ends every line with LF, and its caret and line numbers have to hold for the draft too.
fn as_in_a_field(text: Str) -> Text { text.replace("\r\n", "\n").replace("\r", "\n") }
