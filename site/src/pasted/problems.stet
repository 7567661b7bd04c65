// What's said of a line that can't be read.

// Why a line can't be used.
pub data Flaw { reason: Text }

// An unreadable line. A stray header is the one kind that can't be skipped.
pub data Problem { line: Size, reason: Text, is_stray_header: Bool = false }

// A cell as a message shows it.
pub fn quoted(cell: Str) -> Text {
  if cell.size > 40 { "“{cell.first_bytes(40)}…”" } else { "“{cell}”" }
}
