// The lines that couldn't be read, and whether the rest can be loaded without them.
import ./checks { Checks }
import ./windows { Windows }

pub fn has_stray_header(found: Checks, planned: Windows) -> Bool {
  found.problems.any(it => it.is_stray_header) or planned.problems.any(it => it.is_stray_header)
}

pub fn can_load(found: Checks, planned: Windows) -> Bool {
  not found.services.is_empty() and not has_stray_header(found, planned)
}

// How many lines of each field couldn't be read, and so aren't in the figures.
pub data Skipped { checks: Size, windows: Size }

pub fn Skipped.total(self) -> Int { @checks + @windows }

// Returns none if nothing was skipped.
pub fn Skipped.notice(self) -> Text? {
  parts = [(@checks, "checks"), (@windows, "windows")]
    .filter(part => part.0 > 0)
    .map(((count, field)) => "{count.with_noun("line", "lines")} of {field}")
  if parts.is_empty() { return none }

  verb = if @total() == 1 { "was" } else { "were" }
  "{parts.join(" and ")} couldn't be read and {verb} left out."
}
