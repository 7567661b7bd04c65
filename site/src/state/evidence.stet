// The history that's being looked at.
import ../pasted/skipped { Skipped }
import ../rules/history { History }
import ../sample

// A team's history can't be shown without saying what was left out of it.
pub data Results { history: History, skipped: Skipped }

var own: Results? = none

pub live is_sample = @own is none
pub live history = @own?.history else sample.year()
pub live skipped = @own?.skipped else Skipped { checks: 0, windows: 0 }

// None stands for the sample.
pub fn use(take loaded: Results?) { @own = loaded }
