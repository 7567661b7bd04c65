// The history that's being looked at.
import ../rules/history { History }
import ../sample

var own: History? = none

pub live is_sample = @own is none
pub live history = @own else sample.year()

// None stands for the sample.
pub fn use(take loaded: History?) { @own = loaded }
