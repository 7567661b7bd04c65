// The history that's being looked at.
import ../rules/history { History }
import ../sample

pub live history: History = sample.year()
