// What's said of the chosen services, each of which may have a target of its own.
import ./report { Standing }

// In the last two, they'd meet their target together, but one of them falls short of its own.
pub type Conclusion = overall(Standing) | service_misses | service_may_miss

// `alone` is how each chosen service that was measured stands against its own target.
pub fn decide(combined: Standing, alone: [Standing]) -> Conclusion {
  spec all_meet = every own in alone { own == :meets }
  claim (result == :overall(combined)) == (combined != :meets or all_meet)
  claim (result == :service_misses) == (combined == :meets and alone.has(:misses))
  claim (result == :service_may_miss)
    == (combined == :meets and alone.has(:may_miss) and not alone.has(:misses))

  // A promise that one service may have broken is never hidden behind "Meets".
  claim if result == :overall(:meets) { combined == :meets and all_meet }

  if combined != :meets { return :overall(combined) }
  if alone.has(:misses) { return :service_misses }
  if alone.has(:may_miss) { :service_may_miss } else { :overall(:meets) }
}

// The badge decides for all the services at once, and the copied report for each in turn. So the
// report has a warning about some service exactly when the badge speaks of one.
pub proof fn each_in_turn_agrees(combined: Standing, alone: [Standing]) {
  claim (decide(combined, alone) == :overall(combined))
    == every own in alone { decide(combined, [own]) == :overall(combined) }
}

expect decide(:meets, [:meets, :meets]) == :overall(:meets)
expect decide(:meets, [:meets, :may_miss]) == :service_may_miss
expect decide(:meets, [:may_miss, :misses]) == :service_misses
expect decide(:may_miss, [:meets, :misses]) == :overall(:may_miss)
expect decide(:misses, [:meets, :meets]) == :overall(:misses)
