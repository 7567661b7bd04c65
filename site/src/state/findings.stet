// What the rules make of the whole history.
import storage
import ../calendar { Grain }
import ../policy { Policy }
import ../rules/ledger { Ledger }
import ../rules/span { day, minute }
import ../rules/timeline { judge }
import ./evidence

live saved = storage.slot("policy", Policy {})

pub live settings = @saved.value
pub live quorum = @settings.quorum_among(evidence.history.locations.size)
pub live lifetime = @settings.lifetime_minutes * minute

pub live judged = judge(evidence.history, @quorum, @lifetime)
pub live ledger = Ledger(@judged, @settings.gap_minutes * minute)

live checked = evidence.history.checked_span() else panic("a history with no checks was loaded")

// The whole history, in whole days if it's long.
pub live extent = if @checked.length() > 7 * day {
  Grain.day.round_out(@checked)
} else {
  Grain.minute.round_out(@checked)
}

pub fn adopt(changed: Policy) { @saved.set(changed) }
