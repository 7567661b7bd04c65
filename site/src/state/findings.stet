// What the rules make of the whole history.
import storage
import ../calendar { Grain }
import ../policy { Policy }
import ../rules/history
import ../rules/ledger { Ledger }
import ../rules/span { day, minute }
import ../rules/tally { Share }
import ../rules/timeline { judge, together }
import ../targets { Targets }
import ./evidence

live saved = storage.slot("policy", Policy {})

pub live settings = @saved.value
pub live lifetime = @settings.lifetime_minutes * minute
live gap = @settings.gap_minutes * minute

// These aren't part of the policy, since they outlast its reset.
live saved_targets = storage.slot("targets", Targets())

pub live own_targets = @saved_targets.value

// What the chosen services are measured against, and what each service is alone.
pub live target = @own_targets.for_report(evidence.chosen_names, @settings.target)

pub live targets_alone =
  evidence.services.map(it => @own_targets.for_report([it.name], @settings.target))

// Each service is judged alone, whether or not it's chosen.
pub live quorums = evidence.services.map(it => @settings.quorum_among(it.history.locations.size))

pub live timelines = List.filled_by(evidence.services.size, i => {
  judge(evidence.services[i].history, @quorums[i], @lifetime)
})

pub live ledgers = @timelines.map(own => Ledger(own, @gap))

pub live judged = together(evidence.chosen.map(position => @timelines[position]))
pub live ledger = Ledger(@judged, @gap)

live checked =
  history.checked_span_of(evidence.services) else panic("a history with no checks was loaded")

// The whole history, in whole days if it's long.
pub live extent = if @checked.length() > 7 * day {
  Grain.day.round_out(@checked)
} else {
  Grain.minute.round_out(@checked)
}

pub fn adopt(changed: Policy) { @saved.set(changed) }

pub fn set_own_target(name: Str, own: Share?) { @saved_targets.change(it => it.set(name, own)) }

pub fn forget_own_targets() { @saved_targets.set(Targets()) }
