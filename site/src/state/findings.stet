// What the rules make of the whole history.
import storage
import ../calendar { Grain }
import ../policy { Policy }
import ../rules/history { History }
import ../rules/ledger { Ledger }
import ../rules/span { day, minute }
import ../rules/tally { Share }
import ../rules/timeline { Quorum, Timeline, judge, together }
import ../targets { Targets }
import ./evidence

// One service, and what the rules make of it alone. Its large parts are shared and not copied.
pub data JudgedService {
  name: Text?,
  history: read History,
  quorum: Quorum,
  timeline: Frozen<Timeline>,
}

live saved = storage.slot("policy", Policy {})

pub live settings = @saved.value
pub live lifetime = @settings.lifetime_minutes * minute
live shared_target = @settings.target
live gap = @settings.gap_minutes * minute

// These aren't part of the policy, since they outlast its reset.
live saved_targets = storage.slot("targets", Targets())

pub live own_targets = @saved_targets.value

// What a report on these services is measured against.
pub fn target_for(names: [Text?]) -> Share { @own_targets.for_report(names, @shared_target) }

pub live target = target_for(evidence.chosen_names)

// Judging is slow, and this spares it from being redone unless some service's quorum has changed.
live quorums =
  Map.of(evidence.services, it => (it.name, @settings.quorum_among(it.history.locations.size)))

// Each service is judged alone, whether or not it's chosen.
pub live services = evidence.services.map(service => {
  quorum = @quorums[service.name]
  timeline = Frozen.of(judge(service.history, quorum, @lifetime))
  JudgedService { name: service.name, history: service.history, quorum, timeline }
})

// Each service's, by its name. They're kept apart so that joining flickers anew judges nothing.
pub live ledgers = Map.of(@services, service => (service.name, Ledger(service.timeline, @gap)))

pub live chosen = @services.filter(service => evidence.is_chosen(service.name))

// This is none if several are chosen.
pub live lone: JudgedService? = if @chosen is [service] { service } else { none }

// The most that any chosen service has.
pub live most_locations =
  @chosen.map(service => service.history.locations.size).max() else panic("no service is chosen")

// The chosen services' windows. Those that are for every service come just once.
pub live windows = @chosen.flat_map(service => {
  service.history.windows.filter(it => it.service is not none or service.name == @chosen[0].name)
})

pub live judged = together(@chosen.map(service => service.timeline))
pub live ledger = Ledger(@judged, @gap)

live checked =
  history.checked_span_of(evidence.services) else panic("a history with no checks was loaded")

// The whole history, in whole days if it's long.
pub live extent = if @checked.length() > 7 * day {
  Grain.day.round_out(@checked)
} else {
  Grain.minute.round_out(@checked)
}

pub fn adopt(changed: Policy) { @saved.set(changed) }

pub fn set_own_target(name: Str, own: Share?) { @saved_targets.change(it => it.set(name, own)) }

pub fn forget_own_targets() { @saved_targets.set(Targets()) }
