// The services that are being looked at.
import json { Json }
import storage
import ../choice
import ../pasted/skipped { Skipped }
import ../rules/history { Service }
import ../sample

// A team's history can't be shown without saying what was left out of it.
pub data Results { services: List<Service>, location_count: Size, skipped: Skipped }

var own: Results? = none

// The names of the services that were chosen. While it's empty, they all are.
var wanted: List<Text> = []

data Choice { names: List<Text> = [] }

Choice is Json

// Tabs may be reporting to different customers, so each keeps its own. A new one takes the latest.
live kept_in_tab = storage.slot("tab_choice", Choice {}, area: :session, shows_notice: false)
live latest = storage.slot("choice", Choice {})

pub live kept_choice = (@kept_in_tab.found else @latest.value).names

pub live is_sample = @own is none

pub live services: List<Service> =
  @own?.services else [Service { name: none, history: sample.year() }]

pub live location_count = @own?.location_count else @services[0].history.locations.size
pub live skipped = @own?.skipped else Skipped { checks: 0, windows: 0 }

// The services that are reported on, in their own order.
pub live chosen_names = choice.positions(
  @services.map(service => service.name),
  @wanted.map(name => some(name)),
).map(position => @services[position].name)

pub fn is_chosen(name: Text?) -> Bool { @chosen_names.has(name) }

// None stands for the sample.
pub fn use(take loaded: Results?) {
  @own = loaded
  choose([])
}

pub fn choose(take names: List<Text>) {
  @kept_in_tab.set(Choice { names })
  if @latest.value.names != names { @latest.set(Choice { names }) }
  @wanted = names
}
