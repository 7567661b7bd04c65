// The targets that services have of their own, in place of the one that they share.
import json { Json }
import unicode
import ./pasted/names { are_same }
import ./rules/tally { Share }

// A name's key is the same for each way of writing it.
pub type Targets { by_name_key: Map<Text, Share> = Map() }

pub Targets is Json

pub fn Targets.new() -> Targets {
  claim every name: Text { result.own(name) is none }

  Targets {}
}

pub fn Targets.is_empty(self) -> Bool { @by_name_key.is_empty() }

// The sample's name is empty, as is that of results that name no service.
pub fn Targets.own(self, name: Str) -> Share? {
  claim if name.is_empty() { result is none }

  if name.is_empty() { none } else { @by_name_key.get(unicode.name_key(name)) }
}

// None removes the service's own target.
pub fn Targets.set(edit self, name: Str, target: Share?) {
  claim every other: Text {
    other.is_empty() or @own(other) == if are_same(other, name) { target } else { old @own(other) }
  }

  key = unicode.name_key(name)
  if target is some(share) { @by_name_key[key] = share } else { _ = @by_name_key.swap_remove(key) }
}

// The target that a report on these services is measured against.
pub fn Targets.for_report(self, services: [Text], shared: Share) -> Share {
  claim if services.size == 1 and @own(services[0]) is some(own) {
    result == own
  } else {
    result == shared
  }

  if services is [name] { @own(name) else shared } else { shared }
}

test "a target belongs to a name in any case, until it's removed" {
  var targets = Targets()
  targets.set("api", 60_000)
  targets.set("Café", 0)
  expect targets.for_report(["API"], 99_900) == 60_000
  expect targets.for_report(["CAFE\u{301}"], 99_900) == 0
  expect targets.for_report(["cafe"], 99_900) == 99_900
  expect targets.for_report(["api", "Café"], 99_900) == 99_900

  for name in ["Api", "café", "web"] { targets.set(name, none) }
  expect targets.is_empty()
}

test "a saved target that's out of range is refused" {
  expect json.try_decode<Targets>(`{"by_name_key":{"api":100000}}`)?.own("api") == 100_000
  expect json.try_decode<Targets>(`{"by_name_key":{"api":100001}}`) is none
}
