// The targets that services have of their own, in place of the one that they share.
import json { Json }
import unicode
import ./pasted/names { are_same }
import ./rules/tally { Share }

// A name's key is the same for each way of writing it.
pub type Targets { by_name_key: Map<Text, Share> = Map() }

pub Targets is Json

pub fn Targets.new() -> Targets {
  claim every name: Text { result.own(name) is none }

  Targets {}
}

pub fn Targets.is_empty(self) -> Bool {
  claim if result {
    every name: Text { @own(name) is none }
  }

  @by_name_key.is_empty()
}

pub fn Targets.own(self, name: Str) -> Share? { @by_name_key.get(unicode.name_key(name)) }

// None removes the service's own target.
pub fn Targets.set(edit self, name: Str, target: Share?) {
  claim every other: Text {
    @own(other) == if are_same(other, name) { target } else { old @own(other) }
  }

  key = unicode.name_key(name)
  if target is some(share) { @by_name_key[key] = share } else { _ = @by_name_key.swap_remove(key) }
}

// The target that a report on these services is measured against. One with no name has no other.
pub fn Targets.for_report(self, services: [Text?], shared: Share) -> Share {
  claim if services.size == 1 and services[0] is some(name) and @own(name) is some(own) {
    result == own
  } else {
    result == shared
  }

  if services is [some(name)] { @own(name) else shared } else { shared }
}

pub const advice = "Enter a percentage from 0 to 100, with up to three decimals."

// Reads a percentage from 0 to 100 with up to three decimals. Some phones' keypads have a comma
// and no point, so either will do. A field that's tied to a Decimal follows the browser's language
// instead, and refuses 99.999 in some.
pub fn read(typed: Str) -> Share? {
  number = typed.trim().replace(",", ".")
  (whole, after_point) = number.cut('.')
  decimals = after_point else ""
  if decimals.size > 3 or whole.size + decimals.size == 0 { return none }
  Share.of(try "{whole}{decimals.pad_end(3, fill: '0')}".parse_digits(10))
}

test "a target is read exactly" {
  expect ["0", "100", "100.000", "66.667", " 99,9 ", ".05", "060."].map(read)
    == [0, 100_000, 100_000, 66_667, 99_900, 50, 60_000]
}

test "anything else is refused" {
  typed = each("100.001", "99.9999", "0.0001", "high", "-1", "1e1", ".", "1.2.3", "9 9", "9.-1")
  expect read(typed) is none and read("9".repeat(30)) is none
}

test "a target belongs to a name in any case, until it's removed" {
  var targets = Targets()
  targets.set("api", 60_000)
  targets.set("Café", 0)
  expect targets.for_report(["API"], 99_900) == 60_000
  expect targets.for_report(["CAFE\u{301}"], 99_900) == 0
  expect targets.for_report(["cafe"], 99_900) == 99_900
  expect targets.for_report([none], 99_900) == 99_900
  expect targets.for_report(["api", "Café"], 99_900) == 99_900

  for name in ["Api", "café", "web"] { targets.set(name, none) }
  expect targets.is_empty()
}

test "a saved target that's out of range is refused" {
  expect json.try_decode<Targets>(`{"by_name_key":{"api":100000}}`)?.own("api") == 100_000
  expect json.try_decode<Targets>(`{"by_name_key":{"api":100001}}`) is none
}
