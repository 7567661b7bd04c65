// How times, lengths and shares are put to the reader.
import time
import ./calendar { Grain, date_of }
import ./rules/conclusion { Conclusion }
import ./rules/history { Service }
import ./rules/report { Report, Standing }
import ./rules/span { Span, day, hour, minute }
import ./rules/tally { Share }

const weekdays: [Str; 7] = ["Mon", "Tue", "Wed", "Thu", "Fri", "Sat", "Sun"]

// Nothing is rounded away, so the lengths on the page add up exactly.
pub fn duration(seconds: Int) -> Text {
  if seconds == 0 { return "0s" }
  parts = [
    (seconds / day, "d"),
    (seconds % day / hour, "h"),
    (seconds % hour / minute, "m"),
    (seconds % minute, "s"),
  ]
  parts.filter(part => part.0 > 0).map(((count, unit)) => "{count}{unit}").join(" ")
}

pub fn balance(left: Int) -> Text {
  if left < 0 { "{duration(-left)} over" } else { "{duration(left)} left" }
}

pub fn percent(share: Share) -> Text {
  if share == tally.whole { "100%" } else { "{share / 1000}.{(share % 1000).zero_pad(3)}%" }
}

// A target is written without zeros at its end, as in 99.9%.
pub fn target(share: Share) -> Text { "{target_number(share)}%" }

pub fn target_number(share: Share) -> Text {
  if share % 1000 == 0 { "{share / 1000}" } else { "{F64(share) / 1000.0}" }
}

pub fn standing(found: Standing, goal: Share) -> Text {
  match found {
    :meets => "Meets {target(goal)}"
    :may_miss => "May miss {target(goal)}"
    :misses => "Misses {target(goal)}"
  }
}

pub fn badge(found: Conclusion, goal: Share) -> Text {
  match found {
    :overall(overall) => standing(overall, goal)
    :service_misses => "A service misses"
    :service_may_miss => "A service may miss"
  }
}

// Returns none if the period has no unconfirmed time.
pub fn unconfirmed(found: Report) -> Text? {
  if found.unconfirmed == 0 { return none }
  share = try found.availability_if_confirmed()
  "{duration(found.unconfirmed)} of the unknown time had only failing checks: {percent(share)} if that was down"
}

pub fn check_counts(services: [Service], location_count: Size) -> Text {
  checks = services.sum(service => service.history.probe_count()).with_noun("check", "checks")
  text = "{checks} from {location_count.with_noun("location", "locations")}"
  named = services.count(service => service.name is not none)
  if named == 0 { text } else { "{text}, for {named.with_noun("service", "services")}" }
}

// For a service that's listed with others, which the reader has then named.
pub fn among_several(name: Text?) -> Text { name else panic("one of several services has no name") }

// Says which services some figures are for. Returns none if the checks name no service.
pub fn subject(services: [Text?]) -> Text? {
  names = services.filter_map(name => name)
  match names {
    [] => none
    [name] => "Service: {name}"
    else => "Services together: {names.join(", ")}"
  }
}

pub fn clock(second: Int) -> Text {
  since_midnight = second.floor_mod(day)
  text = "{(since_midnight / hour).zero_pad(2)}:{(since_midnight % hour / minute).zero_pad(2)}"
  if since_midnight % minute == 0 { text } else { "{text}:{(since_midnight % minute).zero_pad(2)}" }
}

fn month_name(second: Int) -> Text { time.month_names[date_of(second).month - 1] }

pub fn short_month(second: Int) -> Text { month_name(second).first_bytes(3) }

pub fn day_and_month(second: Int) -> Text { "{date_of(second).day} {short_month(second)}" }

fn date(second: Int) -> Text { "{day_and_month(second)} {date_of(second).year}" }

pub fn moment(second: Int) -> Text { "{date(second)}, {clock(second)}" }

// Names a period as briefly as it can be named exactly.
pub fn period(span: Span) -> Text {
  first = date_of(span.from)
  match Grain.all.first_where(grain => grain.cell_at(span.from) == span) {
    some(:year) => "{first.year}"
    some(:quarter) => "Q{(first.month + 2) / 3} {first.year}"
    some(:month) => "{month_name(span.from)} {first.year}"
    some(:day) => "{weekdays[first.weekday() - 1]} {date(span.from)}"
    else => range(span)
  }
}

fn range(span: Span) -> Text {
  if Grain.day.fits(span) { return "{date(span.from)} – {date(span.to - 1)}" }
  if date_of(span.from) == date_of(span.to) { return "{moment(span.from)}–{clock(span.to)}" }
  "{moment(span.from)} – {moment(span.to)}"
}
