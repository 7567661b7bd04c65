// A made-up year of checks, which has one of each thing that the rules have to decide.
import random
import ./calendar { Grain }
import ./rules/history { History, Location, Maintenance, Probe }
import ./rules/span { Span, day, hour, minute }
import ./rules/track { Track }
import ./timestamps

table Site  | label: Str {
  frankfurt | "Frankfurt"
  virginia  | "Virginia"
  singapore | "Singapore"
  sao_paulo | "São Paulo"
}

// Something that some of the sites went through.
data Episode { span: Span, sites: List<Site> = Site.all }

const interval = 5 * minute
const blips_a_year = 14

pub fn year() -> History {
  History {
    locations: Site.all.map(site => Location(site.label, probes_from(site))),
    windows: windows(),
  }
}

fn lasting(start: Str, seconds: Int) -> Span {
  from = timestamps.parse("2026-{start}") else panic("the sample has a wrong date")
  Span { from, to: from + seconds }
}

fn windows() -> List<Maintenance> {
  [
    Maintenance { span: lasting("02-08 02:00", 2 * hour), note: "Kernel patches" },
    Maintenance { span: lasting("03-15 01:00", 2 * hour), note: "Database migration" },
    Maintenance { span: lasting("06-07 00:00", 6 * hour), note: "Data center move" },
    Maintenance { span: lasting("09-13 02:00", 3 * hour), note: "Storage upgrade" },
    Maintenance { span: lasting("12-06 03:00", hour), note: "New certificates" },
  ]
}

fn faults() -> List<Episode> {
  single: List<Episode> = [
    Episode { span: lasting("01-14 09:12", 18 * minute) },
    Episode { span: lasting("02-08 02:10", 35 * minute) },
    Episode { span: lasting("02-19 05:30", 31 * hour), sites: [:singapore] },
    // The migration overruns its window.
    Episode { span: lasting("03-15 01:20", 185 * minute) },
    Episode { span: lasting("06-07 00:30", 4 * hour) },
    Episode { span: lasting("06-17 11:03", 26 * minute), sites: [:frankfurt, :virginia] },
    Episode { span: lasting("08-27 16:40", 152 * minute) },
    // The monitoring goes dark before this one is over.
    Episode { span: lasting("10-06 21:45", hour) },
    Episode { span: lasting("12-17 07:31", 12 * minute) },
  ]

  single + flickers("04-22 14:00", 6) + flickers("11-27 18:20", 4)
}

fn flickers(start: Str, count: Size) -> List<Episode> {
  first = lasting(start, 8 * minute)
  List.filled_by(count, i => Episode { span: calendar.step(first, 2 * i) })
}

fn blackouts() -> List<Episode> {
  [
    Episode { span: lasting("05-08 18:00", 63 * hour) },
    Episode { span: lasting("07-10 08:00", 12 * day), sites: [:sao_paulo] },
    Episode { span: lasting("10-06 22:00", 9 * hour) },
  ]
}

fn affecting(site: Site, episodes: [Episode]) -> Track<Bool> {
  track.covered_by(episodes.filter(it => it.sites.has(site)).map(it => it.span))
}

// Each site checks every five minutes, and every minute after a failure, as real monitors do.
fn probes_from(site: Site) -> List<Probe> {
  whole_year = Grain.year.round_out(lasting("01-01 00:00", day))
  is_faulty = affecting(site, faults() + blips(site, whole_year))
  is_dark = affecting(site, blackouts())

  // The sites take turns, and each goes back to its own turn after a failure.
  first = whole_year.from + Int(site) * minute
  var probes = List<Probe>(), at = first
  while at < whole_year.to {
    has_failed = is_faulty.at(at)
    if not is_dark.at(at) { probes.push(Probe { at, has_failed }) }
    at += if has_failed { minute } else { interval - (at - first) % interval }
  }

  probes
}

// Brief trouble on one site's own network, which the others don't see.
fn blips(site: Site, within: Span) -> List<Episode> {
  var rng = random.new(Int(site) + 1)
  List.filled_by(blips_a_year, _ => {
    from = within.from + rng.below(within.length())
    Episode { span: Span { from, to: from + 5 * minute }, sites: [site] }
  })
}
