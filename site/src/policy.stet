// The choices that a team makes about how its checks are judged.
import json { Json }
import ./rules/tally { Share }
import ./rules/timeline { Quorum }

pub type LifetimeMinutes = Int
  where 1 <= it <= 10_080, "Enter from 1 to 10,080 minutes, which is a week."

pub type GapMinutes = Int
  where 0 <= it <= 10_080, "Enter from 0 to 10,080 minutes, which is a week."

pub data Policy {
  quorum: Quorum = 2,
  lifetime_minutes: LifetimeMinutes = 10,
  gap_minutes: GapMinutes = 15,
  target: Share = 99_900,
}

pub Policy is Json

// A quorum that's larger than the number of locations would hide every outage.
pub fn Policy.quorum_among(self, location_count: Size) -> Quorum {
  claim if location_count > 0 { result <= location_count }
  claim if @quorum <= location_count { result == @quorum }
  claim if @quorum > location_count > 0 { result == location_count }

  max(1, min(@quorum, location_count))
}

test "a saved rule that's out of range is refused" {
  expect json.try_decode<Policy>(`{"quorum":3}`) == Policy { quorum: 3 }
  for saved in [
    `{"quorum":0}`,
    `{"lifetime_minutes":0}`,
    `{"gap_minutes":-1}`,
    `{"target":100001}`,
  ] {
    expect json.try_decode<Policy>(saved) is none
  }
}
