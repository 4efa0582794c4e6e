// The slow, obvious way to find walking times on a random site (Floyd-Warshall).
import ./random_days { place_count }
import ./site { Site }

pub const unreachable = 1_000

// The minutes between any two places, for someone who keeps to those that they may enter.
pub fn all_pairs(known: Site, may_enter: [Bool]) -> List<List<Int>> {
  var minutes = List.filled_by(place_count, a => List.filled_by(place_count, b => if a == b {
    0
  } else {
    unreachable
  }))

  for way in known.walkways {
    if not (may_enter[way.from] and may_enter[way.to]) { continue }
    minutes[way.from][way.to] = way.minutes
    minutes[way.to][way.from] = way.minutes
  }

  for via in 0..place_count {
    for a in 0..place_count {
      for b in 0..place_count {
        minutes[a][b] = min(minutes[a][b], minutes[a][via] + minutes[via][b])
      }
    }
  }

  minutes
}
