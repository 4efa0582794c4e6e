import random
import ./plain_walks { all_pairs, unreachable }
import ./random_days { place_count, random_person, random_site }
import ./walking { Areas, Walker }

test "the checks and the planner both find the true walking times" (seed: u64) {
  var rng = random.new(seed)
  (known, employee) = (random_site(edit rng), random_person(edit rng, "ann").employee)
  areas = Areas.of(known, area => area.limit is none or employee.areas.has(area.name))
  allowed = all_pairs(known, List.filled_by(place_count, place => areas.has_place(known, place)))
  shortest = all_pairs(known, List.filled(place_count, true))

  ways = Distances(known, goals: [0, 2, 3, 6])
  range = ways.range_of(employee)
  var walker = Walker(known)
  is_reached = allowed[known.lobby].map(minutes => minutes < unreachable)
  for from in 0..place_count {
    expect range.has(from) == is_reached[from]
    for to in 0..place_count {
      minutes = if is_reached[from] and is_reached[to] {
        allowed[from][to]
      } else {
        shortest[from][to]
      }

      expect ways.minutes(range, from, to) == minutes
      expect walker.minutes_let_through(areas, from, to) == minutes
    }
  }
}
