// The ways for a party to fill the time between two meetings, by walking and waiting.
import ./clock { Minute, Span }
import ./itinerary { Activity, Leg }
import ./site { PlaceId, Site, Walkway }
import ./walking { Areas, Walker }

// A shorter stay in a lounge isn't worth the detour.
const min_lounge_minutes = 5
const max_lounges_tried = 2

// How long guests who are done may be kept, so as to walk out with another group.
const max_wait_to_leave = 15
const max_merges_tried = 6

pub data Transfer {
  from: PlaceId,
  to: PlaceId,
  start: Minute,
  end: Minute?,  // It's none for the walk out, which ends whenever it reaches the lobby.
  areas: Areas,  // Where the party may be led.

  // Whether it's the way to the party's first meeting, and they're still in the lobby.
  is_first: Bool = false,
}

// The usual ways to make the transfer, starting with the one that needs the least escorting. It's
// empty if there isn't time to walk there. Ways that leave the lobby early come after the others.
pub fn Transfer.usual_ways(self, edit walker: Walker) -> List<List<Leg>> {
  var ways = List<List<Leg>>()
  for stop in @usual_stops(edit walker) {
    ways.push_unique(@by_way_of(edit walker, stop) else continue)
  }

  ways.sort_by(legs => legs.sum(leg => if leg.limit is none { 0 } else { leg.end - leg.start }))
  if not @is_first { return ways }

  late = ways.map(way => @at_last_minute(walker.site, way))
  Set.of(late + ways).keys()
}

// Whether `way` takes the party out of the lobby sooner than its route needs.
pub fn Transfer.leaves_early(self, way: [Leg]) -> Bool {
  @is_first and any at in 1..way.size {
    way[at - 1].activity == :walking and way[at].activity == :waiting
  }
}

// The route of `way`, with all of its waiting done before the party sets out.
pub fn Transfer.at_last_minute(self, known: Site, way: [Leg]) -> List<Leg> {
  leaves = @start + way.sum(leg => if leg.activity == :waiting { leg.end - leg.start } else { 0 })
  path = way
    .filter(leg => leg.activity == :walking)
    .map(leg => Walkway { from: leg.from, to: leg.to, minutes: leg.end - leg.start })

  var legs = List<Leg>()
  add_wait(edit legs, known, @from, @start, leaves)
  _ = add_walk(edit legs, known, path, leaves)
  legs
}

// Where the party might wait.
fn Transfer.usual_stops(self, edit walker: Walker) -> List<PlaceId> {
  var stops: List<PlaceId> = [@to]
  stops.push_unique(@from)
  for lounge in @nearest_lounges(edit walker) { stops.push_unique(lounge) }
  stops
}

// The minutes in which the party could join another group.
pub fn Transfer.window(self) -> Span {
  Span { start: @start, end: @end else (@start + max_wait_to_leave + 1) }
}

// Ways that keep step with one of these other groups' walks, or share one of their waits.
pub fn Transfer.ways_joining(self, edit walker: Walker, others: [Leg]) -> List<List<Leg>> {
  var tries = Set<(PlaceId, Int?)>()  // Each is a stop, and when to leave it.
  for stop in @usual_stops(edit walker) {
    var walked = 0
    for step in walker.path(@areas, stop, @to) else [] {
      for other in others {
        if (other.from, other.to) == (step.from, step.to) {
          tries.add((stop, other.start - walked))
        }
      }

      walked += step.minutes
    }
  }

  for other in others {
    if other.activity == :waiting and @end is not none { tries.add((other.from, none)) }
  }

  var ways = List<List<Leg>>()
  for (stop, leaves) in tries {
    ways.push(@by_way_of(edit walker, stop, leaves) else continue)
    if ways.size == max_merges_tried { break }
  }

  ways
}

// The same transfer, through only `areas` and those at its two ends.
pub fn Transfer.keeping_to(self, known: Site, areas: Areas) -> Transfer {
  Transfer {
    ..self,
    areas: @areas.shared_with(areas.with_place(known, @from).with_place(known, @to)),
  }
}

// The way that an earlier plan makes this transfer, without its escorts, if that still works.
pub fn Transfer.way_in(self, walker: Walker, earlier: [Leg]) -> List<Leg>? {
  legs = earlier.filter(leg => leg.start >= @start and leg.end <= (@end else leg.end))
  (first, last) = (try legs.first(), try legs.last())
  if (first.from, first.start) != (@from, @start) { return none }
  if (last.to, last.end) != (@to, @end else last.end) { return none }
  if not legs.all(leg => @can_use(walker, leg)) { return none }
  legs.map(leg => Leg { ..leg, escort: none })
}

fn Transfer.can_use(self, walker: Walker, leg: Leg) -> Bool {
  is_on_map = match leg.activity {
    :meeting => false
    :waiting => true
    :walking => walker.has_walkway(leg.from, leg.to, leg.end - leg.start)
  }

  is_on_map
    and leg.limit == walker.site.limit_between(leg.from, leg.to)
    and @areas.has_place(walker.site, leg.to)
}

// Walks to `stop` at once, and walks on at minute `leaves`. By default that's as late as there's
// time for, or at once on the way out.
fn Transfer.by_way_of(self, edit walker: Walker, stop: PlaceId, leaves: Int? = none) -> List<Leg>? {
  there = try walker.path(@areas, @from, stop)
  onward = try walker.path(@areas, stop, @to)
  var legs = List<Leg>()
  reached = add_walk(edit legs, walker.site, there, @start)
  latest = @end.map(end => end - onward.sum(walkway => Int(walkway.minutes)))
  resume = leaves else latest else reached
  if not reached <= resume <= (latest else resume) { return none }

  add_wait(edit legs, walker.site, stop, reached, resume)
  arrived = add_walk(edit legs, walker.site, onward, resume)
  add_wait(edit legs, walker.site, @to, arrived, @end else arrived)
  legs
}

// The lounges where the party has time to sit down, with the least walking first.
fn Transfer.nearest_lounges(self, edit walker: Walker) -> List<PlaceId> {
  end = @end else return []
  var found = List<(Int, PlaceId)>()
  for lounge in walker.site.lounges() {
    there = walker.minutes(@areas, @from, lounge) else continue
    back = walker.minutes(@areas, @to, lounge) else continue
    if @start + there + min_lounge_minutes + back <= end { found.push((there + back, lounge)) }
  }

  found.sorted().first_items(max_lounges_tried).map(((_, lounge)) => lounge)
}

pub fn stay(known: Site, activity: Activity, place: PlaceId, start: Minute, end: Minute) -> Leg {
  Leg { start, end, from: place, to: place, activity, limit: known.limit_at(place) }
}

// Returns the minute at which the walk ends.
fn add_walk(edit legs: List<Leg>, known: Site, path: [Walkway], start: Minute) -> Minute {
  var minute = start
  for Walkway { from, to, minutes } in path {
    limit = known.limit_between(from, to)
    legs.push(Leg { start: minute, end: minute + minutes, from, to, activity: :walking, limit })
    minute += minutes
  }

  minute
}

fn add_wait(edit legs: List<Leg>, known: Site, place: PlaceId, start: Minute, end: Minute) {
  if start < end { legs.push(stay(known, :waiting, place, start, end)) }
}
