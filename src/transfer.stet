// The ways for a party to fill the time between two meetings, by walking and waiting.
import ./clock { Minute }
import ./itinerary { Activity, Leg }
import ./site { PlaceId, Site, Walkway }
import ./walking { Areas, Walker }

// A shorter stay in a lounge isn't worth the detour.
const min_lounge_minutes = 5
const max_lounges_tried = 2

pub data Transfer {
  from: PlaceId,
  to: PlaceId,
  start: Minute,
  end: Minute?,  // It's none for the walk out, which ends whenever it reaches the lobby.
  areas: Areas,  // Where the party may be led.
}

// The usual ways to make the transfer, starting with the one that needs the least escorting. It's
// empty if there isn't time to walk there.
pub fn Transfer.usual_ways(self, edit walker: Walker) -> List<List<Leg>> {
  var stops: List<PlaceId> = [@to]
  if @end is not none {
    stops.push_unique(@from)
    for lounge in @nearest_lounges(edit walker) { stops.push_unique(lounge) }
  }

  var ways = stops.filter_map(stop => @by_way_of(edit walker, stop))
  ways.sort_by(legs => legs.sum(leg => if leg.limit is none { 0 } else { leg.end - leg.start }))
  ways
}

// The way that an earlier plan makes this transfer, without its escorts, if that still works.
pub fn Transfer.way_in(self, walker: Walker, earlier: [Leg]) -> List<Leg>? {
  legs = earlier.filter(leg => leg.start >= @start and leg.end <= (@end else leg.end))
  (first, last) = (try legs.first(), try legs.last())
  if (first.from, first.start) != (@from, @start) { return none }
  if (last.to, last.end) != (@to, @end else last.end) { return none }
  if not legs.all(leg => @can_use(walker, leg)) { return none }
  legs.map(leg => Leg { ..leg, escort: none })
}

fn Transfer.can_use(self, walker: Walker, leg: Leg) -> Bool {
  is_on_map = match leg.activity {
    :meeting => false
    :waiting => true
    :walking => walker.has_walkway(leg.from, leg.to, leg.end - leg.start)
  }

  is_on_map
    and leg.limit == walker.site.limit_between(leg.from, leg.to)
    and @areas.has_place(walker.site, leg.to)
}

// Walks to `stop` at once, waits there for as long as there's time, and then walks on.
fn Transfer.by_way_of(self, edit walker: Walker, stop: PlaceId) -> List<Leg>? {
  onward = try walker.path(@areas, stop, @to)
  var legs = List<Leg>()
  there = try walker.path(@areas, @from, stop)
  var minute = add_walk(edit legs, walker.site, there, @start)

  if @end is some(end) {
    resume = end - onward.sum(walkway => Int(walkway.minutes))
    if resume < minute { return none }
    minute = add_wait(edit legs, walker.site, stop, minute, resume)
  }

  _ = add_walk(edit legs, walker.site, onward, minute)
  legs
}

// The lounges where the party has time to sit down, with the least walking first.
fn Transfer.nearest_lounges(self, edit walker: Walker) -> List<PlaceId> {
  end = @end else return []
  var found = List<(Int, PlaceId)>()
  for lounge in walker.site.lounges() {
    there = walker.minutes(@areas, @from, lounge) else continue
    back = walker.minutes(@areas, @to, lounge) else continue
    if @start + there + min_lounge_minutes + back <= end { found.push((there + back, lounge)) }
  }

  found.sorted().first_items(max_lounges_tried).map(((_, lounge)) => lounge)
}

pub fn stay(known: Site, activity: Activity, place: PlaceId, start: Minute, end: Minute) -> Leg {
  Leg { start, end, from: place, to: place, activity, limit: known.limit_at(place) }
}

// Like `add_wait`, this returns the minute at which it ends.
fn add_walk(edit legs: List<Leg>, known: Site, path: [Walkway], start: Minute) -> Minute {
  var minute = start
  for Walkway { from, to, minutes } in path {
    limit = known.limit_between(from, to)
    legs.push(Leg { start: minute, end: minute + minutes, from, to, activity: :walking, limit })
    minute += minutes
  }

  minute
}

fn add_wait(
  edit legs: List<Leg>,
  known: Site,
  place: PlaceId,
  start: Minute,
  end: Minute,
) -> Minute {
  if start < end { legs.push(stay(known, :waiting, place, start, end)) }
  end
}
