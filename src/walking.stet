// How long it takes to get from one place to another, for someone who keeps to certain areas.
import graph
import ./site { Area, PlaceId, Site, Walkway }

// Some of a site's areas, with a bit for each.
pub data Areas { bits: u64 }

pub const every_area = Areas { bits: u64.max_value() }

pub fn Areas.of(known: Site, is_included: fn(Area) -> Bool) -> Areas {
  var bits: u64 = 0
  for id, area in known.areas {
    if is_included(area) { bits |= u64(1) << id }
  }

  Areas { bits }
}

pub fn Areas.has_place(self, known: Site, place: PlaceId) -> Bool {
  ((@bits >> known.places[place].area) & 1) == 1
}

pub fn Areas.with_place(self, known: Site, place: PlaceId) -> Areas {
  Areas { bits: @bits | (u64(1) << known.places[place].area) }
}

pub fn Areas.shared_with(self, other: Areas) -> Areas { Areas { bits: @bits & other.bits } }

// The cost of a walkway that may not be used. It's more than any real path's.
const closed: u32 = 1 << 24

// Finds shortest paths, and remembers them.
pub type Walker {
  pub readonly site: Site,
  network: graph.Network,
  costs: Map<Areas, List<u32>> = Map(),
  searches: Map<(Areas, PlaceId), graph.ShortestPaths> = Map(),
}

pub fn Walker.new(take site: Site) -> Walker {
  network = site.network()
  Walker { site, network }
}

// Returns none if there's no way that keeps to `areas`.
pub fn Walker.minutes(edit self, areas: Areas, from: PlaceId, to: PlaceId) -> Int? {
  if from == to { return 0 }
  cost = try @paths_from(areas, from).cost(to)
  if cost < closed { cost } else { none }
}

pub fn Walker.shortest_minutes(edit self, from: PlaceId, to: PlaceId) -> Int {
  @minutes(every_area, from, to) else panic("a map joins every place to the lobby")
}

// Someone's desk or appointment may be where they can't go alone. They're then taken to be let
// through, by the shortest way.
pub fn Walker.minutes_let_through(edit self, areas: Areas, from: PlaceId, to: PlaceId) -> Int {
  @minutes(areas, from, to) else @shortest_minutes(from, to)
}

pub fn Walker.has_walkway(self, from: PlaceId, to: PlaceId, minutes: Int) -> Bool {
  step = @network.successors(from).find_where(place => place == to) else return false
  @site.walkways[@network.out_edges(from)[step]].minutes == minutes
}

// The walkways to take, in order, each turned to face the way that it's walked.
pub fn Walker.path(edit self, areas: Areas, from: PlaceId, to: PlaceId) -> List<Walkway>? {
  found = try @paths_from(areas, from).path(to)
  if found.cost >= closed { return none }

  List.filled_by(found.edges.size, step => Walkway {
    from: PlaceId(found.nodes[step]),
    to: PlaceId(found.nodes[step + 1]),
    minutes: @site.walkways[found.edges[step]].minutes,
  })
}

fn Walker.paths_from(edit self, areas: Areas, from: PlaceId) -> edit graph.ShortestPaths {
  @searches.get_or_insert_by((areas, from), () => {
    // allow(slow-guard): it checks a list of one start.
    @network.shortest_paths(
      [from],
      @costs.get_or_insert_by(areas, () => costs_within(@site, areas)),
    )
  })
}

fn costs_within(known: Site, areas: Areas) -> List<u32> {
  known.walkways.map(walkway => {
    is_open = areas.has_place(known, walkway.from) and areas.has_place(known, walkway.to)
    if is_open { u32(walkway.minutes) } else { closed }
  })
}
