// Walking times for the checks of a plan. The planner has its own (walking.stet), which are cached.
// These change nothing as they're read, so claims can name them. They're only tested.
import graph
import ./clock { Minute }
import ./employee { Employee }
import ./site { Area, PlaceId, Site }

pub type Distances {
  pub readonly site: Site,
  network: graph.Network,
  everywhere: Region,

  // The times to some places through every area, which guide a search (A*). Other rows are empty.
  shortest: List<List<u32>>,
}

// Where someone is at one minute.
pub data Spot { place: PlaceId, minute: Minute }

// The places that someone may be in.
pub type Region { has_place: List<Bool> }

pub fn Region.has(self, place: PlaceId) -> Bool { @has_place.get(place) == true }

// Searches for the places in `goals` are quicker, but any place may be asked about.
pub fn Distances.new(take site: Site, goals: [PlaceId] = []) -> Distances {
  claim result.site == old site

  (network, count) = (site.network(), site.places.size)
  everywhere = Region { has_place: List.filled(count, true) }
  var distances = Distances { site, network, everywhere, shortest: List.filled(count, []) }
  for goal in Set.of(goals) {
    search = distances.search(distances.everywhere, goal, none)
    distances.shortest[goal] = List.filled_by(count, place => {
      u32(search.paths.cost(place) else panic("a map joins every place to the lobby"))
    })
  }

  distances
}

// Where an employee can get to from the lobby, by themselves.
pub fn Distances.range_of(self, employee: Employee) -> Region {
  open = @region(area => area.limit is none or employee.areas.has(area.name))

  // allow(slow-guard): it checks a list of one start.
  Region { has_place: @network.graph.reached_along([@site.lobby], (_, to) => open.has_place[to]) }
}

// Where one escort may lead this many visitors.
pub fn Distances.room_for(self, visitors: Size) -> Region {
  @region(area => visitors <= (area.limit else visitors))
}

pub fn Distances.can_walk(self, region: Region, from: Spot, to: Spot) -> Bool {
  from.minute <= to.minute and @minutes(region, from.place, to.place) <= to.minute - from.minute
}

// The minutes through `region`, or by the shortest way if there's none through it.
pub fn Distances.minutes(self, region: Region, from: PlaceId, to: PlaceId) -> Int {
  if from == to { return 0 }
  if region.has(from)
      and region.has(to)
      and @search(region, from, to).paths.cost(to) is some(cost) {
    return cost
  }

  @search(@everywhere, from, to).paths.cost(to) else panic("a map joins every place to the lobby")
}

fn Distances.region(self, is_included: fn(Area) -> Bool) -> Region {
  included = @site.areas.map(area => is_included(area))
  Region { has_place: @site.places.map(place => included[place.area]) }
}

// With no goal, it finds the way to every place.
fn Distances.search(self, region: Region, from: PlaceId, goal: PlaceId?) -> graph.Search {
  guide = if goal is some(to) { @shortest[to][..] } else { [] }
  var search = graph.Search.new(@site.places.size)

  // allow(slow-guard): it checks a list of one start.
  search.start([graph.Step { to: from, cost: 0, heuristic: guide.get(from) else 0 }])
  while search.next() is some((place, _)) and place != goal {
    for step, to in @network.successors(place) {
      if not region.has_place[to] { continue }
      cost = u32(@site.walkways[@network.out_edges(place)[step]].minutes)
      _ = search.relax(graph.Step { to, cost, heuristic: guide.get(to) else 0 })
    }
  }

  search
}
