// How long it takes to get from one place to another, for someone who keeps to certain areas.
import graph
import ./site { Area, PlaceId, Site, Walkway }

// Some of a site's areas, with a bit for each.
pub data Areas { bits: u64 }

pub const every_area = Areas { bits: u64.max_value() }

pub fn Areas.of(known: Site, is_included: fn(Area) -> Bool) -> Areas {
  var bits: u64 = 0
  for id, area in known.areas {
    if is_included(area) { bits |= u64(1) << id }
  }

  Areas { bits }
}

pub fn Areas.has_place(self, known: Site, place: PlaceId) -> Bool {
  ((@bits >> known.places[place].area) & 1) == 1
}

pub fn Areas.with_place(self, known: Site, place: PlaceId) -> Areas {
  Areas { bits: @bits | (u64(1) << known.places[place].area) }
}

pub fn Areas.shared_with(self, other: Areas) -> Areas { Areas { bits: @bits & other.bits } }

// What a place in the search's queue costs, in units of `Walker.effort`.
const effort_per_place = 60

// Finds shortest paths. Each employee may have areas of their own, so it doesn't keep a table of
// times for each. It keeps the times through every area, which guide a short search (A*).
pub type Walker {
  pub readonly site: Site,

  // A rough count of the steps taken, which callers add theirs to. Unlike a clock, it lets a search
  // stop at the same point each time.
  pub effort: Int = 0,

  network: graph.Network,
  search: graph.Search,
  shortest: List<List<u32>>,  // By the places at both ends. A row is empty until it's needed.
  answers: Map<(Areas, PlaceId, PlaceId), Int?> = Map(),
  ranges: Map<Areas, Frozen<Range>> = Map(),
}

// Where someone can get to from the lobby, by themselves.
pub data Range {
  has_place: List<Bool>,
  longest_walk: Int,  // No walk from one of those places, to any place, takes them longer.
}

pub fn Walker.new(take site: Site) -> Walker {
  (network, count) = (site.network(), site.places.size)
  Walker { site, network, search: graph.Search.new(count), shortest: List.filled(count, []) }
}

pub fn Walker.shortest_minutes(edit self, from: PlaceId, to: PlaceId) -> Int {
  @fill_row(to)
  @shortest[to][from]
}

// Returns none if there's no way that keeps to `areas`.
pub fn Walker.minutes(edit self, areas: Areas, from: PlaceId, to: PlaceId) -> Int? {
  if from == to { return 0 }
  question = (areas, min(from, to), max(from, to))
  if @answers.get(question) is some(answer) { return answer }

  answer = @search_for(areas, from, to)
  @answers[question] = answer
  answer
}

// Someone's desk or appointment may be where they can't go alone. They're then taken to be let
// through, by the shortest way.
pub fn Walker.minutes_let_through(edit self, areas: Areas, from: PlaceId, to: PlaceId) -> Int {
  if from == to { return 0 }
  range = @range(areas)
  if not (range.has_place[from] and range.has_place[to]) { return @shortest_minutes(from, to) }
  @minutes(areas, from, to) else panic("there's a way through the lobby")
}

pub fn Walker.has_walkway(self, from: PlaceId, to: PlaceId, minutes: Int) -> Bool {
  step = @network.successors(from).find_where(place => place == to) else return false
  @site.walkways[@network.out_edges(from)[step]].minutes == minutes
}

// The walkways to take, in order, each turned to face the way that it's walked.
pub fn Walker.path(edit self, areas: Areas, from: PlaceId, to: PlaceId) -> List<Walkway>? {
  _ = try @search_for(areas, from, to)
  found = @search.paths.path(to) else panic("the search got there")
  List.filled_by(found.edges.size, step => Walkway {
    from: PlaceId(found.nodes[step]),
    to: PlaceId(found.nodes[step + 1]),
    minutes: @site.walkways[found.edges[step]].minutes,
  })
}

pub fn Walker.range(edit self, areas: Areas) -> Frozen<Range> {
  if @ranges.get(areas) is some(range) { return range }

  own = @minutes_from(areas, @site.lobby)
  @fill_row(@site.lobby)
  farthest = (own.filter_map(it => it) + @shortest[@site.lobby].map(it => Int(it))).max()
    else panic("there's a lobby")
  range = Frozen.of(Range { has_place: own.map(it => it is not none), longest_walk: 2 * farthest })
  @ranges[areas] = range
  range
}

fn Walker.fill_row(edit self, place: PlaceId) {
  if not @shortest[place].is_empty() { return }
  @shortest[place] = @minutes_from(every_area, place).map(minutes => {
    u32(minutes else panic("a map joins every place to the lobby"))
  })
}

fn Walker.minutes_from(edit self, areas: Areas, from: PlaceId) -> List<Int?> {
  var minutes = List<Int?>.filled(@site.places.size, none)
  @start_search(from, 0)
  while @search.next() is some((place, cost)) {
    minutes[place] = cost
    @step_from(place, areas, none)
  }

  minutes
}

fn Walker.search_for(edit self, areas: Areas, from: PlaceId, to: PlaceId) -> Int? {
  if from != to and not (areas.has_place(@site, from) and areas.has_place(@site, to)) {
    return none
  }

  @fill_row(to)
  @start_search(from, @shortest[to][from])
  while @search.next() is some((place, cost)) {
    if place == to { return cost }
    @step_from(place, areas, to)
  }

  none
}

fn Walker.start_search(edit self, from: PlaceId, heuristic: u32) {
  // allow(slow-guard): it checks a list of one start.
  @search.start([graph.Step { to: from, cost: 0, heuristic }])
}

fn Walker.step_from(edit self, place: PlaceId, areas: Areas, goal: PlaceId?) {
  @effort += effort_per_place
  for step, next in @network.successors(place) {
    if not areas.has_place(@site, PlaceId(next)) { continue }
    edge = @network.out_edges(place)[step]
    heuristic = goal.map(to => @shortest[to][next]) else 0
    _ = @search.relax(graph.Step {
      to: next,
      cost: u32(@site.walkways[edge].minutes),
      edge,
      heuristic,
    })
  }
}
