// The headquarters: its areas, the places in them, and the walkways between those places.
import graph
import ./names { Name }

pub const max_areas = 64
pub const max_places = 500
pub const max_walkways = 2_000

pub type AreaId = Int where 0 <= it < max_areas

// A position in `Site.places`. Saved plans hold these, so a place keeps its position for good.
pub type PlaceId = Int where 0 <= it < max_places

// How many visitors one escort may lead.
pub type Limit = Int where 1 <= it <= 1_000
pub type WalkMinutes = Int where 1 <= it <= 60

// An area with no limit is public, so visitors need no escort there.
pub data Area { name: Name, limit: Limit? }
pub data Place { name: Name, area: AreaId, is_lounge: Bool }

// It can be walked in either direction.
pub data Walkway { from: PlaceId, to: PlaceId, minutes: WalkMinutes }

pub data Site {
  time_zone: Text,
  areas: List<Area>,
  places: List<Place>,
  walkways: List<Walkway>,
  lobby: PlaceId,
}

pub fn Site.find_place(self, name: Str) -> PlaceId? {
  try @places.find_where(place => place.name == name)
}

pub fn Site.find_area(self, name: Str) -> AreaId? {
  try @areas.find_where(area => area.name == name)
}

// Returns none for a public place.
pub fn Site.limit_at(self, place: PlaceId) -> Limit? { @areas[@places[place].area].limit }

// A walkway is in the areas at both of its ends, so it's only public if they both are.
pub fn Site.limit_between(self, from: PlaceId, to: PlaceId) -> Limit? {
  claim (result is none) == (@limit_at(from) is none and @limit_at(to) is none)
  claim if result is some(limit) {
    limit <= (@limit_at(from) else limit) and limit <= (@limit_at(to) else limit)
  }

  first = @limit_at(from) else return @limit_at(to)
  min(first, @limit_at(to) else first)
}

// The places where a party can be parked, which include the lobby.
pub fn Site.lounges(self) -> List<PlaceId> {
  var lounges = List<PlaceId>()
  for id, place in @places {
    if place.is_lounge or id == @lobby { lounges.push(id) }
  }

  lounges
}

// Its nodes are the places, and its edges are the walkways.
pub fn Site.network(self) -> graph.Network {
  ends = @walkways.map(walkway => (Int(walkway.from), Int(walkway.to)))
  graph.Network.undirected(@places.size, ends) else panic("walkways join places on the map")
}
