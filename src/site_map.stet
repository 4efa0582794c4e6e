// The site as an admin writes it, with names in place of positions.
import error
import json { Json }
import tzdata
import ./names { Name }
import ./requests { invalid, named_place }
import ./site { Area, Limit, Place, PlaceId, Site, WalkMinutes, Walkway }

// An area is only public if it says so, so forgetting its limit can't open it to visitors.
pub data MapArea { name: Name, is_public: Bool = false, visitors_per_escort: Limit? = none }
pub data MapPlace { name: Name, area: Name, is_lounge: Bool = false }
pub data MapWalkway { from: Name, to: Name, minutes: WalkMinutes }

pub type MapAreas = List<MapArea> where it.size <= site.max_areas
pub type MapPlaces = List<MapPlace> where it.size <= site.max_places
pub type MapWalkways = List<MapWalkway> where it.size <= site.max_walkways

pub data SiteMap {
  time_zone: Text,
  lobby: Name,
  areas: MapAreas,
  places: MapPlaces,
  walkways: MapWalkways,
}

pub SiteMap is Json

// Fails with 400 if the map makes no sense, and with 409 if it drops a place of the `current` site.
pub fn SiteMap.to_site(self, current: Site?) -> Site {
  _ = error.check_field("time_zone", tzdata.load(@time_zone), "must be an IANA time zone")

  var built = Site { time_zone: @time_zone, areas: [], places: [], walkways: [], lobby: 0 }
  for at, area in @areas { add_area(edit built, area, "areas[{at}]") }
  for at, place in @places { add_place(edit built, place, "places[{at}]") }
  if current is some(before) { built.places = in_order_of(before, built.places) }
  for at, walkway in @walkways { add_walkway(edit built, walkway, "walkways[{at}]") }

  built.lobby = named_place(built, @lobby, "lobby")
  if built.limit_at(built.lobby) is not none { fail invalid("lobby", "must be in a public area") }
  if not is_connected(built) {
    fail invalid("walkways", "must join every place to the lobby")
  }

  built
}

pub fn SiteMap.of(shown: Site) -> SiteMap {
  SiteMap {
    time_zone: shown.time_zone,
    lobby: shown.places[shown.lobby].name,
    areas: shown.areas.map(area => {
      MapArea { name: area.name, is_public: area.limit is none, visitors_per_escort: area.limit }
    }),
    places: shown.places.map(place => {
      MapPlace { name: place.name, area: shown.areas[place.area].name, is_lounge: place.is_lounge }
    }),
    walkways: shown.walkways.map(Walkway { from, to, minutes } => {
      MapWalkway { from: shown.places[from].name, to: shown.places[to].name, minutes }
    }),
  }
}

fn add_area(edit built: Site, area: MapArea, field: Str) {
  if built.find_area(area.name) is not none { fail invalid("{field}.name", "is used twice") }
  if area.is_public != (area.visitors_per_escort is none) {
    fail invalid(field, "must either be public or have visitors_per_escort")
  }

  built.areas.push(Area { name: area.name, limit: area.visitors_per_escort })
}

fn add_place(edit built: Site, place: MapPlace, field: Str) {
  if built.find_place(place.name) is not none { fail invalid("{field}.name", "is used twice") }
  area = built.find_area(place.area) else fail invalid("{field}.area", "isn't an area on the map")
  if place.is_lounge and built.areas[area].limit is not none {
    fail invalid(field, "must be in a public area to be a lounge")
  }

  built.places.push(Place { name: place.name, area, is_lounge: place.is_lounge })
}

fn add_walkway(edit built: Site, walkway: MapWalkway, field: Str) {
  from = named_place(built, walkway.from, "{field}.from")
  to = named_place(built, walkway.to, "{field}.to")
  if from == to { fail invalid(field, "must join two different places") }
  if built.walkways.any(
    other => (other.from, other.to) == (from, to) or (other.to, other.from) == (from, to)
  ) {
    fail invalid(field, "joins two places that already have a walkway")
  }

  built.walkways.push(Walkway { from, to, minutes: walkway.minutes })
}

// Puts each place that was there before in its old position, and the new ones after them.
fn in_order_of(before: Site, places: [Place]) -> List<Place> {
  kept = before.places.map(old_place => {
    places.first_where(place => place.name == old_place.name)
      else fail error.conflict("a new map has to keep every place", code: "place_dropped")
  })

  kept + places.filter(place => before.find_place(place.name) is none)
}

fn is_connected(built: Site) -> Bool {
  // allow(slow-guard): it checks a list of one start.
  built.network().graph.reached([built.lobby]).all(is_reached => is_reached)
}
