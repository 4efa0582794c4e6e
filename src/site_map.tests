import ./samples { sample_map, sample_site }

// The field that's blamed once `from` is replaced by `to` in the sample map.
fn refused_field(from: Str, to: Str) -> Text {
  _ = json.decode<SiteMap>(sample_map.replace(from, to)).to_site(none) catch error.Error(e) {
    return error.field_of(e)
  }

  "nothing"
}

test "a map reads back as it was written" {
  expect SiteMap.of(sample_site()) == json.decode<SiteMap>(sample_map)
}

test "a map that makes no sense is refused, with the field at fault" {
  expect refused_field("UTC", "Mars/Base") == "time_zone"
  expect refused_field(`"lobby": "lobby"`, `"lobby": "hall"`) == "lobby"
  expect refused_field(`, "visitors_per_escort": 2`, "") == "areas[2]"
  expect refused_field(`"is_public": true`, `"is_public": true, "visitors_per_escort": 1`)
    == "areas[0]"
  expect refused_field(`"name": "lab"`, `"name": "offices"`) == "areas[2].name"
  expect refused_field(`"name": "elm"`, `"name": "oak"`) == "places[3].name"
  expect refused_field(`"area": "lab"`, `"area": "roof"`) == "places[4].area"
  expect refused_field(`"area": "lab"`, `"area": "lab", "is_lounge": true`) == "places[4]"
  expect refused_field(`"to": "oak"`, `"to": "ash"`) == "walkways[1].to"
  expect refused_field(`"to": "oak"`, `"to": "hall"`) == "walkways[1]"
  expect refused_field(`"to": "oak"`, `"to": "lobby"`) == "walkways[1]"
  expect refused_field(`"from": "elm", "to": "bench"`, `"from": "elm", "to": "oak"`) == "walkways"
}

test "a new map leaves each place in its position, and can't drop one" {
  before = sample_site()
  var map = SiteMap.of(before)
  map.places.reverse()
  map.places.insert(0, MapPlace { name: "ash", area: "offices" })
  map.walkways.push(MapWalkway { from: "ash", to: "oak", minutes: 1 })

  after = map.to_site(before)
  expect after.places[..6] == before.places and after.places[6].name == "ash"
  expect SiteMap.of(before).to_site(after) fails error.Error { status: 409, .. }
}
