import ./samples { bench, describe, elm, lobby, oak, sample_site }
import ./walking { every_area }

fn ways(from: PlaceId, to: PlaceId, end: Minute?) -> List<Text> {
  var walker = Walker(sample_site())
  Transfer { from, to, start: 0, end, areas: every_area }.usual_ways(edit walker)
    .map(legs => describe(legs))
}

test "a long break is spent in the nearest lounge" {
  expect ways(oak, elm, 60)[0]
    == "0 oak>hall, 1 hall>cafe, 2 waiting cafe, 56 cafe>hall, 57 hall>elm, until 60"
  expect ways(oak, oak, 9)[0]
    == "0 oak>hall, 1 hall>cafe, 2 waiting cafe, 7 cafe>hall, 8 hall>oak, until 9"
}

test "a short break is spent in either room" {
  expect ways(oak, elm, 10) == [
    "0 oak>hall, 1 hall>elm, 4 waiting elm, until 10",
    "0 waiting oak, 6 oak>hall, 7 hall>elm, until 10",
  ]
  expect ways(oak, elm, 3) == []
}

test "guests who are early wait in the lobby, and they leave as soon as they're done" {
  expect ways(lobby, oak, 30)[0] == "0 waiting lobby, 27 lobby>hall, 29 hall>oak, until 30"
  expect ways(oak, lobby, none) == ["0 oak>hall, 1 hall>lobby, until 3"]
}

test "a walkway has the lower limit of the areas at its ends" {
  var walker = Walker(sample_site())
  legs = Transfer { from: bench, to: lobby, start: 0, end: none, areas: every_area }.usual_ways(
    edit walker
  )[0]
  expect legs.map(leg => leg.limit) == [2, 4, 4]
}
