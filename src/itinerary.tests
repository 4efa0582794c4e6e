import ./samples { hall, lobby, oak, stay, walk }

fn itinerary_of(legs: [Leg]) -> Itinerary {
  var built = Itinerary {}
  for leg in legs { built.add(leg) }
  built
}

// Vic brings the party in, Ann leaves its meeting early, and nobody walks it out.
fn morning() -> Itinerary {
  itinerary_of([
    Leg { ..stay(lobby, 0, 7), limit: none },
    walk(lobby, hall, 7, 9, "vic"),
    walk(hall, oak, 9, 10, "vic"),
    stay(oak, 10, 20, "ann"),
    stay(oak, 20, 30, "ann"),
    stay(oak, 30, 40),
    walk(oak, hall, 40, 41),
    walk(hall, lobby, 41, 43, "vic"),
  ])
}

test "a stay with one escort is a single leg" {
  expect morning().legs.size == 7 and morning().legs[3] == stay(oak, 10, 30, "ann")
}

test "uncovered legs that touch are reported as one gap, and a public wait isn't reported" {
  expect morning().gaps() == [Span { start: 30, end: 41 }]
}

test "each change of escort is a handover" {
  expect morning().handovers() == [
    Handover { minute: 7, place: lobby, from: none, to: "vic" },
    Handover { minute: 10, place: oak, from: "vic", to: "ann" },
    Handover { minute: 30, place: oak, from: "ann", to: none },
    Handover { minute: 41, place: hall, from: none, to: "vic" },
    Handover { minute: 43, place: lobby, from: "vic", to: none },
  ]
}

test "the past ends with the whole of a walk, but just the start of a stay" {
  expect morning().before(0).legs == []
  expect morning().before(8).legs == morning().legs[..2]
  expect morning().before(15).legs == morning().legs[..3] + [stay(oak, 10, 15, "ann")]
  expect morning().before(43) == morning()
  for now in 0..50 {
    expect itinerary_of(morning().before(now).legs + morning().since(now)) == morning()
  }
}

test "an escort's legs are grouped into stints" {
  expect morning().stints_of("vic") == [morning().legs[1..3], morning().legs[6..]]
}
