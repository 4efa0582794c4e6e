import ./samples { cafe, elm, hall, lobby, oak, party_on, sample_site, stay, visit_to, walk }
import ./site { PlaceId }

fn wait(place: PlaceId, start: Minute, end: Minute) -> Leg {
  Leg { ..stay(place, start, end), activity: :waiting }
}

// Judges these legs as the plan for meetings in oak from 3 to 10, and in elm from 12 to `end`.
fn passes(legs: [Leg], end: Minute = 20, now: Minute = 0, earlier: [Leg] = []) -> Bool {
  booked = visit_to([(oak, 3, 10), (elm, 12, end)])
  (was, visit) = (
    Visit { ..booked, parties: [party_on(earlier)] },
    Visit { ..booked, parties: [party_on(legs)] },
  )
  is_kept(Distances(sample_site()), [was], [visit], now)
}

// Elm is four minutes from oak, so the party is two minutes late.
fn whole() -> List<Leg> {
  [
    walk(lobby, hall, 0, 2),
    walk(hall, oak, 2, 3),
    stay(oak, 3, 10),
    walk(oak, hall, 10, 11),
    walk(hall, elm, 11, 14),
    stay(elm, 14, 20),
    walk(elm, hall, 20, 23),
    walk(hall, lobby, 23, 25),
  ]
}

test "an itinerary runs from the lobby at the guests' arrival, and back to it" {
  expect passes(whole(), now: each(0..=25))
  expect not passes(whole()[..each(0..8)])
  expect not passes(whole()[1..])
  expect not passes([walk(cafe, hall, 0, 2)] + whole()[1..])
}

test "the guests are in each minute of a meeting that they can reach" {
  for meeting in [[wait(elm, 14, 15), stay(elm, 15, 20)], [stay(elm, 14, 19), wait(elm, 19, 20)]] {
    expect not passes(whole()[..5] + meeting + whole()[6..], now: each(0, 10, 12, 14))
  }
}

test "they only miss a meeting that they can't reach before its end" {
  skipping = whole()[..4] + [walk(hall, lobby, 11, 13)]
  expect passes(skipping, end: 14) and not passes(skipping, end: 15)
}

test "a visit that's over is left as it was" {
  expect passes(whole(), now: 26, earlier: whole())
  expect not passes(whole()[..each(0, 3)], now: 15, earlier: whole())
}
