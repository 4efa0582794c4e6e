import ./samples { bench, cafe, elm, hall, lobby, oak, party_on, sample_site, stay, walk }

fn passes(leg: Leg, now: Minute = 0) -> Bool { is_followed(sample_site(), [party_on([leg])], now) }

test "a leg has the walkway and the limit that the map gives" {
  expect passes(each(walk(hall, elm, 10, 13), walk(elm, hall, 10, 13)))
  expect not passes(each(walk(hall, elm, 10, 12), walk(oak, elm, 10, 14), stay(6, 10, 20)))
  expect not passes(Leg { ..walk(hall, elm, 10, 13), limit: each(none, 5) })
}

test "a leg is only public if both of its ends are, and has the lower of their limits" {
  expect passes(Leg { ..stay(cafe, 10, 20), limit: none })
  expect not passes(Leg {
    ..each(walk(lobby, hall, 10, 12), walk(hall, lobby, 10, 12)),
    limit: none,
  })

  expect passes(Leg { ..walk(elm, bench, 10, 12), limit: 2 })
    and not passes(walk(elm, bench, 10, 12))
}

test "the map doesn't judge the past, or a walk that has begun" {
  expect passes(stay(bench, 10, 20), now: 20) and not passes(stay(bench, 10, 20), now: 19)
  expect passes(walk(oak, elm, 10, 14), now: 11) and not passes(walk(oak, elm, 10, 14), now: 10)
}
