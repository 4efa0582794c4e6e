import ./samples { bench, elm, hall, lobby, oak, sample_site }

// The sample site, where cutting through the lab is the quickest way from oak to elm.
fn site_with_shortcut() -> Site {
  var known = sample_site()
  known.walkways.push(Walkway { from: bench, to: oak, minutes: 1 })
  known
}

test "a walk takes the shortest way that keeps to the allowed areas" {
  var walker = Walker(site_with_shortcut())
  no_lab = Areas.of(walker.site, area => area.name != "lab")
  expect walker.minutes(every_area, oak, elm) == 3
  expect walker.minutes(no_lab, oak, elm) == 4
  expect walker.path(no_lab, oak, elm)
    == [Walkway { from: oak, to: hall, minutes: 1 }, Walkway { from: hall, to: elm, minutes: 3 }]
  expect walker.path(no_lab, oak, oak) == []
}

test "there's no way into a closed area, unless someone is let through" {
  var walker = Walker(site_with_shortcut())
  no_lab = Areas.of(walker.site, area => area.name != "lab")
  expect walker.minutes(no_lab, lobby, bench) is none and walker.path(no_lab, bench, lobby) is none
  expect walker.minutes_let_through(no_lab, lobby, bench) == 4
  expect walker.minutes_let_through(no_lab, oak, elm) == 4
}
