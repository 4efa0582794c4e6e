// What a new map, or a change to an employee, does to the visits that are booked.
import server/scenarios { kill, start, wait }
import /src/samples { sample_map }
import ./helpers {
  book, booking_of, in_elm, morning, set_up_office, set_up_small_office, small_map, two_meetings,
  wait_until, with_server,
}

with scenarios

test "losing an area, or leaving, takes someone off today's plan and later ones" {
  with_server(() => {
    office = set_up_office()
    dates = ["2027-03-01", "2027-03-02", "2028-01-01"]
    for date in dates {
      _ = book(office.ann, booking_of([morning, in_elm], guests: "Gil Hana", date: date))
    }

    _ = office.admin.put("/employees/ann", `{"desk": "hall", "areas": []}`)
    for date in dates { expect office.list(date)[0] == "09:57 lobby >vic" }

    _ = office.admin.delete("/employees/vic")
    kill()
    start([])
    wait(3 * 24h)
    for date in dates {
      expect office.list(date) == ["uncovered 09:57-11:02", "uncovered 11:26-12:05"]
    }
  })
}

test "a new map changes the walks that are still to come" {
  with_server(() => {
    office = set_up_office()
    _ = book(office.ann)
    wait(90m)
    expect office.admin.put("/site", sample_map.replace(`"minutes": 2`, `"minutes": 9`)).status()
      == 204
    expect office.list()
      == ["09:57 lobby >ann", "11:02 cafe ann>", "11:26 cafe >ann", "12:12 lobby ann>"]
  })
}

test "a party that's over a new limit still spends its break in the lounge" {
  with_server(() => {
    office = set_up_small_office()
    visit = book(office.ann, two_meetings)
    wait_until("10:30")
    expect office.admin.put("/site", small_map(limit: 2)).status() == 204

    expect office.list()
      == ["09:57 lobby >ann", "10:30 oak ann>", "uncovered 10:30-11:01", "uncovered 12:59-14:03"]
    expect office.ann.get(visit).json_at("parties.0.legs.5")
      == `{"start":"11:01","end":"12:59","activity":"waiting","from":"cafe","to":"cafe","is_public":true,"escort":null}`
  })
}

test "a new time zone can't turn the clock back over a visit" {
  with_server(() => {
    office = set_up_office()
    visit = book(office.ann)
    wait(4h)
    time_zone = each("America/Noronha", "Pacific/Honolulu")
    expect office.admin.put("/site", sample_map.replace("UTC", time_zone)).status() == 409
    expect office.ann.delete(visit).text_at("error") == "has_begun"

    wait(24h)
    expect office.admin.put("/site", sample_map.replace("UTC", "Pacific/Honolulu")).status() == 204
  })
}
