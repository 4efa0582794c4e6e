// Booking a visit, and the plan that it gets.
import server/scenarios
import ./helpers {
  Way, at_bench, book, book_gil, booking_of, hire, in_elm, morning, one_meeting,
  receptionist_profile, sample_booking, set_up_office, set_up_site, set_up_small_office, small_map,
  wait_until, with_server,
}

with scenarios

test "a visit is escorted around its host's calendar" {
  with_server(() => {
    office = set_up_office()
    office.save_calendar("ann", ["09:00 09:59"])

    booked = office.ann.post("/visits", sample_booking)
    expect booked.status() == 201 and booked.int_at("uncovered.size") == 0
    expect booked.json_at("parties.0.legs.1")
      == `{"start":"09:57","end":"09:59","activity":"walking","from":"lobby","to":"hall","is_public":false,"escort":"vic"}`
    expect booked.text_at("parties.0.legs.3.escort") == "ann"
    expect booked.json_at("parties.0.legs.6")
      == `{"start":"11:02","end":"11:26","activity":"waiting","from":"cafe","to":"cafe","is_public":true,"escort":null}`
  })
}

test "minutes that nobody can cover are reported, to the host and reception alone" {
  with_server(() => {
    admin = set_up_site()
    (ann, bo, rex) =
      (hire(admin, "ann"), hire(admin, "bo"), hire(admin, "rex", receptionist_profile))
    booked = ann.post("/visits", booking_of([morning, at_bench], guests: "Gil Hana"))
    expect booked.int_at("uncovered.size") == 1
    expect ["start", "end", "place"].map(field => booked.text_at("uncovered.0.{field}"))
      == ["11:28", "12:02", "elm"]

    path = "/visits/{booked.text_at("id")}"
    expect ann.get(path).body == booked.body and rex.get(path).body == booked.body
    expect bo.get(path).status() == 404
  })
}

// `booking_of` always sends them.
test "a meeting's attendees may be left out" {
  with_server(() => {
    booked = hire(set_up_site(), "ann").post(
      "/visits",
      """
        \{"date": "2027-03-01", "arrives": "09:45", "guests": ["Gil Ames"],
         "meetings": [\{"room": "oak", "start": "10:00", "end": "11:00"}]}
        """,
    )
    expect booked.json_at("meetings.0.attendees") == "[]"
    expect booked.json_at("parties.0.guests") == `["Gil Ames"]`
  })
}

test "a booking that can't happen is refused, with the field at fault" {
  with_server(() => {
    ann = hire(set_up_site(), "ann")
    for (booking, field) in [
      (booking_of([morning, in_elm], arrives: "08:59"), "arrives"),
      (booking_of([morning, in_elm], arrives: "09:58"), "meetings[0].start"),
      (booking_of([morning, "elm 11:03 12:00"]), "meetings[1].start"),
      (booking_of(["oak 10:00 10:00 ann", in_elm]), "meetings[0].end"),
      (booking_of([morning, "elm 11:30 23:56"]), "meetings[1].end"),
      (booking_of([morning, "ash 11:30 12:00"]), "meetings[1].room"),
      (booking_of(["oak 10:00 11:00 zed", in_elm]), "meetings[0].attendees[0]"),
      (booking_of([morning, in_elm], guests: ""), "guests"),
    ] {
      expect ann.post("/visits", booking).text_at("field") == field
    }
  })
}

test "an admin can't host a visit" {
  with_server(() => {
    expect set_up_small_office().admin.post("/visits", one_meeting).status() == 403
  })
}

test "a day holds a thousand guests" {
  with_server(() => {
    ann = hire(set_up_site(), "ann")
    crowd = booking_of([morning, in_elm], guests: "Gil ".repeat(50))
    for _ in 0..20 { _ = book(ann, crowd) }
    expect ann.post("/visits", sample_booking).text_at("error") == "day_is_full"
    expect ann.get("/days/2027-03-01/visits").int_at("visits.size") == 20
  })
}

test "guests wait in the lobby until it's time to go, even if they could wait in the cafe" {
  with_server(() => {
    by_cafe = small_map(shortcuts: [Way { from: "lobby", to: "cafe", minutes: 4 }])
    (map, meeting, leaves) = each(
      (by_cafe, "oak 11:00 12:00 ann", "10:55"),
      (small_map(), "cafe 11:00 12:00 ann", "10:56"),
    )
    gil = book_gil([meeting], map)
    expect gil.office.legs(gil.path)[0] == "09:45-{leaves} waiting lobby"

    wait_until("09:46")
    changed = gil.office.ann.put(gil.path, booking_of([meeting], "10:30", "Gil"))
    expect changed.int_at("uncovered.size") == 0
    expect gil.office.legs(gil.path)[0] == "10:30-{leaves} waiting lobby"
  })
}

test "guests go early only for as long as their escort is busy later" {
  with_server(() => {
    gil = book_gil(["cafe 11:00 12:00 ann"])
    office = gil.office
    office.save_calendar("ann", ["10:30 11:00"])
    expect office.list()
      == ["09:45 lobby >ann", "09:49 cafe ann>", "12:00 cafe >ann", "12:04 lobby ann>"]

    office.save_calendar("ann")
    expect office.list()[..2] == ["10:56 lobby >ann", "11:00 cafe ann>"]
  })
}

test "guests go early if that frees their escort for others" {
  with_server(() => {
    office = book_gil(["cafe 11:00 12:00"]).office
    other = book(office.ann, booking_of(["oak 10:30 11:30"], guests: "Hana"))
    expect office.list()[0] == "09:45 lobby >ann"
    expect office.ann.get(other).int_at("uncovered.size") == 0
  })
}

test "guests go the short way to a public room, even if nobody can escort them on it" {
  with_server(() => {
    office =
      set_up_small_office(small_map(shortcuts: [Way { from: "lobby", to: "cafe", minutes: 5 }]))
    office.withdraw("ann", "09:00")
    visit = book(office.ann, booking_of(["cafe 11:00 12:00 ann"], guests: "Gil"))
    expect office.list() == ["uncovered 10:56-11:00", "uncovered 12:00-12:04"]
    expect office.itinerary(visit).filter(leg => leg.activity == "walking").map(leg => leg.to)
      == ["oak", "cafe", "oak", "lobby"]
  })
}
