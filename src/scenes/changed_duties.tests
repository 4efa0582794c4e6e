// Which duties escorts keep when a visit is changed.
import server/scenarios
import ./helpers {
  Office, book, booking_of, hire, morning, set_up_small_office, small_map, wait_until, with_server,
}

with scenarios

// Wes has the afternoon's meeting, though a new plan would give it to Ann.
fn book_with_volunteer(office: Office) -> Text {
  _ = hire(office.admin, "wes", `"desk": "oak", "areas": ["offices", "labs"], "is_volunteer": true`)
  office.withdraw("ann", "12:00")
  visit = book(office.ann, booking_of([morning, "oak 13:00 14:00"]))
  office.clear_withdrawals("ann")
  expect office.legs(visit).has("13:00-14:00 meeting oak wes")
  visit
}

test "an escort keeps a duty through a new arrival, new guests or a new meeting" {
  with_server(() => {
    office = set_up_small_office(small_map(:lab))
    visit = book_with_volunteer(office)
    kept = "oak 13:00 14:00"
    (time, booking) = each(
      ("09:30", booking_of([morning, kept], guests: "Jo Gil")),
      ("09:50", booking_of([morning, kept], arrives: "09:55")),
      ("09:50", booking_of([morning, "lab 11:10 11:20", kept])),
      ("10:30", booking_of([morning, "oak 11:10 11:20", kept])),
    )

    wait_until(time)
    expect office.change(visit, booking) == "ok"
    expect office.legs(visit).last_items(3) == [
      "12:59-13:00 walking oak wes",
      "13:00-14:00 meeting oak wes",
      "14:00-14:03 walking lobby wes",
    ]
  })
}

test "a party that's formed afresh keeps the escort of the guests who are in it" {
  with_server(() => {
    office = set_up_small_office(small_map(:lab))
    meetings = ["oak 10:00 11:00"]
    _ = hire(office.admin, "wes", `"desk": "oak", "areas": ["offices"], "is_volunteer": true`)
    visit = book(office.ann, booking_of(meetings, guests: "Gil Hana Ivo Jo Kit Lee"))
    expect office.change(visit, booking_of(meetings, guests: "Jo Kit")) == "ok"
    expect office.list() == ["09:57 lobby >wes", "11:03 lobby wes>"]
  })
}

test "nobody keeps a duty for a meeting that's gone, even if another takes its time" {
  with_server(() => {
    office = set_up_small_office(small_map(:lab))
    visit = book_with_volunteer(office)
    wait_until("10:30")
    booking = each(
      booking_of([morning]),
      booking_of([morning, "lab 13:30 14:30 ann"]),
      booking_of(["oak 10:00 13:30 ann"]),
    )

    expect office.change(visit, booking) == "ok"
    expect office.duty_count("wes") == 0
  })
}

test "someone who's needed for a meeting at short notice still has to walk there" {
  with_server(() => {
    office = set_up_small_office(small_map(:lab))
    visit = book(office.ann, booking_of())
    office.withdraw("ann", "10:30")
    wait_until("10:30")
    expect office.change(visit, booking_of(["oak 10:00 10:30 ann", "oak 10:30 11:00 rex"])) == "ok"
    expect office.list() == ["09:57 lobby >ann", "10:30 oak ann>", "uncovered 10:30-11:03"]

    _ = hire(office.admin, "wes", `"desk": "lobby", "areas": ["offices"]`)
    expect office.change(visit, booking_of(["oak 10:00 10:30 ann", "oak 10:30 11:00 wes"])) == "ok"
    expect office.list().last() == "uncovered 10:30-10:33"
  })
}
