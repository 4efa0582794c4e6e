// Which changes to a booked visit are accepted, and what they do to its guests.
import server/scenarios { kill, start, wait }
import ./helpers {
  Way, afternoon, book, booking_of, morning, set_up_small_office, small_map, wait_until,
  with_server,
}

with scenarios

test "a visit moves to another day, for its host and not for a colleague" {
  with_server(() => {
    office = set_up_small_office(small_map(:lab))
    visit = book(office.ann, booking_of(date: "2027-03-02"))
    later = booking_of(guests: "Gil Hana Ivo Jo", date: "2027-03-03")
    expect office.vic.put(visit, later).status() == 404
    expect office.vic.put(visit, `{}`).status() == 404

    moved = office.ann.put(visit, later)
    expect moved.status() == 200 and "/visits/{moved.text_at("id")}" == visit
    expect moved.int_at("parties.size") == 1 and moved.int_at("parties.0.guests.size") == 4
    expect moved.int_at("uncovered.size") == 0
    for _ in 0..2 {
      expect office.visits("2027-03-02") == [] and office.list("2027-03-02") == []
      expect ["ann", "vic"].all(name => office.duty_count(name, "2027-03-02") == 0)
      expect office.visits("2027-03-03") == [visit] and office.ann.get(visit).body == moved.body
      kill()
      start([])
    }
  })
}

test "a visit that moves frees its escort, and keeps its place in the order of booking" {
  with_server(() => {
    office = set_up_small_office(small_map(:lab))
    (first, second) =
      (book(office.ann, booking_of([morning])), book(office.ann, booking_of([morning])))
    third = book(office.ann, booking_of([morning], date: "2027-03-02"))
    expect office.ann.get(second).int_at("uncovered.size") == 1

    // Ann can't lead both groups, so she stays with the one that she had on that day.
    expect office.admin.put(first, booking_of([morning], date: "2027-03-02")).status() == 200
    expect office.visits("2027-03-02") == [first, third]
    expect [first, second, third].map(it => office.ann.get(it).int_at("uncovered.size"))
      == [1, 0, 0]
  })
}

test "guests can be put back as late until the plan has them set out" {
  with_server(() => {
    office = set_up_small_office(small_map(:lab))
    visit = book(office.ann, booking_of())
    late = booking_of(["oak 10:30 11:00 ann", afternoon], arrives: "10:20", guests: "Gil Hana")
    time = each("09:50", "09:57", "09:58")
    wait_until(time)
    if time == "09:58" {
      expect office.change(visit, late) == "has_begun"
      return
    }

    expect office.change(visit, booking_of(arrives: "10:20", guests: "Gil Hana"))
      == "meetings[0].start"
    changed = office.rex.put(visit, late)
    expect changed.text_at("host") == "ann"
    expect changed.json_at("parties.0.guests") == `["Gil","Hana"]`
    expect office.legs(visit)[..2] == ["10:20-10:27 waiting lobby", "10:27-10:30 walking oak ann"]
  })
}

test "guests who are waiting in the lobby keep that wait, in parties that are formed afresh" {
  with_server(() => {
    office = set_up_small_office(small_map(:lab))
    visit = book(office.ann, booking_of())
    wait_until("09:50")
    changed = office.ann.put(visit, booking_of([morning, "lab 13:00 14:00 ann"]))
    expect [0, 1].map(at => changed.json_at("parties.{at}.guests")) == [`["Gil","Hana"]`, `["Ivo"]`]
    expect [0, 1].all(at => changed.text_at("parties.{at}.legs.0.start") == "09:45")

    expect office.ann.put(visit, booking_of(guests: "Jo")).int_at("parties.size") == 1
    expect office.legs(visit)[0] == "09:45-09:57 waiting lobby"
  })
}

test "a change that can't happen is refused, with the field at fault" {
  with_server(() => {
    office = set_up_small_office(small_map(:lab))
    (visit, tomorrow) =
      (book(office.ann, booking_of()), book(office.ann, booking_of(date: "2027-03-02")))
    wait_until("09:50")
    expect office.change(tomorrow, booking_of()) == "arrives"
    for (booking, reason) in [
      (booking_of(arrives: "09:49"), "arrives"),
      (booking_of(["lobby 09:49 09:55", morning]), "meetings[0].start"),
      (booking_of(["oak 09:52 11:00"]), "meetings[0].start"),
      (booking_of([morning, "lab 11:01 12:00"]), "meetings[1].start"),
      (booking_of(["oak 10:00 13:01", afternoon]), "meetings[1].start"),
      (booking_of([afternoon, morning]), "meetings[1].start"),
      (booking_of([morning, morning]), "meetings[1].start"),
      (booking_of(["oak 10:00 10:00"]), "meetings[0].end"),
      (booking_of([morning, "oak 13:00 23:58"]), "meetings[1].end"),
      (booking_of(["ash 10:00 11:00"]), "meetings[0].room"),
      (booking_of(["oak 10:00 11:00 zed"]), "meetings[0].attendees[0]"),
      (booking_of(guests: ""), "guests"),
      (booking_of(date: "2027-02-28"), "day_is_over"),
      (booking_of(date: "2030-03-01"), "too_far_ahead"),
    ] {
      expect office.change(visit, booking) == reason
    }

    expect office.change(visit, booking_of(["oak 09:53 23:57"])) == "ok"
    wait(24h)
    expect office.change(visit, booking_of(date: "2027-03-03")) == "day_is_over"
  })
}

test "once the guests have set out, a meeting that's still to come can be moved" {
  with_server(() => {
    office = set_up_small_office(small_map(:lab))
    visit = book(office.ann, booking_of())
    wait_until("10:30")
    sooner = "oak 11:30 12:00 ann"
    expect office.ann.put(visit, booking_of([morning, sooner])).int_at("uncovered.size") == 0
    expect office.duty_count("vic") == 0
    expect office.legs(visit) == [
      "09:45-09:57 waiting lobby",
      "09:57-10:00 walking oak ann",
      "10:00-11:00 meeting oak ann",
      "11:00-11:01 walking cafe ann",
      "11:01-11:29 waiting cafe",
      "11:29-11:30 walking oak ann",
      "11:30-12:00 meeting oak ann",
      "12:00-12:03 walking lobby ann",
    ]
  })
}

test "once the guests have set out, they and the meetings that they've been in are fixed" {
  with_server(() => {
    office = set_up_small_office(small_map(:lab))
    visit = book(office.ann, booking_of())
    wait_until("10:30")
    for booking in [
      booking_of(guests: "Gil Hana Ivo Jo"),
      booking_of(arrives: "09:40"),
      booking_of(date: "2027-03-02"),
      booking_of([afternoon]),
      booking_of(["lab 10:00 11:00 ann", afternoon]),
      booking_of(["oak 11:30 11:00 ann", afternoon]),
      booking_of(["oak 10:00 11:00 ann vic", afternoon]),
    ] {
      expect office.change(visit, booking) == "has_begun"
    }

    wait_until("11:00")
    expect office.change(visit, booking_of(["oak 10:00 11:05 ann ann", afternoon])) == "ok"
    wait_until("11:06")
    expect office.change(visit, booking_of(["oak 10:00 11:30 ann", afternoon])) == "has_begun"
  })
}

test "guests who are walking out can be given another meeting, until they reach the lobby" {
  with_server(() => {
    office = set_up_small_office(small_map(:lab))
    visit = book(office.ann, booking_of())
    wait_until("10:30")
    expect office.change(visit, booking_of(["oak 10:00 10:29 ann", afternoon])) == "meetings[0].end"
    shorter = "oak 10:00 10:40 ann"
    expect office.change(visit, booking_of([shorter])) == "ok"
    expect office.legs(visit).last() == "10:40-10:43 walking lobby ann"

    time = each("10:41", "10:43")
    wait_until(time)
    another = booking_of([shorter, "oak 10:46 11:00 ann"])
    if time == "10:43" {
      expect office.change(visit, another) == "over"
      expect office.change(visit, booking_of([shorter])) == "over"
      expect office.change(visit, booking_of(guests: "Jo")) == "over"
      return
    }

    expect office.change(visit, booking_of([shorter, "oak 10:45 11:00 ann"])) == "meetings[1].start"
    expect office.ann.put(visit, another).int_at("uncovered.size") == 0
    expect office.legs(visit)[3..6] == [
      "10:40-10:43 walking lobby ann",
      "10:43-10:46 walking oak ann",
      "10:46-11:00 meeting oak ann",
    ]
  })
}

test "guests who can reach none of their meetings have to be booked again" {
  with_server(() => {
    office = set_up_small_office()
    visit = book(office.ann, booking_of(["oak 10:00 10:30 ann"]))
    expect office.admin.put("/site", small_map(to_oak: 60)).status() == 204

    wait_until("09:50")
    later = booking_of(["oak 11:00 11:30 ann"], arrives: "09:50")
    expect office.change(visit, later) == "over"
    expect office.ann.post("/visits", later).status() == 201
  })
}

test "a meeting that the guests are late for may stay, or move to when they're free" {
  with_server(() => {
    office = set_up_small_office(small_map(:lab))
    visit = book(office.ann, booking_of())
    wait_until("10:50")
    reported = office.ann.post("{visit}/meetings/0/overrun", `{"end":"13:20"}`)
    wait_until("13:10")
    long = "oak 10:00 13:20 ann"
    same = office.ann.put(visit, booking_of([long, afternoon]))
    expect same.status() == 200 and same.body == reported.body

    expect office.change(visit, booking_of([long, "oak 13:00 13:50 vic ann"])) == "ok"
    for meetings in [["oak 10:00 13:21 ann", afternoon], [long, "oak 13:15 14:15 vic"]] {
      expect office.change(visit, booking_of(meetings)) == "meetings[1].start"
    }

    expect office.change(visit, booking_of([long, "oak 13:20 14:20 vic"])) == "ok"

    // The report left Vic with his minutes from 13:00, and he keeps them.
    expect office.legs(visit)[2..] == [
      "10:00-13:00 meeting oak ann",
      "13:00-14:20 meeting oak vic",
      "14:20-14:23 walking lobby vic",
    ]
  })
}

test "a meeting that was missed can be dropped or moved, but can't claim another's minutes" {
  with_server(() => {
    office = set_up_small_office(small_map(:lab))
    (long, missed, next, last) =
      ("oak 10:00 12:00 ann", "oak 11:10 11:20", "oak 12:00 12:10", "oak 15:00 16:00")
    visit = book(office.ann, booking_of([morning, missed, next, last]))
    _ = office.ann.post("{visit}/meetings/0/overrun", `{"end":"12:00"}`)
    wait_until("12:30")
    expect office.change(visit, booking_of([long, "oak 11:10 13:00", next, last]))
      == "meetings[1].end"
    expect office.change(visit, booking_of([long, missed, last])) == "has_begun"

    booking =
      each(booking_of([long, next, last]), booking_of([long, next, "lab 12:40 12:50", last]))
    expect office.change(visit, booking) == "ok"
  })
}

test "a party that has set out isn't split for a smaller room" {
  with_server(() => {
    office = set_up_small_office(small_map(:lab))
    visit = book(office.ann, booking_of())
    wait_until("10:30")
    changed = office.ann.put(visit, booking_of([morning, "lab 13:00 14:00 ann"]))
    expect changed.int_at("parties.size") == 1
    expect office.list().filter(line => line.starts_with("uncovered")) == ["uncovered 12:58-14:02"]
  })
}

test "a party that has set out has to have time for the way that it must take" {
  with_server(() => {
    office = set_up_small_office(small_map(:lab))

    // The lab is a shortcut to the lobby, which a party of three can't take.
    map = small_map(:lab, to_oak: 9, shortcuts: [Way { from: "lab", to: "lobby", minutes: 1 }])
    expect office.admin.put("/site", map).status() == 204
    visit = book(office.ann, booking_of())
    wait_until("10:30")
    expect office.change(visit, booking_of([morning, "lobby 11:08 12:00"])) == "meetings[1].start"
    expect office.change(visit, booking_of(["oak 10:00 23:52 ann"])) == "meetings[0].end"
    expect office.change(visit, booking_of([morning, "lobby 11:09 12:00"])) == "ok"
  })
}

test "guests who are already kept past midnight may be kept no longer" {
  with_server(() => {
    office = set_up_small_office(small_map(:lab))
    visit = book(office.ann, booking_of())
    _ = office.ann.post("{visit}/meetings/1/overrun", `{"end":"23:59"}`)
    expect office.change(visit, booking_of(["oak 13:00 23:59 vic"])) == "ok"
    expect office.change(visit, booking_of(["oak 13:00 24:00 vic"])) == "meetings[0].end"
  })
}

test "a visit that's sent as it stands keeps even the parties that a new map has outgrown" {
  with_server(() => {
    office = set_up_small_office(small_map(:lab))
    visit = book(office.ann, booking_of())
    wait_until("09:50")
    expect office.admin.put("/site", small_map(:lab, limit: 2)).status() == 204
    before = office.ann.get(visit)
    expect before.int_at("parties.size") == 1
    expect office.ann.put(visit, booking_of()).body == before.body
  })
}

test "a former employee may stay in a visit that lists them, but can't join another" {
  with_server(() => {
    office = set_up_small_office(small_map(:lab))
    (listing, other) = (book(office.ann, booking_of()), book(office.ann, booking_of([morning])))
    expect office.admin.delete("/employees/vic").status() == 204
    expect office.change(listing, booking_of([morning, "oak 15:00 16:00 vic"])) == "ok"
    expect office.change(other, booking_of()) == "meetings[1].attendees[0]"
  })
}

test "a changed visit counts once toward its day's thousand guests" {
  with_server(() => {
    office = set_up_small_office(small_map(:lab))
    dates = ["2027-03-02", "2027-03-03"]
    visit = book(office.ann, booking_of(date: dates[0]))
    for (date, rest) in [(dates[0], 47), (dates[1], 48)] {
      for size in List.filled(19, 50) + [rest] {
        _ = book(
          office.vic,
          booking_of(["lobby 10:00 11:00"], guests: "Kit ".repeat(size), date: date),
        )
      }
    }

    meetings = [morning, "oak 15:00 16:00 vic"]
    expect office.change(visit, booking_of(meetings, date: dates[0])) == "ok"
    before = dates.map(date => (office.visits(date), office.list(date)))
    expect office.change(visit, booking_of(meetings, guests: "Gil Hana Ivo Jo", date: dates[0]))
      == "day_is_full"
    expect office.change(visit, booking_of(meetings, date: dates[1])) == "day_is_full"
    expect dates.map(date => (office.visits(date), office.list(date))) == before
  })
}
