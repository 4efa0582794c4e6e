// These tests run the real server on a simulated network, disk and clock.
import json
import random
import tasks
import server/access_test { Customer }
import server/request_search
import server/scenarios { anonymous, as_user, kill, start, wait }
import server/two_worlds
import ./clock { Minute }
import ./samples { sample_map }
import ./scenes {
  Office, admin_settings, Way, afternoon, at_bench, in_elm, book, book_gil, book_gil_with_handover,
  booking_of, hire, morning, log_in, oak_profile, one_meeting, plain_profile, receptionist_profile,
  sample_booking, set_up_office, set_up_site, set_up_small_office, small_map, two_meetings,
  wait_until,
}

fn with_server(scene: fn()) { scenarios.run(main, settings: admin_settings, scene) }

test "the map is for those who are signed in, and survives a crash" with scenarios {
  with_server(() => {
    expect log_in("admin").get("/site").status() == 404
    admin = set_up_site()
    kill()
    start([])

    expect admin.get("/site").text_at("places.2.name") == "oak"
    expect anonymous().get("/site").status() == 401
    expect anonymous().put("/site", sample_map).status() == 401
  })
}

test "only an admin adds and edits employees" with scenarios {
  with_server(() => {
    admin = set_up_site()
    ann = hire(admin, "ann")
    promotion = `{"desk": "oak", "areas": ["offices", "lab"], "is_receptionist": true}`
    expect ann.put("/employees/ann", promotion).status() == 403
    expect ann.put("/site", sample_map).status() == 403
    expect admin.put("/employees/bo", promotion).status() == 404
    expect admin.put("/employees/ann", promotion.replace("lab", "roof")).text_at("field")
      == "areas[1]"
    expect admin.put("/employees/ann", promotion.replace("oak", "ash")).text_at("field") == "desk"

    expect admin.put("/employees/ann", promotion).status() == 200
    expect ann.get("/employees").text_at("employees.0.desk") == "oak"
  })
}

test "someone who has left is locked out, and their name isn't given to anyone else"
    with scenarios {
  with_server(() => {
    admin = set_up_site()
    ann = hire(admin, "ann")
    expect admin.delete("/employees/ann").status() == 204
    expect ann.get("/site").status() == 401
    expect admin.get("/employees").int_at("employees.size") == 0

    namesake = `{"name": "ann", "password": "another password", "desk": "oak", "areas": []}`
    expect admin.post("/employees", namesake).status() == 409
  })
}

test "an employee replaces the password that the admin chose" with scenarios {
  with_server(() => {
    ann = hire(set_up_site(), "ann")
    changed = ann.post("/password", `{"password": "ann password", "new_password": "only I know"}`)
    expect ann.get("/site").status() == 401
    expect as_user("ann").with_login(changed).get("/site").status() == 200
    expect anonymous().post("/login", "name=ann&password=ann+password", :form).status() == 401
  })
}

test "a calendar is for its owner and for reception" with scenarios {
  with_server(() => {
    admin = set_up_site()
    (ann, bo, rex) =
      (hire(admin, "ann"), hire(admin, "bo"), hire(admin, "rex", receptionist_profile))
    path = "/days/2027-03-02/employees/ann/calendar"
    busy =
      `{"busy":[{"start":"10:00","end":"11:00","place":"oak"},{"start":"09:00","end":"24:00"}]}`
    expect ann.put(path, busy).status() == 204
    expect ann.get(path).body == busy and rex.get(path).body == busy
    expect bo.get(path).status() == 403 and bo.put(path, busy).status() == 403

    expect ann.put(path, busy.replace("11:00", "10:00")).text_at("field") == "busy[0].end"
    expect ann.put(path, busy.replace("oak", "ash")).text_at("field") == "busy[0].place"
    expect ann.put(path.replace("03-02", "02-28"), busy).text_at("error") == "day_is_over"
    expect ann.put(path.replace("2027", "9999"), busy).text_at("error") == "too_far_ahead"
  })
}

test "a visit is escorted around its host's calendar" with scenarios {
  with_server(() => {
    office = set_up_office()
    office.save_calendar("ann", ["09:00 09:59"])

    booked = office.ann.post("/visits", sample_booking)
    expect booked.status() == 201 and booked.int_at("uncovered.size") == 0
    expect booked.json_at("parties.0.legs.1")
      == `{"start":"09:57","end":"09:59","activity":"walking","from":"lobby","to":"hall","is_public":false,"escort":"vic"}`
    expect booked.text_at("parties.0.legs.3.escort") == "ann"
    expect booked.json_at("parties.0.legs.6")
      == `{"start":"11:02","end":"11:26","activity":"waiting","from":"cafe","to":"cafe","is_public":true,"escort":null}`
  })
}

test "minutes that nobody can cover are reported, to the host and reception alone" with scenarios {
  with_server(() => {
    admin = set_up_site()
    (ann, bo, rex) =
      (hire(admin, "ann"), hire(admin, "bo"), hire(admin, "rex", receptionist_profile))
    booked = ann.post("/visits", booking_of([morning, at_bench], guests: "Gil Hana"))
    expect booked.int_at("uncovered.size") == 1
    expect ["start", "end", "place"].map(field => booked.text_at("uncovered.0.{field}"))
      == ["11:28", "12:02", "elm"]

    path = "/visits/{booked.text_at("id")}"
    expect ann.get(path).body == booked.body and rex.get(path).body == booked.body
    expect bo.get(path).status() == 404
  })
}

// `booking_of` always sends them.
test "a meeting's attendees may be left out" with scenarios {
  with_server(() => {
    booked = hire(set_up_site(), "ann").post(
      "/visits",
      """
        \{"date": "2027-03-01", "arrives": "09:45", "guests": ["Gil Ames"],
         "meetings": [\{"room": "oak", "start": "10:00", "end": "11:00"}]}
        """,
    )
    expect booked.json_at("meetings.0.attendees") == "[]"
    expect booked.json_at("parties.0.guests") == `["Gil Ames"]`
  })
}

test "a booking that can't happen is refused, with the field at fault" with scenarios {
  with_server(() => {
    ann = hire(set_up_site(), "ann")
    for (booking, field) in [
      (booking_of([morning, in_elm], arrives: "08:59"), "arrives"),
      (booking_of([morning, in_elm], arrives: "09:58"), "meetings[0].start"),
      (booking_of([morning, "elm 11:03 12:00"]), "meetings[1].start"),
      (booking_of(["oak 10:00 10:00 ann", in_elm]), "meetings[0].end"),
      (booking_of([morning, "elm 11:30 23:56"]), "meetings[1].end"),
      (booking_of([morning, "ash 11:30 12:00"]), "meetings[1].room"),
      (booking_of(["oak 10:00 11:00 zed", in_elm]), "meetings[0].attendees[0]"),
      (booking_of([morning, in_elm], guests: ""), "guests"),
    ] {
      expect ann.post("/visits", booking).text_at("field") == field
    }
  })
}

test "reception gets the day's handovers and gaps, in order of time" with scenarios {
  with_server(() => {
    office = set_up_office()
    office.save_calendar("ann", ["09:00 09:59"])
    _ = book(office.ann, booking_of([morning, at_bench], guests: "Gil Hana"))
    expect office.list() == [
      "09:57 lobby >vic",
      "10:00 oak vic>ann",
      "11:02 cafe ann>",
      "11:24 cafe >ann",
      "11:28 elm ann>",
      "12:02 elm >ann",
      "12:07 lobby ann>",
      "uncovered 11:28-12:02",
    ]

    expect office.ann.get("/days/2027-03-01/handovers").status() == 403
  })
}

test "reception's list has every party of every visit, each line with its own guests"
    with scenarios {
  with_server(() => {
    office = set_up_office()
    later = book(office.ann, booking_of(["oak 10:30 11:00 ann", at_bench], guests: "Gil Hana"))
    sooner = book(office.vic, booking_of(["bench 09:30 09:40"], "09:00", "Ida Jo Kit"))
    list = office.rex.get("/days/2027-03-01/handovers")
    lines = List.filled_by(list.int_at("uncovered.size"), at => {
      visit = "/visits/{list.text_at("uncovered.{at}.visit")}"
      (visit, list.text_at("uncovered.{at}.start"), list.json_at("uncovered.{at}.guests"))
    })

    expect lines == [
      (sooner, "09:28", `["Ida","Jo"]`),
      (sooner, "09:28", `["Kit"]`),
      (later, "11:28", `["Gil","Hana"]`),
    ]

    expect "/visits/{list.text_at("handovers.1.visit")}" == sooner
    expect list.json_at("handovers.1.guests") == `["Kit"]`
  })
}

test "a host lists their own visits, and an escort sees just their own duties" with scenarios {
  with_server(() => {
    office = set_up_office()
    office.save_calendar("ann", ["09:00 09:59"])
    visit = book(office.ann)
    counts = [office.ann, office.vic, office.rex].map(
      it => it.get("/days/2027-03-01/visits").int_at("visits.size")
    )
    expect counts == [1, 0, 1]

    duties = office.vic.get("/days/2027-03-01/employees/vic/duties")
    expect duties.int_at("duties.size") == 1 and duties.int_at("duties.0.legs.size") == 2
    expect duties.text_at("duties.0.legs.1.to") == "oak"
    expect duties.json_at("duties.0.guests") == `["Gil","Hana"]`
    expect office.vic.get(visit).status() == 404
    expect office.vic.get("/days/2027-03-01/employees/ann/duties").status() == 403
  })
}

test "when an escort withdraws, someone walks over, and the minutes until then are reported"
    with scenarios {
  with_server(() => {
    office = set_up_office()
    _ = book(office.ann)
    planned = office.list()
    wait(160m)

    path = "/days/2027-03-01/employees/ann/withdrawals"
    expect office.vic.post(path, `{}`).status() == 403
    expect office.ann.post(path, `{}`).body == `{"start":"11:40","end":"24:00"}`
    expect office.rex.get(path).int_at("withdrawals.size") == 1
    expect office.list()
      == planned[..3]
        + ["11:40 elm ann>", "11:43 elm >vic", "12:05 lobby vic>", "uncovered 11:40-11:43"]

    expect office.rex.delete(path).status() == 204
    expect office.ann.get(path).int_at("withdrawals.size") == 0
    expect not office.list().any(line => line.starts_with("uncovered"))
  })
}

test "with some notice, a withdrawal or a new appointment leaves no gap" with scenarios {
  with_server(() => {
    office = set_up_office()
    _ = book(office.ann)
    office.withdraw("ann", "10:15", "10:30")
    office.save_calendar("ann", ["11:50 13:00"])
    expect office.list() == [
      "09:57 lobby >ann",
      "10:15 oak ann>vic",
      "10:30 oak vic>ann",
      "11:02 cafe ann>",
      "11:26 cafe >ann",
      "11:47 elm ann>vic",
      "12:05 lobby vic>",
    ]
  })
}

test "a meeting that runs long is repaired, even if it's reported after its end" with scenarios {
  with_server(() => {
    office = set_up_office()
    visit = book(office.ann)
    wait(130m)

    report = `{"end":"11:40"}`
    expect office.vic.post("{visit}/meetings/0/overrun", report).status() == 404
    expect office.rex.post("{visit}/meetings/2/overrun", report).status() == 404
    expect office.rex.post("{visit}/meetings/1/overrun", report).text_at("field") == "end"
    expect office.rex.post("{visit}/meetings/0/overrun", report).text_at("parties.0.legs.3.end")
      == "11:40"
    expect office.list() == ["09:57 lobby >ann", "12:05 lobby ann>"]

    longer = office.ann.post("{visit}/meetings/0/overrun", `{"end":"11:56"}`)
    expect longer.json_at("meetings.0.is_missed") == "false"
      and longer.json_at("meetings.1.is_missed") == "true"
    expect office.list() == ["09:57 lobby >ann", "11:59 lobby ann>"]

    wait(2h)
    expect office.ann.post("{visit}/meetings/0/overrun", `{"end":"14:00"}`).text_at("error")
      == "too_late"
  })
}

test "coming back from a withdrawal doesn't hide the time that guests spent alone" with scenarios {
  with_server(() => {
    office = set_up_small_office()
    visit = book(office.ann, one_meeting)
    office.withdraw("ann", "11:00")
    wait_until("11:30")

    expect office.ann.delete("/days/2027-03-01/employees/ann/withdrawals").status() == 204
    expect office.ann.post("{visit}/meetings/0/overrun", `{"end":"11:50"}`)
        .text_at("uncovered.0.place")
      == "oak"
    expect office.list() == [
      "09:57 lobby >ann",
      "11:00 oak ann>",
      "11:30 oak >ann",
      "11:53 lobby ann>",
      "uncovered 11:00-11:30",
    ]

    expect office.withdrawals("ann") == ["11:00-11:30"]
  })
}

test "clearing withdrawals takes away only the minutes from now on" with scenarios {
  with_server(() => {
    office = set_up_small_office()
    wait_until("07:00")
    (this_day, next_day) = ("2027-03-02", "2027-03-03")
    for (date, start, end) in [
      (this_day, "08:00", "09:00"),
      (this_day, "10:00", "12:00"),
      (this_day, "10:30", "11:00"),
      (this_day, "14:00", "15:00"),
      (next_day, "08:00", "09:00"),
    ] {
      office.withdraw("vic", start, end, date)
    }

    for time in ["10:30", "13:00"] {
      wait_until(time)
      for date in [this_day, next_day] { office.clear_withdrawals("vic", date) }
      expect office.withdrawals("vic", this_day) == ["08:00-09:00", "10:00-10:30"]
      expect office.withdrawals("vic", next_day) == []
    }
  })
}

test "the withdrawals that stay count toward the day's fifty" with scenarios {
  with_server(() => {
    office = set_up_small_office()
    for minute in 600..650 { office.withdraw("vic", clock.show(minute)) }

    wait_until("10:49")
    office.clear_withdrawals("vic")
    office.withdraw("vic", "12:00")
    path = "/days/2027-03-01/employees/vic/withdrawals"
    expect office.vic.post(path, `{"start":"13:00"}`).text_at("error") == "too_many"
  })
}

test "a new calendar replaces even the appointments that have begun" with scenarios {
  with_server(() => {
    office = set_up_small_office()
    visit = book(office.ann, one_meeting)
    office.save_calendar("ann", ["11:00 11:30"])
    wait_until("11:10")

    office.save_calendar("ann")
    _ = office.ann.post("{visit}/meetings/0/overrun", `{"end":"11:40"}`)
    expect office.list() == ["09:57 lobby >ann", "11:43 lobby ann>"]
  })
}

test "whatever follows a withdrawal, its past is listed and isn't counted as escorting" (seed: u64)
    with scenarios {
  set_time_limit(2m)
  with_server(() => {
    office = set_up_small_office()
    visit = book(office.ann, one_meeting)
    var rng = random.new(seed), now = 655, away = Set<Int>()
    wait_until(clock.show(now))
    for _ in 0..12 {
      match rng.below(7) {
        0 | 1 => {
          (start, minutes) = (now + rng.below(5), 1 + rng.below(20))
          office.withdraw("ann", clock.show(start), clock.show(start + minutes))
          for minute in start..start + minutes { away.add(minute) }
        }
        2 | 3 => {
          office.clear_withdrawals("ann")
          away.retain(minute => minute < now)
        }
        4 => office.save_calendar("ann")
        else => _ = office.ann.post("{visit}/meetings/0/overrun", ending_at(now + rng.below(9)))
      }

      listed = office.withdrawals("ann")
      legs = office.itinerary(visit)
      for minute in 655..780 {
        time = clock.show(minute)
        expect listed.any(span => span[..5] <= time < span[6..]) == away.has(minute)
      }

      // She does finish a walk that she has begun.
      for leg in legs.filter(it => it.escort == "ann") {
        expect not away.any(minute => {
          leg.covers(minute) and (leg.activity != "walking" or leg.start == clock.show(minute))
        })
      }

      now += rng.below(8)
      wait_until(clock.show(now))
    }
  })
}

fn ending_at(minute: Minute) -> Text { json.object().put("end", clock.show(minute)).finish() }

// Plays out a random morning, and returns each report's answer and the plans after it. The first
// meeting is reported by its escort, or by the host at the same times.
fn reported_morning(office: Office, date: Str, seed: u64, is_by_escort: Bool) -> List<Text> {
  var rng = random.new(seed), now = 610, end = 660, story = List<Text>()
  wait_until("09:00")
  visit = book(
    office.ann,
    booking_of(["oak 10:00 11:00 bo cy", "oak 11:10 11:40 cy", "elm 12:00 12:30"], date: date),
  )
  other = book(office.vic, booking_of(["elm 11:05 11:50 bo"], date: date))
  for _ in 0..6 {
    now += 1 + rng.below(25)
    wait_until(clock.show(now))
    if rng.below(2) == 0 {
      name = rng.choice(["bo", "cy", "vic"]) else panic("there are choices")
      office.withdraw(name, end: clock.show(now + 1 + rng.below(20)), date: date)
    }

    minute = min(now, end - 1)
    escort = office.itinerary(visit).first_where(leg => leg.covers(minute))?.escort else continue
    later = end + rng.below(20)
    sender = if is_by_escort { log_in(escort) } else { office.ann }
    reply = sender.post("{visit}/meetings/0/overrun", ending_at(later))
    if reply.status() == 200 { end = later }
    story.push(if reply.status() == 200 { "ok" } else { reply.text_at("error") })
    story.append(office.legs(visit) + office.legs(other) + office.list(date))
  }

  story
}

test "an escort's report does to the day what the host's would have done" (seed: u64)
    with scenarios {
  set_time_limit(2m)
  with_server(() => {
    office = set_up_office()
    for name in ["bo", "cy"] { _ = hire(office.admin, name) }
    by_host = reported_morning(office, "2027-03-01", seed, is_by_escort: false)
    expect reported_morning(office, "2027-03-02", seed, is_by_escort: true) == by_host
  })
}

type Escort = ann | vic
type Minutes = Int where 1 <= it <= 40

type Event =
  | passes(Minutes)
  | withdraws(Escort, Minutes)
  | runs_long(Bool, Minutes)
  | books
  | map_changes

type Events = List<Event> where it.size <= 10

test "a withdrawal or a long meeting is accepted, whatever came before" (events: Events)
    with scenarios {
  set_time_limit(2m)
  with_server(() => {
    office = set_up_office()
    visit = book(office.ann)
    var now = 600, ends = [660, 720]
    wait(1h)
    for event in events {
      match event {
        :passes(minutes) => {
          wait(1m * minutes)
          now += minutes
        }
        :withdraws(escort, minutes) => {
          until = clock.show(now + minutes)
          office.withdraw(escort.name, end: until)
          starts =
            office.list().filter(line => line.ends_with(">{escort.name}")).map(line => line[..5])
          expect not starts.any(time => clock.show(now) <= time < until)
        }
        :runs_long(is_second, minutes) => {
          number = if is_second { 1 } else { 0 }
          end = max(now, ends[number]) + minutes
          is_missed = office.ann.get(visit).json_at("meetings.{number}.is_missed") == "true"
          may_report = now <= ends[number] or (now <= ends[number] + 30 and not is_missed)
          reply = office.ann.post("{visit}/meetings/{number}/overrun", ending_at(end))
          expect reply.status() == if may_report { 200 } else { 409 }
          if may_report { ends[number] = end }
        }
        :books => {
          meeting = "oak {clock.show(now + 12)} {clock.show(now + 40)}"
          _ = book(office.vic, booking_of([meeting], clock.show(now), "Ida Jo"))
        }
        :map_changes => {
          map = sample_map.replace(`"minutes": 2`, "\"minutes\": {1 + now % 9}")
          expect office.admin.put("/site", map).status() == 204
        }
      }
    }
  })
}

test "canceling a visit frees its escort for another" with scenarios {
  with_server(() => {
    office = set_up_office()
    office.withdraw("ann")
    first = book(office.ann)
    second = book(office.ann, booking_of(["elm 10:00 11:00 ann", in_elm], guests: "Gil Hana"))
    expect office.ann.get(second).int_at("uncovered.size") > 0

    expect office.vic.delete(first).status() == 404
    expect office.ann.post("{first}/end", "").text_at("error") == "not_begun"
    expect office.ann.delete(first).status() == 204 and office.ann.get(first).status() == 404
    expect office.ann.get(second).int_at("uncovered.size") == 0
  })
}

test "a visit that has begun can't be canceled, but its guests can be walked out" with scenarios {
  with_server(() => {
    office = set_up_office()
    visit = book(office.ann)
    wait(90m)
    expect office.ann.delete(visit).text_at("error") == "has_begun"
    expect office.rex.post("{visit}/end", "").int_at("meetings.size") == 1
    expect office.list() == ["09:57 lobby >ann", "10:33 lobby ann>"]
  })
}

test "a visit that was ended isn't brought back by a report, even after a restart" with scenarios {
  with_server(() => {
    office = set_up_small_office()
    visit = book(office.ann, one_meeting)
    wait_until("10:30")
    ended = office.rex.post("{visit}/end", "")
    expect ended.text_at("meetings.0.end") == "10:30"

    (path, report) = ("{visit}/meetings/0/overrun", `{"end":"11:10"}`)
    refused = office.rex.post(path, report)
    expect refused.status() == 409 and refused.text_at("error") == "ended"

    wait_until("10:45")
    expect office.ann.post(path, report).text_at("error") == "ended"
    kill()
    start([])
    expect office.ann.post(path, report).text_at("error") == "ended"
    expect office.vic.post(path, report).status() == 404

    expect office.ann.get(visit).body == ended.body
    expect office.list() == ["09:57 lobby >ann", "10:33 lobby ann>"]
    expect office.ann.post("{visit}/end", "").body == ended.body
  })
}

test "an end is final even if it cut no meeting short" with scenarios {
  with_server(() => {
    office = set_up_small_office()
    visit = book(office.ann, each(one_meeting, two_meetings))
    wait_until("11:10")
    is_ended = each(true, false)
    if is_ended { expect office.ann.post("{visit}/end", "").status() == 200 }

    wait_until("11:15")
    reply = office.ann.post("{visit}/meetings/0/overrun", `{"end":"11:30"}`)
    expect reply.status() == if is_ended { 409 } else { 200 }
    if is_ended { expect reply.text_at("error") == "ended" }
  })
}

test "a report that's wrong in another way gets that answer, even once the visit is ended"
    with scenarios {
  with_server(() => {
    office = set_up_small_office()
    visit = book(office.ann, two_meetings)
    wait_until("10:30")
    _ = office.rex.post("{visit}/end", "")

    wait_until("10:45")
    path = "{visit}/meetings/0/overrun"
    expect office.ann.post(path, each(`{"end":"10:30"}`, `{"end":"10:40"}`)).text_at("field")
      == "end"
    expect office.ann.post("{visit}/meetings/1/overrun", `{"end":"14:30"}`).status() == 404
    wait_until("11:01")
    expect office.ann.post(path, `{"end":"11:10"}`).text_at("error") == "too_late"
  })
}

// The meeting in oak is missed, since oak has just become an hour's walk away.
test "a meeting that was missed stays missed once the visit is ended" with scenarios {
  with_server(() => {
    office = set_up_small_office()
    visit = book(office.ann, booking_of(["oak 10:00 10:30 ann"], guests: "Gil Hana"))
    wait_until("09:50")
    expect office.admin.put("/site", small_map(to_oak: 60)).status() == 204
    wait_until("10:20")
    ended = office.rex.post("{visit}/end", "")

    wait_until("10:25")
    expect office.ann.post("{visit}/meetings/0/overrun", `{"end":"11:10"}`).text_at("error")
      == "missed"

    // This would make it 09:50 again, with time to get there.
    wait_until("10:50")
    expect office.admin.put("/site", small_map(time_zone: "Etc/GMT+1")).status() == 409
    expect office.ann.get(visit).body == ended.body
  })
}

test "a duty has its meeting's end, even if the escort's turn stops sooner" with scenarios {
  with_server(() => {
    office = book_gil_with_handover().office
    for name in ["bob", "cat"] {
      expect office.meetings_led(name) == [`[{"number":0,"end":"11:00"}]`]
    }
  })
}

test "a duty lists its meetings in order, without one that a long meeting has taken over"
    with scenarios {
  with_server(() => {
    gil = book_gil(["oak 10:00 11:00 bob", "oak 11:00 12:00 bob"])
    office = gil.office
    expect office.meetings_led("bob") == [`[{"number":0,"end":"11:00"},{"number":1,"end":"12:00"}]`]
    expect office.meetings_led("ann") == ["[]"]

    wait_until("10:30")
    expect gil.report(gil.bob, "12:30", number: 1) == "404"
    expect gil.report(office.ann, "12:10") == "ok"
    expect office.meetings_led("bob") == [`[{"number":0,"end":"12:10"}]`]

    wait_until(each("11:30", "12:05"))
    expect gil.report(gil.bob, "12:30", number: 1) == "404"
  })
}

test "each of an escort's duties has only its own meetings" with scenarios {
  with_server(() => {
    office = book_gil(["oak 10:00 11:00 bob", "oak 13:00 14:00 bob"]).office
    expect office.meetings_led("bob")
      == [`[{"number":0,"end":"11:00"}]`, `[{"number":1,"end":"14:00"}]`]
  })
}

test "the escort in the room reports a long meeting, and it outlasts a restart" with scenarios {
  with_server(() => {
    gil = book_gil()
    wait_until("10:50")
    expect gil.report(gil.bob, "11:00") == "end"
    expect gil.report(gil.bob, "11:20") == "ok"
    for _ in 0..2 {
      shown = gil.office.rex.get(gil.path)
      expect shown.text_at("meetings.0.end") == "11:20" and shown.int_at("uncovered.size") == 0
      expect gil.office.legs(gil.path)[1..] == [
        "09:57-10:00 walking oak ann",
        "10:00-11:20 meeting oak bob",
        "11:20-11:23 walking lobby bob",
      ]

      kill()
      start([])
    }
  })
}

test "an escort may report only a meeting in which they're leading guests" with scenarios {
  with_server(() => {
    gil = book_gil()
    wait_until("09:59")
    expect gil.report(gil.bob, "11:20") == "404"
    if each(true, false) {
      wait_until("10:00")
      expect gil.report(gil.bob, "11:20") == "ok"
      return
    }

    wait_until("10:50")
    expect gil.report(gil.cat, "11:20") == "404"
    expect gil.report(gil.bob, "11:20", number: 1) == "404"
  })
}

test "an escort's late report has the same 30 minutes as the host's" with scenarios {
  with_server(() => {
    gil = book_gil()
    wait_until("11:10")
    expect gil.report(gil.bob, "11:05") == "end"

    time = each("11:10", "11:30", "11:31")
    wait_until(time)
    if time == "11:31" {
      expect gil.report(gil.bob, "11:40") == "too_late"
      wait(24h)
      expect gil.report(gil.bob, "11:40") == "day_is_over"
      expect gil.report(gil.cat, "11:40") == "404"
      return
    }

    expect gil.report(gil.bob, "11:40") == "ok"
    expect gil.office.legs(gil.path).has("10:00-11:40 meeting oak bob")
    expect gil.office.rex.get(gil.path).int_at("uncovered.size") == 0
  })
}

test "the right to report a meeting is handed over with its guests" with scenarios {
  with_server(() => {
    gil = book_gil_with_handover()
    time = each("10:29", "10:30", "11:10")
    wait_until(time)
    (escort, other) = if time == "10:29" { (gil.bob, gil.cat) } else { (gil.cat, gil.bob) }
    expect gil.report(other, "11:40") == "404"
    expect gil.report(escort, "11:40") == "ok"
  })
}

test "an escort's report doesn't bring back a visit that was ended" with scenarios {
  with_server(() => {
    gil = book_gil()
    wait_until("10:30")
    _ = gil.office.rex.post("{gil.path}/end", "")
    wait_until("10:31")
    expect gil.report(gil.bob, "11:20") == "ended"
    expect gil.office.legs(gil.path).last() == "10:30-10:33 walking lobby bob"
  })
}

test "an escort's reply has their duties for that visit, and they get no more of it"
    with scenarios {
  with_server(() => {
    gil = book_gil(["oak 10:00 11:00 bob", "oak 13:00 14:00 cat", "oak 15:00 16:00 bob"])
    _ = book(gil.cat, booking_of(["oak 17:00 18:00 bob"], guests: "Hana"))
    wait_until("10:50")
    path = "{gil.path}/meetings/0/overrun"
    reply = gil.bob.post(path, `{"end":"11:20"}`)
    expect reply.json_at("duties.0.meetings") == `[{"number":0,"end":"11:20"}]`

    // He has Gil for two meetings and for the walk to Cat's, and then he has Hana.
    day = gil.bob.get("/days/2027-03-01/employees/bob/duties")
    expect day.json_at("duties.3.guests") == `["Hana"]`
    with_gil = List.filled_by(3, at => day.json_at("duties.{at}"))
    expect reply.body == "\{\"duties\":[{with_gil.join(",")}]}"

    expect gil.bob.get(gil.path).status() == 404 and gil.bob.delete(gil.path).status() == 404
    expect gil.bob.put(gil.path, booking_of()).status() == 404
    expect gil.bob.post("{gil.path}/end", "").status() == 404

    // Reception gets the whole visit, even while escorting.
    promotion = "\{{oak_profile}, \"is_receptionist\": true}"
    expect gil.office.admin.put("/employees/bob", promotion).status() == 200
    expect gil.bob.post(path, `{"end":"11:30"}`).body == gil.office.ann.get(gil.path).body
  })
}

test "the escort of any party may report, and sees only that party's guests" with scenarios {
  with_server(() => {
    office = set_up_small_office()
    visit = book(office.ann, booking_of([morning], guests: "Gil Hana Ivo Jo Kit"))
    _ = office.admin.put("/employees/vic", "\{{oak_profile}, \"is_volunteer\": true}")
    wait_until("10:50")
    reply = office.vic.post("{visit}/meetings/0/overrun", `{"end":"11:20"}`)
    expect reply.json_at("duties.0.guests") == `["Jo","Kit"]` and not reply.contains("Gil")
    expect office.legs(visit).has("10:00-11:20 meeting oak ann")
  })
}

test "a gap stays until the attendee who is to end it can get there" with scenarios {
  with_server(() => {
    gil = book_gil(["oak 10:00 11:00 ann cat"], small_map(:annex))
    office = gil.office
    office.move_to_annex("cat")
    office.withdraw("cat", "09:00")
    office.withdraw("ann", "10:20")
    wait_until("10:25")
    office.clear_withdrawals("cat")
    list = office.list()
    expect list[1..]
      == ["10:20 oak ann>", "10:45 oak >cat", "11:03 lobby cat>", "uncovered 10:20-10:45"]

    for time in ["10:26", "10:40", "10:45"] {
      wait_until(time)
      office.save_calendar("vic")
      expect office.list() == list
    }
  })
}

test "an attendee who was added at short notice is still on her way, even after a restart"
    with scenarios {
  with_server(() => {
    gil = book_gil(["oak 10:00 11:00 ann"], small_map(:annex))
    office = gil.office
    office.move_to_annex("cat")
    wait_until("09:55")
    _ = office.ann.put(gil.path, booking_of(["oak 10:00 11:00 ann cat"], guests: "Gil"))
    wait_until("10:02")
    if each(false, true) { office.save_calendar("vic") }
    kill()
    start([])

    (time, last_line) = each(("10:14", "uncovered 10:14-10:15"), ("10:15", "11:03 lobby cat>"))
    wait_until(time)
    office.withdraw("ann", time)
    expect office.list().last() == last_line
  })
}

test "an escort isn't taken from his guests for a meeting that began earlier" with scenarios {
  with_server(() => {
    office = book_gil(map: small_map(:annex)).office
    office.withdraw("ann", "10:00")
    _ = book(office.vic, booking_of(["annex 09:55 11:00 vic bob"], "09:30", "Hana"))
    for time in each(["10:20", "10:21"], ["10:00", "10:59"]) {
      wait_until(time)
      office.save_calendar("cat")
      expect office.list() == [
        "09:32 lobby >vic", "09:57 lobby >ann", "10:00 oak ann>bob", "11:03 lobby bob>",
        "11:23 lobby vic>",
      ]
    }
  })
}

test "an attendee of two meetings who isn't leading guests stays in the one that has begun"
    with scenarios {
  with_server(() => {
    office = book_gil([each("oak 10:15 11:30 ann bob", "oak 10:30 11:30 bob")]).office
    office.withdraw("ann", "10:30")
    _ = book(office.vic, booking_of(["cafe 10:00 11:00 bob"], guests: "Hana"))
    wait_until("10:28")
    office.save_calendar("cat")
    expect office.list().last() == "uncovered 10:30-11:01"
  })
}

test "a host is taken from her guests by a meeting that lists her" with scenarios {
  with_server(() => {
    office = book_gil(["oak 10:00 11:00"]).office
    wait_until("10:20")
    _ = book(office.vic, booking_of(["lobby 10:20 17:00 ann"], "10:20", "Hana"))
    expect office.list().last() == "uncovered 10:20-11:03"
  })
}

test "an attendee's walk doesn't count once her meeting is gone" with scenarios {
  with_server(() => {
    office = book_gil(["oak 10:00 11:00 ann"], small_map(:annex)).office
    _ = hire(office.admin, "dee", oak_profile + `, "is_volunteer": true`)
    other = book(office.vic, booking_of(["annex 10:30 11:00 vic dee"], guests: "Hana"))
    wait_until("10:29")
    _ = office.vic.post("{other}/end", "")
    office.withdraw("ann", "10:29")
    expect office.list().has("10:29 oak ann>dee")
  })
}

test "an attendee who has withdrawn isn't taken to be in her meeting" with scenarios {
  with_server(() => {
    office = book_gil(["oak 10:00 12:00 ann"], small_map(:annex)).office
    _ = hire(office.admin, "dee", oak_profile + `, "is_volunteer": true`)
    _ = book(office.vic, booking_of(["annex 10:00 11:00 vic dee"], "09:30", "Hana"))
    office.withdraw("ann", "11:00")
    expect office.list().last() == "uncovered 11:00-11:20"

    wait_until(each("09:10", "10:50"))
    office.withdraw("dee", "10:00", "11:00")
    expect office.list().has("11:00 oak ann>dee")
  })
}

test "a late report doesn't credit an escort who has gone to another meeting" with scenarios {
  with_server(() => {
    gil = book_gil()
    _ = book(gil.office.vic, booking_of(["cafe 11:01 12:00 bob"], "10:45", "Hana"))
    wait_until("11:25")
    expect gil.report(gil.office.ann, "11:45") == "ok"
    expect gil.office.legs(gil.path)[2..5]
      == ["10:00-11:00 meeting oak bob", "11:00-11:25 meeting oak", "11:25-11:45 meeting oak ann"]

    wait_until("11:30")
    gil.office.withdraw("ann", "11:30")
    expect gil.report(gil.office.ann, "12:30") == "ok"
    expect gil.office.legs(gil.path)[5..7]
      == ["11:30-12:01 meeting oak", "12:01-12:30 meeting oak bob"]
  })
}

test "a late report doesn't credit an escort who had to leave for an appointment" with scenarios {
  with_server(() => {
    gil = book_gil(map: small_map(:annex))
    begins = each("11:20", "11:39", "11:40")
    gil.office.save_calendar("bob", ["{begins} 12:00 annex"])
    wait_until("11:20")
    expect gil.report(gil.office.ann, "11:45") == "ok"
    expected: List<Text> = if begins == "11:40" {
      ["11:20 oak bob>ann", "11:48 lobby ann>"]
    } else {
      ["11:00 oak bob>", "11:20 oak >ann", "11:48 lobby ann>", "uncovered 11:00-11:20"]
    }

    expect gil.office.list()[2..] == expected
  })
}

test "a late report doesn't credit an escort who has set out to fetch other guests" with scenarios {
  with_server(() => {
    gil = book_gil()

    // Bob has to leave his desk at 11:09.
    other = book(gil.bob, booking_of(["oak 11:15 12:00"], guests: "Hana"))
    (time, leg) =
      each(("11:09", "10:00-11:45 meeting oak bob"), ("11:10", "11:00-11:10 meeting oak"))
    wait_until(time)
    expect gil.report(gil.office.ann, "11:45") == "ok"
    expect gil.office.legs(gil.path).has(leg)
    expect gil.office.legs(other).has("11:12-11:15 walking oak bob") == (time == "11:10")
  })
}

test "a late report does credit an escort who was only due at the same guests' next meeting"
    with scenarios {
  with_server(() => {
    gil = book_gil(["oak 10:00 11:00 bob", "annex 11:20 13:00 bob"], small_map(:annex))
    wait_until(each("11:10", "11:25"))
    gil.office.save_calendar("cat")
    expect gil.report(gil.office.ann, "11:45") == "ok"
    expect gil.office.list() == ["09:57 lobby >ann", "10:00 oak ann>bob", "13:23 lobby bob>"]
  })
}

test "a meeting is missed if a long one in its room has taken all of its minutes" with scenarios {
  with_server(() => {
    gil = book_gil(["oak 10:00 11:00 bob", "oak 11:00 12:00 bob"])
    office = gil.office
    office.withdraw("bob", "12:00")
    wait_until("10:20")
    (end, is_missed) = each(("12:30", true), ("12:00", true), ("11:59", false))
    expect gil.report(office.ann, end) == "ok"
    expect office.ann.get(gil.path).json_at("meetings.1.is_missed") == "{is_missed}"

    wait_until("12:20")
    expect gil.report(office.ann, "12:45", number: 1) == if is_missed { "missed" } else { "ok" }
    if end == "12:30" {
      expect office.list()[2..] == ["12:00 oak bob>ann", "12:33 lobby ann>"]
    }
  })
}

test "a visit moves to another day, for its host and not for a colleague" with scenarios {
  with_server(() => {
    office = set_up_small_office(small_map(:lab))
    visit = book(office.ann, booking_of(date: "2027-03-02"))
    later = booking_of(guests: "Gil Hana Ivo Jo", date: "2027-03-03")
    expect office.vic.put(visit, later).status() == 404
    expect office.vic.put(visit, `{}`).status() == 404

    moved = office.ann.put(visit, later)
    expect moved.status() == 200 and "/visits/{moved.text_at("id")}" == visit
    expect moved.int_at("parties.size") == 1 and moved.int_at("parties.0.guests.size") == 4
    expect moved.int_at("uncovered.size") == 0
    for _ in 0..2 {
      expect office.visits("2027-03-02") == [] and office.list("2027-03-02") == []
      expect ["ann", "vic"].all(name => office.duty_count(name, "2027-03-02") == 0)
      expect office.visits("2027-03-03") == [visit] and office.ann.get(visit).body == moved.body
      kill()
      start([])
    }
  })
}

test "a visit that moves frees its escort, and keeps its place in the order of booking"
    with scenarios {
  with_server(() => {
    office = set_up_small_office(small_map(:lab))
    (first, second) =
      (book(office.ann, booking_of([morning])), book(office.ann, booking_of([morning])))
    third = book(office.ann, booking_of([morning], date: "2027-03-02"))
    expect office.ann.get(second).int_at("uncovered.size") == 1

    // Ann can't lead both groups, so she stays with the one that she had on that day.
    expect office.admin.put(first, booking_of([morning], date: "2027-03-02")).status() == 200
    expect office.visits("2027-03-02") == [first, third]
    expect [first, second, third].map(it => office.ann.get(it).int_at("uncovered.size"))
      == [1, 0, 0]
  })
}

test "guests can be put back as late until the plan has them set out" with scenarios {
  with_server(() => {
    office = set_up_small_office(small_map(:lab))
    visit = book(office.ann, booking_of())
    late = booking_of(["oak 10:30 11:00 ann", afternoon], arrives: "10:20", guests: "Gil Hana")
    time = each("09:50", "09:57", "09:58")
    wait_until(time)
    if time == "09:58" {
      expect office.change(visit, late) == "has_begun"
      return
    }

    expect office.change(visit, booking_of(arrives: "10:20", guests: "Gil Hana"))
      == "meetings[0].start"
    changed = office.rex.put(visit, late)
    expect changed.text_at("host") == "ann"
    expect changed.json_at("parties.0.guests") == `["Gil","Hana"]`
    expect office.legs(visit)[..2] == ["10:20-10:27 waiting lobby", "10:27-10:30 walking oak ann"]
  })
}

test "guests wait in the lobby until it's time to go, even if they could wait in the cafe"
    with scenarios {
  with_server(() => {
    by_cafe = small_map(shortcuts: [Way { from: "lobby", to: "cafe", minutes: 4 }])
    (map, meeting, leaves) = each(
      (by_cafe, "oak 11:00 12:00 ann", "10:55"),
      (small_map(), "cafe 11:00 12:00 ann", "10:56"),
    )
    gil = book_gil([meeting], map)
    expect gil.office.legs(gil.path)[0] == "09:45-{leaves} waiting lobby"

    wait_until("09:46")
    changed = gil.office.ann.put(gil.path, booking_of([meeting], "10:30", "Gil"))
    expect changed.int_at("uncovered.size") == 0
    expect gil.office.legs(gil.path)[0] == "10:30-{leaves} waiting lobby"
  })
}

test "guests go early only for as long as their escort is busy later" with scenarios {
  with_server(() => {
    gil = book_gil(["cafe 11:00 12:00 ann"])
    office = gil.office
    office.save_calendar("ann", ["10:30 11:00"])
    expect office.list()
      == ["09:45 lobby >ann", "09:49 cafe ann>", "12:00 cafe >ann", "12:04 lobby ann>"]

    office.save_calendar("ann")
    expect office.list()[..2] == ["10:56 lobby >ann", "11:00 cafe ann>"]
  })
}

test "guests go early if that frees their escort for others" with scenarios {
  with_server(() => {
    office = book_gil(["cafe 11:00 12:00"]).office
    other = book(office.ann, booking_of(["oak 10:30 11:30"], guests: "Hana"))
    expect office.list()[0] == "09:45 lobby >ann"
    expect office.ann.get(other).int_at("uncovered.size") == 0
  })
}

test "guests who are waiting in the lobby keep that wait, in parties that are formed afresh"
    with scenarios {
  with_server(() => {
    office = set_up_small_office(small_map(:lab))
    visit = book(office.ann, booking_of())
    wait_until("09:50")
    changed = office.ann.put(visit, booking_of([morning, "lab 13:00 14:00 ann"]))
    expect [0, 1].map(at => changed.json_at("parties.{at}.guests")) == [`["Gil","Hana"]`, `["Ivo"]`]
    expect [0, 1].all(at => changed.text_at("parties.{at}.legs.0.start") == "09:45")

    expect office.ann.put(visit, booking_of(guests: "Jo")).int_at("parties.size") == 1
    expect office.legs(visit)[0] == "09:45-09:57 waiting lobby"
  })
}

test "a change that can't happen is refused, with the field at fault" with scenarios {
  with_server(() => {
    office = set_up_small_office(small_map(:lab))
    (visit, tomorrow) =
      (book(office.ann, booking_of()), book(office.ann, booking_of(date: "2027-03-02")))
    wait_until("09:50")
    expect office.change(tomorrow, booking_of()) == "arrives"
    for (booking, reason) in [
      (booking_of(arrives: "09:49"), "arrives"),
      (booking_of(["lobby 09:49 09:55", morning]), "meetings[0].start"),
      (booking_of(["oak 09:52 11:00"]), "meetings[0].start"),
      (booking_of([morning, "lab 11:01 12:00"]), "meetings[1].start"),
      (booking_of(["oak 10:00 13:01", afternoon]), "meetings[1].start"),
      (booking_of([afternoon, morning]), "meetings[1].start"),
      (booking_of([morning, morning]), "meetings[1].start"),
      (booking_of(["oak 10:00 10:00"]), "meetings[0].end"),
      (booking_of([morning, "oak 13:00 23:58"]), "meetings[1].end"),
      (booking_of(["ash 10:00 11:00"]), "meetings[0].room"),
      (booking_of(["oak 10:00 11:00 zed"]), "meetings[0].attendees[0]"),
      (booking_of(guests: ""), "guests"),
      (booking_of(date: "2027-02-28"), "day_is_over"),
      (booking_of(date: "2030-03-01"), "too_far_ahead"),
    ] {
      expect office.change(visit, booking) == reason
    }

    expect office.change(visit, booking_of(["oak 09:53 23:57"])) == "ok"
    wait(24h)
    expect office.change(visit, booking_of(date: "2027-03-03")) == "day_is_over"
  })
}

test "once the guests have set out, a meeting that's still to come can be moved" with scenarios {
  with_server(() => {
    office = set_up_small_office(small_map(:lab))
    visit = book(office.ann, booking_of())
    wait_until("10:30")
    sooner = "oak 11:30 12:00 ann"
    expect office.ann.put(visit, booking_of([morning, sooner])).int_at("uncovered.size") == 0
    expect office.duty_count("vic") == 0
    expect office.legs(visit) == [
      "09:45-09:57 waiting lobby",
      "09:57-10:00 walking oak ann",
      "10:00-11:00 meeting oak ann",
      "11:00-11:01 walking cafe ann",
      "11:01-11:29 waiting cafe",
      "11:29-11:30 walking oak ann",
      "11:30-12:00 meeting oak ann",
      "12:00-12:03 walking lobby ann",
    ]
  })
}

test "once the guests have set out, they and the meetings that they've been in are fixed"
    with scenarios {
  with_server(() => {
    office = set_up_small_office(small_map(:lab))
    visit = book(office.ann, booking_of())
    wait_until("10:30")
    for booking in [
      booking_of(guests: "Gil Hana Ivo Jo"),
      booking_of(arrives: "09:40"),
      booking_of(date: "2027-03-02"),
      booking_of([afternoon]),
      booking_of(["lab 10:00 11:00 ann", afternoon]),
      booking_of(["oak 11:30 11:00 ann", afternoon]),
      booking_of(["oak 10:00 11:00 ann vic", afternoon]),
    ] {
      expect office.change(visit, booking) == "has_begun"
    }

    wait_until("11:00")
    expect office.change(visit, booking_of(["oak 10:00 11:05 ann ann", afternoon])) == "ok"
    wait_until("11:06")
    expect office.change(visit, booking_of(["oak 10:00 11:30 ann", afternoon])) == "has_begun"
  })
}

test "guests who are walking out can be given another meeting, until they reach the lobby"
    with scenarios {
  with_server(() => {
    office = set_up_small_office(small_map(:lab))
    visit = book(office.ann, booking_of())
    wait_until("10:30")
    expect office.change(visit, booking_of(["oak 10:00 10:29 ann", afternoon])) == "meetings[0].end"
    shorter = "oak 10:00 10:40 ann"
    expect office.change(visit, booking_of([shorter])) == "ok"
    expect office.legs(visit).last() == "10:40-10:43 walking lobby ann"

    time = each("10:41", "10:43")
    wait_until(time)
    another = booking_of([shorter, "oak 10:46 11:00 ann"])
    if time == "10:43" {
      expect office.change(visit, another) == "over"
      expect office.change(visit, booking_of([shorter])) == "over"
      expect office.change(visit, booking_of(guests: "Jo")) == "over"
      return
    }

    expect office.change(visit, booking_of([shorter, "oak 10:45 11:00 ann"])) == "meetings[1].start"
    expect office.ann.put(visit, another).int_at("uncovered.size") == 0
    expect office.legs(visit)[3..6] == [
      "10:40-10:43 walking lobby ann",
      "10:43-10:46 walking oak ann",
      "10:46-11:00 meeting oak ann",
    ]
  })
}

test "guests who can reach none of their meetings have to be booked again" with scenarios {
  with_server(() => {
    office = set_up_small_office()
    visit = book(office.ann, booking_of(["oak 10:00 10:30 ann"]))
    expect office.admin.put("/site", small_map(to_oak: 60)).status() == 204

    wait_until("09:50")
    later = booking_of(["oak 11:00 11:30 ann"], arrives: "09:50")
    expect office.change(visit, later) == "over"
    expect office.ann.post("/visits", later).status() == 201
  })
}

test "a meeting that the guests are late for may stay, or move to when they're free"
    with scenarios {
  with_server(() => {
    office = set_up_small_office(small_map(:lab))
    visit = book(office.ann, booking_of())
    wait_until("10:50")
    reported = office.ann.post("{visit}/meetings/0/overrun", `{"end":"13:20"}`)
    wait_until("13:10")
    long = "oak 10:00 13:20 ann"
    same = office.ann.put(visit, booking_of([long, afternoon]))
    expect same.status() == 200 and same.body == reported.body

    expect office.change(visit, booking_of([long, "oak 13:00 13:50 vic ann"])) == "ok"
    for meetings in [["oak 10:00 13:21 ann", afternoon], [long, "oak 13:15 14:15 vic"]] {
      expect office.change(visit, booking_of(meetings)) == "meetings[1].start"
    }

    expect office.change(visit, booking_of([long, "oak 13:20 14:20 vic"])) == "ok"

    // The report left Vic with his minutes from 13:00, and he keeps them.
    expect office.legs(visit)[2..] == [
      "10:00-13:00 meeting oak ann",
      "13:00-14:20 meeting oak vic",
      "14:20-14:23 walking lobby vic",
    ]
  })
}

test "a meeting that was missed can be dropped or moved, but can't claim another's minutes"
    with scenarios {
  with_server(() => {
    office = set_up_small_office(small_map(:lab))
    (long, missed, next, last) =
      ("oak 10:00 12:00 ann", "oak 11:10 11:20", "oak 12:00 12:10", "oak 15:00 16:00")
    visit = book(office.ann, booking_of([morning, missed, next, last]))
    _ = office.ann.post("{visit}/meetings/0/overrun", `{"end":"12:00"}`)
    wait_until("12:30")
    expect office.change(visit, booking_of([long, "oak 11:10 13:00", next, last]))
      == "meetings[1].end"
    expect office.change(visit, booking_of([long, missed, last])) == "has_begun"

    booking =
      each(booking_of([long, next, last]), booking_of([long, next, "lab 12:40 12:50", last]))
    expect office.change(visit, booking) == "ok"
  })
}

test "a party that has set out isn't split for a smaller room" with scenarios {
  with_server(() => {
    office = set_up_small_office(small_map(:lab))
    visit = book(office.ann, booking_of())
    wait_until("10:30")
    changed = office.ann.put(visit, booking_of([morning, "lab 13:00 14:00 ann"]))
    expect changed.int_at("parties.size") == 1
    expect office.list().filter(line => line.starts_with("uncovered")) == ["uncovered 12:58-14:02"]
  })
}

test "a party that has set out has to have time for the way that it must take" with scenarios {
  with_server(() => {
    office = set_up_small_office(small_map(:lab))

    // The lab is a shortcut to the lobby, which a party of three can't take.
    map = small_map(:lab, to_oak: 9, shortcuts: [Way { from: "lab", to: "lobby", minutes: 1 }])
    expect office.admin.put("/site", map).status() == 204
    visit = book(office.ann, booking_of())
    wait_until("10:30")
    expect office.change(visit, booking_of([morning, "lobby 11:08 12:00"])) == "meetings[1].start"
    expect office.change(visit, booking_of(["oak 10:00 23:52 ann"])) == "meetings[0].end"
    expect office.change(visit, booking_of([morning, "lobby 11:09 12:00"])) == "ok"
  })
}

test "guests who are already kept past midnight may be kept no longer" with scenarios {
  with_server(() => {
    office = set_up_small_office(small_map(:lab))
    visit = book(office.ann, booking_of())
    _ = office.ann.post("{visit}/meetings/1/overrun", `{"end":"23:59"}`)
    expect office.change(visit, booking_of(["oak 13:00 23:59 vic"])) == "ok"
    expect office.change(visit, booking_of(["oak 13:00 24:00 vic"])) == "meetings[0].end"
  })
}

test "a visit that's sent as it stands keeps even the parties that a new map has outgrown"
    with scenarios {
  with_server(() => {
    office = set_up_small_office(small_map(:lab))
    visit = book(office.ann, booking_of())
    wait_until("09:50")
    expect office.admin.put("/site", small_map(:lab, limit: 2)).status() == 204
    before = office.ann.get(visit)
    expect before.int_at("parties.size") == 1
    expect office.ann.put(visit, booking_of()).body == before.body
  })
}

// Wes has the afternoon's meeting, though a new plan would give it to Ann.
fn book_with_volunteer(office: Office) -> Text {
  _ = hire(office.admin, "wes", `"desk": "oak", "areas": ["offices", "labs"], "is_volunteer": true`)
  office.withdraw("ann", "12:00")
  visit = book(office.ann, booking_of([morning, "oak 13:00 14:00"]))
  office.clear_withdrawals("ann")
  expect office.legs(visit).has("13:00-14:00 meeting oak wes")
  visit
}

test "an escort keeps a duty through a new arrival, new guests or a new meeting" with scenarios {
  with_server(() => {
    office = set_up_small_office(small_map(:lab))
    visit = book_with_volunteer(office)
    kept = "oak 13:00 14:00"
    (time, booking) = each(
      ("09:30", booking_of([morning, kept], guests: "Jo Gil")),
      ("09:50", booking_of([morning, kept], arrives: "09:55")),
      ("09:50", booking_of([morning, "lab 11:10 11:20", kept])),
      ("10:30", booking_of([morning, "oak 11:10 11:20", kept])),
    )

    wait_until(time)
    expect office.change(visit, booking) == "ok"
    expect office.legs(visit).last_items(3) == [
      "12:59-13:00 walking oak wes",
      "13:00-14:00 meeting oak wes",
      "14:00-14:03 walking lobby wes",
    ]
  })
}

test "a party that's formed afresh keeps the escort of the guests who are in it" with scenarios {
  with_server(() => {
    office = set_up_small_office(small_map(:lab))
    meetings = ["oak 10:00 11:00"]
    _ = hire(office.admin, "wes", `"desk": "oak", "areas": ["offices"], "is_volunteer": true`)
    visit = book(office.ann, booking_of(meetings, guests: "Gil Hana Ivo Jo Kit Lee"))
    expect office.change(visit, booking_of(meetings, guests: "Jo Kit")) == "ok"
    expect office.list() == ["09:57 lobby >wes", "11:03 lobby wes>"]
  })
}

test "nobody keeps a duty for a meeting that's gone, even if another takes its time"
    with scenarios {
  with_server(() => {
    office = set_up_small_office(small_map(:lab))
    visit = book_with_volunteer(office)
    wait_until("10:30")
    booking = each(
      booking_of([morning]),
      booking_of([morning, "lab 13:30 14:30 ann"]),
      booking_of(["oak 10:00 13:30 ann"]),
    )

    expect office.change(visit, booking) == "ok"
    expect office.duty_count("wes") == 0
  })
}

test "someone who's needed for a meeting at short notice still has to walk there" with scenarios {
  with_server(() => {
    office = set_up_small_office(small_map(:lab))
    visit = book(office.ann, booking_of())
    office.withdraw("ann", "10:30")
    wait_until("10:30")
    expect office.change(visit, booking_of(["oak 10:00 10:30 ann", "oak 10:30 11:00 rex"])) == "ok"
    expect office.list() == ["09:57 lobby >ann", "10:30 oak ann>", "uncovered 10:30-11:03"]

    _ = hire(office.admin, "wes", `"desk": "lobby", "areas": ["offices"]`)
    expect office.change(visit, booking_of(["oak 10:00 10:30 ann", "oak 10:30 11:00 wes"])) == "ok"
    expect office.list().last() == "uncovered 10:30-10:33"
  })
}

test "a former employee may stay in a visit that lists them, but can't join another"
    with scenarios {
  with_server(() => {
    office = set_up_small_office(small_map(:lab))
    (listing, other) = (book(office.ann, booking_of()), book(office.ann, booking_of([morning])))
    expect office.admin.delete("/employees/vic").status() == 204
    expect office.change(listing, booking_of([morning, "oak 15:00 16:00 vic"])) == "ok"
    expect office.change(other, booking_of()) == "meetings[1].attendees[0]"
  })
}

test "a visit that was ended can't be changed" with scenarios {
  with_server(() => {
    office = set_up_small_office(small_map(:lab))
    visit = book(office.ann, booking_of())
    wait_until("10:30")
    _ = office.rex.post("{visit}/end", "")
    for time in ["10:31", "10:45"] {
      wait_until(time)
      expect office.change(visit, booking_of()) == "ended"
    }

    expect office.legs(visit).last() == "10:30-10:33 walking lobby ann"
  })
}

test "a changed visit counts once toward its day's thousand guests" with scenarios {
  with_server(() => {
    office = set_up_small_office(small_map(:lab))
    dates = ["2027-03-02", "2027-03-03"]
    visit = book(office.ann, booking_of(date: dates[0]))
    for (date, rest) in [(dates[0], 47), (dates[1], 48)] {
      for size in List.filled(19, 50) + [rest] {
        _ = book(
          office.vic,
          booking_of(["lobby 10:00 11:00"], guests: "Kit ".repeat(size), date: date),
        )
      }
    }

    meetings = [morning, "oak 15:00 16:00 vic"]
    expect office.change(visit, booking_of(meetings, date: dates[0])) == "ok"
    before = dates.map(date => (office.visits(date), office.list(date)))
    expect office.change(visit, booking_of(meetings, guests: "Gil Hana Ivo Jo", date: dates[0]))
      == "day_is_full"
    expect office.change(visit, booking_of(meetings, date: dates[1])) == "day_is_full"
    expect dates.map(date => (office.visits(date), office.list(date))) == before
  })
}

test "losing an area, or leaving, takes someone off today's plan and later ones" with scenarios {
  with_server(() => {
    office = set_up_office()
    dates = ["2027-03-01", "2027-03-02", "2028-01-01"]
    for date in dates {
      _ = book(office.ann, booking_of([morning, in_elm], guests: "Gil Hana", date: date))
    }

    _ = office.admin.put("/employees/ann", `{"desk": "hall", "areas": []}`)
    for date in dates { expect office.list(date)[0] == "09:57 lobby >vic" }

    _ = office.admin.delete("/employees/vic")
    kill()
    start([])
    wait(3 * 24h)
    for date in dates {
      expect office.list(date) == ["uncovered 09:57-11:02", "uncovered 11:26-12:05"]
    }
  })
}

test "a new map changes the walks that are still to come" with scenarios {
  with_server(() => {
    office = set_up_office()
    _ = book(office.ann)
    wait(90m)
    expect office.admin.put("/site", sample_map.replace(`"minutes": 2`, `"minutes": 9`)).status()
      == 204
    expect office.list()
      == ["09:57 lobby >ann", "11:02 cafe ann>", "11:26 cafe >ann", "12:12 lobby ann>"]
  })
}

test "a party that's over a new limit still spends its break in the lounge" with scenarios {
  with_server(() => {
    office = set_up_small_office()
    visit = book(office.ann, two_meetings)
    wait_until("10:30")
    expect office.admin.put("/site", small_map(limit: 2)).status() == 204

    expect office.list()
      == ["09:57 lobby >ann", "10:30 oak ann>", "uncovered 10:30-11:01", "uncovered 12:59-14:03"]
    expect office.ann.get(visit).json_at("parties.0.legs.5")
      == `{"start":"11:01","end":"12:59","activity":"waiting","from":"cafe","to":"cafe","is_public":true,"escort":null}`
  })
}

test "a new time zone can't turn the clock back over a visit" with scenarios {
  with_server(() => {
    office = set_up_office()
    visit = book(office.ann)
    wait(4h)
    time_zone = each("America/Noronha", "Pacific/Honolulu")
    expect office.admin.put("/site", sample_map.replace("UTC", time_zone)).status() == 409
    expect office.ann.delete(visit).text_at("error") == "has_begun"

    wait(24h)
    expect office.admin.put("/site", sample_map.replace("UTC", "Pacific/Honolulu")).status() == 204
  })
}

test "a day holds a thousand guests" with scenarios {
  with_server(() => {
    ann = hire(set_up_site(), "ann")
    crowd = booking_of([morning, in_elm], guests: "Gil ".repeat(50))
    for _ in 0..20 { _ = book(ann, crowd) }
    expect ann.post("/visits", sample_booking).text_at("error") == "day_is_full"
    expect ann.get("/days/2027-03-01/visits").int_at("visits.size") == 20
  })
}

test "someone who leaves reception can't see a visit again by repeating a request" with scenarios {
  with_server(() => {
    office = set_up_office()
    overrun = office.rex.with_header("idempotency-key", "k")
      .new_request("POST", "{book(office.ann)}/meetings/0/overrun", `{"end":"11:10"}`)
    expect overrun.send().contains("Gil")
    _ = office.admin.put("/employees/rex", `{"desk": "lobby", "areas": []}`)
    expect not overrun.send().contains("Gil")
  })
}

test "hosts who book at the same moment don't share out more than the one escort can do"
    with scenarios {
  with_server(() => {
    office = set_up_office()
    hosts = ["bo", "cy", "di"].map(name => hire(office.admin, name, `"desk": "lobby", "areas": []`))
    booking = booking_of(["oak 10:00 11:00", in_elm], guests: "Gil Hana")
    gaps = simulate(
      only: [],
      () => tasks.map(hosts, host => host.post("/visits", booking).int_at("uncovered.size")),
    )

    // Vic can lead two of the three pairs.
    expect gaps.sorted() == [0, 0, 2]
  })
}

test "a withdrawal, a booking and an overrun at the same moment leave one sound plan"
    with scenarios {
  with_server(() => {
    office = set_up_office()
    visit = book(office.ann)
    tomorrow = booking_of([morning, in_elm], guests: "Gil Hana", date: "2027-03-02")
    calls = [
      office.ann.new_request("POST", "/days/2027-03-01/employees/ann/withdrawals", `{}`),
      office.ann.new_request("POST", "/visits", tomorrow),
      office.rex.new_request("POST", "{visit}/meetings/1/overrun", `{"end":"12:30"}`),
    ]

    expect simulate(only: [], () => tasks.map(calls, call => call.send().status()))
      == [201, 201, 200]
    expect office.list()
      == ["09:57 lobby >vic", "11:02 cafe vic>", "11:26 cafe >vic", "12:35 lobby vic>"]
  })
}

test "an escort's report, their withdrawal and the host's report leave one plan" with scenarios {
  with_server(() => {
    gil = book_gil(["oak 10:00 11:00 bob cat"])
    wait_until("10:50")
    path = "{gil.path}/meetings/0/overrun"
    calls = [
      gil.bob.new_request("POST", path, `{"end":"11:40"}`),
      gil.office.rex.new_request("POST", "/days/2027-03-01/employees/bob/withdrawals", `{}`),
      gil.office.ann.new_request("POST", path, `{"end":"11:20"}`),
    ]

    statuses = simulate(only: [], () => tasks.map(calls, call => call.send().status()))
    expect [[200, 201, 200], [200, 201, 400], [404, 201, 200]].any(it => it[..] == statuses[..])
    end = if statuses[0] == 200 { "11:40" } else { "11:20" }
    expect gil.office.legs(gil.path)[2..4]
      == ["10:00-10:50 meeting oak bob", "10:50-{end} meeting oak cat"]
  })
}

test "changes at the same moment leave a visit on one day, and don't overfill it" with scenarios {
  with_server(() => {
    office = set_up_small_office(small_map(:lab))
    (first, second) = (book(office.ann, booking_of()), book(office.ann, booking_of()))
    for size in List.filled(19, 50) + [46] {
      crowd = booking_of(["lobby 10:00 11:00"], guests: "Kit ".repeat(size), date: "2027-03-02")
      _ = book(office.vic, crowd)
    }

    calls = [
      office.ann.new_request("PUT", first, booking_of(date: "2027-03-02")),
      office.rex.new_request("PUT", first, booking_of(date: "2027-03-03")),
      office.rex.new_request("PUT", second, booking_of(date: "2027-03-02")),
    ]

    statuses = simulate(only: [], () => tasks.map(calls, call => call.send().status()))
    expect [[200, 200, 200], [200, 200, 409], [409, 200, 200]].any(it => it[..] == statuses[..])
    days = ["2027-03-01", "2027-03-02", "2027-03-03"].map(date => office.visits(date))
    expect [first, second].all(visit => days.sum(day => day.count(it => it == visit)) == 1)
    expect days[1].size <= 21 and days[1].has(second) == (statuses[2] == 200)
  })
}

test "whatever fails, a visit that's moved is on one day, with its plan" with scenarios {
  set_time_limit(5m)
  with_server(() => {
    office = set_up_small_office(small_map(:lab))
    visit = book(office.ann, booking_of())
    planned = office.list()
    reply = simulate(() => office.ann.put(visit, booking_of(date: "2027-03-02")))

    date = office.ann.get(visit).text_at("date")
    if reply.end is :status(200) { expect date == "2027-03-02" }
    for day in ["2027-03-01", "2027-03-02"] {
      expect office.visits(day) == if day == date { [visit] } else { [] }
      expect office.list(day) == if day == date { planned } else { [] }
    }
  })
}

// This runs many times, each with a crash, a power loss or a disk fault at a different point.
test "whatever fails, a withdrawal is saved with its repair, and a retried booking is made once"
    with scenarios {
  set_time_limit(5m)
  with_server(() => {
    office = set_up_office()
    withdrawals = "/days/2027-03-01/employees/ann/withdrawals"
    booking =
      office.ann.with_header("idempotency-key", "k").new_request("POST", "/visits", sample_booking)
    (booked, withdrew) = simulate(() => (booking.send(), office.ann.post(withdrawals, `{}`)))

    id = booking.send().text_at("id")
    if booked.end is :status(201) { expect booked.text_at("id") == id }
    expect office.rex.get("/days/2027-03-01/visits").int_at("visits.size") == 1

    has_withdrawn = office.ann.get(withdrawals).int_at("withdrawals.size") == 1
    if withdrew.end is :status(201) { expect has_withdrawn }
    expect office.list()[0] == if has_withdrawn { "09:57 lobby >vic" } else { "09:57 lobby >ann" }
  })
}

fn with_site(scene: fn()) {
  with_server(() => {
    _ = hire(set_up_site(), "rex", receptionist_profile)
    scene()
  })
}

// To the next two tests, each host is a customer, and admins and reception are the staff.
fn set_up_host(name: Str) -> Customer {
  (admin, rex) = (log_in("admin"), log_in("rex"))
  (host, leaver) = (hire(admin, name), hire(admin, "{name}.leaver"))
  _ = admin.put("/employees/{name}", "\{{plain_profile}}")
  _ = host.put(
    "/days/2027-03-01/employees/{name}/calendar",
    `{"busy":[{"start":"13:00","end":"14:00"}]}`,
  )
  _ = host.post("/days/2027-03-01/employees/{name}/withdrawals", `{"start":"15:00"}`)

  (first, guests) = ("oak 10:00 11:00", "guest-of-{name} Hana")
  booking = booking_of([first, in_elm], guests: guests)
  _ = host.post("{book(host, booking)}/meetings/0/overrun", `{"end":"11:10"}`)
  _ = host.put(book(host, booking), booking_of([first, "elm 11:30 12:10"], guests: guests))
  _ = host.delete(book(host, booking))

  soon = clock.show(clock.Now.at(Clock.now(), "UTC").minute + 1)
  begun = book(host, booking_of([first, in_elm], soon, guests))
  wait(2m)
  _ = host.post("{begun}/end", "")

  Customer {
    people: [host],
    staff: [admin, rex],
    staff_only: [
      "PUT /site",
      "POST /employees",
      "PUT DELETE /employees/:name",
      "/days/:date/handovers",
    ],
    leavers: [(leaver, admin.new_request("DELETE", "/employees/{name}.leaver", ""))],
  }
}

test "each route keeps hosts apart" with scenarios {
  set_time_limit(5m)
  access_test.run(with_site, set_up_host, [
    :shared("GET /site"),
    :shared("GET /employees"),
    :shared_input("POST /visits", ""),  // An attendee, who may be any colleague.
    :shared_input("PUT /visits/:id", ""),  // The same.
    :shared_reply("GET /days/:date/employees/:name/duties"),  // An escort sees whom they lead.
  ])
}

// That a visit exists may show in who is free to escort, but who its guests are may not.
test "nobody but its host, its escorts and reception can tell who a visit's guests are"
    with scenarios {
  set_time_limit(5m)
  two_worlds.run(with_server, worlds => {
    office = set_up_office()
    bo = hire(office.admin, "bo")
    _ = book(bo, booking_of(["oak 10:00 11:00", in_elm], guests: "Gil Hana"))
    with_ida = booking_of([morning, in_elm], guests: "Ida Hana")
    with_jonathan = booking_of([morning, in_elm], guests: "Jonathan Hana")
    secret = worlds.secretly_either(
      owner: office.ann,
      outsiders: [bo, office.vic, anonymous()],
      () => office.ann.post("/visits", with_ida),
      () => office.ann.post("/visits", with_jonathan),
    )

    wait(50m)
    for outsider in [bo, office.vic] {
      _ = outsider.put("/visits/{secret.text_at("id")}", with_ida)
      _ = outsider.delete("/visits/{secret.text_at("id")}")
      _ = outsider.post("/visits/{secret.text_at("id")}/end", "")
      _ = outsider.post(
        "/password",
        `{"password": "a wrong guess", "new_password": "Jonathan Ida"}`,
      )
    }

    worlds.also_get(
      [
        "visits", "handovers", "employees/ann/duties", "employees/bo/duties",
        "employees/vic/duties",
      ].map(page => "/days/2027-03-01/{page}")
    )
  })
}

// This sends thousands of generated requests, and fails if one breaks a rule in state.stet, causes
// a panic or gets a 500.
test "no sequence of requests breaks a rule" (seed: request_search.Seed) with scenarios {
  set_time_limit(5m)
  request_search.run(with_site, seed, set_up_host)
}
