// Appointments and withdrawals, and the repairs that follow them.
import random
import server/scenarios { wait }
import /src/clock
import ./helpers {
  book, book_gil, ending_at, hire, one_meeting, receptionist_profile, set_up_office, set_up_site,
  set_up_small_office, wait_until, with_server,
}

with scenarios

test "a calendar is for its owner and for reception" {
  with_server(() => {
    admin = set_up_site()
    (ann, bo, rex) =
      (hire(admin, "ann"), hire(admin, "bo"), hire(admin, "rex", receptionist_profile))
    path = "/days/2027-03-02/employees/ann/calendar"
    busy =
      `{"busy":[{"start":"10:00","end":"11:00","place":"oak"},{"start":"09:00","end":"24:00"}]}`
    expect ann.put(path, busy).status() == 204
    expect ann.get(path).body == busy and rex.get(path).body == busy
    expect bo.get(path).status() == 403 and bo.put(path, busy).status() == 403

    expect ann.put(path, busy.replace("11:00", "10:00")).text_at("field") == "busy[0].end"
    expect ann.put(path, busy.replace("oak", "ash")).text_at("field") == "busy[0].place"
    expect ann.put(path.replace("03-02", "02-28"), busy).text_at("error") == "day_is_over"
    expect ann.put(path.replace("2027", "9999"), busy).text_at("error") == "too_far_ahead"
  })
}

test "when an escort withdraws, someone walks over, and the minutes until then are reported" {
  with_server(() => {
    office = set_up_office()
    _ = book(office.ann)
    planned = office.list()
    wait(160m)

    path = "/days/2027-03-01/employees/ann/withdrawals"
    expect office.vic.post(path, `{}`).status() == 403
    expect office.ann.post(path, `{}`).body == `{"start":"11:40","end":"24:00"}`
    expect office.rex.get(path).int_at("withdrawals.size") == 1
    expect office.list()
      == planned[..3]
        + ["11:40 elm ann>", "11:43 elm >vic", "12:05 lobby vic>", "uncovered 11:40-11:43"]

    expect office.rex.delete(path).status() == 204
    expect office.ann.get(path).int_at("withdrawals.size") == 0
    expect not office.list().any(line => line.starts_with("uncovered"))
  })
}

test "with some notice, a withdrawal or a new appointment leaves no gap" {
  with_server(() => {
    office = set_up_office()
    _ = book(office.ann)
    office.withdraw("ann", "10:15", "10:30")
    office.save_calendar("ann", ["11:50 13:00"])
    expect office.list() == [
      "09:57 lobby >ann",
      "10:15 oak ann>vic",
      "10:30 oak vic>ann",
      "11:02 cafe ann>",
      "11:26 cafe >ann",
      "11:47 elm ann>vic",
      "12:05 lobby vic>",
    ]
  })
}

test "a withdrawal that starts in the past leaves the past as it was" {
  with_server(() => {
    office = book_gil().office
    wait_until("10:30")
    office.withdraw("bob", "10:05")
    expect office.list()[1..] == ["10:00 oak ann>bob", "10:30 oak bob>ann", "11:03 lobby ann>"]
  })
}

test "coming back from a withdrawal doesn't hide the time that guests spent alone" {
  with_server(() => {
    office = set_up_small_office()
    visit = book(office.ann, one_meeting)
    office.withdraw("ann", "11:00")
    wait_until("11:30")

    expect office.ann.delete("/days/2027-03-01/employees/ann/withdrawals").status() == 204
    expect office.ann.post("{visit}/meetings/0/overrun", `{"end":"11:50"}`)
        .text_at("uncovered.0.place")
      == "oak"
    expect office.list() == [
      "09:57 lobby >ann",
      "11:00 oak ann>",
      "11:30 oak >ann",
      "11:53 lobby ann>",
      "uncovered 11:00-11:30",
    ]

    expect office.withdrawals("ann") == ["11:00-11:30"]
  })
}

test "clearing withdrawals takes away only the minutes from now on" {
  with_server(() => {
    office = set_up_small_office()
    wait_until("07:00")
    (this_day, next_day) = ("2027-03-02", "2027-03-03")
    for (date, start, end) in [
      (this_day, "08:00", "09:00"),
      (this_day, "10:00", "12:00"),
      (this_day, "10:30", "11:00"),
      (this_day, "14:00", "15:00"),
      (next_day, "08:00", "09:00"),
    ] {
      office.withdraw("vic", start, end, date)
    }

    for time in ["10:30", "13:00"] {
      wait_until(time)
      for date in [this_day, next_day] { office.clear_withdrawals("vic", date) }
      expect office.withdrawals("vic", this_day) == ["08:00-09:00", "10:00-10:30"]
      expect office.withdrawals("vic", next_day) == []
    }
  })
}

test "the withdrawals that stay count toward the day's fifty" {
  with_server(() => {
    office = set_up_small_office()
    for minute in 600..650 { office.withdraw("vic", clock.show(minute)) }

    wait_until("10:49")
    office.clear_withdrawals("vic")
    office.withdraw("vic", "12:00")
    path = "/days/2027-03-01/employees/vic/withdrawals"
    expect office.vic.post(path, `{"start":"13:00"}`).text_at("error") == "too_many"
  })
}

test "a new calendar replaces even the appointments that have begun" {
  with_server(() => {
    office = set_up_small_office()
    visit = book(office.ann, one_meeting)
    office.save_calendar("ann", ["11:00 11:30"])
    wait_until("11:10")

    office.save_calendar("ann")
    _ = office.ann.post("{visit}/meetings/0/overrun", `{"end":"11:40"}`)
    expect office.list() == ["09:57 lobby >ann", "11:43 lobby ann>"]
  })
}

test "whatever follows a withdrawal, its past is listed and isn't counted as escorting" (
  seed: u64,
) {
  set_time_limit(2m)
  with_server(() => {
    office = set_up_small_office()
    visit = book(office.ann, one_meeting)
    var rng = random.new(seed), now = 655, away = Set<Int>()
    wait_until(clock.show(now))
    for _ in 0..12 {
      match rng.below(7) {
        0 | 1 => {
          (start, minutes) = (now + rng.below(5), 1 + rng.below(20))
          office.withdraw("ann", clock.show(start), clock.show(start + minutes))
          for minute in start..start + minutes { away.add(minute) }
        }
        2 | 3 => {
          office.clear_withdrawals("ann")
          away.retain(minute => minute < now)
        }
        4 => office.save_calendar("ann")
        else => _ = office.ann.post("{visit}/meetings/0/overrun", ending_at(now + rng.below(9)))
      }

      listed = office.withdrawals("ann")
      legs = office.itinerary(visit)
      for minute in 655..780 {
        time = clock.show(minute)
        expect listed.any(span => span[..5] <= time < span[6..]) == away.has(minute)
      }

      // She does finish a walk that she has begun.
      for leg in legs.filter(it => it.escort == "ann") {
        expect not away.any(minute => {
          leg.covers(minute) and (leg.activity != "walking" or leg.start == clock.show(minute))
        })
      }

      now += rng.below(8)
      wait_until(clock.show(now))
    }
  })
}
