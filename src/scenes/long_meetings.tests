// Meetings that run long, and whom a late report credits.
import server/scenarios { wait }
import /src/clock
import /src/samples { sample_map }
import ./helpers {
  book, book_gil, booking_of, ending_at, set_up_office, small_map, wait_until, with_server,
}

with scenarios

test "a meeting that runs long is repaired, even if it's reported after its end" {
  with_server(() => {
    office = set_up_office()
    visit = book(office.ann)
    wait(130m)

    report = `{"end":"11:40"}`
    expect office.vic.post("{visit}/meetings/0/overrun", report).status() == 404
    expect office.rex.post("{visit}/meetings/2/overrun", report).status() == 404
    expect office.rex.post("{visit}/meetings/1/overrun", report).text_at("field") == "end"
    expect office.rex.post("{visit}/meetings/0/overrun", report).text_at("parties.0.legs.3.end")
      == "11:40"
    expect office.list() == ["09:57 lobby >ann", "12:05 lobby ann>"]

    longer = office.ann.post("{visit}/meetings/0/overrun", `{"end":"11:56"}`)
    expect longer.json_at("meetings.0.is_missed") == "false"
      and longer.json_at("meetings.1.is_missed") == "true"
    expect office.list() == ["09:57 lobby >ann", "11:59 lobby ann>"]

    wait(2h)
    expect office.ann.post("{visit}/meetings/0/overrun", `{"end":"14:00"}`).text_at("error")
      == "too_late"
  })
}

test "a walk out that's delayed past midnight is a gap on its own day's list" {
  with_server(() => {
    gil = book_gil(["oak 23:00 23:30 ann"])
    expect gil.report(gil.office.ann, "24:00") == "ok"
    expect gil.office.list() == ["22:57 lobby >ann", "24:00 oak ann>", "uncovered 24:00-24:03"]
    expect gil.office.list("2027-03-02") == []
  })
}

test "a meeting is missed if a long one in its room has taken all of its minutes" {
  with_server(() => {
    gil = book_gil(["oak 10:00 11:00 bob", "oak 11:00 12:00 bob"])
    office = gil.office
    office.withdraw("bob", "12:00")
    wait_until("10:20")
    (end, is_missed) = each(("12:30", true), ("12:00", true), ("11:59", false))
    expect gil.report(office.ann, end) == "ok"
    expect office.ann.get(gil.path).json_at("meetings.1.is_missed") == "{is_missed}"

    wait_until("12:20")
    expect gil.report(office.ann, "12:45", number: 1) == if is_missed { "missed" } else { "ok" }
    if end == "12:30" {
      expect office.list()[2..] == ["12:00 oak bob>ann", "12:33 lobby ann>"]
    }
  })
}

test "a late report doesn't credit an escort who has gone to another meeting" {
  with_server(() => {
    gil = book_gil()
    _ = book(gil.office.vic, booking_of(["cafe 11:01 12:00 bob"], "10:45", "Hana"))
    wait_until("11:25")
    expect gil.report(gil.office.ann, "11:45") == "ok"
    expect gil.office.legs(gil.path)[2..5]
      == ["10:00-11:00 meeting oak bob", "11:00-11:25 meeting oak", "11:25-11:45 meeting oak ann"]

    wait_until("11:30")
    gil.office.withdraw("ann", "11:30")
    expect gil.report(gil.office.ann, "12:30") == "ok"
    expect gil.office.legs(gil.path)[5..7]
      == ["11:30-12:01 meeting oak", "12:01-12:30 meeting oak bob"]
  })
}

test "a late report doesn't credit an escort who went to a meeting that a long one then took over" {
  with_server(() => {
    gil = book_gil()
    office = gil.office
    other =
      book(office.vic, booking_of(["cafe 10:30 11:01", "cafe 11:01 12:00 bob"], guests: "Hana"))
    wait_until("11:10")
    longer = office.vic.post("{other}/meetings/0/overrun", ending_at(720))
    expect longer.json_at("meetings.1.is_missed") == "true"

    wait_until("11:20")
    expect gil.report(office.ann, "11:45") == "ok"
    expect office.legs(gil.path)[2..4] == ["10:00-11:00 meeting oak bob", "11:00-11:20 meeting oak"]
  })
}

test "a late report doesn't credit an escort who had to leave for an appointment" {
  with_server(() => {
    gil = book_gil(map: small_map(:annex))
    begins = each("11:20", "11:39", "11:40")
    gil.office.save_calendar("bob", ["{begins} 12:00 annex"])
    wait_until("11:20")
    expect gil.report(gil.office.ann, "11:45") == "ok"
    expected: List<Text> = if begins == "11:40" {
      ["11:20 oak bob>ann", "11:48 lobby ann>"]
    } else {
      ["11:00 oak bob>", "11:20 oak >ann", "11:48 lobby ann>", "uncovered 11:00-11:20"]
    }

    expect gil.office.list()[2..] == expected
  })
}

test "a late report doesn't credit an escort who has set out to fetch other guests" {
  with_server(() => {
    gil = book_gil()

    // Bob has to leave his desk at 11:09.
    other = book(gil.bob, booking_of(["oak 11:15 12:00"], guests: "Hana"))
    (time, leg) =
      each(("11:09", "10:00-11:45 meeting oak bob"), ("11:10", "11:00-11:10 meeting oak"))
    wait_until(time)
    expect gil.report(gil.office.ann, "11:45") == "ok"
    expect gil.office.legs(gil.path).has(leg)
    expect gil.office.legs(other).has("11:12-11:15 walking oak bob") == (time == "11:10")
  })
}

test "a late report does credit an escort who was only due at the same guests' next meeting" {
  with_server(() => {
    gil = book_gil(["oak 10:00 11:00 bob", "annex 11:20 13:00 bob"], small_map(:annex))
    wait_until(each("11:10", "11:25"))
    gil.office.save_calendar("cat")
    expect gil.report(gil.office.ann, "11:45") == "ok"
    expect gil.office.list() == ["09:57 lobby >ann", "10:00 oak ann>bob", "13:23 lobby bob>"]
  })
}

type Escort = ann | vic
type Minutes = Int where 1 <= it <= 40

type Event =
  | passes(Minutes)
  | withdraws(Escort, Minutes)
  | runs_long(Bool, Minutes)
  | books
  | map_changes

type Events = List<Event> where it.size <= 10

test "a withdrawal or a long meeting is accepted, whatever came before" (events: Events) {
  set_time_limit(2m)
  with_server(() => {
    office = set_up_office()
    visit = book(office.ann)
    var now = 600, ends = [660, 720]
    wait(1h)
    for event in events {
      match event {
        :passes(minutes) => {
          wait(1m * minutes)
          now += minutes
        }
        :withdraws(escort, minutes) => {
          until = clock.show(now + minutes)
          office.withdraw(escort.name, end: until)
          starts =
            office.list().filter(line => line.ends_with(">{escort.name}")).map(line => line[..5])
          expect not starts.any(time => clock.show(now) <= time < until)
        }
        :runs_long(is_second, minutes) => {
          number = if is_second { 1 } else { 0 }
          end = max(now, ends[number]) + minutes
          is_missed = office.ann.get(visit).json_at("meetings.{number}.is_missed") == "true"
          may_report = now <= ends[number] or (now <= ends[number] + 30 and not is_missed)
          reply = office.ann.post("{visit}/meetings/{number}/overrun", ending_at(end))
          expect reply.status() == if may_report { 200 } else { 409 }
          if may_report { ends[number] = end }
        }
        :books => {
          meeting = "oak {clock.show(now + 12)} {clock.show(now + 40)}"
          _ = book(office.vic, booking_of([meeting], clock.show(now), "Ida Jo"))
        }
        :map_changes => {
          map = sample_map.replace(`"minutes": 2`, "\"minutes\": {1 + now % 9}")
          expect office.admin.put("/site", map).status() == 204
        }
      }
    }
  })
}
