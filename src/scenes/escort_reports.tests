// An escort's own report of a long meeting.
import random
import server/scenarios { kill, start, wait }
import /src/clock
import ./helpers {
  Office, book, book_gil, book_gil_with_handover, booking_of, ending_at, hire, log_in, morning,
  oak_profile, set_up_office, set_up_small_office, wait_until, with_server,
}

with scenarios

test "the escort in the room reports a long meeting, and it outlasts a restart" {
  with_server(() => {
    gil = book_gil()
    wait_until("10:50")
    expect gil.report(gil.bob, "11:00") == "end"
    expect gil.report(gil.bob, "11:20") == "ok"
    for _ in 0..2 {
      shown = gil.office.rex.get(gil.path)
      expect shown.text_at("meetings.0.end") == "11:20" and shown.int_at("uncovered.size") == 0
      expect gil.office.legs(gil.path)[1..] == [
        "09:57-10:00 walking oak ann",
        "10:00-11:20 meeting oak bob",
        "11:20-11:23 walking lobby bob",
      ]

      kill()
      start([])
    }
  })
}

test "an escort may report only a meeting in which they're leading guests" {
  with_server(() => {
    gil = book_gil()
    wait_until("09:59")
    expect gil.report(gil.bob, "11:20") == "404"
    if each(true, false) {
      wait_until("10:00")
      expect gil.report(gil.bob, "11:20") == "ok"
      return
    }

    wait_until("10:50")
    expect gil.report(gil.cat, "11:20") == "404"
    expect gil.report(gil.bob, "11:20", number: 1) == "404"
  })
}

test "an escort's late report has the same 30 minutes as the host's" {
  with_server(() => {
    gil = book_gil()
    wait_until("11:10")
    expect gil.report(gil.bob, "11:05") == "end"

    time = each("11:10", "11:30", "11:31")
    wait_until(time)
    if time == "11:31" {
      expect gil.report(gil.bob, "11:40") == "too_late"
      wait(24h)
      expect gil.report(gil.bob, "11:40") == "day_is_over"
      expect gil.report(gil.cat, "11:40") == "404"
      return
    }

    expect gil.report(gil.bob, "11:40") == "ok"
    expect gil.office.legs(gil.path).has("10:00-11:40 meeting oak bob")
    expect gil.office.rex.get(gil.path).int_at("uncovered.size") == 0
  })
}

test "the right to report a meeting is handed over with its guests" {
  with_server(() => {
    gil = book_gil_with_handover()
    time = each("10:29", "10:30", "11:10")
    wait_until(time)
    (escort, other) = if time == "10:29" { (gil.bob, gil.cat) } else { (gil.cat, gil.bob) }
    expect gil.report(other, "11:40") == "404"
    expect gil.report(escort, "11:40") == "ok"
  })
}

test "an escort's report doesn't bring back a visit that was ended" {
  with_server(() => {
    gil = book_gil()
    wait_until("10:30")
    _ = gil.office.rex.post("{gil.path}/end", "")
    wait_until("10:31")
    expect gil.report(gil.bob, "11:20") == "ended"
    expect gil.office.legs(gil.path).last() == "10:30-10:33 walking lobby bob"
  })
}

test "an escort's reply has their duties for that visit, and they get no more of it" {
  with_server(() => {
    gil = book_gil(["oak 10:00 11:00 bob", "oak 13:00 14:00 cat", "oak 15:00 16:00 bob"])
    _ = book(gil.cat, booking_of(["oak 17:00 18:00 bob"], guests: "Hana"))
    wait_until("10:50")
    path = "{gil.path}/meetings/0/overrun"
    reply = gil.bob.post(path, `{"end":"11:20"}`)
    expect reply.json_at("duties.0.meetings") == `[{"number":0,"end":"11:20"}]`

    // He has Gil for two meetings and for the walk to Cat's, and then he has Hana.
    day = gil.bob.get("/days/2027-03-01/employees/bob/duties")
    expect day.json_at("duties.3.guests") == `["Hana"]`
    with_gil = List.filled_by(3, at => day.json_at("duties.{at}"))
    expect reply.body == "\{\"duties\":[{with_gil.join(",")}]}"

    expect gil.bob.get(gil.path).status() == 404 and gil.bob.delete(gil.path).status() == 404
    expect gil.bob.put(gil.path, booking_of()).status() == 404
    expect gil.bob.post("{gil.path}/end", "").status() == 404

    // Reception gets the whole visit, even while escorting.
    promotion = "\{{oak_profile}, \"is_receptionist\": true}"
    expect gil.office.admin.put("/employees/bob", promotion).status() == 200
    expect gil.bob.post(path, `{"end":"11:30"}`).body == gil.office.ann.get(gil.path).body
  })
}

test "the escort of any party may report, and sees only that party's guests" {
  with_server(() => {
    office = set_up_small_office()
    visit = book(office.ann, booking_of([morning], guests: "Gil Hana Ivo Jo Kit"))
    _ = office.admin.put("/employees/vic", "\{{oak_profile}, \"is_volunteer\": true}")
    wait_until("10:50")
    reply = office.vic.post("{visit}/meetings/0/overrun", `{"end":"11:20"}`)
    expect reply.json_at("duties.0.guests") == `["Jo","Kit"]` and not reply.contains("Gil")
    expect office.legs(visit).has("10:00-11:20 meeting oak ann")
  })
}

// Plays out a random morning, and returns each report's answer and the plans after it. The first
// meeting is reported by its escort, or by the host at the same times.
fn reported_morning(office: Office, date: Str, seed: u64, is_by_escort: Bool) -> List<Text> {
  var rng = random.new(seed), now = 610, end = 660, story = List<Text>()
  wait_until("09:00")
  visit = book(
    office.ann,
    booking_of(["oak 10:00 11:00 bo cy", "oak 11:10 11:40 cy", "elm 12:00 12:30"], date: date),
  )
  other = book(office.vic, booking_of(["elm 11:05 11:50 bo"], date: date))
  for _ in 0..6 {
    now += 1 + rng.below(25)
    wait_until(clock.show(now))
    if rng.below(2) == 0 {
      name = rng.choice(["bo", "cy", "vic"]) else panic("there are choices")
      office.withdraw(name, end: clock.show(now + 1 + rng.below(20)), date: date)
    }

    minute = min(now, end - 1)
    escort = office.itinerary(visit).first_where(leg => leg.covers(minute))?.escort else continue
    later = end + rng.below(20)
    sender = if is_by_escort { log_in(escort) } else { office.ann }
    reply = sender.post("{visit}/meetings/0/overrun", ending_at(later))
    if reply.status() == 200 { end = later }
    story.push(if reply.status() == 200 { "ok" } else { reply.text_at("error") })
    story.append(office.legs(visit) + office.legs(other) + office.list(date))
  }

  story
}

test "an escort's report does to the day what the host's would have done" (seed: u64) {
  set_time_limit(2m)
  with_server(() => {
    office = set_up_office()
    for name in ["bo", "cy"] { _ = hire(office.admin, name) }
    by_host = reported_morning(office, "2027-03-01", seed, is_by_escort: false)
    expect reported_morning(office, "2027-03-02", seed, is_by_escort: true) == by_host
  })
}
