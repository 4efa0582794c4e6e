// These break a rule in `State.rules` on purpose. The routes never do, so nothing else would notice
// if a rule were weakened.
import ./employee { Appointment }
import ./samples { elm, lobby, oak, sample_date, sample_employee, sample_site, visit_to }
import ./visit { Party }

// The name of the first rule that an edit to `office()` breaks.
fn broken_rule(user_id: Str, minute: Int, make_edit: fn(edit State)) -> Text? {
  rule_broken_in(office(), user_id, minute, make_edit)
}

fn is_allowed(user_id: Str, minute: Int, make_edit: fn(edit State)) -> Bool {
  broken_rule(user_id, minute, make_edit) is none
}

test "only an admin changes the map or an employee" {
  expect not is_allowed("rex", 0, state => state.sites.put(site_key, Site {
    ..sample_site(),
    time_zone: "Etc/UTC",
  }))

  expect not is_allowed("rex", 0, state => state.employees.remove("bo"))
}

test "only its owner or reception changes a calendar or a booking" {
  user = each("ann", "bo", "rex", "")
  may = user == "ann" or user == "rex"
  expect is_allowed(user, 0, state => state.calendars.put((sample_date, "ann"), Calendar {})) == may
  expect is_allowed(user, 0, state => state.visits.remove("v")) == may
  expect is_allowed(user, 0, state => _ = state.visits.update("v", visit => visit.cut_short(15)))
    == may
}

const booking_rule = "only its host or reception changes a booking, but for an escort's report"

test "an escort lengthens a meeting only while leading its guests, or after doing so at its end" {
  (user, minute) = (each("bo", "cy", ""), each(-1, 9, 10, 19, 20, 50))
  var before = escorted_by_bo()
  before.put_employee("cy", Employee { ..sample_employee(), member_id: "cy" }, at_minute(0))
  broken = rule_broken_in(before, user, minute, state => {
    _ = state.run_long("v", 0, 60, state.now(at_minute(minute)))
  })

  expect broken == if user == "bo" and minute >= 10 { none } else { booking_rule }
}

test "an escort changes nothing else that was booked, even along with a report" {
  (slip, end) = (each(0..9), each(20, 30))
  broken = rule_broken_in(escorted_by_bo(), "bo", 15, state => {
    _ = state.visits.update("v", visit => {
      visit.meetings[0].end = end
      match slip {
        0 => visit.meetings[0].end = 19
        1 => visit.meetings[1].end += 1
        2 => visit.meetings[0].attendees.clear()
        3 => _ = visit.meetings.pop()
        4 => visit.parties[0].guests.push("Jo")
        5 => visit.host = "bo"
        6 => visit.is_ended = true
        else => {}
      }
    })

    if slip == 7 { state.visits.remove("v") }
    if slip == 8 { state.visits.put("w", visit_to([(oak, 10, 30)])) }
  })

  expect broken == booking_rule
}

test "an escort of one visit can't lengthen another's meeting in the same room" {
  var before = escorted_by_bo()
  _ = before.put_visit("w", visit_to([(oak, 10, 20)], guests: 4), before.now(at_minute(0)))
  broken = rule_broken_in(before, "bo", 15, state => {
    _ = state.run_long("w", 0, 30, state.now(at_minute(15)))
  })

  expect broken == booking_rule
}

// Erases the visit's itinerary from `minute` on, and moves its meeting's end.
fn rewind(edit state: State, minute: Minute, meeting_end: Minute = 20) {
  _ = state.visits.update("v", visit => {
    visit.parties[0].itinerary = visit.parties[0].itinerary.before(minute)
    visit.meetings[0].end = meeting_end
  })
}

const history_rule = "what has already happened isn't rewritten"

fn keeps_history(minute: Int, make_edit: fn(edit State)) -> Bool {
  broken_rule("ann", minute, make_edit) != history_rule
}

test "the past is only corrected from the end of a meeting that has just run long" {
  expect keeps_history(15, state => rewind(edit state, 15))
  expect not keeps_history(15, state => rewind(edit state, 14))
  expect not keeps_history(1, state => state.visits.remove("v"))
  expect not keeps_history(1_440, state => rewind(edit state, 21))

  expect keeps_history(50, state => rewind(edit state, 20, meeting_end: 60))
  expect not keeps_history(50, state => rewind(edit state, 19, meeting_end: 60))
  expect not keeps_history(51, state => rewind(edit state, 20, meeting_end: 60))
}

test "a later end doesn't reopen the past if it's another meeting's, or a missed one's" {
  expect not keeps_history(30, state => {
    rewind(edit state, 20, meeting_end: 60)
    _ = state.visits.update("v", visit => visit.meetings[0].start = 40)
  })

  var before = office()
  _ = before.put_visit("v", visit_to([(elm, 1, 4), (oak, 10, 20)]), before.now(at_minute(0)))
  expect rule_broken_in(before, "ann", 15, state => rewind(edit state, 4)) == history_rule
}

// Whether a correction to visit "v" passes for one. Its guests set out at minute 7.
fn may_correct(minute: Int, correct: fn(edit Visit)) -> Bool {
  keeps_history(minute, state => _ = state.visits.update("v", visit => correct(edit visit)))
}

test "a new arrival only erases a wait in the lobby, and can't be in the past" {
  for (minute, days_later, arrives, may) in [
    (7, 0, 7, true),
    (7, 0, 6, false),
    (8, 0, 8, false),
    (7, 1, 0, true),
    (8, 1, 0, false),
    (7, -1, 9, false),
  ] {
    date = time.Date.from_day_number(sample_date.day_number() + days_later)
    parties: List<Party> = [Party { guests: ["Gil"] }]
    expect may_correct(minute, visit => visit = Visit { ..visit, date, arrives, parties }) == may
  }

  expect not may_correct(5, visit => visit.arrives = 6)
}

test "new guests have the wait that was recorded, and only until they set out" {
  minute = each(7, 8)
  expect may_correct(minute, visit => visit.parties[0].guests.push("Jo")) == (minute == 7)
  expect may_correct(minute, visit => visit.parties.push(visit.parties[0])) == (minute == 7)
  expect not may_correct(minute, visit => visit.parties.push(visit.parties[0].before(3)))
  expect not may_correct(minute, visit => visit.parties = [Party { guests: ["Jo"] }])

  // A party with no legs isn't in the history, so it's the check of the plan that refuses it.
  expect not is_allowed("ann", minute, state => {
    _ = state.visits.update("v", visit => visit.parties.push(Party { guests: ["Jo"] }))
  })
}

test "a repair can't split a party that has arrived" {
  var before = office()
  _ = before.put_visit("v", visit_to([(oak, 10, 20)], guests: 2), before.now(at_minute(0)))
  broken = rule_broken_in(before, "ann", 5, state => _ = state.visits.update("v", visit => {
    party = visit.parties[0]
    visit.parties = party.guests.map(guest => Party { ..party, guests: [guest] })
  }))

  expect broken == history_rule
}

test "no change takes away a minute of a withdrawal that has passed" {
  var before = office()
  before.withdraw("bo", 100, minute: 0)
  key = (sample_date, "bo")
  rule = "a withdrawal's past stays on record"
  for (start, end, minute, may) in [
    (100, 110, 110, true),
    (100, 109, 110, false),
    (101, 110, 110, false),
    (200, 210, 100, true),
    (200, 210, -1, true),
    (100, 1_439, 1_440, false),
  ] {
    calendar = Calendar { withdrawals: [Span { start, end }] }
    broken = rule_broken_in(before, "bo", minute, state => state.calendars.put(key, calendar))
    expect broken == if may { none } else { rule }
  }

  expect rule_broken_in(before, "bo", 101, state => state.calendars.remove(key)) == rule
}

test "no change reopens a visit that was ended" {
  var before = office()
  planned = before.visit("v") else panic("it's booked")
  before.end_visit("v", 15)
  slip = each("end forgotten", "meeting extended", "old itinerary")
  broken = rule_broken_in(before, "ann", 15, state => _ = state.visits.update("v", visit => {
    match slip {
      "end forgotten" => visit.is_ended = false
      "meeting extended" => visit.meetings[0].end += 1
      else => visit.parties = planned.parties
    }
  }))

  expect broken == "a visit that was ended stays ended"
}

test "an escort is only taken to have gone where a plan has sent them" {
  for (name, trip, minute, may) in [
    ("ann", Trip { place: lobby, minute: 7 }, 6, true),
    ("ann", Trip { place: lobby, minute: 6 }, 6, false),
    ("ann", Trip { place: elm, minute: 7 }, 6, false),
    ("bo", Trip { place: lobby, minute: 7 }, 6, false),
    ("ann", Trip { place: lobby, minute: 40 }, 40, false),
  ] {
    expect is_allowed("ann", minute, state => state.trips.put((sample_date, name), trip)) == may
  }
}

const seat_rule = "someone is only in a meeting that has listed them"

test "a seat is only in meetings that list its holder" {
  var before = office(), visit = visit_to([(oak, 10, 20), (oak, 20, 30), (oak, 40, 50)])
  for edit meeting in visit.meetings { meeting.attendees = ["bo"] }
  _ = before.put_visit("v", visit, before.now(at_minute(0)))
  for (name, days_later, room, start, end, may) in [
    ("bo", 0, oak, 10, 20, true),
    ("bo", 0, oak, 12, 30, true),
    ("bo", 0, oak, 9, 20, false),
    ("bo", 0, oak, 10, 31, false),
    ("bo", 0, oak, 20, 50, false),
    ("bo", 0, elm, 10, 20, false),
    ("bo", 1, oak, 10, 20, false),
    ("rex", 0, oak, 10, 20, false),
  ] {
    key = (time.Date.from_day_number(sample_date.day_number() + days_later), Text(name))
    seats: List<Seat> = [Seat { room, start, end }]
    broken = rule_broken_in(before, "ann", 15, state => state.seats.put(key, seats))
    expect broken == if may { none } else { seat_rule }
  }
}

test "a seat stays once its meeting no longer lists its holder, but can't grow" {
  var before = escorted_by_bo()
  _ = before.put_visit("v", visit_to([(oak, 10, 20)]), before.now(at_minute(15)))
  for (room, end, may) in [(oak, 20, true), (oak, 15, true), (oak, 21, false), (elm, 20, false)] {
    seats: List<Seat> = [Seat { room, start: 10, end }]
    broken = rule_broken_in(before, "ann", 16, state => state.seats.put((sample_date, "bo"), seats))
    expect (broken == seat_rule) == not may
  }
}

test "the clock can't be turned back into a visit, even across midnight" {
  for (minute, time_zone, may) in [
    (0, "Etc/GMT+1", true),
    (1, "Etc/GMT+1", false),
    (81, "Etc/GMT+1", false),  // The last walk begins at minute 21.
    (82, "Etc/GMT+1", true),
    (15, "Etc/GMT-1", true),
  ] {
    known = Site { ..sample_site(), time_zone }
    expect is_allowed("admin", minute, state => state.set_site(known, at_minute(minute))) == may
  }
}

// Each of these spoils the plan, in which Ann escorts all of visit "v".
table Slip       | fault: Fault {
  withdrawal     | :escort_unavailable
  appointment    | :escort_unavailable
  lost_area      | :escort_unavailable
  departure      | :escort_unavailable
  longer_walk    | :strays_from_the_map
  second_visit   | :visit_cut_short
  double_booking | :overloads_an_escort
  longer_meeting | :visit_cut_short
}

fn Slip.make(self, edit state: State) {
  match self {
    :withdrawal => state.calendars.put((sample_date, "ann"), Calendar {
      withdrawals: [Span { start: 15, end: 16 }],
    })
    :appointment => state.calendars.put((sample_date, "ann"), Calendar {
      appointments: [Appointment { start: 27, end: 30, place: elm }],
    })
    :lost_area => _ = state.employees.update("ann", ann => ann.areas.clear())
    :departure => _ = state.employees.update("ann", ann => ann.has_left = true)
    :longer_walk => _ = state.sites.update(site_key, known => known.walkways[0].minutes += 1)
    :second_visit => state.visits.put("w", visit_to([(elm, 10, 20)]))
    :double_booking => {
      // It's planned with the same volunteers, as if the day were empty.
      others = plan.repaired(
        sample_site(),
        state.people_for(sample_date, []),
        [visit_to([(elm, 10, 20)])],
        0,
      )
      state.visits.put("w", others[0])
    }
    :longer_meeting => _ = state.visits.update("v", visit => visit.meetings[0].end += 1)
  }
}

test "a change that spoils a plan is only saved with a repair" {
  (slip, minute) = (each(Slip.all), each(0, -1, -500 * 1_440))
  expect broken_rule("admin", minute, state => slip.make(edit state)) == slip.fault.rule
  expect is_allowed("admin", minute, state => {
    slip.make(edit state)
    state.repair(sample_date, state.now(at_minute(minute)))
  })
}

test "only a later day can be left for the job to repair" {
  minute = each(0, -1)
  expect is_allowed("admin", minute, state => {
    Slip.lost_area.make(edit state)
    state.stale_days.put(sample_date, at_minute(minute))
  }) == (minute < 0)
}

test "the job can't take a day off its list without repairing it" {
  var before = office()
  before.put_employee("ann", Employee { ..sample_employee([]), member_id: "ann" }, at_minute(-1))
  expect rule_broken_in(before, "", -1, state => state.stale_days.remove(sample_date)) is not none
}

test "an itinerary can't be left to end inside the building" {
  expect broken_rule("ann", 15, state => rewind(edit state, 15)) == Fault.visit_cut_short.rule
  expect broken_rule("ann", 50, state => rewind(edit state, 20, meeting_end: 60))
    == Fault.visit_cut_short.rule
}
