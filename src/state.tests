// Most of these break a rule in `State.rules` on purpose. The routes never do, so nothing else
// would notice if a rule were weakened.
import random { Rng }
import ./booking
import ./change_model { Change }
import ./clock { Span }
import ./employee { Appointment }
import ./escort_model
import ./parties
import ./plain_walks { all_pairs }
import ./random_days {
  as_booking, place_count, random_change, random_people, random_person, random_site, random_span,
  random_visit,
}
import ./samples { describe, elm, lobby, oak, sample_date, sample_employee, sample_site, visit_to }
import ./site { PlaceId }
import ./visit { Meeting, Party }
import ./visit_change

fn at_minute(minute: Int) -> Moment { sample_date.start_of_day() + 1m * minute }

// Ann hosts visit "v" from minute 0, with a meeting from 10 to 20. Rex is at reception.
fn office() -> State {
  var state = State {}
  state.set_site(sample_site(), at_minute(0))
  for name in ["ann", "bo", "rex"] {
    employee = Employee { ..sample_employee(), member_id: name, is_receptionist: name == "rex" }
    state.put_employee(name, employee, at_minute(0))
  }

  _ = state.put_visit("v", visit_to([(oak, 10, 20)]), state.now(at_minute(0)))
  state
}

// The name of the first rule that an edit breaks.
fn broken_rule(user_id: Str, minute: Int, make_edit: fn(edit State)) -> Text? {
  rule_broken_in(office(), user_id, minute, make_edit)
}

fn rule_broken_in(before: State, user_id: Str, minute: Int, make_edit: fn(edit State)) -> Text? {
  var after = copy before
  make_edit(edit after)
  rule_broken_between(before, after, user_id, minute)
}

fn rule_broken_between(before: State, after: State, user_id: Str, minute: Int) -> Text? {
  role = if user_id == "admin" { admin_role } else { 0 }
  var tx = saved_state.fake_tx(user_id, at_minute(minute), role)
  saved_state.run_rules(before, after, edit tx)
  tx.broken_rule.map(rule => "{rule.text()}")
}

fn is_allowed(user_id: Str, minute: Int, make_edit: fn(edit State)) -> Bool {
  broken_rule(user_id, minute, make_edit) is none
}

test "only an admin changes the map or an employee" {
  expect not is_allowed("rex", 0, state => state.sites.put(site_key, Site {
    ..sample_site(),
    time_zone: "Etc/UTC",
  }))

  expect not is_allowed("rex", 0, state => state.employees.remove("bo"))
}

test "only its owner or reception changes a calendar or a booking" {
  user = each("ann", "bo", "rex", "")
  may = user == "ann" or user == "rex"
  expect is_allowed(user, 0, state => state.calendars.put((sample_date, "ann"), Calendar {})) == may
  expect is_allowed(user, 0, state => state.visits.remove("v")) == may
  expect is_allowed(user, 0, state => _ = state.visits.update("v", visit => visit.cut_short(15)))
    == may
}

const booking_rule = "only its host or reception changes a booking, but for an escort's report"

// Bo escorts the first of visit "v"'s meetings, from 10 to 20, and Ann has the second.
fn escorted_by_bo() -> State {
  var state = office(), visit = visit_to([(oak, 10, 20), (elm, 100, 110)])
  visit.meetings[0].attendees = ["bo"]
  _ = state.put_visit("v", visit, state.now(at_minute(0)))
  state
}

test "an escort lengthens a meeting only while leading its guests, or after doing so at its end" {
  (user, minute) = (each("bo", "cy", ""), each(-1, 9, 10, 19, 20, 50))
  var before = escorted_by_bo()
  before.put_employee("cy", Employee { ..sample_employee(), member_id: "cy" }, at_minute(0))
  broken = rule_broken_in(before, user, minute, state => {
    _ = state.run_long("v", 0, 60, state.now(at_minute(minute)))
  })

  expect broken == if user == "bo" and minute >= 10 { none } else { booking_rule }
}

test "an escort changes nothing else that was booked, even along with a report" {
  (slip, end) = (each(0..9), each(20, 30))
  broken = rule_broken_in(escorted_by_bo(), "bo", 15, state => {
    _ = state.visits.update("v", visit => {
      visit.meetings[0].end = end
      match slip {
        0 => visit.meetings[0].end = 19
        1 => visit.meetings[1].end += 1
        2 => visit.meetings[0].attendees.clear()
        3 => _ = visit.meetings.pop()
        4 => visit.parties[0].guests.push("Jo")
        5 => visit.host = "bo"
        6 => visit.is_ended = true
        else => {}
      }
    })

    if slip == 7 { state.visits.remove("v") }
    if slip == 8 { state.visits.put("w", visit_to([(oak, 10, 30)])) }
  })

  expect broken == booking_rule
}

test "an escort of one visit can't lengthen another's meeting in the same room" {
  var before = escorted_by_bo()
  _ = before.put_visit("w", visit_to([(oak, 10, 20)], guests: 4), before.now(at_minute(0)))
  broken = rule_broken_in(before, "bo", 15, state => {
    _ = state.run_long("w", 0, 30, state.now(at_minute(15)))
  })

  expect broken == booking_rule
}

test "on a day that's waiting for its repair, a meeting's escort is the one who's shown" {
  var state = escorted_by_bo()
  state.put_employee("bo", Employee { ..sample_employee([]), member_id: "bo" }, at_minute(-1))

  // Ann's desk is in the room, so she can take over at once.
  ann = Employee { ..sample_employee(), member_id: "ann", desk: oak }
  state.put_employee("ann", ann, at_minute(-1))
  expect state.stale_days.has(sample_date)
  expect state.is_escort_in("v", 0, "ann", at_minute(15))
  expect not state.is_escort_in("v", 0, "bo", at_minute(15))
}

test "nobody is a meeting's escort on the day before, even at the same time" {
  expect not escorted_by_bo().is_escort_in("v", 0, "bo", at_minute(each(15, 25) - 1_440))
}

// Erases the visit's itinerary from `minute` on, and moves its meeting's end.
fn rewind(edit state: State, minute: Minute, meeting_end: Minute = 20) {
  _ = state.visits.update("v", visit => {
    visit.parties[0].itinerary = visit.parties[0].itinerary.before(minute)
    visit.meetings[0].end = meeting_end
  })
}

const history_rule = "what has already happened isn't rewritten"

fn keeps_history(minute: Int, make_edit: fn(edit State)) -> Bool {
  broken_rule("ann", minute, make_edit) != history_rule
}

test "the past is only corrected from the end of a meeting that has just run long" {
  expect keeps_history(15, state => rewind(edit state, 15))
  expect not keeps_history(15, state => rewind(edit state, 14))
  expect not keeps_history(1, state => state.visits.remove("v"))
  expect not keeps_history(1_440, state => rewind(edit state, 21))

  expect keeps_history(50, state => rewind(edit state, 20, meeting_end: 60))
  expect not keeps_history(50, state => rewind(edit state, 19, meeting_end: 60))
  expect not keeps_history(51, state => rewind(edit state, 20, meeting_end: 60))
}

test "a later end doesn't reopen the past if it's another meeting's, or a missed one's" {
  expect not keeps_history(30, state => {
    rewind(edit state, 20, meeting_end: 60)
    _ = state.visits.update("v", visit => visit.meetings[0].start = 40)
  })

  var before = office()
  _ = before.put_visit("v", visit_to([(elm, 1, 4), (oak, 10, 20)]), before.now(at_minute(0)))
  expect rule_broken_in(before, "ann", 15, state => rewind(edit state, 4)) == history_rule
}

// Whether a correction to visit "v" passes for one. Its guests set out at minute 7.
fn may_correct(minute: Int, correct: fn(edit Visit)) -> Bool {
  keeps_history(minute, state => _ = state.visits.update("v", visit => correct(edit visit)))
}

test "a new arrival only erases a wait in the lobby, and can't be in the past" {
  for (minute, days_later, arrives, may) in [
    (7, 0, 7, true),
    (7, 0, 6, false),
    (8, 0, 8, false),
    (7, 1, 0, true),
    (8, 1, 0, false),
    (7, -1, 9, false),
  ] {
    date = time.Date.from_day_number(sample_date.day_number() + days_later)
    parties: List<Party> = [Party { guests: ["Gil"] }]
    expect may_correct(minute, visit => visit = Visit { ..visit, date, arrives, parties }) == may
  }

  expect not may_correct(5, visit => visit.arrives = 6)
}

test "new guests have the wait that was recorded, and only until they set out" {
  minute = each(7, 8)
  expect may_correct(minute, visit => visit.parties[0].guests.push("Jo")) == (minute == 7)
  expect may_correct(minute, visit => visit.parties.push(visit.parties[0])) == (minute == 7)
  expect not may_correct(minute, visit => visit.parties.push(visit.parties[0].before(3)))
  expect not may_correct(minute, visit => visit.parties = [Party { guests: ["Jo"] }])

  // A party with no legs isn't in the history, so it's the check of the plan that refuses it.
  expect not is_allowed("ann", minute, state => {
    _ = state.visits.update("v", visit => visit.parties.push(Party { guests: ["Jo"] }))
  })
}

test "a repair can't split a party that has arrived" {
  var before = office()
  _ = before.put_visit("v", visit_to([(oak, 10, 20)], guests: 2), before.now(at_minute(0)))
  broken = rule_broken_in(before, "ann", 5, state => _ = state.visits.update("v", visit => {
    party = visit.parties[0]
    visit.parties = party.guests.map(guest => Party { ..party, guests: [guest] })
  }))

  expect broken == history_rule
}

test "no change takes away a minute of a withdrawal that has passed" {
  var before = office()
  before.withdraw("bo", 100, minute: 0)
  key = (sample_date, "bo")
  rule = "a withdrawal's past stays on record"
  for (start, end, minute, may) in [
    (100, 110, 110, true),
    (100, 109, 110, false),
    (101, 110, 110, false),
    (200, 210, 100, true),
    (200, 210, -1, true),
    (100, 1_439, 1_440, false),
  ] {
    calendar = Calendar { withdrawals: [Span { start, end }] }
    broken = rule_broken_in(before, "bo", minute, state => state.calendars.put(key, calendar))
    expect broken == if may { none } else { rule }
  }

  expect rule_broken_in(before, "bo", 101, state => state.calendars.remove(key)) == rule
}

test "no change reopens a visit that was ended" {
  var before = office()
  planned = before.visit("v") else panic("it's booked")
  before.end_visit("v", 15)
  slip = each("end forgotten", "meeting extended", "old itinerary")
  broken = rule_broken_in(before, "ann", 15, state => _ = state.visits.update("v", visit => {
    match slip {
      "end forgotten" => visit.is_ended = false
      "meeting extended" => visit.meetings[0].end += 1
      else => visit.parties = planned.parties
    }
  }))

  expect broken == "a visit that was ended stays ended"
}

fn State.end_visit(edit self, id: Str, minute: Minute) {
  var visit = @visit(id) else panic("it's booked")
  visit.cut_short(minute)
  _ = @put_visit(id, visit, @now(at_minute(minute)))
}

test "an escort is only taken to have gone where a plan has sent them" {
  for (name, trip, minute, may) in [
    ("ann", Trip { place: lobby, minute: 7 }, 6, true),
    ("ann", Trip { place: lobby, minute: 6 }, 6, false),
    ("ann", Trip { place: elm, minute: 7 }, 6, false),
    ("bo", Trip { place: lobby, minute: 7 }, 6, false),
    ("ann", Trip { place: lobby, minute: 40 }, 40, false),
  ] {
    expect is_allowed("ann", minute, state => state.trips.put((sample_date, name), trip)) == may
  }
}

test "the clock can't be turned back into a visit, even across midnight" {
  for (minute, time_zone, may) in [
    (0, "Etc/GMT+1", true),
    (1, "Etc/GMT+1", false),
    (81, "Etc/GMT+1", false),  // The last walk begins at minute 21.
    (82, "Etc/GMT+1", true),
    (15, "Etc/GMT-1", true),
  ] {
    known = Site { ..sample_site(), time_zone }
    expect is_allowed("admin", minute, state => state.set_site(known, at_minute(minute))) == may
  }
}

// Each of these spoils the plan, in which Ann escorts all of visit "v".
table Slip       | fault: Fault {
  withdrawal     | :escort_unavailable
  appointment    | :escort_unavailable
  lost_area      | :escort_unavailable
  departure      | :escort_unavailable
  longer_walk    | :strays_from_the_map
  second_visit   | :visit_cut_short
  double_booking | :overloads_an_escort
  longer_meeting | :visit_cut_short
}

fn Slip.make(self, edit state: State) {
  match self {
    :withdrawal => state.calendars.put((sample_date, "ann"), Calendar {
      withdrawals: [Span { start: 15, end: 16 }],
    })
    :appointment => state.calendars.put((sample_date, "ann"), Calendar {
      appointments: [Appointment { start: 27, end: 30, place: elm }],
    })
    :lost_area => _ = state.employees.update("ann", ann => ann.areas.clear())
    :departure => _ = state.employees.update("ann", ann => ann.has_left = true)
    :longer_walk => _ = state.sites.update(site_key, known => known.walkways[0].minutes += 1)
    :second_visit => state.visits.put("w", visit_to([(elm, 10, 20)]))
    :double_booking => {
      // It's planned with the same volunteers, as if the day were empty.
      others = plan.repaired(
        sample_site(),
        state.people_for(sample_date, []),
        [visit_to([(elm, 10, 20)])],
        0,
      )
      state.visits.put("w", others[0])
    }
    :longer_meeting => _ = state.visits.update("v", visit => visit.meetings[0].end += 1)
  }
}

test "a change that spoils a plan is only saved with a repair" {
  (slip, minute) = (each(Slip.all), each(0, -1, -500 * 1_440))
  expect broken_rule("admin", minute, state => slip.make(edit state)) == slip.fault.rule
  expect is_allowed("admin", minute, state => {
    slip.make(edit state)
    state.repair(sample_date, state.now(at_minute(minute)))
  })
}

test "only a later day can be left for the job to repair" {
  minute = each(0, -1)
  expect is_allowed("admin", minute, state => {
    Slip.lost_area.make(edit state)
    state.stale_days.put(sample_date, at_minute(minute))
  }) == (minute < 0)
}

test "the job can't take a day off its list without repairing it" {
  var before = office()
  before.put_employee("ann", Employee { ..sample_employee([]), member_id: "ann" }, at_minute(-1))
  expect rule_broken_in(before, "", -1, state => state.stale_days.remove(sample_date)) is not none
}

test "an itinerary can't be left to end inside the building" {
  expect broken_rule("ann", 15, state => rewind(edit state, 15)) == Fault.visit_cut_short.rule
  expect broken_rule("ann", 50, state => rewind(edit state, 20, meeting_end: 60))
    == Fault.visit_cut_short.rule
}

// The job may be late, as when the server is down overnight.
test "a day that's waiting for its repair is shown as it will be, even once it has begun" {
  var state = office()
  state.put_employee("ann", Employee { ..sample_employee([]), member_id: "ann" }, at_minute(-1))
  minute = each(-1, 15, 1_440)
  shown = state.day(sample_date, at_minute(minute))
  expect (shown != state.saved_day(sample_date)) == (minute < 1_440)

  state.repair(sample_date, state.now(at_minute(minute)))
  expect shown == state.saved_day(sample_date) and state.stale_days.size() == 0
}

test "a late report follows what has changed since the meeting's planned end" {
  var state = State {}, known = sample_site(), ann = sample_employee()
  change = each("room closed to the public", "limit lowered", "area lost")
  if change == "room closed to the public" { known.areas[1].limit = none }
  state.set_site(known, at_minute(0))
  state.put_employee("ann", ann, at_minute(0))
  _ = state.put_visit("v", visit_to([(oak, 10, 20)], guests: 3), state.now(at_minute(0)))

  if change == "area lost" { ann.areas.clear() } else { known.areas[1].limit = 2 }
  state.set_site(known, at_minute(20))
  state.put_employee("ann", ann, at_minute(20))
  visit = state.run_long("v", 0, 40, state.now(at_minute(30)))
  expect visit.parties[0].itinerary.gaps() == [Span { start: 20, end: 43 }]
}

test "a long meeting leaves a later one with its escort, even if it's reported late" {
  var state = office()
  morning = state.now(at_minute(0))
  _ = state.put_visit("v", visit_to([(oak, 10, 20), (elm, 200, 260)]), morning)

  // Bo takes over the second meeting, and has no reason to give it back.
  away = Span { start: 190, end: 270 }
  state.edit_calendar(sample_date, "ann", morning, it => it.withdrawals.push(away))
  state.edit_calendar(sample_date, "ann", morning, it => it.withdrawals.clear())

  visit = state.run_long("v", 0, 30, state.now(at_minute(each(20, 21))))
  expect describe(visit.parties[0].itinerary.legs).contains("200 meeting elm bo, 260")
}

test "with escorts to spare, nothing in the morning changes who has an evening meeting" (
  seed: u64,
) {
  var rng = random.new(seed), state = open_site(edit rng)
  evening = Meeting { room: rng.below(place_count), start: 1_000, end: 1_060 }
  var visit = small_visit(edit rng, 0)
  visit.meetings.push(evening)
  var now = state.now(at_minute(0))
  _ = state.put_visit("v", visit, now)

  // This gives it to someone whom a new plan might not choose.
  away = Span { start: 1_000, end: 1_060 }
  names = state.employees.all().keys().filter(_ => rng.below(3) == 0).first_items(3)
  for name in names {
    state.edit_calendar(sample_date, name, now, it => it.withdrawals.push(away))
  }

  for name in names {
    state.edit_calendar(sample_date, name, now, it => it.withdrawals.clear())
  }

  planned = state.legs_in("v", evening)
  for _ in 0..8 {
    now = state.now(at_minute(now.minute + rng.below(15)))
    state.disturb_morning(edit rng, now)
    expect state.legs_in("v", evening) == planned
  }
}

// A state with this map, and with `random_people` as `adjust` leaves them. Calendars are empty.
fn staffed(take known: Site, edit rng: Rng, minute: Int, adjust: fn(Str, edit Employee)) -> State {
  var state = State {}
  state.set_site(known, at_minute(minute))
  for person in random_people(edit rng) {
    var employee = person.employee
    adjust(person.name, edit employee)
    state.put_employee(person.name, employee, at_minute(minute))
  }

  state
}

fn any_site(edit rng: Rng, minute: Int) -> State {
  known = random_site(edit rng)
  staffed(known, edit rng, minute, (_, _) => {})
}

// Everyone volunteers, and may go anywhere.
fn open_site(edit rng: Rng) -> State {
  known = random_site(edit rng)
  staffed(known, edit rng, 0, (_, employee) => {
    (employee.areas, employee.is_volunteer) = (["offices", "lab", "vault"], true)
  })
}

// It has one guest, and no attendees.
fn small_visit(edit rng: Rng, now: Minute) -> Visit {
  var visit = Visit { ..random_visit(edit rng, now), parties: [Party { guests: ["Gil"] }] }
  for edit meeting in visit.meetings { meeting.attendees.clear() }
  visit
}

fn State.legs_in(self, id: Str, meeting: Meeting) -> List<Leg> {
  visit = @visit(id) else panic("it's booked")
  meeting.parts_in_room(visit.parties[0].itinerary.legs)
}

fn State.disturb_morning(edit self, edit rng: Rng, now: Now) {
  name = rng.choice(@employees.all().keys()) else panic("there are employees")
  match rng.below(4) {
    0 => @edit_calendar(sample_date, name, now, it => it.withdrawals.push(random_span(edit rng)))
    1 => match @visit("w") {
      some(other) => if now.minute <= other.arrives { @remove_visit("w", now) }
      none => _ = @put_visit("w", small_visit(edit rng, now.minute), now)
    }
    else => {
      first = @visit("v")?.meetings.first() else panic("it's booked")
      _ = @run_long("v", 0, max(first.end, now.minute) + rng.below(20), now) catch _ { return }
    }
  }
}

// Ann, whose desk is in the lobby, hosts visit "v" in `room` from 40 to 60. Vic is the only
// volunteer. His desk is in the hall, which is ten minutes from the lobby and from elm.
fn long_corridors(room: PlaceId) -> State {
  var state = State {}, known = sample_site()
  known.walkways[0].minutes = 10
  known.walkways[2].minutes = 10
  state.set_site(known, at_minute(0))
  ann = Employee { ..sample_employee(is_volunteer: false), member_id: "ann", desk: lobby }
  state.put_employee("ann", ann, at_minute(0))
  state.put_employee("vic", sample_employee(), at_minute(0))
  _ = state.put_visit("v", visit_to([(room, 40, 60)]), state.now(at_minute(0)))
  state
}

fn State.withdraw(edit self, name: Str, start: Minute, minute: Minute) {
  span = Span { start, end: minutes_per_day }
  @edit_calendar(sample_date, name, @now(at_minute(minute)), it => it.withdrawals.push(span))
}

fn State.gaps_in(self, id: Str) -> List<(Int, Int)> {
  visit = @visit(id) else panic("it's booked")
  visit.parties[0].itinerary.gaps().map(gap => (Int(gap.start), Int(gap.end)))
}

test "an escort whose duty is canceled on their way to it isn't at their desk" {
  var state = long_corridors(oak)
  later = Visit { ..visit_to([(oak, 56, 70)], host: "zed"), arrives: 45 }
  _ = state.put_visit("w", later, state.now(at_minute(0)))

  // Vic is a minute from the lobby, where he was to meet the guests at 45.
  state.remove_visit("w", state.now(at_minute(44)))
  state.withdraw("ann", 44, minute: 44)
  expect state.gaps_in("v") == [(44, 56)]
}

test "an escort whose guests move to another day on their way to them isn't at their desk" {
  var state = long_corridors(oak)
  later = Visit { ..visit_to([(oak, 56, 70)], host: "zed"), arrives: 45 }
  _ = state.put_visit("w", later, state.now(at_minute(0)))

  tomorrow = time.Date.from_day_number(sample_date.day_number() + 1)
  _ = state.change_visit("w", Visit { ..later, date: tomorrow }, state.now(at_minute(44)))
  state.withdraw("ann", 44, minute: 44)
  expect state.gaps_in("v") == [(44, 56)]
}

test "an escort who's on their way keeps their duty, whatever else changes" {
  var state = long_corridors(elm)
  state.withdraw("ann", 50, minute: 0)
  later = Visit { ..visit_to([(oak, 300, 310)]), arrives: 280 }
  _ = state.put_visit("w", later, state.now(at_minute(0)))

  (moment, now) = (at_minute(45), state.now(at_minute(45)))
  match each(0..7) {
    0 => state.set_site(state.required_site(), moment)
    1 => state.put_employee("bo", sample_employee([]), moment)
    2 => state.withdraw("ann", 200, minute: 45)
    3 => _ = state.put_visit("x", later, now)
    4 => _ = state.run_long("v", 0, 70, now)
    5 => state.remove_visit("w", now)
    else => state.repair(sample_date, now)
  }

  expect state.gaps_in("v") == []
}

test "an escort who's nearly back at their desk can't take over where they've come from" {
  var state = long_corridors(elm)
  busy = Appointment { start: 30, end: 45, place: elm }
  state.edit_calendar(sample_date, "vic", state.now(at_minute(0)), it => it.appointments.push(busy))
  state.withdraw("ann", 54, minute: 54)

  // He's nine minutes from elm, so he meets the guests as they reach the hall.
  expect state.gaps_in("v") == [(54, 70)]
}

test "an escort can't have set out early for a walk that has only just got longer" {
  var state = long_corridors(elm)
  state.withdraw("ann", 50, minute: 0)

  // Vic was to leave his desk at 40.
  var known = state.required_site()
  known.walkways[2].minutes = 20
  state.set_site(known, at_minute(35))
  expect state.gaps_in("v") == [(50, 55)]
}

test "an escort who came for guests whose meeting runs long is still at the room" {
  var state = long_corridors(elm)
  state.withdraw("ann", 60, minute: 0)
  _ = state.run_long("v", 0, 90, state.now(at_minute(65)))
  expect state.gaps_in("v") == [(60, 65)]
}

// This follows each escort until their first duty, by the plan and the map as they knew them.
test "nobody's first duty is sooner than they can walk there from where they are" (seed: u64) {
  var rng = random.new(seed), state = open_site(edit rng), minute = 0
  var at_desk = Set.of(state.employees.all().keys()), bound_for = Map<Text, (PlaceId, Int)>()
  for step in 0..30 {
    minute += rng.below(4)
    for name in at_desk.keys() {
      duty = state.first_duty(name) else continue
      if minute + state.walk(state.desk(name), duty.from) <= duty.start { continue }
      bound_for[name] = (duty.from, duty.start)
      _ = at_desk.swap_remove(name)
    }

    state.change_at_short_notice(edit rng, "v{step.zero_pad(2)}", minute)
    for name in at_desk {
      duty = state.first_duty(name) else continue
      expect minute + state.walk(state.desk(name), duty.from) <= duty.start
    }

    for name, (place, arrives) in bound_for {
      duty = state.first_duty(name) else continue
      if minute <= arrives { expect arrives + state.walk(place, duty.from) <= duty.start }
    }
  }
}

fn State.first_duty(self, name: Str) -> Leg? {
  legs_of(@saved_visits(sample_date)).filter(leg => leg.escort == name).min_by(leg => leg.start)
}

fn State.desk(self, name: Str) -> PlaceId { @employee(name)?.desk else panic("they work here") }

fn State.walk(self, from: PlaceId, to: PlaceId) -> Int {
  all_pairs(@required_site(), List.filled(place_count, true))[from][to]
}

fn State.change_at_short_notice(edit self, edit rng: Rng, new_id: Str, minute: Minute) {
  now = @now(at_minute(minute))
  match rng.below(4) {
    0 => _ = @put_visit(new_id, small_visit(edit rng, minute), now)
    1 => if rng.choice(@saved_day(sample_date)) is some((id, visit)) and minute <= visit.arrives {
      @remove_visit(id, now)
    }
    2 => {
      name = rng.choice(@employees.all().keys()) else panic("there are employees")
      span = Span { start: minute, end: minute + 1 + rng.below(20) }
      @edit_calendar(sample_date, name, now, it => it.withdrawals.push(span))
    }
    else => {
      var known = @required_site()
      known.walkways[rng.below(known.walkways.size)].minutes = 1 + rng.below(9)
      @set_site(known, at_minute(minute))
    }
  }
}

// Nobody volunteers, and everyone may go anywhere. Ann's desk is in the lobby, which is the only
// public place.
fn closed_site(edit rng: Rng) -> State {
  var known = Site { ..random_site(edit rng), lobby: 0 }
  for edit place in known.places[1..] { (place.area, place.is_lounge) = (1, false) }
  staffed(known, edit rng, 0, (name, employee) => {
    (employee.areas, employee.is_volunteer) = (["offices"], false)
    if name == "ann" { employee.desk = known.lobby }
  })
}

fn private_room(edit rng: Rng) -> PlaceId { 1 + rng.below(place_count - 1) }

// A visit of one meeting, whose guest arrives just in time for it.
fn State.visit_for(self, host: Str, meeting: Meeting) -> Visit {
  Visit {
    ..visit_to([], host),
    arrives: meeting.start - @walk(0, meeting.room),
    meetings: [meeting],
  }
}

fn State.save_nothing(edit self, minute: Minute) {
  @edit_calendar(sample_date, "flo", @now(at_minute(minute)), _ => {})
}

// Does so up to twice, from `from` to `until`.
fn State.save_at_random(edit self, edit rng: Rng, from: Minute, until: Minute) {
  for minute in List.filled_by(rng.below(3), _ => from + rng.below(until - from + 1)).sorted() {
    @save_nothing(minute)
  }
}

// How an attendee comes to be due at a meeting.
type News = booked | added | withdrawal_cleared | calendar_cleared

test "an attendee takes over once they could have walked to the meeting, and no sooner" (
  seed: u64,
  news: News,
) {
  var rng = random.new(seed), state = closed_site(edit rng)
  meeting = Meeting { room: private_room(edit rng), start: 60, end: 200, attendees: ["ann", "bo"] }
  visit = state.visit_for("ann", meeting)
  told = if news is :booked | :added { visit.arrives - rng.below(5) } else { 50 + rng.below(20) }
  (morning, now) = (state.now(at_minute(0)), state.now(at_minute(told)))
  match news {
    :booked => _ = state.put_visit("v", visit, now)
    :added => {
      _ = state.put_visit(
        "v",
        state.visit_for("ann", Meeting { ..meeting, attendees: [] }),
        morning,
      )
      _ = state.change_visit("v", visit, now)
    }
    :withdrawal_cleared => {
      state.withdraw("bo", 0, minute: 0)
      _ = state.put_visit("v", visit, morning)
      state.edit_calendar(sample_date, "bo", now, it => it.clear_withdrawals(told))
    }
    :calendar_cleared => {
      busy = Appointment { start: 0, end: 300, place: none }
      state.edit_calendar(sample_date, "bo", morning, it => it.appointments.push(busy))
      _ = state.put_visit("v", visit, morning)
      state.edit_calendar(sample_date, "bo", now, it => it.appointments.clear())
    }
  }

  leaves = max(told, 60) + rng.below(8)
  state.save_at_random(edit rng, told, leaves)
  state.withdraw("ann", leaves, minute: leaves)
  state.save_at_random(edit rng, leaves, leaves + 8)

  // Until the meeting has begun, he's called from his desk, as anyone would be.
  sets_out = if leaves == meeting.start { leaves } else { told }
  arrives = sets_out + state.walk(state.desk("bo"), meeting.room)
  expect state.first_duty("bo")?.start == max(leaves, arrives)
}

test "an attendee who has gone to one meeting has to walk from it to another" (seed: u64) {
  var rng = random.new(seed), state = closed_site(edit rng)

  // Bo goes to Ann's meeting, which was booked first, whenever Cy's begins.
  first = Meeting { room: private_room(edit rng), start: 60, end: 200, attendees: ["ann", "bo"] }
  second = Meeting {
    room: private_room(edit rng),
    start: 50 + rng.below(20),
    end: 300,
    attendees: ["cy", "bo"],
  }

  _ = state.put_visit("v", state.visit_for("ann", first), state.now(at_minute(0)))
  _ = state.put_visit("w", state.visit_for("cy", second), state.now(at_minute(0)))

  minute = 61 + rng.below(20)
  state.withdraw("cy", minute, minute)
  state.save_at_random(edit rng, minute, minute + 8)
  duty = state.first_duty("bo") else panic("he's free before Cy's meeting ends")
  expect minute + state.walk(first.room, duty.from) <= duty.start
}

test "a save that changes nothing leaves each attendee with the guests whom they're leading" (
  seed: u64,
) {
  var rng = random.new(seed), state = crowded_day(edit rng), minute = 30
  for step in 0..4 {
    minute += rng.below(12)
    if rng.below(3) == 0 {
      state.change_at_random(edit rng, "w{step}", at_minute(minute))
    }

    minute += rng.below(2) * rng.below(12)
    before = state.saved_visits(sample_date)
    state.save_nothing(minute)
    for at, visit in state.saved_visits(sample_date) {
      expect escort_model.attendees_stay(before[at], visit, minute)
    }
  }
}

// Most people are listed in several meetings at once, and some of those share a room.
fn crowded_day(edit rng: Rng) -> State {
  var state = open_site(edit rng)
  rooms = List.filled_by(3, _ => PlaceId(rng.below(place_count)))
  for number in 0..4 {
    var visit = random_visit(edit rng, 0)
    visit.meetings = [25, 70].map(earliest => Meeting {
      room: rooms[rng.below(3)],
      start: earliest + rng.below(15),
      end: earliest + 25 + rng.below(21),
      attendees: state.employees.all().keys().filter(_ => rng.below(2) == 0),
    })

    _ = state.put_visit("v{number}", visit, state.now(at_minute(0)))
  }

  state
}

test "a late report credits an escort exactly if they didn't yet have to leave" (
  seed: u64,
  is_meeting: Bool,
) {
  var rng = random.new(seed), state = closed_site(edit rng)
  (room, place, morning) = (private_room(edit rng), rng.below(place_count), state.now(at_minute(0)))
  meeting = Meeting { room, start: 60, end: 80, attendees: ["bo"] }
  _ = state.put_visit("v", state.visit_for("ann", meeting), morning)
  state.withdraw("ann", 60, minute: 0)

  (leaves, walk) = (80 + rng.below(15), state.walk(room, place))
  (start, end) = (leaves + walk, leaves + walk + 1 + rng.below(20))
  if is_meeting {
    other = Meeting { room: place, start, end, attendees: ["cy", "bo"] }
    _ = state.put_visit(
      if rng.below(2) == 0 { "u" } else { "w" },
      state.visit_for("cy", other),
      morning,
    )
  } else {
    state.edit_calendar(sample_date, "bo", morning, it => it.appointments.push(Appointment {
      start,
      end,
      place,
    }))
  }

  reported = 81 + rng.below(20)
  state.save_at_random(edit rng, 70, reported)
  _ = state.run_long("v", 0, 300, state.now(at_minute(reported)))
  state.save_at_random(edit rng, reported, reported + 20)

  if reported <= leaves or (is_meeting and place == room) {
    expect state.gaps_in("v").all(((from, _)) => reported <= from)
  } else {
    [(80, back)] = state.gaps_in("v") else panic("he's away from the old end on")
    expect max(reported, end + walk) <= back < 300
  }
}

// A rule that refused a fair change would leave a plan in place that's known to be wrong.
test "every withdrawal, long meeting and other fair change is accepted" (seed: u64) {
  var rng = random.new(seed), minute = -2, state = any_site(edit rng, minute)

  // The first few changes are made on the day before, and leave work for the job.
  for step in 0..16 {
    if step >= 5 { minute += rng.below(20) }
    before = copy state
    state.change_at_random(edit rng, "v{step.zero_pad(2)}", at_minute(minute))
    expect rule_broken_between(before, state, "admin", minute) == none
  }
}

test "whatever follows the end of a visit, its guests are in no more meetings" (seed: u64) {
  var rng = random.new(seed), state = open_site(edit rng)
  booked = state.put_visit("v", random_visit(edit rng, 0), state.now(at_minute(0)))
  var minute = booked.arrives + 1 + rng.below(60)
  attended = booked.history(minute)
    .flat_map(party => party.itinerary.legs)
    .filter(leg => leg.activity == :meeting)
  state.end_visit("v", minute)

  for step in 0..16 {
    minute += rng.below(5)
    state.change_at_random(edit rng, "w{step.zero_pad(2)}", at_minute(minute))
    visit = state.visit("v") else panic("it has begun, so it can't be canceled")
    expect legs_of([visit]).filter(leg => leg.activity == :meeting) == attended
  }
}

test "a duty's meetings, and who may report one, are as the model says" (seed: u64) {
  var rng = random.new(seed), state = open_site(edit rng), minute = -2
  for step in 0..24 {
    if step >= 4 { minute += rng.below(8) }
    state.change_at_random(edit rng, "v{step.zero_pad(2)}", at_minute(minute))
    for (id, visit) in state.day(sample_date, at_minute(minute)) {
      for name in state.employees.all().keys() { state.judge_escort(name, id, visit, minute) }
    }
  }
}

fn State.judge_escort(self, name: Text, id: Text, shown: Visit, minute: Int) {
  for legs in shown.parties.flat_map(party => party.itinerary.stints_of(name)) {
    expect shown.meetings_in(legs) == escort_model.meetings_led(shown, legs)
  }

  for number in 0..=shown.meetings.size {
    may_report = escort_model.reporters(shown, number, minute).has(name)
    expect @is_escort_in(id, number, name, at_minute(minute)) == may_report
    if not may_report or @employee(name) is none { continue }

    // The store's rules have to accept any report that gets as far as them.
    end = max(shown.meetings[number].end, minute) + 10
    broken = rule_broken_in(self, name, minute, state => {
      _ = state.run_long(id, number, end, state.now(at_minute(minute))) catch _ { return }
    })

    expect broken == none
  }
}

test "a change is answered as the model says, and leaves the guests no later" (seed: u64) {
  var rng = random.new(seed)

  // Some days start the evening before, and some run into midnight.
  var minute = rng.choice([-10, 0, 0, 1_300]) else panic("there are choices")
  var state = any_site(edit rng, minute)
  for id in ["a", "b"] {
    _ = state.put_visit(id, random_visit(edit rng, max(minute, 0)), state.now(at_minute(minute)))
  }

  for step in 0..20 {
    minute += rng.below(7)
    if rng.below(2) == 0 {
      state.change_at_random(edit rng, "v{step.zero_pad(2)}", at_minute(minute))
    }

    for (id, _) in state.saved_day(sample_date).first_items(2) {
      state.try_change(edit rng, id, minute)
    }
  }
}

fn State.try_change(edit self, edit rng: Rng, id: Str, minute: Int) {
  (known, moment) = (@required_site(), at_minute(minute))
  was = @as_shown(id, moment)
  var sent = random_change(edit rng, was, max(minute, 0))
  booking = as_booking(sent) else return

  // The model takes the program's word for how guests who haven't set out are split.
  var walker = Walker(known)
  is_waiting = (sent.date, sent.arrives) == (was.date, was.arrives) and minute > 0
  wait = if is_waiting { was.parties[0].itinerary.before(minute).legs } else { [] }
  if not change_model.has_set_out(was, minute) {
    sent.parties = parties.needed(edit walker, sent, wait.last())
  } else if sent.guests() == was.guests() {
    sent.parties = was.parties
  }

  change = Change { known, was, sent, now: minute }
  var expected = change.answer()
  listed = was.meetings.flat_map(meeting => meeting.attendees)
  names_leaver = sent.meetings.any(
    meeting => meeting.attendees.any(name => @employee(name) is none and not listed.has(name))
  )

  if expected == "ok" and names_leaver { expected = "400" }

  before = copy self
  expect @send_change(id, was, booking, @now(moment)) == expected
  expect rule_broken_between(before, self, "admin", minute) == none
  if expected == "ok" { change.judge(@as_shown(id, moment)) }
}

fn State.as_shown(self, id: Str, moment: Moment) -> Visit {
  date = @visit(id)?.date else panic("it's booked")
  (_, visit) = @day(date, moment).first_where(row => row.0 == id) else panic("it's on its day")
  visit
}

// Does what the route does, and returns "ok", "400", or the code of a 409.
fn State.send_change(edit self, id: Str, was: Visit, sent: booking.Booking, now: Now) -> Text {
  changed = visit_change.applied(self, was, sent, now) catch refusal {
    return if refusal.status == 400 { "400" } else { Text(refusal.client_code()) }
  }

  if changed is some(visit) { _ = @change_visit(id, visit, now) }
  "ok"
}

fn State.change_at_random(edit self, edit rng: Rng, new_id: Str, moment: Moment) {
  now = @now(moment)
  minute = now.first_open_minute(sample_date) else panic("the day isn't over")
  name = rng.choice(@employees.all().keys()) else panic("there are employees")
  day = @saved_day(sample_date)
  (id, visit) = rng.choice(day) else {
    _ = @put_visit(new_id, random_visit(edit rng, minute), now)
    return
  }

  match rng.below(18) {
    0..=2 => _ = @put_visit(new_id, random_visit(edit rng, minute), now)
    3..=5 =>
      @edit_calendar(sample_date, name, now, it => it.withdrawals.push(random_span(edit rng)))
    6 => @edit_calendar(sample_date, name, now, it => {
      it.appointments = random_person(edit rng, name).calendar.appointments
      it.clear_withdrawals(minute)
    })
    7 => {
      employee = random_person(edit rng, name).employee
      @put_employee(name, Employee { ..employee, has_left: rng.below(3) == 0 }, moment)
    }
    8 => @set_site(random_site(edit rng), moment)
    9 => @repair(sample_date, now)
    10 => if minute <= visit.arrives { @remove_visit(id, now) } else { @end_visit(id, minute) }
    11..=14 => {
      shown = @as_shown(id, moment)
      _ = @send_change(
        id,
        shown,
        as_booking(random_change(edit rng, shown, minute)) else return,
        now,
      )
    }
    else => if not visit.meetings.is_empty() {
      number = rng.below(visit.meetings.size)
      end = max(visit.meetings[number].end, minute) + rng.below(20)
      _ = @run_long(id, number, end, now) catch _ { return }
    }
  }
}
