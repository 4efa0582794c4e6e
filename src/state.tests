// Helpers that the tests of the state's parts share, and then the tests of its lookups.
import random { Rng }
import ./booking
import ./escort_model
import ./random_days {
  as_booking, random_change, random_people, random_person, random_site, random_span, random_visit,
}
import ./samples { elm, oak, sample_date, sample_employee, sample_site, visit_to }
import ./visit { Party }
import ./visit_change

fn at_minute(minute: Int) -> Moment { sample_date.start_of_day() + 1m * minute }

// Ann hosts visit "v" from minute 0, with a meeting from 10 to 20. Rex is at reception.
fn office() -> State {
  var state = State {}
  state.set_site(sample_site(), at_minute(0))
  for name in ["ann", "bo", "rex"] {
    employee = Employee { ..sample_employee(), member_id: name, is_receptionist: name == "rex" }
    state.put_employee(name, employee, at_minute(0))
  }

  _ = state.put_visit("v", visit_to([(oak, 10, 20)]), state.now(at_minute(0)))
  state
}

// Bo escorts the first of visit "v"'s meetings, from 10 to 20, and Ann has the second.
fn escorted_by_bo() -> State {
  var state = office(), visit = visit_to([(oak, 10, 20), (elm, 100, 110)])
  visit.meetings[0].attendees = ["bo"]
  _ = state.put_visit("v", visit, state.now(at_minute(0)))
  state
}

// The name of the first rule that an edit breaks.
fn rule_broken_in(before: State, user_id: Str, minute: Int, make_edit: fn(edit State)) -> Text? {
  var after = copy before
  make_edit(edit after)
  rule_broken_between(before, after, user_id, minute)
}

fn rule_broken_between(before: State, after: State, user_id: Str, minute: Int) -> Text? {
  role = if user_id == "admin" { admin_role } else { 0 }
  var tx = saved_state.fake_tx(user_id, at_minute(minute), role)
  saved_state.run_rules(before, after, edit tx)
  tx.broken_rule.map(rule => "{rule.text()}")
}

fn State.withdraw(edit self, name: Str, start: Minute, minute: Minute) {
  span = Span { start, end: minutes_per_day }
  @edit_calendar(sample_date, name, @now(at_minute(minute)), it => it.withdrawals.push(span))
}

fn State.end_visit(edit self, id: Str, minute: Minute) {
  var visit = @visit(id) else panic("it's booked")
  visit.cut_short(minute)
  _ = @put_visit(id, visit, @now(at_minute(minute)))
}

// A state with this map, and with `random_people` as `adjust` leaves them. Calendars are empty.
fn staffed(take known: Site, edit rng: Rng, minute: Int, adjust: fn(Str, edit Employee)) -> State {
  var state = State {}
  state.set_site(known, at_minute(minute))
  for person in random_people(edit rng) {
    var employee = person.employee
    adjust(person.name, edit employee)
    state.put_employee(person.name, employee, at_minute(minute))
  }

  state
}

fn any_site(edit rng: Rng, minute: Int) -> State {
  known = random_site(edit rng)
  staffed(known, edit rng, minute, (_, _) => {})
}

// Everyone volunteers, and may go anywhere.
fn open_site(edit rng: Rng) -> State {
  known = random_site(edit rng)
  staffed(known, edit rng, 0, (_, employee) => {
    (employee.areas, employee.is_volunteer) = (["offices", "lab", "vault"], true)
  })
}

// It has one guest, and no attendees.
fn small_visit(edit rng: Rng, now: Minute) -> Visit {
  var visit = Visit { ..random_visit(edit rng, now), parties: [Party { guests: ["Gil"] }] }
  for edit meeting in visit.meetings { meeting.attendees.clear() }
  visit
}

fn State.as_shown(self, id: Str, moment: Moment) -> Visit {
  date = @visit(id)?.date else panic("it's booked")
  (_, visit) = @day(date, moment).first_where(row => row.0 == id) else panic("it's on its day")
  visit
}

// Does what the route does, and returns "ok", "400", or the code of a 409.
fn State.send_change(edit self, id: Str, was: Visit, sent: booking.Booking, now: Now) -> Text {
  changed = visit_change.applied(self, was, sent, now) catch refusal {
    return if refusal.status == 400 { "400" } else { Text(refusal.client_code()) }
  }

  if changed is some(visit) { _ = @change_visit(id, visit, now) }
  "ok"
}

// Makes any change that a route or the job could. A new visit gets `new_id`.
fn State.change_at_random(edit self, edit rng: Rng, new_id: Str, moment: Moment) {
  now = @now(moment)
  minute = now.first_open_minute(sample_date) else panic("the day isn't over")
  name = rng.choice(@employees.all().keys()) else panic("there are employees")
  day = @saved_day(sample_date)
  (id, visit) = rng.choice(day) else {
    _ = @put_visit(new_id, random_visit(edit rng, minute), now)
    return
  }

  match rng.below(18) {
    0..=2 => _ = @put_visit(new_id, random_visit(edit rng, minute), now)
    3..=5 =>
      @edit_calendar(sample_date, name, now, it => it.withdrawals.push(random_span(edit rng)))
    6 => @edit_calendar(sample_date, name, now, it => {
      it.appointments = random_person(edit rng, name).calendar.appointments
      it.clear_withdrawals(minute)
    })
    7 => {
      employee = random_person(edit rng, name).employee
      @put_employee(name, Employee { ..employee, has_left: rng.below(3) == 0 }, moment)
    }
    8 => @set_site(random_site(edit rng), moment)
    9 => @repair(sample_date, now)
    10 => if minute <= visit.arrives { @remove_visit(id, now) } else { @end_visit(id, minute) }
    11..=14 => {
      shown = @as_shown(id, moment)
      _ = @send_change(
        id,
        shown,
        as_booking(random_change(edit rng, shown, minute)) else return,
        now,
      )
    }
    else => if not visit.meetings.is_empty() {
      number = rng.below(visit.meetings.size)
      end = max(visit.meetings[number].end, minute) + rng.below(20)
      _ = @run_long(id, number, end, now) catch _ { return }
    }
  }
}

test "on a day that's waiting for its repair, a meeting's escort is the one who's shown" {
  var state = escorted_by_bo()
  state.put_employee("bo", Employee { ..sample_employee([]), member_id: "bo" }, at_minute(-1))

  // Ann's desk is in the room, so she can take over at once.
  ann = Employee { ..sample_employee(), member_id: "ann", desk: oak }
  state.put_employee("ann", ann, at_minute(-1))
  expect state.stale_days.has(sample_date)
  expect state.is_escort_in("v", 0, "ann", at_minute(15))
  expect not state.is_escort_in("v", 0, "bo", at_minute(15))
}

test "nobody is a meeting's escort on the day before, even at the same time" {
  expect not escorted_by_bo().is_escort_in("v", 0, "bo", at_minute(each(15, 25) - 1_440))
}

// The job may be late, as when the server is down overnight.
test "a day that's waiting for its repair is shown as it will be, even once it has begun" {
  var state = office()
  state.put_employee("ann", Employee { ..sample_employee([]), member_id: "ann" }, at_minute(-1))
  minute = each(-1, 15, 1_440)
  shown = state.day(sample_date, at_minute(minute))
  expect (shown != state.saved_day(sample_date)) == (minute < 1_440)

  state.repair(sample_date, state.now(at_minute(minute)))
  expect shown == state.saved_day(sample_date) and state.stale_days.size() == 0
}

test "a duty's meetings, and who may report one, are as the model says" (seed: u64) {
  var rng = random.new(seed), state = open_site(edit rng), minute = -2
  for step in 0..24 {
    if step >= 4 { minute += rng.below(8) }
    state.change_at_random(edit rng, "v{step.zero_pad(2)}", at_minute(minute))
    for (id, visit) in state.day(sample_date, at_minute(minute)) {
      for name in state.employees.all().keys() { state.judge_escort(name, id, visit, minute) }
    }
  }
}

fn State.judge_escort(self, name: Text, id: Text, shown: Visit, minute: Int) {
  for legs in shown.parties.flat_map(party => party.itinerary.stints_of(name)) {
    expect shown.meetings_in(legs) == escort_model.meetings_led(shown, legs)
  }

  for number in 0..=shown.meetings.size {
    may_report = escort_model.reporters(shown, number, minute).has(name)
    expect @is_escort_in(id, number, name, at_minute(minute)) == may_report
    if not may_report or @employee(name) is none { continue }

    // The store's rules have to accept any report that gets as far as them.
    end = max(shown.meetings[number].end, minute) + 10
    broken = rule_broken_in(self, name, minute, state => {
      _ = state.run_long(id, number, end, state.now(at_minute(minute))) catch _ { return }
    })

    expect broken == none
  }
}
