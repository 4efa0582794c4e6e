// Most of these break a rule in `State.rules` on purpose. The routes never do, so nothing else
// would notice if a rule were weakened.
import ./samples { oak, sample_date, sample_employee, sample_site, visit_to }

fn at_minute(minute: Int) -> Moment { sample_date.start_of_day() + 1m * minute }

// Ann hosts visit "v" from minute 0, with a meeting from 10 to 20. Rex is at reception.
fn office() -> State {
  var state = State {}
  state.set_site(sample_site(), at_minute(0))
  for name in ["ann", "bo", "rex"] {
    employee = Employee { ..sample_employee(), member_id: name, is_receptionist: name == "rex" }
    state.put_employee(name, employee, at_minute(0))
  }

  _ = state.put_visit("v", visit_to([(oak, 10, 20)]), state.now(at_minute(0)))
  state
}

fn is_allowed(user_id: Str, minute: Int, make_edit: fn(edit State)) -> Bool {
  before = office()
  var after = copy before, tx = saved_state.fake_tx(user_id, at_minute(minute))
  make_edit(edit after)
  saved_state.run_rules(before, after, edit tx)
  tx.broken_rule is none
}

test "only an admin changes the map or an employee" {
  expect not is_allowed("rex", 0, state => state.sites.put(site_key, Site {
    ..sample_site(),
    time_zone: "Etc/UTC",
  }))

  expect not is_allowed("rex", 0, state => state.employees.remove("bo"))
}

test "only its owner or reception changes a calendar or a booking" {
  user = each("ann", "bo", "rex", "")
  may = user == "ann" or user == "rex"
  expect is_allowed(user, 0, state => state.calendars.put((sample_date, "ann"), Calendar {})) == may
  expect is_allowed(user, 0, state => state.visits.remove("v")) == may
  expect is_allowed(user, 0, state => _ = state.visits.update("v", visit => visit.cut_short(15)))
    == may
}

// Erases the visit's itinerary from `minute` on, and moves its meeting's end.
fn rewind(edit state: State, minute: Minute, meeting_end: Minute = 20) {
  _ = state.visits.update("v", visit => {
    visit.parties[0].itinerary = visit.parties[0].itinerary.before(minute)
    visit.meetings[0].end = meeting_end
  })
}

test "the past is only corrected from the end of a meeting that has just run long" {
  expect is_allowed("ann", 15, state => rewind(edit state, 15))
  expect not is_allowed("ann", 15, state => rewind(edit state, 14))
  expect not is_allowed("ann", 1, state => state.visits.remove("v"))
  expect not is_allowed("ann", 1_440, state => rewind(edit state, 21))

  expect is_allowed("ann", 50, state => rewind(edit state, 20, meeting_end: 60))
  expect not is_allowed("ann", 50, state => rewind(edit state, 19, meeting_end: 60))
  expect not is_allowed("ann", 51, state => rewind(edit state, 20, meeting_end: 60))
}

test "a day that's waiting for its repair is shown as it will be" {
  var state = office()
  yesterday = at_minute(-1)
  state.put_employee("ann", Employee { ..sample_employee([]), member_id: "ann" }, yesterday)
  shown = state.day(sample_date)
  expect shown != state.saved_day(sample_date)

  state.repair(sample_date, state.now(yesterday))
  expect shown == state.saved_day(sample_date) and state.stale_days.size() == 0
}
