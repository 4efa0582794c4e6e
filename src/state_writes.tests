// What the writes do to a day's plan, mostly on random days.
import random { Rng }
import ./change_model { Change }
import ./parties
import ./random_days { as_booking, place_count, random_change, random_span, random_visit }
import ./samples { describe, elm, oak, sample_date, sample_employee, sample_site, visit_to }

test "a late report follows what has changed since the meeting's planned end" {
  var state = State {}, known = sample_site(), ann = sample_employee()
  change = each("room closed to the public", "limit lowered", "area lost")
  if change == "room closed to the public" { known.areas[1].limit = none }
  state.set_site(known, at_minute(0))
  state.put_employee("ann", ann, at_minute(0))
  _ = state.put_visit("v", visit_to([(oak, 10, 20)], guests: 3), state.now(at_minute(0)))

  if change == "area lost" { ann.areas.clear() } else { known.areas[1].limit = 2 }
  state.set_site(known, at_minute(20))
  state.put_employee("ann", ann, at_minute(20))
  visit = state.run_long("v", 0, 40, state.now(at_minute(30)))
  expect visit.parties[0].itinerary.gaps() == [Span { start: 20, end: 43 }]
}

test "a long meeting leaves a later one with its escort, even if it's reported late" {
  var state = office()
  morning = state.now(at_minute(0))
  _ = state.put_visit("v", visit_to([(oak, 10, 20), (elm, 200, 260)]), morning)

  // Bo takes over the second meeting, and has no reason to give it back.
  away = Span { start: 190, end: 270 }
  state.edit_calendar(sample_date, "ann", morning, it => it.withdrawals.push(away))
  state.edit_calendar(sample_date, "ann", morning, it => it.withdrawals.clear())

  visit = state.run_long("v", 0, 30, state.now(at_minute(each(20, 21))))
  expect describe(visit.parties[0].itinerary.legs).contains("200 meeting elm bo, 260")
}

test "with escorts to spare, nothing in the morning changes who has an evening meeting" (
  seed: u64,
) {
  var rng = random.new(seed), state = open_site(edit rng)
  evening = Meeting { room: rng.below(place_count), start: 1_000, end: 1_060 }
  var visit = small_visit(edit rng, 0)
  visit.meetings.push(evening)
  var now = state.now(at_minute(0))
  _ = state.put_visit("v", visit, now)

  // This gives it to someone whom a new plan might not choose.
  away = Span { start: 1_000, end: 1_060 }
  names = state.employees.all().keys().filter(_ => rng.below(3) == 0).first_items(3)
  for name in names {
    state.edit_calendar(sample_date, name, now, it => it.withdrawals.push(away))
  }

  for name in names {
    state.edit_calendar(sample_date, name, now, it => it.withdrawals.clear())
  }

  planned = state.legs_in("v", evening)
  for _ in 0..8 {
    now = state.now(at_minute(now.minute + rng.below(15)))
    state.disturb_morning(edit rng, now)
    expect state.legs_in("v", evening) == planned
  }
}

fn State.legs_in(self, id: Str, meeting: Meeting) -> List<Leg> {
  visit = @visit(id) else panic("it's booked")
  meeting.parts_in_room(visit.parties[0].itinerary.legs)
}

fn State.disturb_morning(edit self, edit rng: Rng, now: Now) {
  name = rng.choice(@employees.all().keys()) else panic("there are employees")
  match rng.below(4) {
    0 => @edit_calendar(sample_date, name, now, it => it.withdrawals.push(random_span(edit rng)))
    1 => match @visit("w") {
      some(other) => if now.minute <= other.arrives { @remove_visit("w", now) }
      none => _ = @put_visit("w", small_visit(edit rng, now.minute), now)
    }
    else => {
      first = @visit("v")?.meetings.first() else panic("it's booked")
      _ = @run_long("v", 0, max(first.end, now.minute) + rng.below(20), now) catch _ { return }
    }
  }
}

// A rule that refused a fair change would leave a plan in place that's known to be wrong.
test "every withdrawal, long meeting and other fair change is accepted" (seed: u64) {
  var rng = random.new(seed), minute = -2, state = any_site(edit rng, minute)

  // The first few changes are made on the day before, and leave work for the job.
  for step in 0..16 {
    if step >= 5 { minute += rng.below(20) }
    before = copy state
    state.change_at_random(edit rng, "v{step.zero_pad(2)}", at_minute(minute))
    expect rule_broken_between(before, state, "admin", minute) == none
  }
}

test "whatever follows the end of a visit, its guests are in no more meetings" (seed: u64) {
  var rng = random.new(seed), state = open_site(edit rng)
  booked = state.put_visit("v", random_visit(edit rng, 0), state.now(at_minute(0)))
  var minute = booked.arrives + 1 + rng.below(60)
  attended = booked.history(minute)
    .flat_map(party => party.itinerary.legs)
    .filter(leg => leg.activity == :meeting)
  state.end_visit("v", minute)

  for step in 0..16 {
    minute += rng.below(5)
    state.change_at_random(edit rng, "w{step.zero_pad(2)}", at_minute(minute))
    visit = state.visit("v") else panic("it has begun, so it can't be canceled")
    expect legs_of([visit]).filter(leg => leg.activity == :meeting) == attended
  }
}

test "a change is answered as the model says, and leaves the guests no later" (seed: u64) {
  var rng = random.new(seed)

  // Some days start the evening before, and some run into midnight.
  var minute = rng.choice([-10, 0, 0, 1_300]) else panic("there are choices")
  var state = any_site(edit rng, minute)
  for id in ["a", "b"] {
    _ = state.put_visit(id, random_visit(edit rng, max(minute, 0)), state.now(at_minute(minute)))
  }

  for step in 0..20 {
    minute += rng.below(7)
    if rng.below(2) == 0 {
      state.change_at_random(edit rng, "v{step.zero_pad(2)}", at_minute(minute))
    }

    for (id, _) in state.saved_day(sample_date).first_items(2) {
      state.try_change(edit rng, id, minute)
    }
  }
}

fn State.try_change(edit self, edit rng: Rng, id: Str, minute: Int) {
  (known, moment) = (@required_site(), at_minute(minute))
  was = @as_shown(id, moment)
  var sent = random_change(edit rng, was, max(minute, 0))
  booking = as_booking(sent) else return

  // The model takes the program's word for how guests who haven't set out are split.
  var walker = Walker(known)
  is_waiting = (sent.date, sent.arrives) == (was.date, was.arrives) and minute > 0
  wait = if is_waiting { was.parties[0].itinerary.before(minute).legs } else { [] }
  if not change_model.has_set_out(was, minute) {
    sent.parties = parties.needed(edit walker, sent, wait.last())
  } else if sent.guests() == was.guests() {
    sent.parties = was.parties
  }

  change = Change { known, was, sent, now: minute }
  var expected = change.answer()
  listed = was.meetings.flat_map(meeting => meeting.attendees)
  names_leaver = sent.meetings.any(
    meeting => meeting.attendees.any(name => @employee(name) is none and not listed.has(name))
  )

  if expected == "ok" and names_leaver { expected = "400" }

  before = copy self
  expect @send_change(id, was, booking, @now(moment)) == expected
  expect rule_broken_between(before, self, "admin", minute) == none
  if expected == "ok" { change.judge(@as_shown(id, moment)) }
}
