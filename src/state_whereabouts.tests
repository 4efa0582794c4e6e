// Where escorts and attendees are taken to be, as one change follows another.
import random { Rng }
import ./employee { Appointment }
import ./escort_model
import ./plain_walks { all_pairs }
import ./random_days { place_count, random_site, random_visit }
import ./samples { elm, lobby, oak, sample_date, sample_employee, sample_site, visit_to }

// Ann, whose desk is in the lobby, hosts visit "v" in `room` from 40 to 60. Vic is the only
// volunteer. His desk is in the hall, which is ten minutes from the lobby and from elm.
fn long_corridors(room: PlaceId) -> State {
  var state = State {}, known = sample_site()
  known.walkways[0].minutes = 10
  known.walkways[2].minutes = 10
  state.set_site(known, at_minute(0))
  ann = Employee { ..sample_employee(is_volunteer: false), member_id: "ann", desk: lobby }
  state.put_employee("ann", ann, at_minute(0))
  state.put_employee("vic", sample_employee(), at_minute(0))
  _ = state.put_visit("v", visit_to([(room, 40, 60)]), state.now(at_minute(0)))
  state
}

fn State.gaps_in(self, id: Str) -> List<(Int, Int)> {
  visit = @visit(id) else panic("it's booked")
  visit.parties[0].itinerary.gaps().map(gap => (Int(gap.start), Int(gap.end)))
}

test "an escort whose duty is canceled on their way to it isn't at their desk" {
  var state = long_corridors(oak)
  later = Visit { ..visit_to([(oak, 56, 70)], host: "zed"), arrives: 45 }
  _ = state.put_visit("w", later, state.now(at_minute(0)))

  // Vic is a minute from the lobby, where he was to meet the guests at 45.
  state.remove_visit("w", state.now(at_minute(44)))
  state.withdraw("ann", 44, minute: 44)
  expect state.gaps_in("v") == [(44, 56)]
}

test "an escort whose guests move to another day on their way to them isn't at their desk" {
  var state = long_corridors(oak)
  later = Visit { ..visit_to([(oak, 56, 70)], host: "zed"), arrives: 45 }
  _ = state.put_visit("w", later, state.now(at_minute(0)))

  tomorrow = time.Date.from_day_number(sample_date.day_number() + 1)
  _ = state.change_visit("w", Visit { ..later, date: tomorrow }, state.now(at_minute(44)))
  state.withdraw("ann", 44, minute: 44)
  expect state.gaps_in("v") == [(44, 56)]
}

test "an escort who's on their way keeps their duty, whatever else changes" {
  var state = long_corridors(elm)
  state.withdraw("ann", 50, minute: 0)
  later = Visit { ..visit_to([(oak, 300, 310)]), arrives: 280 }
  _ = state.put_visit("w", later, state.now(at_minute(0)))

  (moment, now) = (at_minute(45), state.now(at_minute(45)))
  match each(0..7) {
    0 => state.set_site(state.required_site(), moment)
    1 => state.put_employee("bo", sample_employee([]), moment)
    2 => state.withdraw("ann", 200, minute: 45)
    3 => _ = state.put_visit("x", later, now)
    4 => _ = state.run_long("v", 0, 70, now)
    5 => state.remove_visit("w", now)
    else => state.repair(sample_date, now)
  }

  expect state.gaps_in("v") == []
}

test "an escort who's nearly back at their desk can't take over where they've come from" {
  var state = long_corridors(elm)
  busy = Appointment { start: 30, end: 45, place: elm }
  state.edit_calendar(sample_date, "vic", state.now(at_minute(0)), it => it.appointments.push(busy))
  state.withdraw("ann", 54, minute: 54)

  // He's nine minutes from elm, so he meets the guests as they reach the hall.
  expect state.gaps_in("v") == [(54, 70)]
}

test "an escort can't have set out early for a walk that has only just got longer" {
  var state = long_corridors(elm)
  state.withdraw("ann", 50, minute: 0)

  // Vic was to leave his desk at 40.
  var known = state.required_site()
  known.walkways[2].minutes = 20
  state.set_site(known, at_minute(35))
  expect state.gaps_in("v") == [(50, 55)]
}

test "an escort who came for guests whose meeting runs long is still at the room" {
  var state = long_corridors(elm)
  state.withdraw("ann", 60, minute: 0)
  _ = state.run_long("v", 0, 90, state.now(at_minute(65)))
  expect state.gaps_in("v") == [(60, 65)]
}

// This follows each escort until their first duty, by the plan and the map as they knew them.
test "nobody's first duty is sooner than they can walk there from where they are" (seed: u64) {
  var rng = random.new(seed), state = open_site(edit rng), minute = 0
  var at_desk = Set.of(state.employees.all().keys()), bound_for = Map<Text, (PlaceId, Int)>()
  for step in 0..30 {
    minute += rng.below(4)
    for name in at_desk.keys() {
      duty = state.first_duty(name) else continue
      if minute + state.walk(state.desk(name), duty.from) <= duty.start { continue }
      bound_for[name] = (duty.from, duty.start)
      _ = at_desk.swap_remove(name)
    }

    state.change_at_short_notice(edit rng, "v{step.zero_pad(2)}", minute)
    for name in at_desk {
      duty = state.first_duty(name) else continue
      expect minute + state.walk(state.desk(name), duty.from) <= duty.start
    }

    for name, (place, arrives) in bound_for {
      duty = state.first_duty(name) else continue
      if minute <= arrives { expect arrives + state.walk(place, duty.from) <= duty.start }
    }
  }
}

fn State.first_duty(self, name: Str) -> Leg? {
  legs_of(@saved_visits(sample_date)).filter(leg => leg.escort == name).min_by(leg => leg.start)
}

fn State.desk(self, name: Str) -> PlaceId { @employee(name)?.desk else panic("they work here") }

fn State.walk(self, from: PlaceId, to: PlaceId) -> Int {
  all_pairs(@required_site(), List.filled(place_count, true))[from][to]
}

fn State.change_at_short_notice(edit self, edit rng: Rng, new_id: Str, minute: Minute) {
  now = @now(at_minute(minute))
  match rng.below(4) {
    0 => _ = @put_visit(new_id, small_visit(edit rng, minute), now)
    1 => if rng.choice(@saved_day(sample_date)) is some((id, visit)) and minute <= visit.arrives {
      @remove_visit(id, now)
    }
    2 => {
      name = rng.choice(@employees.all().keys()) else panic("there are employees")
      span = Span { start: minute, end: minute + 1 + rng.below(20) }
      @edit_calendar(sample_date, name, now, it => it.withdrawals.push(span))
    }
    else => {
      var known = @required_site()
      known.walkways[rng.below(known.walkways.size)].minutes = 1 + rng.below(9)
      @set_site(known, at_minute(minute))
    }
  }
}

// Nobody volunteers, and everyone may go anywhere. Ann's desk is in the lobby, which is the only
// public place.
fn closed_site(edit rng: Rng) -> State {
  var known = Site { ..random_site(edit rng), lobby: 0 }
  for edit place in known.places[1..] { (place.area, place.is_lounge) = (1, false) }
  staffed(known, edit rng, 0, (name, employee) => {
    (employee.areas, employee.is_volunteer) = (["offices"], false)
    if name == "ann" { employee.desk = known.lobby }
  })
}

fn private_room(edit rng: Rng) -> PlaceId { 1 + rng.below(place_count - 1) }

// A visit of one meeting, whose guest arrives just in time for it.
fn State.visit_for(self, host: Str, meeting: Meeting) -> Visit {
  Visit {
    ..visit_to([], host),
    arrives: meeting.start - @walk(0, meeting.room),
    meetings: [meeting],
  }
}

fn State.save_nothing(edit self, minute: Minute) {
  @edit_calendar(sample_date, "flo", @now(at_minute(minute)), _ => {})
}

// Does so up to twice, from `from` to `until`.
fn State.save_at_random(edit self, edit rng: Rng, from: Minute, until: Minute) {
  for minute in List.filled_by(rng.below(3), _ => from + rng.below(until - from + 1)).sorted() {
    @save_nothing(minute)
  }
}

// How an attendee comes to be due at a meeting.
type News = booked | added | withdrawal_cleared | calendar_cleared

test "an attendee takes over once they could have walked to the meeting, and no sooner" (
  seed: u64,
  news: News,
) {
  var rng = random.new(seed), state = closed_site(edit rng)
  meeting = Meeting { room: private_room(edit rng), start: 60, end: 200, attendees: ["ann", "bo"] }
  visit = state.visit_for("ann", meeting)
  told = if news is :booked | :added { visit.arrives - rng.below(5) } else { 50 + rng.below(20) }
  (morning, now) = (state.now(at_minute(0)), state.now(at_minute(told)))
  match news {
    :booked => _ = state.put_visit("v", visit, now)
    :added => {
      _ = state.put_visit(
        "v",
        state.visit_for("ann", Meeting { ..meeting, attendees: [] }),
        morning,
      )
      _ = state.change_visit("v", visit, now)
    }
    :withdrawal_cleared => {
      state.withdraw("bo", 0, minute: 0)
      _ = state.put_visit("v", visit, morning)
      state.edit_calendar(sample_date, "bo", now, it => it.clear_withdrawals(told))
    }
    :calendar_cleared => {
      busy = Appointment { start: 0, end: 300, place: none }
      state.edit_calendar(sample_date, "bo", morning, it => it.appointments.push(busy))
      _ = state.put_visit("v", visit, morning)
      state.edit_calendar(sample_date, "bo", now, it => it.appointments.clear())
    }
  }

  leaves = max(told, 60) + rng.below(8)
  state.save_at_random(edit rng, told, leaves)
  state.withdraw("ann", leaves, minute: leaves)
  state.save_at_random(edit rng, leaves, leaves + 8)

  // Until the meeting has begun, he's called from his desk, as anyone would be.
  sets_out = if leaves == meeting.start { leaves } else { told }
  arrives = sets_out + state.walk(state.desk("bo"), meeting.room)
  expect state.first_duty("bo")?.start == max(leaves, arrives)
}

test "an attendee who has gone to one meeting has to walk from it to another" (seed: u64) {
  var rng = random.new(seed), state = closed_site(edit rng)

  // Bo goes to Ann's meeting, which was booked first, whenever Cy's begins.
  first = Meeting { room: private_room(edit rng), start: 60, end: 200, attendees: ["ann", "bo"] }
  second = Meeting {
    room: private_room(edit rng),
    start: 50 + rng.below(20),
    end: 300,
    attendees: ["cy", "bo"],
  }

  _ = state.put_visit("v", state.visit_for("ann", first), state.now(at_minute(0)))
  _ = state.put_visit("w", state.visit_for("cy", second), state.now(at_minute(0)))

  minute = 61 + rng.below(20)
  state.withdraw("cy", minute, minute)
  state.save_at_random(edit rng, minute, minute + 8)
  duty = state.first_duty("bo") else panic("he's free before Cy's meeting ends")
  expect minute + state.walk(first.room, duty.from) <= duty.start
}

test "a save that changes nothing leaves each attendee with the guests whom they're leading" (
  seed: u64,
) {
  var rng = random.new(seed), state = crowded_day(edit rng), minute = 30
  for step in 0..4 {
    minute += rng.below(12)
    if rng.below(3) == 0 {
      state.change_at_random(edit rng, "w{step}", at_minute(minute))
    }

    minute += rng.below(2) * rng.below(12)
    before = state.saved_visits(sample_date)
    state.save_nothing(minute)
    for at, visit in state.saved_visits(sample_date) {
      expect escort_model.attendees_stay(before[at], visit, minute)
    }
  }
}

// Most people are listed in several meetings at once, and some of those share a room.
fn crowded_day(edit rng: Rng) -> State {
  var state = open_site(edit rng)
  rooms = List.filled_by(3, _ => PlaceId(rng.below(place_count)))
  for number in 0..4 {
    var visit = random_visit(edit rng, 0)
    visit.meetings = [25, 70].map(earliest => Meeting {
      room: rooms[rng.below(3)],
      start: earliest + rng.below(15),
      end: earliest + 25 + rng.below(21),
      attendees: state.employees.all().keys().filter(_ => rng.below(2) == 0),
    })

    _ = state.put_visit("v{number}", visit, state.now(at_minute(0)))
  }

  state
}

test "a late report credits an escort exactly if they didn't yet have to leave" (
  seed: u64,
  is_meeting: Bool,
) {
  var rng = random.new(seed), state = closed_site(edit rng)
  (room, place, morning) = (private_room(edit rng), rng.below(place_count), state.now(at_minute(0)))
  meeting = Meeting { room, start: 60, end: 80, attendees: ["bo"] }
  _ = state.put_visit("v", state.visit_for("ann", meeting), morning)
  state.withdraw("ann", 60, minute: 0)

  (leaves, walk) = (80 + rng.below(15), state.walk(room, place))
  (start, end) = (leaves + walk, leaves + walk + 1 + rng.below(20))
  if is_meeting {
    other = Meeting { room: place, start, end, attendees: ["cy", "bo"] }
    _ = state.put_visit(
      if rng.below(2) == 0 { "u" } else { "w" },
      state.visit_for("cy", other),
      morning,
    )
  } else {
    state.edit_calendar(sample_date, "bo", morning, it => it.appointments.push(Appointment {
      start,
      end,
      place,
    }))
  }

  reported = 81 + rng.below(20)
  state.save_at_random(edit rng, 70, reported)
  _ = state.run_long("v", 0, 300, state.now(at_minute(reported)))
  state.save_at_random(edit rng, reported, reported + 20)

  if reported <= leaves or (is_meeting and place == room) {
    expect state.gaps_in("v").all(((from, _)) => reported <= from)
  } else {
    [(80, back)] = state.gaps_in("v") else panic("he's away from the old end on")
    expect max(reported, end + walk) <= back < 300
  }
}
