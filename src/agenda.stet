// One employee's day as the planner sees it, and the minutes of a leg that they could take on.
part agenda_draft

import ./clock { Minute, Span, last_minute, minutes_per_day }
import ./commitment { Commitment }
import ./employee { Appointment, Person, Seat, Trip }
import ./itinerary { Leg }
import ./position { Position }
import ./seating { Sitting }
import ./site { PlaceId }
import ./transfer
import ./walking { Areas, Range, Walker }

// In units of `Walker.effort`, the cost of asking about a leg, and of each commitment that's near
// it.
const effort_per_question = 100
const effort_per_commitment = 25

pub type Agenda {
  pub readonly name: Text,
  pub readonly is_volunteer: Bool,
  pub readonly areas: Areas,
  fixed: List<Commitment>,        // Appointments, a trip, seats and past duties.
  duties: List<Commitment> = [],  // Those of the planner's tasks. They all fit together.
  withdrawals: List<Span>,
  position: Position,

  // The end of their last past duty. However long a walk takes today, they did get to that one, so
  // nothing that was over sooner can hold them up.
  last_seen: Minute = 0,
}

// It's only the start of a `Draft`, so other modules can't ask for one.
fn Agenda.of_calendar(walker: Walker, person: Person) -> Agenda {
  Person { name, employee, calendar, .. } = person

  // The next day is planned by itself, with everyone starting at their desk.
  next_day = Appointment { start: minutes_per_day, end: last_minute, place: none }
  fixed = (calendar.appointments + [next_day]).map(appointment => {
    place = appointment.place else employee.desk
    Commitment.stay(:appointment, place, appointment.start, appointment.end)
  })

  areas = Areas.of(walker.site, area => employee.may_enter(area))
  Agenda {
    name,
    is_volunteer: employee.is_volunteer,
    areas,
    fixed,
    withdrawals: calendar.withdrawals,
    position: Position.start_of_day(employee.desk),
  }
}

pub fn Agenda.add_duty(edit self, leg: Leg, visitors: Size, task: Size) {
  @duties.push(Commitment.duty(leg, visitors, task))
}

pub fn Agenda.drop_duties(edit self, task: Size) { @duties.retain(it => it.task != task) }

// Merged groups count once each.
pub fn Agenda.minutes_on_duty(self) -> Int {
  (@fixed + @duties).sum(it => if it.is_duty() { it.end - it.start } else { 0 })
}

// Whether they had to leave by `now` for their next duty, and could.
pub fn Agenda.has_set_out(self, edit walker: Walker, now: Minute, duty: Leg) -> Bool {
  if @position.soonest_at(edit walker, @areas, duty.from) <= duty.start { return false }
  done = @last_engagement(now) else return true
  done.end + @walk(edit walker, duty.from, done.to) <= duty.start
}

// The same for a seat, which they may have just reached.
pub fn Agenda.is_heading_for(self, edit walker: Walker, now: Minute, seat: Seat) -> Bool {
  now == seat.start or now < seat.start < @position.soonest_at(edit walker, @areas, seat.room)
}

fn Agenda.last_engagement(self, now: Minute) -> Commitment? {
  @fixed.filter(it => it.start < now).max_by(it => it.end)
}

// Keeps the employee in a meeting for as much of it as they're free.
pub fn Agenda.attend(edit self, edit walker: Walker, sitting: Sitting) {
  @sit(edit walker, sitting.leg(walker.site), sitting.gaps)
}

// The same for part of one. If a plan left `gaps` that they were free to cover, it didn't have them
// there yet.
fn Agenda.sit(edit self, edit walker: Walker, meeting: Leg, gaps: [(Leg, Size)]) {
  var arrives = meeting.start
  for (gap, visitors) in gaps {
    part = gap.within(meeting.span()) else continue
    for span in @free_times(edit walker, part, visitors) { arrives = max(arrives, span.end) }
  }

  rest = meeting.within(Span { start: arrives, end: meeting.end }) else return
  for Span { start, end } in @free_times(edit walker, rest, visitors: 0) {
    @fixed.push(Commitment.stay(:seat, meeting.from, start, end))
  }
}

// The seats that they've been given by a plan that's made at `now`.
pub fn Agenda.seats(self, now: Minute) -> List<Seat> {
  parts = @fixed.filter(it => it.reason is :seat)
  var seats = List<Seat>()
  for part in parts.sorted_by(it => it.start) {
    // A meeting that's under way is in two parts, which meet at `now`.
    if edit seats.last() is some(last)
        and last.room == part.to
        and (part.start < last.end or (part.start == last.end and part.start <= now)) {
      last.end = max(last.end, part.end)
    } else {
      seats.push(Seat { room: part.to, start: part.start, end: part.end })
    }
  }

  seats
}

// The first stint that the employee could take in `legs[0]`, carried on through the legs that
// follow it for as long as they're free.
pub fn Agenda.longest_stint(self, edit walker: Walker, legs: [Leg], visitors: Size) -> Span? {
  var stint = try @free_times(edit walker, legs[0], visitors).first()
  for leg in legs[1..] {
    if stint.end < leg.start { break }
    more = @free_times(edit walker, leg, visitors).first() else break
    if more.start > leg.start { break }
    stint.end = more.end
  }

  stint
}

// The runs of minutes in `leg` for which the employee could lead this many more visitors. For
// a walk, that's all of it or nothing.
pub fn Agenda.free_times(self, edit walker: Walker, leg: Leg, visitors: Size) -> List<Span> {
  walker.effort += effort_per_question + @fixed.size + @duties.size
  range = walker.range(@areas)
  if not may_lead(range, leg, visitors) { return [] }

  (joined, others) = @bearing_on(leg, range.longest_walk)
  walker.effort += effort_per_commitment * (joined.size + others.size)
  if others.any(it => it.rules_out(edit walker, leg)) { return [] }

  var blocked = @withdrawals.map(span => (Int(span.start), Int(span.end)))
  if leg.start < @position.at_desk + range.longest_walk {
    blocked.push((0, @position.soonest_at(edit walker, @areas, leg.from)))
  }

  for commitment in others { blocked.push(@time_taken(edit walker, commitment, leg)) }
  if leg.limit is some(limit) { blocked.append(times_over(joined, limit - visitors)) }
  free = unblocked(blocked, leg.span())
  if leg.activity != :walking or free == [leg.span()] { free } else { [] }
}

// The commitments that a party on `leg` would join, and the others that could be in its way. Of
// the duties before and after it, only the nearest can be, as they fit with the rest.
fn Agenda.bearing_on(self, leg: Leg, longest_walk: Int) -> (List<Commitment>, List<Commitment>) {
  var near = @fixed.filter(it => it.end >= @last_seen and it.is_near(leg, longest_walk))
  var previous: Commitment? = none, next: Commitment? = none
  for duty in @duties {
    if not duty.is_near(leg, longest_walk) { continue }
    if duty.end <= leg.start {
      if duty.end > (previous?.end else 0) { previous = duty }
    } else if duty.start >= leg.end {
      if duty.start <= (next?.start else duty.start) { next = duty }
    } else {
      near.push(duty)
    }
  }

  near.extend([previous, next].filter_map(it => it))
  (near.filter(it => it.is_joined_by(leg)), near.filter(it => not it.is_joined_by(leg)))
}

// The tasks whose duties keep the employee from some of `legs`.
pub fn Agenda.tasks_in_way(self, edit walker: Walker, legs: [Leg], visitors: Size) -> List<Size> {
  range = walker.range(@areas)
  var tasks = List<Size>()
  for leg in legs {
    walker.effort += effort_per_question + @duties.size
    if not may_lead(range, leg, visitors) { continue }
    for commitment in @duties {
      task = commitment.task else continue
      if tasks.has(task) or not commitment.is_near(leg, range.longest_walk) { continue }
      (from, until) = @time_taken(edit walker, commitment, leg)
      if leg.span().overlaps(from, until) { tasks.push(task) }
    }
  }

  tasks
}

// The minutes that `commitment` would take from `leg`, with the walks there and back.
fn Agenda.time_taken(self, edit walker: Walker, commitment: Commitment, leg: Leg) -> (Int, Int) {
  leaves = commitment.start - @walk(edit walker, leg.to, commitment.from)
  returns = commitment.end + @walk(edit walker, leg.from, commitment.to)
  (leaves, returns)
}

// Whether someone could lead the party on `leg` if they had nothing else to do.
fn may_lead(range: Range, leg: Leg, visitors: Size) -> Bool {
  if leg.limit is some(limit) and visitors > limit { return false }
  range.has_place[leg.from] and range.has_place[leg.to]
}

// A walk takes as long in either direction.
fn Agenda.walk(self, edit walker: Walker, from: PlaceId, to: PlaceId) -> Int {
  walker.minutes_let_through(@areas, from, to)
}

// The times when the duties among these have more than `most` visitors between them.
fn times_over(commitments: [Commitment], most: Int) -> List<(Int, Int)> {
  var changes = List<(Int, Int)>()
  for Commitment { start, end, reason, .. } in commitments {
    :duty(_, led) = reason else continue
    changes.push((start, led))
    changes.push((end, -led))
  }

  changes.sort()
  var times = List<(Int, Int)>(), visitors = 0, since = 0
  for (minute, change) in changes {
    if visitors > most and since < minute { times.push((since, minute)) }
    visitors += change
    since = minute
  }

  times
}

fn unblocked(take blocked: List<(Int, Int)>, wanted: Span) -> List<Span> {
  blocked.sort()
  blocked.push((wanted.end, wanted.end))
  var free = List<Span>(), start: Int = wanted.start
  for (from, until) in blocked {
    end = min(from, wanted.end)
    if start < end { free.push(Span { start, end }) }
    start = max(start, until)
  }

  free
}
