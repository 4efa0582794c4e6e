// One employee's day as the planner sees it, and the minutes of a leg that they could take on.
import ./clock { Minute, Span }
import ./employee { Calendar, Employee }
import ./itinerary { Activity, Leg }
import ./site { PlaceId }
import ./walking { Areas, Walker }

// A time when the employee has to be somewhere.
data Commitment {
  start: Minute,
  end: Minute,
  from: PlaceId,
  to: PlaceId,
  activity: Activity? = none,  // It's none for an appointment, which visitors can't join.
  visitors: Size = 0,
  // The planner's task, if this is a duty that it may still give to someone else.
  task: Size? = none,
}

// Whether a party on `leg` would be with the employee during this commitment. Groups are merged in
// one wait, one meeting or one walk, so nobody is parked in someone else's meeting.
fn Commitment.is_joined_by(self, leg: Leg) -> Bool {
  @activity == leg.activity
    and @from == leg.from
    and @to == leg.to
    and (leg.activity != :walking or (@start == leg.start and @end == leg.end))
}

pub type Agenda {
  pub readonly name: Text,
  pub readonly is_volunteer: Bool,
  pub readonly areas: Areas,
  commitments: List<Commitment>,
  withdrawals: List<Span>,

  // Where they'd set out from for a new duty, and when.
  origin: PlaceId,
  free_from: Minute = 0,
}

pub fn Agenda.new(walker: Walker, name: Str, employee: Employee, calendar: Calendar) -> Agenda {
  commitments = calendar.appointments.map(appointment => {
    place = appointment.place else employee.desk
    Commitment { start: appointment.start, end: appointment.end, from: place, to: place }
  })

  areas = Areas.of(walker.site, area => area.limit is none or employee.areas.has(area.name))
  Agenda {
    name,
    is_volunteer: employee.is_volunteer,
    areas,
    commitments,
    withdrawals: calendar.withdrawals,
    origin: employee.desk,
  }
}

pub fn Agenda.add_duty(edit self, leg: Leg, visitors: Size, task: Size? = none) {
  Leg { start, end, from, to, activity, .. } = leg
  @commitments.push(Commitment { start, end, from, to, activity, visitors, task })
}

pub fn Agenda.drop_duties(edit self, task: Size) { @commitments.retain(it => it.task != task) }

// Merged groups count once each.
pub fn Agenda.minutes_on_duty(self) -> Int {
  @commitments.sum(it => if it.visitors > 0 { it.end - it.start } else { 0 })
}

// Works out where the employee is at `now`, since nobody can set out before they've been asked.
// `next` is the first duty that the last plan still had for them. Call this once the past is in
// the agenda. Until then, `origin` is their desk.
pub fn Agenda.locate(edit self, edit walker: Walker, now: Minute, next: Leg?) {
  @free_from = now
  last = @commitments.filter(it => it.start < now).max_by(it => it.end)
  if last is some(done) and done.end + @walk(edit walker, done.to, @origin) > now {
    @origin = done.to  // They haven't had time to get back to their desk.
  }

  // If they had to leave by now for their next duty, and could, they're on their way to it.
  duty = next else return
  if now + @walk(edit walker, duty.from, @origin) <= duty.start { return }
  if last is some(done) and done.end + @walk(edit walker, duty.from, done.to) > duty.start {
    return
  }

  (@origin, @free_from) = (duty.from, duty.start)
}

// Keeps the employee in `meeting` for as much of it as they're free.
pub fn Agenda.attend(edit self, edit walker: Walker, meeting: Leg) {
  for Span { start, end } in @free_times(edit walker, meeting, 0) {
    @add_duty(Leg { ..meeting, start, end }, 0)
  }
}

// The first stint that the employee could take in `legs[0]`, carried on through the legs that
// follow it for as long as they're free.
pub fn Agenda.longest_stint(self, edit walker: Walker, legs: [Leg], visitors: Size) -> Span? {
  var stint = try @free_times(edit walker, legs[0], visitors).first()
  for leg in legs[1..] {
    if stint.end < leg.start { break }
    more = @free_times(edit walker, leg, visitors).first() else break
    if more.start > leg.start { break }
    stint.end = more.end
  }

  stint
}

// The runs of minutes in `leg` for which the employee could lead this many more visitors. For
// a walk, that's all of it or nothing.
pub fn Agenda.free_times(self, edit walker: Walker, leg: Leg, visitors: Size) -> List<Span> {
  if not @may_lead(edit walker, leg, visitors) { return [] }

  var blocked = @withdrawals.map(span => (Int(span.start), Int(span.end)))
  var joined = List<Commitment>()
  blocked.push((0, @free_from + @walk(edit walker, leg.from, @origin)))
  for commitment in @commitments {
    if commitment.is_joined_by(leg) {
      joined.push(commitment)
    } else {
      blocked.push(@time_taken(edit walker, commitment, leg))
    }
  }

  if leg.limit is some(limit) { blocked.append(times_over(joined, limit - visitors)) }
  free = unblocked(blocked, leg.span())
  if leg.activity != :walking or free == [leg.span()] { free } else { [] }
}

// The tasks whose duties keep the employee from some of `legs`.
pub fn Agenda.tasks_in_way(self, edit walker: Walker, legs: [Leg], visitors: Size) -> List<Size> {
  var tasks = List<Size>()
  for leg in legs {
    if not @may_lead(edit walker, leg, visitors) { continue }
    for commitment in @commitments {
      task = commitment.task else continue
      (from, until) = @time_taken(edit walker, commitment, leg)
      if leg.span().overlaps(from, until) { tasks.push_unique(task) }
    }
  }

  tasks
}

// The minutes that `commitment` would take from `leg`, with the walks there and back.
fn Agenda.time_taken(self, edit walker: Walker, commitment: Commitment, leg: Leg) -> (Int, Int) {
  leaves = commitment.start - @walk(edit walker, leg.to, commitment.from)
  returns = commitment.end + @walk(edit walker, leg.from, commitment.to)
  (leaves, returns)
}

// Whether the employee could lead the party on `leg` if they had nothing else to do.
fn Agenda.may_lead(self, edit walker: Walker, leg: Leg, visitors: Size) -> Bool {
  if leg.limit is some(limit) and visitors > limit { return false }
  lobby = walker.site.lobby
  walker.minutes(@areas, lobby, leg.from) is not none
    and walker.minutes(@areas, lobby, leg.to) is not none
}

// A walk takes as long in either direction. Putting the leg's end first saves the walker searches.
fn Agenda.walk(self, edit walker: Walker, leg_end: PlaceId, other: PlaceId) -> Int {
  walker.minutes_let_through(@areas, leg_end, other)
}

// The times when these duties have more than `most` visitors between them.
fn times_over(duties: [Commitment], most: Int) -> List<(Int, Int)> {
  var changes = List<(Int, Int)>()
  for duty in duties {
    changes.push((duty.start, duty.visitors))
    changes.push((duty.end, -duty.visitors))
  }

  changes.sort()
  var times = List<(Int, Int)>(), visitors = 0, since = 0
  for (minute, change) in changes {
    if visitors > most and since < minute { times.push((since, minute)) }
    visitors += change
    since = minute
  }

  times
}

fn unblocked(take blocked: List<(Int, Int)>, wanted: Span) -> List<Span> {
  blocked.sort()
  blocked.push((wanted.end, wanted.end))
  var free = List<Span>(), start: Int = wanted.start
  for (from, until) in blocked {
    end = min(from, wanted.end)
    if start < end { free.push(Span { start, end }) }
    start = max(start, until)
  }

  free
}
