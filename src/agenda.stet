// One employee's day as the planner sees it, and the minutes of a leg that they could take on.
import ./clock { Minute, Span }
import ./employee { Calendar, Employee }
import ./itinerary { Activity, Leg }
import ./site { PlaceId }
import ./walking { Areas, Walker }

// A time when the employee has to be somewhere.
data Commitment {
  start: Minute,
  end: Minute,
  from: PlaceId,
  to: PlaceId,
  activity: Activity? = none,  // It's none for an appointment, which visitors can't join.
  visitors: Size = 0,
}

// Whether a party on `leg` would be with the employee during this commitment. Groups are merged in
// one wait, one meeting or one walk, so nobody is parked in someone else's meeting.
fn Commitment.is_joined_by(self, leg: Leg) -> Bool {
  @activity == leg.activity
    and @from == leg.from
    and @to == leg.to
    and (leg.activity != :walking or (@start == leg.start and @end == leg.end))
}

pub type Agenda {
  pub readonly name: Text,
  pub readonly areas: Areas,
  commitments: List<Commitment>,

  // Where they'd set out from for a new duty, and when.
  origin: PlaceId,
  free_from: Minute = 0,
}

pub fn Agenda.new(walker: Walker, name: Str, employee: Employee, calendar: Calendar) -> Agenda {
  commitments = calendar.appointments.map(appointment => {
    place = appointment.place else employee.desk
    Commitment { start: appointment.start, end: appointment.end, from: place, to: place }
  })

  areas = Areas.of(walker.site, area => area.limit is none or employee.areas.has(area.name))
  Agenda { name, areas, commitments, origin: employee.desk }
}

pub fn Agenda.add_duty(edit self, leg: Leg, visitors: Size) {
  Leg { start, end, from, to, activity, .. } = leg
  @commitments.push(Commitment { start, end, from, to, activity, visitors })
}

// Works out where the employee is at `now`, since nobody can set out before they've been asked.
// Call it once the past is in the agenda. Until then, `origin` is their desk.
pub fn Agenda.locate(edit self, edit walker: Walker, now: Minute) {
  @free_from = now
  last = @commitments.filter(it => it.start < now).max_by(it => it.end) else return
  is_back_at_desk = last.end + @walk(edit walker, last.to, @origin) <= now
  if not is_back_at_desk { @origin = last.to }
}

// Keeps the employee in `meeting` for as much of it as they're free.
pub fn Agenda.attend(edit self, edit walker: Walker, meeting: Leg) {
  var start = meeting.start
  while start < meeting.end {
    free = @first_free(edit walker, Leg { ..meeting, start }, 0) else return
    @add_duty(Leg { ..meeting, start: free.start, end: free.end }, 0)
    start = free.end
  }
}

// The first stint that the employee could take in `legs[0]`, carried on through the legs that
// follow it for as long as they're free.
pub fn Agenda.longest_stint(self, edit walker: Walker, legs: [Leg], visitors: Size) -> Span? {
  var stint = try @first_free(edit walker, legs[0], visitors)
  for leg in legs[1..] {
    if stint.end < leg.start { break }
    more = @first_free(edit walker, leg, visitors) else break
    if more.start > leg.start { break }
    stint.end = more.end
  }

  stint
}

// The first run of minutes in `leg` for which the employee could lead this many more visitors. For
// a walk, that's all of it or nothing.
pub fn Agenda.first_free(self, edit walker: Walker, leg: Leg, visitors: Size) -> Span? {
  if not @may_lead(edit walker, leg, visitors) { return none }

  var blocked = List<(Int, Int)>(), joined = List<Commitment>()
  blocked.push((0, @free_from + @walk(edit walker, leg.from, @origin)))
  for commitment in @commitments {
    if commitment.is_joined_by(leg) {
      joined.push(commitment)
    } else {
      leaves = commitment.start - @walk(edit walker, leg.to, commitment.from)
      returns = commitment.end + @walk(edit walker, leg.from, commitment.to)
      blocked.push((leaves, returns))
    }
  }

  if leg.limit is some(limit) { blocked.append(times_over(joined, limit - visitors)) }
  free = try first_unblocked(blocked, Span { start: leg.start, end: leg.end })
  is_whole = free.start == leg.start and free.end == leg.end
  if is_whole or leg.activity != :walking { free } else { none }
}

// Whether the employee could lead the party on `leg` if they had nothing else to do.
fn Agenda.may_lead(self, edit walker: Walker, leg: Leg, visitors: Size) -> Bool {
  if leg.limit is some(limit) and visitors > limit { return false }
  lobby = walker.site.lobby
  walker.minutes(@areas, lobby, leg.from) is not none
    and walker.minutes(@areas, lobby, leg.to) is not none
}

// A walk takes as long in either direction. Putting the leg's end first saves the walker searches.
fn Agenda.walk(self, edit walker: Walker, leg_end: PlaceId, other: PlaceId) -> Int {
  walker.minutes_let_through(@areas, leg_end, other)
}

// The times when these duties have more than `most` visitors between them.
fn times_over(duties: [Commitment], most: Int) -> List<(Int, Int)> {
  var changes = List<(Int, Int)>()
  for duty in duties {
    changes.push((duty.start, duty.visitors))
    changes.push((duty.end, -duty.visitors))
  }

  changes.sort()
  var times = List<(Int, Int)>(), visitors = 0, since = 0
  for (minute, change) in changes {
    if visitors > most and since < minute { times.push((since, minute)) }
    visitors += change
    since = minute
  }

  times
}

fn first_unblocked(take blocked: List<(Int, Int)>, wanted: Span) -> Span? {
  blocked.sort()
  var start: Int = wanted.start
  for (from, until) in blocked {
    if start >= wanted.end { return none }
    if from > start { return Span { start, end: min(from, wanted.end) } }
    start = max(start, until)
  }

  if start < wanted.end { Span { start, end: wanted.end } } else { none }
}
